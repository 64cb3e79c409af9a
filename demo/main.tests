import system { FakeStdout }

test "the demo shows five sessions, and never puts Ann with Bo" {
  var stdout = FakeStdout.new()
  with Console = edit stdout { _ = run_workshop(each(0..5)) }
  lines = stdout.out.utf8_lossy().lines().map(line => copy line)
  expect lines.count(line => line.starts_with("Session")) == 5
  expect lines.count(line => line.starts_with("  Sitting out")) == 4
  expect not lines.any(
    line => line.contains("Ann") and line.contains("Bo") and not line.contains("Sitting")
  )
}

test "the demo reads out an amendment" {
  announced = Round {
    groups: [["Ann", "Cy", "Di"], ["Bo", "Ed", "Flo"], ["Gus", "Hal", "Ivy"]],
    sitting_out: ["Jo", "Kit"],
  }

  earlier = Round { groups: [], sitting_out: ["Jo", "Kit"] }
  var stdout = FakeStdout.new()
  with Console = edit stdout {
    amend_last_session(json.encode(History { rounds: [earlier, announced] }), each(0..3))
  }

  expect stdout.out.utf8_lossy().lines() == [
    "Cy and Di go home, and Lu walks in",
    "  Jo goes from the bench to group 1",
    "  Kit goes from the bench to group 1",
    "  Lu goes from outside to the bench",
    "  Cy goes from group 1 to outside",
    "  Di goes from group 1 to outside",
    "  Group 1: Ann, Jo, Kit",
    "  Group 2: Bo, Ed, Flo",
    "  Group 3: Gus, Hal, Ivy",
    "  Sitting out: Lu",
  ]
}
