import system { FakeStdout }

test "the demo shows five sessions, and never puts Ann with Bo" {
  var stdout = FakeStdout.new()
  with Console = edit stdout { run_workshop(each(0..5)) }
  lines = stdout.out.utf8_lossy().lines().map(line => copy line)
  expect lines.count(line => line.starts_with("Session")) == 5
  expect lines.count(line => line.starts_with("  Sitting out")) == 4
  expect not lines.any(
    line => line.contains("Ann") and line.contains("Bo") and not line.contains("Sitting")
  )
}
