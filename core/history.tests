fn three_rounds() -> History {
  History {
    rounds: [
      Round { groups: [["Ann", "Bo"]], sitting_out: ["Cy", "Di"] },
      Round { groups: [["Bo", "Ann", "Di"]], sitting_out: ["Cy"] },
      Round { groups: [["Ann", "Cy"], ["Bo", "Ed"]], sitting_out: [] },
    ],
  }
}

test "turns sitting out are counted, and absences aren't" {
  history = three_rounds()
  expect history.times_sat_out("Cy") == 2
  expect history.times_sat_out("Di") == 1
  expect history.times_sat_out(each("Ann", "Ed", "a stranger")) == 0
}

test "people meet in a group, and not by sitting out together" {
  history = three_rounds()
  expect history.times_met("Ann", "Bo") == 2 and history.times_met("Bo", "Ann") == 2
  expect history.times_met("Ann", "Ed") == 0
  expect history.times_met("Cy", "Di") == 0
}

test "turns and meetings are still counted thousands of rounds later" {
  quiet = Round { groups: [["Ed", "Flo"]], sitting_out: ["Gus"] }
  history = History { rounds: three_rounds().rounds + List.filled(5_000, quiet) }
  expect history.times_sat_out("Cy") == 2 and history.times_sat_out("Gus") == 5_000
  expect history.times_met("Ann", "Bo") == 2 and history.times_met("Ed", "Flo") == 5_000
}

test "a saved history reads back the same" (history: History) {
  expect json.decode<History>(json.encode(history)) == history
}

test "the saved form is plain JSON" {
  history = History { rounds: [Round { groups: [["Ann", "Bo"]], sitting_out: ["Cy"] }] }
  expect json.encode(history) == `{"rounds":[{"groups":[["Ann","Bo"]],"sitting_out":["Cy"]}]}`
}

test "other JSON isn't taken for an empty history" {
  expect json.try_decode<History>(each("", `{}`, `{"rounds":[{}]}`)) is none
}
