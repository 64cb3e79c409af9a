const announced = Round {
  groups: [["Bo", "Ann"], ["Di", "Cy"], ["Flo", "Ed"]],
  sitting_out: ["Abe", "Gus"],
}

test "staying isn't a change, even in a group whose number drops" {
  amended = Round { groups: [["Ann", "Bo"], ["Ed", "Flo"]], sitting_out: ["Gus"] }
  expect list(announced, amended, [1], ["Ann", "Bo", "Ed", "Flo", "Gus"]) == [
    Change { name: "Di", from: :group(1), to: :away },
    Change { name: "Cy", from: :group(1), to: :away },
    Change { name: "Abe", from: :bench, to: :away },
  ]
}

test "someone whose group closed has moved, even if her new one has its number" {
  amended = Round { groups: [["Ann", "Bo"], ["Di", "Ed"]], sitting_out: ["Abe", "Flo", "Zoe"] }
  expect list(announced, amended, [1], ["Zoe", "Flo", "Ed", "Di", "Bo", "Ann", "Abe"]) == [
    Change { name: "Zoe", from: :away, to: :bench },
    Change { name: "Flo", from: :group(2), to: :bench },
    Change { name: "Di", from: :group(1), to: :group(1) },
    Change { name: "Cy", from: :group(1), to: :away },
    Change { name: "Gus", from: :bench, to: :away },
  ]
}
