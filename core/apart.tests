test "the check passes pairs who are split up, sitting out or away" {
  expect passes_check([["a", "b"], ["c", "d"]], [("a", "c"), ("d", "x"), ("x", "y")])
}

test "the check rejects a pair in one group, whichever way round" {
  expect not passes_check([["a", "b"], ["c", "d"]], [("a", "c"), each(("c", "d"), ("d", "c"))])
}

test "a pair counts once, and only if both are here" {
  people = Map<Text, Person>.of_pairs([("a", 0), ("b", 1), ("c", 2)])
  expect avoided(people, [("a", "b"), ("b", "a"), ("c", "x")]) == [[1], [0], []]
}
