// Returns the groups' sizes, and how many people sit out.
fn shape(people: Size, size: GroupSize, leftovers: Leftovers) -> (List<Int>, Int)? {
  layout = try plan(people, size, leftovers)
  (List.filled_by(layout.group_count, group => Int(layout.size_of(group))), layout.sitting_out)
}

test "a roster that divides evenly has no leftovers" {
  expect shape(12, 4, each(Leftovers.all)) == ([4, 4, 4], 0)
}

test "leftovers sit out" {
  expect shape(11, 4, :sit_out) == ([4, 4], 3)
  expect shape(5, 2, :sit_out) == ([2, 2], 1)
}

test "leftovers join the groups, one to each" {
  expect shape(14, 4, :join_groups) == ([5, 5, 4], 0)
  expect shape(10, 4, :join_groups) == ([5, 5], 0)
  expect shape(11, 4, :join_groups) == ([5, 5], 1)
}

test "groups shrink to take in the leftovers, but nobody is left alone" {
  expect shape(11, 4, :smaller_groups) == ([4, 4, 3], 0)
  expect shape(4, 3, :smaller_groups) == ([2, 2], 0)
  expect shape(3, Int.max_value(), :smaller_groups) == ([3], 0)
  expect shape(5, 2, :smaller_groups) == ([2, 2], 1)
}

test "too few people make no group" {
  expect shape(each(0, 1), each(2, 3), each(Leftovers.all)) is none
  expect shape(3, 4, each(:sit_out, :join_groups)) is none
}
