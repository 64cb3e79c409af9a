import random
import ./layout { Layout }

// Seats people at random in groups of three, with two on the bench. Nobody has had a turn.
fn threes(group_count: Size, edit rng: random.Rng) -> Seating {
  shape = Layout { sitting_out: 2, group_count, base_size: 3, larger_count: 0 }
  Seating.random(shape, List.filled(2 + 3 * group_count, 0), edit rng)
}

test "everyone goes where they're anchored, however short the search" (seed: Int) {
  var rng = random.new(seed)
  wanted = threes(4, edit rng).group_of_each()
  anchors = wanted.map(group => Anchor { group, cost: 1 })
  links = List.filled(14, List<Link>())
  expect improve(threes(4, edit rng), links, anchors, 0, edit rng).group_of_each() == wanted
}

test "someone on the bench takes the seat of someone who has no reason to keep it" (seed: Int) {
  var rng = random.new(seed)
  start = threes(2, edit rng)
  benched = start.order[0]
  anchors = List.filled_by(8, person => Anchor { group: 1, cost: Int(person == benched) })
  links = List.filled(8, List<Link>())
  expect cost(start, links, anchors) == 1
  expect improve(start, links, anchors, 0, edit rng).group_of_each()[benched] == 1
}

test "an anchor only gives way to a link that costs more" (seed: Int) {
  var rng = random.new(seed), links = List.filled(8, List<Link>())
  start = threes(2, edit rng)
  anchors = start.group_of_each().map(group => Anchor { group, cost: 10 })
  link_cost = each(19, 21)
  links[start.order[2]].push(Link { other: start.order[3], cost: link_cost })
  links[start.order[3]].push(Link { other: start.order[2], cost: link_cost })

  // Splitting the pair takes two people from their anchors.
  expect cost(improve(start, links, anchors, 1_000, edit rng), links, anchors) == min(link_cost, 20)
}
