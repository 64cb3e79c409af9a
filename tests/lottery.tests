// What goes by chance in a draw, counted over many seeds.

import freshgroups { History, Pair, Round, draw }
import ./helpers { only_groups, people }

// Says whether there are `ways` different groupings, and each is within a quarter of its share.
fn is_even_lottery(rounds: [Round], ways: Int) -> Bool {
  var counts = Map<List<List<Text>>, Int>()
  for round in rounds {
    counts.increment(round.groups.map(group => group.sorted()).sorted())
  }

  share = rounds.size / ways
  counts.size == ways and counts.all((_, count) => (count - share).abs() <= share / 4)
}

// Draws five people into two pairs and a spare, once for each of many seeds.
fn many_draws(pairs: [Pair], history: History) -> List<Round> {
  List.filled_by(3_000, seed => draw(people(5), 2, pairs, history, seed).round)
}

test "the first round is an even lottery" {
  // There are 5 choices of a spare, and 3 ways to pair off the rest.
  expect is_even_lottery(many_draws([], History.new()), 15)
}

test "a later round is an even lottery among those whose turn it may be" {
  // Those who have sat out are no likelier to be paired with each other than with anyone else.
  spared = each(1..5)
  history = History { rounds: [Round { groups: [], sitting_out: people(spared) }] }
  expect is_even_lottery(many_draws([], history), (5 - spared) * 3)
}

test "the lottery is open to everyone again when a cycle of turns ends" {
  history = History {
    rounds: List.filled(each(1, 40), Round { groups: [], sitting_out: people(5) }),
  }

  expect is_even_lottery(many_draws([], history), 15)
}

test "equally fresh rounds are equally likely" {
  // Any of four people may be the spare, and one of the 3 ways to pair off the rest has a repeat.
  history = History { rounds: [Round { groups: [["0", "1"], ["2", "3"]], sitting_out: ["4"] }] }
  expect is_even_lottery(many_draws([], history), 8)
}

test "the bench goes by chance when pairs are kept apart" {
  // Everyone avoids both neighbors in a ring, which leaves one round for each spare.
  ring: List<Pair> = List.filled_by(5, at => ("{at}", "{(at + 1) % 5}"))
  expect is_even_lottery(many_draws(ring, History.new()), 5)
}

test "a forbidden pair tilts the lottery for the bench, but not far" {
  // An even share is 1,000, and the two in the pair get about 1,270.
  roster = people(7)
  var turns = Map<Text, Int>()
  for seed in 0..7_000 {
    turns.increment(draw(roster, 3, [("0", "1")], History.new(), seed).round.sitting_out[0])
  }

  expect turns.size == 7 and turns.all((_, count) => 800 <= count <= 1_400)
}

test "no place on a long roster is likelier to sit out than another" {
  roster = people(100)
  history = History { rounds: [Round { groups: [], sitting_out: roster[40..60] }] }
  var turns = Map<Text, Int>()
  for seed in 0..2_000 {
    for name in draw(roster, 30, [], history, seed).round.sitting_out { turns.increment(name) }
  }

  // Ten of 80 people sit out each time, so each can expect 250 turns.
  expect turns.size == 80 and turns.all((_, count) => 190 <= count <= 310)
}

test "one seed gives a new shuffle each time the history grows" {
  // These rounds have nobody in them, so only their number can change the draw.
  seed = each(0, 7, -1)
  var history = History.new(), rounds = List<Round>()
  for _ in 0..100 {
    rounds.push(draw(people(20), 4, [], history, seed).round)
    history.rounds.push(only_groups([]))
  }

  expect Set.of(rounds.map(round => round.groups.map(group => group.sorted()).sorted())).size == 100
}

test "one seed's shuffles aren't another seed's, a round later" {
  var history = History.new(), seen = Set<List<List<Text>>>()
  for _ in 0..10 {
    for seed in 0..10 {
      seen.add(draw(people(20), 4, [], history, seed).round.groups)
    }

    history.rounds.push(only_groups([]))
  }

  expect seen.size == 100
}
