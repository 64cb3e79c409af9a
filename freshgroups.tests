import json

// Returns the names "0", "1" and so on.
fn people(count: Size) -> List<Text> { List.filled_by(count, number => "{number}") }

fn sizes(round: Round) -> List<Int> { round.groups.map(group => Int(group.size)) }

test "everyone gets one place" {
  round = draw(people(11), 4, History.new(), each(0..5)).round
  expect sizes(round) == [4, 4]
  expect (round.groups.flat_map(group => copy group) + round.sitting_out).sorted()
    == people(11).sorted()
}

test "the host chooses what happens to the leftovers" {
  expect sizes(draw(people(14), 4, History.new(), 1, :join_groups).round) == [5, 5, 4]
  expect sizes(draw(people(14), 4, History.new(), 1, :smaller_groups).round) == [4, 4, 3, 3]
}

test "everyone sits out once before anyone does twice" {
  roster = people(7)
  var history = History.new()
  for seed in 0..7 { history = draw(roster, 5, history, seed).history }
  expect roster.all(name => history.times_sat_out(name) == 2)
}

test "a turn is remembered while its owner is away" {
  var history = History { rounds: [Round { groups: [["Bo", "Cy"]], sitting_out: ["Ann"] }] }
  history = draw(["Bo", "Cy"], 2, history, 0).history
  expect draw(["Ann", "Bo", "Cy"], 2, history, each(0..20)).round.sitting_out != ["Ann"]
}

test "a seed repeats its draw, even from a history that was saved" (seed: Int) {
  history = draw(people(9), 2, History.new(), seed).history
  saved = json.decode<History>(json.encode(history))
  expect draw(people(9), 2, saved, seed) == draw(people(9), 2, history, seed)
}

test "the first round is an even lottery" {
  // Five people can be split into two pairs and a spare in 15 ways.
  var counts = Map<List<List<Text>>, Int>()
  for seed in 0..3_000 {
    round = draw(people(5), 2, History.new(), seed).round
    counts.increment(round.groups.map(group => group.sorted()).sorted())
  }

  expect counts.size == 15 and counts.all((_, count) => 150 <= count <= 250)
}

test "a request that makes no sense is refused" {
  expect draw(people(4), each(Int.min_value(), 0, 1), History.new(), 0) fails :group_size_below_two
  expect draw(["Ann", "Bo", "Ann"], 2, History.new(), 0) fails :listed_twice("Ann")
  expect draw(people(each(0..4)), each(4, Int.max_value()), History.new(), 0) fails :too_few_people
}
