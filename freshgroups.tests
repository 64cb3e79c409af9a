import json
import random
import ./tests/helpers { history_of, loner, only_groups, people, random_pairs, sizes }
import ./tests/model { Request, splits_all }

test "everyone gets one place" {
  round = draw(people(11), 4, [], History.new(), each(0..5)).round
  expect sizes(round) == [4, 4]
  expect (round.groups.flat_map(group => copy group) + round.sitting_out).sorted()
    == people(11).sorted()
}

test "the host chooses what happens to the leftovers" {
  expect sizes(draw(people(14), 4, [], History.new(), 1, :join_groups).round) == [5, 5, 4]
  expect sizes(draw(people(14), 4, [], History.new(), 1, :smaller_groups).round) == [4, 4, 3, 3]
}

test "everyone sits out once before anyone does twice" {
  roster = people(7)
  var history = History.new()
  for seed in 0..7 { history = draw(roster, 5, [], history, seed).history }
  expect roster.all(name => history.times_sat_out(name) == 2)
}

test "a turn is remembered while its owner is away" {
  var history = History { rounds: [Round { groups: [["Bo", "Cy"]], sitting_out: ["Ann"] }] }
  history = draw(["Bo", "Cy"], 2, [], history, 0).history
  expect draw(["Ann", "Bo", "Cy"], 2, [], history, each(0..20)).round.sitting_out != ["Ann"]
}

test "the turns stay level through a long workshop, by the host's own tally" {
  roster = people(7)
  var history = History.new(), tally = Map.of(roster, name => (copy name, 0))
  for seed in 0..140 {
    drawn = draw(roster, 3, [], history, seed, max_steps: 100)
    for name in drawn.round.sitting_out { tally.increment(name) }
    rounds = seed + 1
    expect tally.all((_, turns) => rounds / 7 <= turns <= rounds.ceil_div(7))
    history = drawn.history
  }
}

test "a turn from thousands of rounds ago still spares its owner" {
  turn = Round { groups: [], sitting_out: ["Ann", "Cy"] }
  history = History { rounds: [turn] + List.filled(5_000, only_groups([["Di", "Ed"]])) }
  expect draw(["Ann", "Bo", "Cy"], 2, [], history, each(0..10)).round.sitting_out == ["Bo"]
}

test "a seed repeats its draw, even from a history that was saved" (seed: Int) {
  history = draw(people(9), 2, [], History.new(), seed).history
  saved = json.decode<History>(json.encode(history))
  expect draw(people(9), 2, [], saved, seed) == draw(people(9), 2, [], history, seed)
}

// Says whether there are `ways` different groupings, and each is within a quarter of its share.
fn is_even_lottery(rounds: [Round], ways: Int) -> Bool {
  var counts = Map<List<List<Text>>, Int>()
  for round in rounds {
    counts.increment(round.groups.map(group => group.sorted()).sorted())
  }

  share = rounds.size / ways
  counts.size == ways and counts.all((_, count) => (count - share).abs() <= share / 4)
}

// Draws five people into two pairs and a spare, once for each of many seeds.
fn many_draws(pairs: [Pair], history: History) -> List<Round> {
  List.filled_by(3_000, seed => draw(people(5), 2, pairs, history, seed).round)
}

test "the first round is an even lottery" {
  // There are 5 choices of a spare, and 3 ways to pair off the rest.
  expect is_even_lottery(many_draws([], History.new()), 15)
}

test "a later round is an even lottery among those whose turn it may be" {
  // Those who have sat out are no likelier to be paired with each other than with anyone else.
  spared = each(1..5)
  history = History { rounds: [Round { groups: [], sitting_out: people(spared) }] }
  expect is_even_lottery(many_draws([], history), (5 - spared) * 3)
}

test "the lottery is open to everyone again when a cycle of turns ends" {
  history = History {
    rounds: List.filled(each(1, 40), Round { groups: [], sitting_out: people(5) }),
  }

  expect is_even_lottery(many_draws([], history), 15)
}

test "equally fresh rounds are equally likely" {
  // Any of four people may be the spare, and one of the 3 ways to pair off the rest has a repeat.
  history = History { rounds: [Round { groups: [["0", "1"], ["2", "3"]], sitting_out: ["4"] }] }
  expect is_even_lottery(many_draws([], history), 8)
}

test "the bench goes by chance when pairs are kept apart" {
  // Everyone avoids both neighbors in a ring, which leaves one round for each spare.
  ring: List<Pair> = List.filled_by(5, at => ("{at}", "{(at + 1) % 5}"))
  expect is_even_lottery(many_draws(ring, History.new()), 5)
}

test "a forbidden pair tilts the lottery for the bench, but not far" {
  // An even share is 1,000, and the two in the pair get about 1,270.
  roster = people(7)
  var turns = Map<Text, Int>()
  for seed in 0..7_000 {
    turns.increment(draw(roster, 3, [("0", "1")], History.new(), seed).round.sitting_out[0])
  }

  expect turns.size == 7 and turns.all((_, count) => 800 <= count <= 1_400)
}

test "someone who's kept from many others still gets no more turns than they do" {
  roster = people(13)
  pairs = loner("0", roster[..5])
  seed = each(0..5)
  var history = History.new()
  for _ in 0..26 {
    history = draw(roster, 4, pairs, history, seed, max_steps: 10_000).history
  }

  expect roster.all(name => history.times_sat_out(name) == 2)
}

test "a newcomer sits out until they've caught up" {
  regulars = people(10)
  var history = History { rounds: List.filled(8, Round { groups: [], sitting_out: regulars }) }
  for seed in 0..8 {
    drawn = draw(regulars + ["Zoe"], 5, [], history, seed)
    expect drawn.round.sitting_out == ["Zoe"]
    history = drawn.history
  }
}

test "no place on a long roster is likelier to sit out than another" {
  roster = people(100)
  history = History { rounds: [Round { groups: [], sitting_out: roster[40..60] }] }
  var turns = Map<Text, Int>()
  for seed in 0..2_000 {
    for name in draw(roster, 30, [], history, seed).round.sitting_out { turns.increment(name) }
  }

  // Ten of 80 people sit out each time, so each can expect 250 turns.
  expect turns.size == 80 and turns.all((_, count) => 190 <= count <= 310)
}

test "one seed gives a new shuffle each time the history grows" {
  // These rounds have nobody in them, so only their number can change the draw.
  seed = each(0, 7, -1)
  var history = History.new(), rounds = List<Round>()
  for _ in 0..100 {
    rounds.push(draw(people(20), 4, [], history, seed).round)
    history.rounds.push(only_groups([]))
  }

  expect Set.of(rounds.map(round => round.groups.map(group => group.sorted()).sorted())).size == 100
}

test "one seed's shuffles aren't another seed's, a round later" {
  var history = History.new(), seen = Set<List<List<Text>>>()
  for _ in 0..10 {
    for seed in 0..10 {
      seen.add(draw(people(20), 4, [], history, seed).round.groups)
    }

    history.rounds.push(only_groups([]))
  }

  expect seen.size == 100
}

test "a request that makes no sense is refused" {
  expect draw(
    people(4),
    each(Int.min_value(), 0, 1),
    [],
    History.new(),
    0,
  ) fails :group_size_below_two
  expect draw(["Ann", "Bo", "Ann"], 2, [], History.new(), 0) fails :listed_twice("Ann")
  expect draw(people(4), 2, [("1", "1")], History.new(), 0) fails :apart_from_self("1")
  expect draw(
    people(each(0..4)),
    each(4, Int.max_value()),
    [],
    History.new(),
    0,
  ) fails :too_few_people
}

test "a pair that names one person twice is a mistake, even if they're away" {
  expect draw(people(4), 2, [("Zoe", "Zoe")], History.new(), 0) fails :apart_from_self("Zoe")
}

test "a problem's message names the person that it's about" {
  expect "{Problem.listed_twice("Ann")}" == "Ann is on the roster twice"
  expect "{Problem.apart_from_self("Bo")}" == "a pair to keep apart names Bo twice"
}

test "a repeat says how often and how lately the pair met" {
  together = Round { groups: [["Bo", "Ann", "Zoe"]], sitting_out: [] }
  separate = Round { groups: [["Ann", "Zoe"]], sitting_out: ["Bo", "Cy"] }
  history = History { rounds: [together, together, separate] }
  expect draw(["Ann", "Bo", "Cy"], 3, [], history, 0).repeats
    == [Repeat { first: "Ann", second: "Bo", times_met: 2, rounds_ago: 2 }]
}

// There are few names, so that generated rounds overlap. They also list people twice, have empty
// groups and name people who are away.
type Guest = Int where 0 <= it < 10
data PastRound { groups: List<List<Guest>>, sitting_out: List<Guest> }
type Attendance = Int where 4 <= it <= 8
type SmallSize = Int where 2 <= it <= 4

fn names(guests: [Guest]) -> List<Text> { guests.map(guest => "{guest}") }

fn rounds_of(past: [PastRound]) -> List<Round> {
  past.map(round => Round {
    groups: round.groups.map(group => names(group)),
    sitting_out: names(round.sitting_out),
  })
}

test "the repeats are just those that a plain reading of the history finds" (
  past: List<PastRound>,
  count: Attendance,
  size: SmallSize,
  leftovers: Leftovers,
  seed: Int,
) {
  request = Request { roster: people(count), size, leftovers, earlier: rounds_of(past) }
  history = history_of(request.earlier)
  drawn = draw(request.roster, size, [], history, seed, leftovers: leftovers)
  expect drawn.repeats == request.repeats(drawn.round)
  expect drawn.repeats.all(each => each.times_met == history.times_met(each.first, each.second))
}

test "a large group's repeats are each listed once, in the roster's order" {
  roster = people(60)
  history = History { rounds: List.filled(40, only_groups([roster.reversed()])) }
  var expected = List<Repeat>()
  for at, first in roster {
    for second in roster[at + 1..] {
      expected.push(Repeat { first, second, times_met: 40, rounds_ago: 1 })
    }
  }

  expect draw(roster, 60, [], history, 0, max_steps: 0).repeats == expected
}

test "a past group that lists its people a million times is one meeting, and is quickly read" {
  history = History { rounds: [only_groups([List.filled_by(1_000_000, at => "{at % 2}")])] }
  expect draw(people(2), 2, [], history, 0).repeats
    == [Repeat { first: "0", second: "1", times_met: 1, rounds_ago: 1 }]
}

test "four people meet in all three ways, and then go back to the oldest" {
  seed = each(0..10)
  var history = History.new()
  for _ in 0..3 {
    drawn = draw(people(4), 2, [], history, seed)
    expect drawn.repeats.is_empty()
    history = drawn.history
  }

  expect draw(people(4), 2, [], history, seed).repeats.map(repeat => repeat.rounds_ago) == [3, 3]
}

test "nine people in threes each meet everyone in four rounds" {
  seed = each(0..10)
  var history = History.new()
  for _ in 0..4 {
    drawn = draw(people(9), 3, [], history, seed)
    expect drawn.repeats.is_empty()
    history = drawn.history
  }
}

test "a stranger is preferred to someone met thousands of rounds ago" {
  rounds = [only_groups([["0", "1"], ["0", "2"]])] + List.filled(5_000, only_groups([]))
  expect draw(people(4), 2, [], History { rounds }, each(0..5)).repeats.is_empty()
}

test "when turns are level, the bench is chosen to avoid a repeat" {
  history = History { rounds: [only_groups([["0", "1"], ["0", "2"]])] }
  expect draw(people(3), 2, [], history, each(0..10)).round.sitting_out == ["0"]
}

test "no fair swap would make a round fresher, however short the search" (
  past: List<PastRound>,
  count: Attendance,
  size: SmallSize,
  leftovers: Leftovers,
  max_steps: u8,
  seed: Int,
) {
  request = Request { roster: people(count), size, leftovers, earlier: rounds_of(past) }
  history = history_of(request.earlier)
  round = draw(request.roster, size, [], history, seed, leftovers, max_steps).round
  expect request.is_fair_and_apart(round)
  expect not request.has_better_swap(round, other => request.draw_score(other))
}

test "a forbidden pair stays apart, even when they're the only strangers left" {
  var history = History.new()
  for seed in 0..30 {
    history = draw(people(6), 3, [("0", "1"), ("2", "an absentee")], history, seed).history
  }

  expect history.times_met("0", "1") == 0
  expect people(6)[2..].all(name => history.times_met("0", name) > 0)
}

test "someone who can't join any group sits out, if it may be their turn" {
  roster = people(9)
  expect draw(roster, 4, loner("3", roster), History.new(), each(0..10)).round.sitting_out == ["3"]
}

test "a draw fails rather than make someone sit out ahead of their turn" {
  roster = people(9)
  history = History { rounds: [Round { groups: [], sitting_out: ["3"] }] }
  expect draw(roster, 4, loner("3", roster), history, 0) fails :impossible
}

test "every table gets one person from each team" {
  roster = people(48)
  var teammates = List<Pair>()
  for first in 0..48 {
    for second in 0..first {
      if first % 6 == second % 6 { teammates.push(("{first}", "{second}")) }
    }
  }

  var history = History.new()
  for seed in 0..3 {
    drawn = draw(roster, 6, teammates, history, seed)
    expect splits_all(drawn.round, teammates)
    expect drawn.repeats.is_empty()
    history = drawn.history
  }
}

test "five rivals can't be spread over four tables" {
  roster = people(40)
  rivals = roster[..5].flat_map(name => loner(name, roster[..5]))
  expect draw(roster, 10, rivals, History.new(), 0, max_steps: 100_000) fails :impossible
  expect draw(roster, 8, rivals, History.new(), 0).round.groups.size == 5
}

test "no group is added to keep pairs apart, even if the host takes smaller groups" {
  // Groups of 3, 2 and 2 would do.
  roster = people(7)
  rivals = roster[..3].flat_map(name => loner(name, roster[..3]))
  expect draw(roster, 4, rivals, History.new(), 0, :smaller_groups) fails :impossible
  expect sizes(draw(roster, 3, rivals, History.new(), 0, :smaller_groups).round) == [3, 2, 2]
}

test "someone who avoids everyone makes a full round impossible" {
  roster = people(40)
  expect draw(roster, 2, loner("7", roster), History.new(), 0, max_steps: 100_000) fails :impossible
}

test "a search that's cut short doesn't call the round impossible" {
  roster = people(40)
  expect draw(roster, 2, loner("7", roster), History.new(), 0, max_steps: 0) fails :gave_up
}

test "a round is found when half of all pairs are forbidden" {
  seed = each(0..5)
  var rng = random.new(seed)
  pairs = random_pairs(60, 0.5, 5, edit rng)
  expect splits_all(draw(people(60), 5, pairs, History.new(), seed).round, pairs)
}

test "the rules hold through a workshop whose attendance changes" {
  leftovers = each(Leftovers.all)
  size = each(2, 3, 4)

  // A short search often leaves the forbidden pairs to the exhaustive one, or gives up.
  max_steps = each(40, 20_000)
  var rng = random.new(size), history = History.new()
  pairs = random_pairs(14, 0.15, 1, edit rng)
  for seed in 0..25 {
    roster = rng.sample(people(14), rng.between(8, 14))
    drawn = draw(roster, size, pairs, history, seed, leftovers, max_steps) catch e {
      expect e is :impossible or (e is :gave_up and max_steps == 40)
      continue
    }

    round = drawn.round
    playing = round.groups.flat_map(group => copy group)
    expect (playing + round.sitting_out).sorted() == roster.sorted()
    expect splits_all(round, pairs)
    request = Request { roster, size, leftovers, pairs, earlier: history.rounds }
    expect not request.has_better_swap(round, other => request.draw_score(other))
    for benched in round.sitting_out {
      expect playing.all(name => history.times_sat_out(benched) <= history.times_sat_out(name))
      expect drawn.history.times_sat_out(benched) == history.times_sat_out(benched) + 1
    }

    history = drawn.history
  }

  expect history.rounds.size >= 15
}

test "ten people get the best pairing there is, round after round" {
  roster = people(10)
  var history = History.new()
  for seed in 0..25 {
    drawn = draw(roster, 2, [], history, seed)
    request = Request { roster, size: 2, earlier: history.rounds }
    expect request.staleness(drawn.round) == request.freshest_pairing(roster)
    history = drawn.history
  }
}

fn scaled(known: [List<Acquaintance>], factor: Int) -> List<List<Acquaintance>> {
  known.map(own => own.map(met => Acquaintance { ..met, penalty: met.penalty * factor }))
}

test "costs as large as a vast crowd's get the answers that small ones do" (seed: Int) {
  var rng = random.new(seed)
  roster = people(rng.between(20, 40))
  size = rng.between(4, roster.size / 2)
  pairs = random_pairs(roster.size, each(0.05, 1.0), size, edit rng)
  (index, shape) = read_request(roster, size, pairs, :sit_out)
  avoids = apart.avoided(index, pairs)
  past = List.filled_by(3, _ => only_groups([rng.sample(roster, roster.size / 2)]))
  known = meetings.acquaintances(index, History { rounds: past })
  turns = List.filled(roster.size, Size(0))
  offered = roster.map(_ => rng.chance(0.9))
  homes = roster.map(_ => if rng.chance(0.3) { Place.bench } else { Place.group(rng.below(2)) })
  start = Seating.random(shape, turns, edit rng)
  tables = Tables.new(2, shape.group_count)

  // At this scale, what a single forbidden pair costs only just fits in an Int.
  largest = Int.max_value() / (roster.size + 1) / swaps.cost_of_all(links_of(known))
  var answers = List<(List<Person>, List<Person>)>()
  for factor in [1_000_000, largest] {
    costly = scaled(known, factor)
    rng = random.new(seed)
    drawn = take_some_offers(shape, turns, offered, costly, avoids, 50_000, edit rng)
    mended = mend(start, tables, homes, costly, avoids, 50_000, edit rng)
    answers.push((copy drawn.order, copy mended.seating.order))
  }

  expect answers[0] == answers[1]
}
