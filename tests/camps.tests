// Rounds for camps who mustn't mix, whose answers were worked out by hand.

import freshgroups { Change, History, Leftovers, Pair, Round, amend, draw, draw_with_offers }
import ./helpers { across, history_of, named, round_of }

type Camps { roster: List<Text>, pairs: List<Pair> }

// Names the first camp's people a0, a1 and so on, and the next one's b0, b1 and so on.
fn camps_of(counts: [Int]) -> Camps {
  camps = List.filled_by(
    counts.size,
    camp => List.filled_by(counts[camp], at => "{Char("abcd"[camp])}{at}"),
  )
  Camps { roster: camps.flat_map(camp => copy camp), pairs: across(camps) }
}

// Gives each group's camp and size, as in "a4 a4 b5".
fn camps_and_sizes(round: Round) -> Text {
  round.groups.map(group => "{Char(group[0][0])}{group.size}").sorted().join(" ")
}

// The camps get their round however short the search is, so few tests need the default effort.
const brief = 20_000

test "camps of 16 and 30 make fours and fives" {
  Camps { roster, pairs } = camps_of([16, 30])
  round = draw(roster, 5, pairs, History.new(), each(0..20), :smaller_groups, brief).round
  expect camps_and_sizes(round) == "a4 a4 a4 a4 b5 b5 b5 b5 b5 b5" and round.sitting_out.is_empty()
}

const eights_and_nines = "a8 a8 a8 a8 b9 b9 b9 b9"

test "camps of 32 and 36 make eights and nines, round after round, even with pairs inside" {
  Camps { roster, pairs } = camps_of([32, 36])
  inside = each(List<Pair>(), [("a0", "a1"), ("b0", "b1")])
  seed = each(0..20)
  var history = History.new()
  for _ in 0..4 {
    drawn = draw(roster, 8, pairs + inside, history, seed, :join_groups, brief)
    expect camps_and_sizes(drawn.round) == eights_and_nines
    history = drawn.history
  }
}

test "camps get their round at the default effort, with an offer or as an amendment" {
  set_time_limit(120s)
  Camps { roster, pairs } = camps_of([32, 36])
  drawn = draw_with_offers(roster, 8, pairs, History.new(), 0, ["a0"], :join_groups)
  expect camps_and_sizes(drawn.round) == eights_and_nines and drawn.offers_not_taken == ["a0"]

  mixed = draw(roster, 8, [], History.new(), 0, :join_groups).history
  expect camps_and_sizes(amend(roster, 8, pairs, mixed, 0, :join_groups).round) == eights_and_nines
}

test "camps of 16, 18 and 27 make eights and nines" {
  Camps { roster, pairs } = camps_of([16, 18, 27])
  round = draw(roster, 8, pairs, History.new(), each(0..20), :join_groups, brief).round
  expect camps_and_sizes(round) == "a8 a8 b9 b9 c9 c9 c9"
}

test "four camps, of 16, 18, 27 and 8, make eights and nines" {
  set_time_limit(120s)
  Camps { roster, pairs } = camps_of([16, 18, 27, 8])
  seed = each(0..20)
  max_steps = if seed == 0 { 20_000_000 } else { brief }
  round = draw(roster, 8, pairs, History.new(), seed, :join_groups, max_steps).round
  expect camps_and_sizes(round) == "a8 a8 b9 b9 c9 c9 c9 d8"
}

test "each camp's seats on the bench go to its own offers" {
  set_time_limit(120s)
  Camps { roster, pairs } = camps_of([9, 10])
  seed = each(0..20)
  max_steps = if seed == 0 { 20_000_000 } else { brief }
  offers = named("a0 a1 a2 b0")
  drawn = draw_with_offers(roster, 4, pairs, History.new(), seed, offers, :sit_out, max_steps)
  expect camps_and_sizes(drawn.round) == "a4 a4 b4 b4"

  bench = drawn.round.sitting_out.sorted()
  expect bench is ["a0" | "a1" | "a2", "b0", other] and other.starts_with("b")
  expect drawn.offers_not_taken == offers[..3].filter(name => name != bench[0])
}

test "someone who may sit with either camp makes up the smaller one's group" (seed: Int) {
  Camps { roster, pairs } = camps_of([3, 4])
  round = draw(roster + ["Ivy"], 4, pairs, History.new(), seed).round
  expect round.groups.map(group => group.sorted()).sorted()
    == [named("Ivy a0 a1 a2"), named("b0 b1 b2 b3")]
}

fn groups_of(size: Size, names: [Text]) -> List<List<Text>> {
  names.chunks(size).map(group => copy group)
}

fn without(gone: Str, roster: [Text]) -> List<Text> {
  roster.filter(name => not named(gone).has(name))
}

test "six moves mend camps of 25 and 42 when three people leave" {
  set_time_limit(120s)
  Camps { roster, pairs } = camps_of([25, 42])
  groups = groups_of(5, roster[..25]) + groups_of(6, roster[25..37]) + groups_of(5, roster[37..])
  history = history_of([Round { groups, sitting_out: [] }])
  seed = each(0..20)
  max_steps = if seed == 0 { 20_000_000 } else { brief }
  amended = amend(without("a0 b12 b17", roster), 5, pairs, history, seed, :join_groups, max_steps)
  expect amended.closed == [0] and amended.changes.size == 9
  expect amended.changes[..4].map(change => change.name) == named("a1 a2 a3 a4")
  expect camps_and_sizes(amended.round) == "a6 a6 a6 a6 b5 b5 b5 b5 b5 b5 b5 b5"
  expect amended.changes[4..6].map(change => change.from) == [:group(5), :group(6)]
  expect amended.changes[4..6].all(change => change.to is :group(6) | :group(7))
}

test "eight moves mend camps of 57 and 59 when they need another group" {
  set_time_limit(120s)
  Camps { roster, pairs } = camps_of([57, 59])
  groups = groups_of(8, roster[..56] + roster[57..113])
  history = history_of([Round { groups, sitting_out: named("a56 b56 b57 b58") }])
  seed = each(0..20)
  max_steps = if seed == 2 { 20_000_000 } else { brief }
  amended =
    amend(without("a16 b1 b37", roster), 8, pairs, history, seed, :smaller_groups, max_steps)
  expect amended.changes.count(change => change.to is not :away) == 8
  expect amended.changes[0] == Change { name: "a56", from: :bench, to: :group(2) }

  joined = amended.changes.filter(change => change.to == :group(14))
  expect amended.round.groups.size == 15 and joined.size == 7
  expect joined[4..].map(change => change.name) == named("b56 b57 b58")
  expect Set.of(joined[..4].map(change => change.from)).size == 4
}

test "a new pair within a camp only costs the two moves that split it" (seed: Int) {
  Camps { roster, pairs } = camps_of([32, 36])
  groups = groups_of(8, roster[..32]) + groups_of(9, roster[32..])
  history = history_of([Round { groups, sitting_out: [] }])
  amended = amend(roster, 8, pairs + [("a0", "a1")], history, seed, :join_groups, brief)
  expect amended.changes.size == 2
}

test "a lone arrival joins the freshest group of her camp" (seed: Int) {
  Camps { roster, pairs } = camps_of([7, 6])
  history = history_of([round_of("a0 a6"), round_of("a0 a1 a2 / b0 b1 b2 / a3 a4 a5 / b3 b4 b5")])
  expect amend(roster, 3, pairs, history, seed, :join_groups, each(0, brief)).changes
    == [Change { name: "a6", from: :away, to: :group(2) }]
}

const mentors = named("Ann Bo Cy Di")
const learners = named("Ed Flo Gus")

// Forbids every pair of these people.
fn within(side: [Text]) -> List<Pair> { across(side.map(name => [copy name].list())) }

test "two sides of unequal size can't be paired off once it's the smaller one's turn" (seed: Int) {
  roster = mentors + learners
  pairs = within(mentors) + within(learners)
  var history = History.new()
  for _ in 0..4 { history = draw(roster, 2, pairs, history, seed).history }
  expect history.rounds.flat_map(round => copy round.sitting_out).sorted() == mentors
  expect draw(roster, 2, pairs, history, seed) fails :impossible
  expect draw_with_offers(roster, 2, pairs, history, seed, mentors) fails :impossible

  // These are the ways out that README.md gives.
  expect draw(roster[1..], 2, pairs, history, seed).round.sitting_out.is_empty()
  expect learners.has(draw(roster, 2, pairs[1..], history, seed).round.sitting_out[0])
  for edit round in history.rounds { round.sitting_out.clear() }
  expect mentors.has(draw(roster, 2, pairs, history, seed).round.sitting_out[0])
}

test "camps that don't fit the groups' sizes are refused" {
  Camps { roster, pairs } = camps_of([10, 10])
  leftovers = each(Leftovers.all)
  expect draw(roster, 4, pairs, History.new(), 0, leftovers, brief) fails :impossible | :gave_up
}
