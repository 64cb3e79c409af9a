// Draws with offers to sit out, whose answers were worked out by hand.

import freshgroups { Change, Draw, History, Pair, Repeat, Round, amend, draw, draw_with_offers }
import ./helpers { history_of, named, people, round_of }

const seven = named("Ann Bo Cy Di Ed Flo Gus")

test "someone who offers sits out, and has had a turn" (seed: Int) {
  drawn = draw_with_offers(seven, 3, [], History.new(), seed, ["Cy"])
  expect drawn.round.sitting_out == ["Cy"] and drawn.offers_not_taken.is_empty()
  expect drawn.history.rounds == [drawn.round] and drawn.history.times_sat_out("Cy") == 1
}

test "someone who offers plays if nobody has to sit out" (seed: Int) {
  drawn = draw_with_offers(seven, 3, [], History.new(), seed, ["Cy"], :join_groups)
  expect drawn.round.groups.map(group => group.size) == [4, 3]
  expect drawn.round.sitting_out.is_empty() and drawn.offers_not_taken == ["Cy"]
}

test "more offers than seats go by an even lottery, and the rest are listed in the roster's order" {
  var turns = Map<Text, Int>()
  for seed in 0..900 {
    drawn = draw_with_offers(seven, 3, [], History.new(), seed, named("Flo Bo Zed Di Bo"))
    expect drawn == draw_with_offers(seven, 3, [], History.new(), seed, named("Bo Di Flo"))
    expect drawn.round.sitting_out.size == 1 and not "{drawn}".contains("Zed")
    benched = drawn.round.sitting_out[0]
    expect drawn.offers_not_taken == named("Bo Di Flo").filter(name => name != benched)
    turns.increment(benched)
  }

  expect turns.keys().sorted() == named("Bo Di Flo")
  expect turns.all((_, count) => 250 <= count <= 350)
}

test "the seats that no offer fills go by an even lottery" {
  var turns = Map<Text, Int>()
  for seed in 0..1_500 {
    drawn = draw_with_offers(seven + named("Hal Ivy Jo Kit"), 4, [], History.new(), seed, ["Bo"])
    expect drawn.round.sitting_out.size == 3 and drawn.round.sitting_out.has("Bo")
    for name in drawn.round.sitting_out { turns.increment(name) }
  }

  expect turns.size == 11 and turns.all((name, count) => name == "Bo" or 240 <= count <= 360)
}

test "those whose offers aren't taken are no likelier to share a group" {
  // Two of the three play, and one of the 3 ways to pair off four people has them together.
  var together = 0
  for seed in 0..900 {
    drawn = draw_with_offers(people(5), 2, [], History.new(), seed, people(3))
    together += drawn.history.times_met(drawn.offers_not_taken[0], drawn.offers_not_taken[1])
  }

  expect 250 <= together <= 350
}

test "an offer counts for more than fresher groups, which choose among offers" (seed: Int) {
  roster = named("Ann Bo Cy")
  history = history_of([round_of("Ann Bo")])
  expect draw_with_offers(roster, 2, [], history, seed, []).round.sitting_out is ["Ann"] | ["Bo"]

  one = draw_with_offers(roster, 2, [], history, seed, ["Cy"])
  expect one.round.sitting_out == ["Cy"]
  expect one.repeats == [Repeat { first: "Ann", second: "Bo", times_met: 1, rounds_ago: 1 }]

  both = draw_with_offers(roster, 2, [], history, seed, ["Ann", "Cy"])
  expect both.round.sitting_out == ["Ann"] and both.repeats.is_empty()
  expect both.offers_not_taken == ["Cy"]
}

test "an offer that was taken spares its owner in the next round" (seed: Int) {
  roster = seven[..5]
  drawn =
    draw_with_offers(roster, 2, [], history_of([round_of("Ann Bo / Cy Di", "Ed")]), seed, ["Di"])
  expect drawn.round.sitting_out == ["Di"] and drawn.repeats.is_empty()
  expect draw(roster, 2, [], drawn.history, seed).round.sitting_out is ["Ann"] | ["Bo"] | ["Cy"]
}

test "an offer isn't taken ahead of its owner's turn" (seed: Int) {
  history = history_of([round_of("Ann Bo / Cy Di", "Ed")])
  drawn = draw_with_offers(seven[..5], 2, [], history, seed, ["Ed"])
  expect drawn.round.sitting_out != ["Ed"] and drawn.offers_not_taken == ["Ed"]
}

test "a round with an offer keeps its pairs apart, and needs no amending" (seed: Int) {
  pairs: List<Pair> = [("Ann", "Bo")]
  drawn = draw_with_offers(seven, 3, pairs, History.new(), seed, ["Gus"])
  expect drawn.round.sitting_out == ["Gus"] and drawn.history.times_met("Ann", "Bo") == 0

  amended = amend(seven, 3, pairs, drawn.history, seed)
  expect amended.round == drawn.round and amended.changes.is_empty()
}

test "an offer isn't taken if the bench is needed to keep pairs apart" (seed: Int) {
  rivals: List<Pair> = [("Ann", "Bo"), ("Ann", "Cy"), ("Bo", "Cy")]
  drawn = draw_with_offers(seven, 3, rivals, History.new(), seed, ["Gus"])
  expect drawn.round.sitting_out is ["Ann"] | ["Bo"] | ["Cy"]
  expect drawn.offers_not_taken == ["Gus"]
}

test "the seats that aren't needed to keep pairs apart still go to offers, by chance" {
  // One of the three rivals has to sit out, which leaves two seats.
  rivals: List<Pair> = [("0", "1"), ("0", "2"), ("1", "2")]
  var turns = Map<Text, Int>()
  for seed in 0..300 {
    drawn =
      draw_with_offers(people(11), 4, rivals, History.new(), seed, named("7 8 9"), max_steps: 5_000)
    expect drawn.offers_not_taken.size == 1
    for name in drawn.round.sitting_out { turns.increment(name) }
  }

  expect named("0 1 2").all(name => 70 <= turns[name] <= 130)
  expect named("7 8 9").all(name => 170 <= turns[name] <= 230)
}

test "an offer from someone who is away changes nothing" (seed: Int) {
  earlier = history_of([round_of("Ann Bo Cy / Di Ed Flo", "Gus")])
  Draw { round, repeats, history } = draw(seven, 3, [("Ann", "Di")], earlier, seed)
  drawn = draw_with_offers(seven, 3, [("Ann", "Di")], earlier, seed, ["Zed"])
  expect drawn.round == round and drawn.repeats == repeats and drawn.history == history
  expect drawn.offers_not_taken.is_empty()
}

test "a round that was written by hand is at most one turn and one meeting" (seed: Int) {
  history = history_of([
    round_of("Bo Cy / Cy Bo", "Ann Ann"),
    Round { groups: [], sitting_out: ["Bo", "Cy"] },
  ])
  expect history.times_sat_out("Ann") == 1 and history.times_met("Bo", "Bo") == 1

  drawn = draw_with_offers(named("Ann Bo Cy"), 2, [], history, seed, ["Ann"])
  expect drawn.round.sitting_out == ["Ann"]
  expect drawn.repeats == [Repeat { first: "Bo", second: "Cy", times_met: 1, rounds_ago: 2 }]
}

test "an amendment may give a place to someone who offered, and she has then had no turn" (
  seed: Int,
) {
  drawn = draw_with_offers(seven, 3, [], History.new(), seed, ["Cy"])
  expect drawn.round.sitting_out == ["Cy"]

  at = drawn.round.groups.find_where(group => group.has("Bo")) else panic("Bo plays")
  amended = amend(named("Ann Cy Di Ed Flo Gus"), 3, [], drawn.history, seed)
  expect amended.changes == [
    Change { name: "Cy", from: :bench, to: :group(at) },
    Change { name: "Bo", from: :group(at), to: :away },
  ]
  expect amended.history.times_sat_out("Cy") == 0
}
