// Rounds for camps who mustn't mix, whose answers were worked out by hand.

import freshgroups { History, Leftovers, Pair, Round, amend, draw, draw_with_offers }
import ./helpers { across, history_of }

type Camps { roster: List<Text>, pairs: List<Pair> }

// Names the first camp's people a0, a1 and so on, and the next one's b0, b1 and so on.
fn camps_of(counts: [Int]) -> Camps {
  camps = List.filled_by(
    counts.size,
    camp => List.filled_by(counts[camp], at => "{Char("abc"[camp])}{at}"),
  )
  Camps { roster: camps.flat_map(camp => copy camp), pairs: across(camps) }
}

// Gives each group's camp and size, as in "a4 a4 b5".
fn sizes(round: Round) -> Text {
  round.groups.map(group => "{Char(group[0][0])}{group.size}").sorted().join(" ")
}

// The camps get their round however short the search is, so few tests need the default effort.
const brief = 20_000

test "camps of 16 and 30 make fours and fives" {
  Camps { roster, pairs } = camps_of([16, 30])
  round = draw(roster, 5, pairs, History.new(), each(0..20), :smaller_groups, brief).round
  expect sizes(round) == "a4 a4 a4 a4 b5 b5 b5 b5 b5 b5" and round.sitting_out.is_empty()
}

const eights_and_nines = "a8 a8 a8 a8 b9 b9 b9 b9"

test "camps of 32 and 36 make eights and nines, round after round, even with pairs inside" {
  Camps { roster, pairs } = camps_of([32, 36])
  inside = each(List<Pair>(), [("a0", "a1"), ("b0", "b1")])
  seed = each(0..20)
  var history = History.new()
  for _ in 0..4 {
    drawn = draw(roster, 8, pairs + inside, history, seed, :join_groups, brief)
    expect sizes(drawn.round) == eights_and_nines
    history = drawn.history
  }
}

test "camps get their round at the default effort, with an offer or as an amendment" {
  set_time_limit(120s)
  Camps { roster, pairs } = camps_of([32, 36])
  drawn = draw_with_offers(roster, 8, pairs, History.new(), 0, ["a0"], :join_groups)
  expect sizes(drawn.round) == eights_and_nines and drawn.offers_not_taken == ["a0"]

  mixed = draw(roster, 8, [], History.new(), 0, :join_groups).history
  expect sizes(amend(roster, 8, pairs, mixed, 0, :join_groups).round) == eights_and_nines
}

test "camps of 16, 18 and 27 make eights and nines" {
  Camps { roster, pairs } = camps_of([16, 18, 27])
  round = draw(roster, 8, pairs, History.new(), each(0..20), :join_groups, brief).round
  expect sizes(round) == "a8 a8 b9 b9 c9 c9 c9"
}
