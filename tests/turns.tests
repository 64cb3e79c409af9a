// Who sits out, round after round.

import freshgroups { History, Round, draw }
import ./helpers { loner, only_groups, people }

test "everyone sits out once before anyone does twice" {
  roster = people(7)
  var history = History.new()
  for seed in 0..7 { history = draw(roster, 5, [], history, seed).history }
  expect roster.all(name => history.times_sat_out(name) == 2)
}

test "a turn is remembered while its owner is away" {
  var history = History { rounds: [Round { groups: [["Bo", "Cy"]], sitting_out: ["Ann"] }] }
  history = draw(["Bo", "Cy"], 2, [], history, 0).history
  expect draw(["Ann", "Bo", "Cy"], 2, [], history, each(0..20)).round.sitting_out != ["Ann"]
}

test "the turns stay level through a long workshop, by the host's own tally" {
  roster = people(7)
  var history = History.new(), tally = Map.of(roster, name => (copy name, 0))
  for seed in 0..140 {
    drawn = draw(roster, 3, [], history, seed, max_steps: 100)
    for name in drawn.round.sitting_out { tally.increment(name) }
    rounds = seed + 1
    expect tally.all((_, turns) => rounds / 7 <= turns <= rounds.ceil_div(7))
    history = drawn.history
  }
}

test "a turn from thousands of rounds ago still spares its owner" {
  turn = Round { groups: [], sitting_out: ["Ann", "Cy"] }
  history = History { rounds: [turn] + List.filled(5_000, only_groups([["Di", "Ed"]])) }
  expect draw(["Ann", "Bo", "Cy"], 2, [], history, each(0..10)).round.sitting_out == ["Bo"]
}

test "someone who's kept from many others still gets no more turns than they do" {
  roster = people(13)
  pairs = loner("0", roster[..5])
  seed = each(0..5)
  var history = History.new()
  for _ in 0..26 {
    history = draw(roster, 4, pairs, history, seed, max_steps: 10_000).history
  }

  expect roster.all(name => history.times_sat_out(name) == 2)
}

test "a newcomer sits out until they've caught up" {
  regulars = people(10)
  var history = History { rounds: List.filled(8, Round { groups: [], sitting_out: regulars }) }
  for seed in 0..8 {
    drawn = draw(regulars + ["Zoe"], 5, [], history, seed)
    expect drawn.round.sitting_out == ["Zoe"]
    history = drawn.history
  }
}
