// Draws that have to keep pairs apart, and those that can't.

import freshgroups { History, Pair, Round, draw }
import random
import ./helpers { loner, named, people, random_pairs, sizes }
import ./model { splits_all }

test "a forbidden pair stays apart, even when they're the only strangers left" {
  var history = History.new()
  for seed in 0..30 {
    history = draw(people(6), 3, [("0", "1"), ("2", "an absentee")], history, seed).history
  }

  expect history.times_met("0", "1") == 0
  expect people(6)[2..].all(name => history.times_met("0", name) > 0)
}

test "names are compared exactly, so a misspelled pair keeps nobody apart" (seed: Int) {
  round = draw(named("Ann ann Bo"), 3, [("Ann", "bo")], History.new(), seed).round
  expect round.groups.map(group => group.sorted()) == [named("Ann Bo ann")]
}

test "someone who can't join any group sits out, if it may be their turn" {
  roster = people(9)
  expect draw(roster, 4, loner("3", roster), History.new(), each(0..10)).round.sitting_out == ["3"]
}

test "a draw fails rather than make someone sit out ahead of their turn" {
  roster = people(9)
  history = History { rounds: [Round { groups: [], sitting_out: ["3"] }] }
  expect draw(roster, 4, loner("3", roster), history, 0) fails :impossible
}

test "every table gets one person from each team" {
  roster = people(48)
  var teammates = List<Pair>()
  for first in 0..48 {
    for second in 0..first {
      if first % 6 == second % 6 { teammates.push(("{first}", "{second}")) }
    }
  }

  var history = History.new()
  for seed in 0..3 {
    drawn = draw(roster, 6, teammates, history, seed)
    expect splits_all(drawn.round, teammates)
    expect drawn.repeats.is_empty()
    history = drawn.history
  }
}

test "five rivals can't be spread over four tables" {
  roster = people(40)
  rivals = roster[..5].flat_map(name => loner(name, roster[..5]))
  expect draw(roster, 10, rivals, History.new(), 0, max_steps: 100_000) fails :impossible
  expect draw(roster, 8, rivals, History.new(), 0).round.groups.size == 5
}

test "no group is added to keep pairs apart, even if the host takes smaller groups" {
  // Groups of 3, 2 and 2 would do.
  roster = people(7)
  rivals = roster[..3].flat_map(name => loner(name, roster[..3]))
  expect draw(roster, 4, rivals, History.new(), 0, :smaller_groups) fails :impossible
  expect sizes(draw(roster, 3, rivals, History.new(), 0, :smaller_groups).round) == [3, 2, 2]
}

test "someone who avoids everyone makes a full round impossible" {
  roster = people(40)
  expect draw(roster, 2, loner("7", roster), History.new(), 0, max_steps: 100_000) fails :impossible
}

test "a search that's cut short doesn't call the round impossible" {
  roster = people(40)
  expect draw(roster, 2, loner("7", roster), History.new(), 0, max_steps: 0) fails :gave_up
}

test "a round is found when half of all pairs are forbidden" {
  seed = each(0..5)
  var rng = random.new(seed)
  pairs = random_pairs(60, 0.5, 5, edit rng)
  expect splits_all(draw(people(60), 5, pairs, History.new(), seed).round, pairs)
}
