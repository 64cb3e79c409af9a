// How a draw reports the pairs who meet again, and how it steers away from them.

import freshgroups { History, Leftovers, Repeat, Round, draw }
import ./helpers { history_of, only_groups, people }
import ./model { Request }

// There are few names, so that generated rounds overlap. They also list people twice, have empty
// groups and name people who are away.
type Guest = Int where 0 <= it < 10
data PastRound { groups: List<List<Guest>>, sitting_out: List<Guest> }
type Attendance = Int where 4 <= it <= 8
type SmallSize = Int where 2 <= it <= 4

fn names(guests: [Guest]) -> List<Text> { guests.map(guest => "{guest}") }

fn rounds_of(past: [PastRound]) -> List<Round> {
  past.map(round => Round {
    groups: round.groups.map(group => names(group)),
    sitting_out: names(round.sitting_out),
  })
}

test "a repeat says how often and how lately the pair met" {
  together = Round { groups: [["Bo", "Ann", "Zoe"]], sitting_out: [] }
  separate = Round { groups: [["Ann", "Zoe"]], sitting_out: ["Bo", "Cy"] }
  history = History { rounds: [together, together, separate] }
  expect draw(["Ann", "Bo", "Cy"], 3, [], history, 0).repeats
    == [Repeat { first: "Ann", second: "Bo", times_met: 2, rounds_ago: 2 }]
}

test "the repeats are just those that a plain reading of the history finds" (
  past: List<PastRound>,
  count: Attendance,
  size: SmallSize,
  leftovers: Leftovers,
  seed: Int,
) {
  request = Request { roster: people(count), size, leftovers, earlier: rounds_of(past) }
  history = history_of(request.earlier)
  drawn = draw(request.roster, size, [], history, seed, leftovers: leftovers)
  expect drawn.repeats == request.repeats(drawn.round)
  expect drawn.repeats.all(each => each.times_met == history.times_met(each.first, each.second))
}

test "a large group's repeats are each listed once, in the roster's order" {
  roster = people(60)
  history = History { rounds: List.filled(40, only_groups([roster.reversed()])) }
  var expected = List<Repeat>()
  for at, first in roster {
    for second in roster[at + 1..] {
      expected.push(Repeat { first, second, times_met: 40, rounds_ago: 1 })
    }
  }

  expect draw(roster, 60, [], history, 0, max_steps: 0).repeats == expected
}

test "a past group that lists its people a million times is one meeting, and is quickly read" {
  history = History { rounds: [only_groups([List.filled_by(1_000_000, at => "{at % 2}")])] }
  expect draw(people(2), 2, [], history, 0).repeats
    == [Repeat { first: "0", second: "1", times_met: 1, rounds_ago: 1 }]
}

test "four people meet in all three ways, and then go back to the oldest" {
  seed = each(0..10)
  var history = History.new()
  for _ in 0..3 {
    drawn = draw(people(4), 2, [], history, seed)
    expect drawn.repeats.is_empty()
    history = drawn.history
  }

  expect draw(people(4), 2, [], history, seed).repeats.map(repeat => repeat.rounds_ago) == [3, 3]
}

test "nine people in threes each meet everyone in four rounds" {
  seed = each(0..10)
  var history = History.new()
  for _ in 0..4 {
    drawn = draw(people(9), 3, [], history, seed)
    expect drawn.repeats.is_empty()
    history = drawn.history
  }
}

test "a stranger is preferred to someone met thousands of rounds ago" {
  rounds = [only_groups([["0", "1"], ["0", "2"]])] + List.filled(5_000, only_groups([]))
  expect draw(people(4), 2, [], History { rounds }, each(0..5)).repeats.is_empty()
}

test "when turns are level, the bench is chosen to avoid a repeat" {
  history = History { rounds: [only_groups([["0", "1"], ["0", "2"]])] }
  expect draw(people(3), 2, [], history, each(0..10)).round.sitting_out == ["0"]
}

test "no fair swap would make a round fresher, however short the search" (
  past: List<PastRound>,
  count: Attendance,
  size: SmallSize,
  leftovers: Leftovers,
  max_steps: u8,
  seed: Int,
) {
  request = Request { roster: people(count), size, leftovers, earlier: rounds_of(past) }
  history = history_of(request.earlier)
  round = draw(request.roster, size, [], history, seed, leftovers, max_steps).round
  expect request.is_fair_and_apart(round)
  expect not request.has_better_swap(round, other => request.draw_score(other))
}

test "ten people get the best pairing there is, round after round" {
  roster = people(10)
  var history = History.new()
  for seed in 0..25 {
    drawn = draw(roster, 2, [], history, seed)
    request = Request { roster, size: 2, earlier: history.rounds }
    expect request.staleness(drawn.round) == request.freshest_pairing(roster)
    history = drawn.history
  }
}
