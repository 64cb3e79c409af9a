// Amendments whose answers were worked out by hand. Groups are counted from 0.

import freshgroups { Change, History, HistoryProblem, Pair, Place, Repeat, Round, amend, draw }
import ./helpers { history_of, named, people, round_of }

fn change(name: Str, from: Place, to: Place) -> Change { Change { name, from, to } }

const two_threes = history_of([round_of("Ann Bo Cy / Di Ed Flo", "Gus")])
const three_threes = history_of([round_of("Ann Bo Cy / Di Ed Flo / Gus Hal Ivy")])

test "someone from the bench takes the place of someone who leaves" (seed: Int) {
  amended = amend(named("Ann Cy Di Ed Flo Gus"), 3, [], two_threes, seed)
  expect amended.round == round_of("Ann Cy Gus / Di Ed Flo")
  expect amended.changes == [change("Gus", :bench, :group(0)), change("Bo", :group(0), :away)]
  expect amended.history.rounds == [amended.round]
  expect amended.history.times_sat_out("Gus") == 0 and amended.history.times_met("Ann", "Bo") == 0
  expect amended.repeats.is_empty() and amended.closed.is_empty()
}

test "a round that needs no amending comes back as announced, at any effort" (seed: Int) {
  amended =
    amend(named("Ann Bo Cy Di Ed Flo Gus"), 3, [], two_threes, seed, max_steps: each(0, 1_000))
  expect amended.history == two_threes and amended.changes.is_empty()
}

test "those who stay keep their announced order, and the others follow in the roster's" (
  seed: Int,
) {
  history = history_of([round_of("Flo Al Di Ed / Cy Bo Ivy Jo", "Kit Gus")])
  amended = amend(named("Abe Bo Cy Di Flo Gus Ivy Jo"), 4, [], history, seed)
  expect amended.round == round_of("Flo Di Abe Gus / Cy Bo Ivy Jo")
}

test "a group that everyone has left is filled again if it's still needed" (seed: Int) {
  amended = amend(named("Di Ed Flo Gus Hal Ivy"), 3, [], two_threes, seed)
  expect amended.round == round_of("Gus Hal Ivy / Di Ed Flo") and amended.closed.is_empty()
}

test "a group that's one short closes, and is a new group when she's back" (seed: Int) {
  amended = amend(named("Ann Bo Cy Di Flo Gus Hal Ivy"), 3, [], three_threes, seed)
  expect amended.round == round_of("Ann Bo Cy / Gus Hal Ivy", "Di Flo") and amended.closed == [1]
  expect amended.changes == [
    change("Di", :group(1), :bench),
    change("Flo", :group(1), :bench),
    change("Ed", :group(1), :away),
  ]

  again = amend(named("Ann Bo Cy Di Ed Flo Gus Hal Ivy"), 3, [], amended.history, seed)
  expect again.history.rounds == [round_of("Ann Bo Cy / Gus Hal Ivy / Di Ed Flo")]
  expect again.closed.is_empty()
    and again.changes == [
      change("Di", :bench, :group(2)),
      change("Ed", :away, :group(2)),
      change("Flo", :bench, :group(2)),
    ]
}

test "with smaller groups, a group that's one short carries on" (seed: Int) {
  amended = amend(named("Ann Bo Cy Di Flo Gus Hal Ivy"), 3, [], three_threes, seed, :smaller_groups)
  expect amended.round == round_of("Ann Bo Cy / Di Flo / Gus Hal Ivy")
  expect amended.changes == [change("Ed", :group(1), :away)]
}

test "an arrival who has had his turn takes someone's place, and it could be anyone's" {
  history = history_of([round_of("Ann Bo / Cy Di", "Ed"), round_of("Ann Cy / Bo Di")])
  var benched = Set<Text>()
  for seed in 0..40 {
    amended = amend(named("Ann Bo Cy Di Ed"), 2, [], history, seed)
    [moved, arrived] = amended.changes else panic("there's one move and one arrival")
    expect moved.to == :bench and arrived == change("Ed", :away, moved.from)
    benched.add(moved.name)
  }

  expect benched.keys().sorted() == named("Ann Bo Cy Di")
}

test "a tie goes by an even lottery in a larger round too" {
  history = history_of([round_of("", "12"), round_of("0 1 2 / 3 4 5 / 6 7 8 / 9 10 11")])
  var benched = Map<Text, Int>()
  for seed in 0..1_200 {
    benched.increment(
      amend(people(13), 3, [], history, seed, max_steps: 20_000).round.sitting_out[0]
    )
  }

  expect benched.size == 12 and benched.all((_, count) => 70 <= count <= 130)
}

test "an arrival joins the freshest group that he may" (seed: Int) {
  history = history_of([round_of("Ann Ed / Bo Cy"), round_of("Ann Bo / Cy Di")])
  roster = named("Ann Bo Cy Di Ed")
  free = amend(roster, 2, [], history, seed, :join_groups)
  expect free.changes == [change("Ed", :away, :group(1))] and free.repeats.is_empty()

  barred = amend(roster, 2, [("Di", "Ed")], history, seed, :join_groups)
  expect barred.changes == [change("Ed", :away, :group(0))]
  expect barred.repeats == [Repeat { first: "Ann", second: "Ed", times_met: 1, rounds_ago: 1 }]
}

test "a full group closes if that fills the bench with fewer moves" {
  history = history_of([
    round_of("Ed Flo Gus Hal / Ivy Jo Kit Lu", "Ann Bo Cy"),
    round_of("Ann Bo Cy Di / Ed Flo Ivy Jo / Gus Hal Kit Lu"),
  ])

  var closed = Set<List<Size>>()
  for seed in 0..12 {
    amended = amend(
      named("Ann Bo Cy Ed Flo Gus Hal Ivy Jo Kit Lu"),
      4,
      [],
      history,
      seed,
      max_steps: 50_000,
    )
    moved = amended.changes.filter(each => each.to is not :away)
    expect moved.size == 4 and moved.all(each => each.from == :group(amended.closed[0]))
    expect moved.count(each => each.to == :group(0)) == 1
      and moved.count(each => each.to is :bench) == 3
    closed.add(amended.closed)
  }

  expect closed.keys().sorted() == [[1], [2]]
}

test "new forbidden pairs are split by the one trade that does it" (seed: Int) {
  history = history_of([round_of("Ann Bo Cy / Di Ed Flo")])
  roster = named("Ann Bo Cy Di Ed Flo")
  pairs: List<Pair> = [("Ann", "Bo"), ("Bo", "Di"), ("Ann", "Ed"), ("Ann", "Flo")]
  expect amend(roster, 3, pairs, history, seed).changes
    == [change("Bo", :group(0), :group(1)), change("Di", :group(1), :group(0))]
  expect amend(roster, 3, pairs + [("Ann", "Di")], history, seed) fails :impossible
}

test "two arrivals get the groups that they may join, even if one has first choice" (seed: Int) {
  history = history_of([round_of("0 1 2 / 3 4 5 / 6 7 8 / 9 10 11")])
  pairs: List<Pair> = [("12", "0"), ("12", "3"), ("13", "0"), ("13", "3"), ("13", "9")]
  expect amend(people(14), 3, pairs, history, seed, :join_groups, 500_000).changes
    == [change("12", :away, :group(3)), change("13", :away, :group(2))]
}

test "the group that closes is the one whose forbidden pairs would have to be split anyway" (
  seed: Int,
) {
  // Closing the group that 3 has left would move its three people, and then one of each pair.
  history = history_of([round_of("0 1 2 3 / 4 5 6 7 / 8 9 10 11 / 12 13 14 15")])
  pairs: List<Pair> = [("4", "5"), ("6", "7")]
  amended =
    amend(people(16).filter(name => name != "3"), 4, pairs, history, seed, max_steps: 500_000)
  expect amended.closed == [1] and amended.changes.count(each => each.to is not :away) == 4
}

test "the few who are left of thousands keep their tables" {
  history =
    history_of([Round { groups: people(10_000).chunks(2).map(pair => copy pair), sitting_out: [] }])
  count = each(10, 200)
  amended = amend(List.filled_by(count, at => "{50 * at}"), 2, [], history, 0, max_steps: 10_000)
  expect amended.closed.size == 5_000 - count / 2
  expect amended.changes.count(each => each.to is not :away) == count / 2
}

test "a history that can't be amended is refused" {
  roster = named("Ann Bo Cy")
  expect amend(roster, 2, [], History.new(), 0) fails :nothing_to_amend
  twice = each(round_of("Ann Bo / Ann Cy"), round_of("Bo Ann Ann"), round_of("Ann Bo", "Ann"))
  expect amend(roster, 2, [], history_of([twice]), 0) fails :announced_twice("Ann")
  expect amend(roster[1..], 2, [], history_of([twice]), 0) fails :announced_twice("Ann")
  expect amend(roster, 2, [], history_of([twice, round_of("Ann Bo")]), 0).history.rounds[0] == twice
  expect "{HistoryProblem.announced_twice("Ann")}" == "the round to amend lists Ann twice"
}

test "a fault in the history is reported ahead of any other" (seed: Int) {
  (history, message) = each(
    (History.new(), "the history has no round to amend"),
    (history_of([round_of("Cy Di", "Cy")]), "the round to amend lists Cy twice"),
  )

  expect amend(named("Ann Ann"), 1, [("Bo", "Bo")], history, seed) fails HistoryProblem(problem)
    and "{problem}" == message
}

test "a request that a draw would refuse is refused in the same way" {
  history = history_of([round_of("Ann Bo Cy")])
  expect amend(named("Ann Bo"), 3, [], history, 0) fails :too_few_people
  expect amend(named("Ann Bo"), 1, [], history, 0) fails :group_size_below_two
  expect amend(named("Ann Bo Bo"), 2, [], history, 0) fails :listed_twice("Bo")
  expect amend(named("Ann Bo"), 2, [("Cy", "Cy")], history, 0) fails :apart_from_self("Cy")
}
