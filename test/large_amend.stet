// Amends rounds for far more people than a workshop has.

import freshgroups { Amendment, History, Leftovers, Pair }

fn drawn_history(roster: [Text], group_size: Int, rounds: Int) -> History {
  var history = History.new()
  for seed in 0..rounds {
    drawn = freshgroups.draw(roster, group_size, [], history, seed)
    history = drawn.history
  }

  history
}

// Amends the last round, and panics unless that takes just this many moves.
fn run(
  title: Str,
  roster: [Text],
  group_size: Int,
  pairs: [Pair],
  history: History,
  leftovers: Leftovers,
  expected_moves: Int,
) -> Amendment {
  started = Clock.monotonic()
  amended = freshgroups.amend(roster, group_size, pairs, history, 1, leftovers)
  moves = amended.changes.count(change => change.from is not :away and change.to is not :away)
  Console.print(
    "{title}: {moves} moves, {amended.repeats.size} repeats, {Clock.monotonic() - started}"
  )
  if moves != expected_moves { panic("the number of moves is wrong") }
  amended
}

fn main() {
  roster = List.filled_by(10_000, number => "person {number}")
  history = drawn_history(roster, 4, 20)
  groups = history.rounds[19].groups
  stayed = roster.filter(name => name != groups[6][0])

  started = Clock.monotonic()
  _ = run("one leaves, and the group carries on", stayed, 4, [], history, :smaller_groups, 0)
  closed = run("one leaves, and the group closes", stayed, 4, [], history, :sit_out, 3)
  if closed.closed != [6] or closed.round.sitting_out.sorted() != groups[6][1..].sorted() {
    panic("the seventh group should close")
  }

  // Each takes well under a second, and this leaves room for a busy machine.
  if Clock.monotonic() - started > 4s { panic("amending is too slow") }

  _ = run("one arrives", roster + ["Zoe"], 4, [], history, :join_groups, 0)
  _ = run("fours become fives", roster, 5, [], history, :sit_out, 2_000)
  _ = run("fours become twos", roster, 2, [], history, :sit_out, 5_000)
  pairs: List<Pair> = groups.map(group => (copy group[0], copy group[1]))
  _ = run("every group has a pair to split", roster, 4, pairs, history, :sit_out, 2_500)

  halls = drawn_history(roster[..1_000], 500, 4)
  _ = run("two groups become four", roster[..1_000], 250, [], halls, :sit_out, 500)
}
