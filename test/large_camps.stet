// Draws and amends rounds for camps who mustn't mix, at the default effort.

import freshgroups { History, Pair }

// Draws eights for camps of these sizes. Then someone leaves the first camp, and it panics unless
// amending takes just the seven moves that close her group.
fn run(counts: [Int], seed: Int) {
  var roster = List<Text>(), pairs = List<Pair>()
  for camp, count in counts {
    names = List.filled_by(count, at => "{camp}:{at}")
    for other in roster { pairs.extend(names.map(name => (copy other, copy name))) }
    roster.extend(names)
  }

  started = Clock.monotonic()
  drawn = freshgroups.draw(roster, 8, pairs, History.new(), seed, :join_groups)
  amended = freshgroups.amend(roster[1..], 8, pairs, drawn.history, seed, :join_groups)
  moves = amended.changes.count(change => change.to is not :away)

  // A fresh draw is hard for swaps alone, since all of the nines have to go to the first camp.
  _ = freshgroups.draw(roster[1..], 8, pairs, History.new(), seed, :join_groups)
  Console.print("camps of {counts}: {moves} moves, {Clock.monotonic() - started}")
  if moves != 7 { panic("the number of moves is wrong") }
}

fn main() {
  for seed in 0..5 {
    run([64, 136], seed)
    run([64, 56, 80], seed)
  }

  run([800, 1_200], 0)
}
