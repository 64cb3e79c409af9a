// Draws rounds for far more people than a workshop has, and with a far longer history.

import freshgroups { History, Pair }

// Returns how many repeats there were in all. Each even-numbered person is kept from the next one.
fn run(count: Size, group_size: Int, rounds: Int) -> Int {
  roster = List.filled_by(count, number => "person {number}")
  couples: List<Pair> =
    List.filled_by(count / 2, at => (copy roster[2 * at], copy roster[2 * at + 1]))
  started = Clock.monotonic()
  var history = History.new(), repeats = 0
  for seed in 0..rounds {
    drawn = freshgroups.draw(roster, group_size, couples, history, seed)
    repeats += drawn.repeats.size
    history = drawn.history
  }

  each_round = (Clock.monotonic() - started) / rounds
  Console.print(
    "{rounds} rounds of {count} in groups of {group_size}: {repeats} repeats, {each_round} a round"
  )
  repeats
}

fn main() -> u8 {
  crowd = run(10_003, 4, 20)
  conference = run(1_000, 10, 30)

  // Repeats can't be avoided in these, so each round uses all of its search.
  _ = run(31, 5, 100)
  _ = run(1_001, 500, 4)
  if crowd == 0 and conference == 0 { 0 } else { 1 }
}
