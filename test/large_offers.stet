// Draws rounds with offers to sit out, for far more people than a workshop has.

import freshgroups { History, Pair }

// Draws fours, and panics unless that takes just this many offers.
fn run(title: Str, roster: [Text], pairs: [Pair], history: History, offers: [Text], expected: Int) {
  started = Clock.monotonic()
  drawn = freshgroups.draw_with_offers(roster, 4, pairs, history, 1, offers)
  taken = drawn.round.sitting_out.count(name => offers.has(name))
  Console.print(
    "{title}: {taken} taken, {drawn.repeats.size} repeats, {Clock.monotonic() - started}"
  )
  if taken != expected or drawn.offers_not_taken.size != offers.size - expected {
    panic("the wrong number of offers was taken")
  }
}

fn main() {
  roster = List.filled_by(10_003, number => "person {number}")
  three: List<Text> = ["person 17", "person 5000", "person 10002"]

  started = Clock.monotonic()
  run("three offer", roster, [], History.new(), three, 3)
  run("everyone offers", roster, [], History.new(), roster, 3)

  // Each takes a few milliseconds, so this leaves room for a busy machine.
  if Clock.monotonic() - started > 1s { panic("drawing with offers is too slow") }

  // Nobody sits out in these rounds, so the turns stay level.
  var history = History.new()
  for seed in 0..20 {
    drawn = freshgroups.draw(roster, 4, [], history, seed, :smaller_groups)
    history = drawn.history
  }

  run("three offer after 20 rounds", roster, [], history, three, 3)

  // Someone who is kept from everyone needs one of the three seats.
  loner: List<Pair> = roster[1..].map(name => (copy roster[0], copy name))
  run("three offer, and a seat is needed", roster, loner, history, three, 2)
  run("all others offer, and a seat is needed", roster, loner, history, roster[1..], 2)
}
