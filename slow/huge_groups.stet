// Draws and amends rounds in which costs are at their largest, for ten thousand people in two
// groups. It takes about half a minute and 3 GB. Build it with `stet build`, and run it after you
// change how costs are weighed or added up.

import freshgroups { History, Pair, Round }

fn in_groups_of(size: Size, roster: [Text]) -> Round {
  Round { groups: roster.chunks(size).map(group => copy group), sitting_out: [] }
}

// Panics unless p0 and one other sit out, and the rest are in two groups.
fn check(title: Str, round: Round) {
  Console.print("{title}: {round.sitting_out.join(" and ")} sit out")
  if round.groups.map(group => group.size) != [4_999, 4_999] or not round.sitting_out.has("p0") {
    panic("the round is wrong")
  }
}

fn main() {
  roster = List.filled_by(10_000, number => "p{number}")
  halves = in_groups_of(5_000, roster)
  loner: List<Pair> = roster[1..].map(name => (copy roster[0], copy name))

  history = History { rounds: [halves] }
  for seed in [1, 2] {
    drawn = freshgroups.draw_with_offers(roster, 4_999, loner, history, seed, roster[1..])
    check("all others offer", drawn.round)
    if drawn.offers_not_taken.size != 9_998 { panic("one offer should be taken") }
  }

  announced = History { rounds: [halves, halves, in_groups_of(10_000, roster)] }
  amended = freshgroups.amend(roster, 4_999, loner, announced, 1)
  check("one group becomes two", amended.round)
  if amended.changes.size != 5_001 { panic("a full group should stay where it is") }
}
