// Offers to sit out. They only choose among people who have sat out equally often, since nobody may
// sit out ahead of their turn.

import ./history { Round }
import ./swaps { Anchor }

// Says whether each person on the roster has offered.
pub fn by_person(offers: [Text], roster: [Text]) -> List<Bool> {
  names = Set.of(offers)
  roster.map(name => names.has(name))
}

// Ranks people for the bench by their turns, and then puts those who offered first. A Seating can
// take these in place of the turns.
pub fn ranks(turns: [Size], offered: [Bool]) -> List<Size> {
  List.filled_by(turns.size, person => 2 * turns[person] + Int(not offered[person]))
}

// Draws those who offered to the bench, so that each offer that isn't taken has this cost.
pub fn anchors(offered: [Bool], cost: Int) -> List<Anchor> {
  offered.map(has_offered => Anchor { group: none, cost: if has_offered { cost } else { 0 } })
}

// Lists those who offered and aren't sitting out, in the roster's order.
pub fn not_taken(offers: [Text], round: Round, roster: [Text]) -> List<Text> {
  names = Set.of(offers)
  bench = Set.of(round.sitting_out)
  roster.filter(name => names.has(name) and not bench.has(name))
}
