// Offers to sit out. They only choose among people who have sat out equally often, since nobody may
// sit out ahead of their turn.

import ./history { Round }
import ./swaps { Anchor }

// Says whether each person on the roster has offered.
pub fn by_person(offers: [Text], roster: [Text]) -> List<Bool> {
  claim result.size == roster.size
    and every person, name in roster { result[person] == offers.has(name) }

  names = Set.of(offers)
  roster.map(name => names.has(name))
}

// Ranks people for the bench by their turns, and then puts those who offered first.
pub fn ranks(turns: [Size], offered: [Bool]) -> List<Size> {
  proved require offered.size == turns.size
  claim are_ranks(result, turns, offered)

  List.filled_by(turns.size, person => 2 * turns[person] + Int(not offered[person]))
}

pub spec fn are_ranks(given: [Size], turns: [Size], offered: [Bool]) -> Bool {
  given.size == turns.size
    and offered.size == turns.size
    and every person, rank in given { rank == 2 * turns[person] + Int(not offered[person]) }
}

// Draws those who offered to the bench, so that each offer that isn't taken has this cost.
pub fn anchors(offered: [Bool], cost: Int) -> List<Anchor> {
  claim are_anchors(result, offered, cost)

  offered.map(has_offered => Anchor { group: none, cost: if has_offered { cost } else { 0 } })
}

pub spec fn are_anchors(given: [Anchor], offered: [Bool], cost: Int) -> Bool {
  given.size == offered.size and every person, anchor in given {
    anchor.group is none and anchor.cost == if offered[person] { cost } else { 0 }
  }
}

// Lists those who offered and aren't sitting out, in the roster's order.
pub fn not_taken(offers: [Text], round: Round, roster: [Text]) -> List<Text> {
  proved require every name: Text { round.places_of(name) == Int(roster.has(name)) }
  claim result
    == roster.filter(name => offers.has(name) and any group in round.groups { group.has(name) })

  prove every name in roster {
    round.sitting_out.has(name) != any group in round.groups { group.has(name) }
  }

  names = Set.of(offers)
  bench = Set.of(round.sitting_out)
  roster.filter(name => names.has(name) and not bench.has(name))
}
