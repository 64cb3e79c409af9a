// Chooses which tables to close, so that the fewest people move.
//
// The emptiest are usually best. But if the bench has to be filled, it may be better to close a
// fuller table whose people may sit out, since otherwise they'd be taken from tables that stay
// open.

import ./tables { Tables }

// How many people could stay at a table, and how many of those may sit out.
pub data Stayers { count: Size, optional: Size }

// `optional_players` is how many of those who may sit out are left to play once the bench is full.
// The choice is the best there is, unless finding it would take more than `steps_left`.
pub fn choose(
  tables: Tables,
  stayers: [Stayers],
  optional_players: Int,
  edit steps_left: Int,
) -> Tables {
  claim result.rearranges(tables) and steps_left <= old steps_left

  fullest_first = tables.ranked(stayers.map(each => -each.count))
  staying = fullest_first.open().sum(table => stayers[table].optional)
  if staying <= optional_players { return fullest_first }

  // A table with nobody to lose is only open if it's needed to make up the number.
  candidates =
    fullest_first.order.first_items(max(tables.open_count, stayers.count(each => each.count > 0)))
  to_close = candidates.size - tables.open_count
  shortage = stayers.sum(each => each.optional) - optional_players
  steps = candidates.size * (to_close + 1) * (shortage + 1)
  if steps > steps_left { return fullest_first }
  steps_left -= steps

  var rank = List.filled(stayers.size, 1)
  for at, closes in cheapest_to_close(candidates.map(table => stayers[table]), to_close, shortage) {
    rank[candidates[at]] = Int(closes)
  }

  fullest_first.ranked(rank)
}

// Says whether to close each table. Closing one moves all of its people, and then the bench moves
// one more for each of its `shortage` seats that they didn't fill.
fn cheapest_to_close(stayers: [Stayers], to_close: Size, shortage: Size) -> List<Bool> {
  // `moves` is for the tables so far, by how many of them are to close and how short the bench is.
  width = shortage + 1
  var moves: List<Int?> =
    List.filled_by((to_close + 1) * width, at => if at < width { at } else { none })
  var choices = List<List<Bool>>()
  for table in stayers {
    var closes = List.filled(moves.size, false)
    for closing in reverse 1..to_close + 1 {
      for short in 0..width {
        others = moves[(closing - 1) * width + max(short - table.optional, 0)] else continue
        at = closing * width + short
        if moves[at] is some(if_open) and if_open < others + table.count { continue }
        moves[at] = others + table.count
        closes[at] = true
      }
    }

    choices.push(closes)
  }

  var chosen = List.filled(stayers.size, false), closing = to_close, short = shortage
  for at, closes in reverse choices {
    if not closes[closing * width + short] { continue }
    chosen[at] = true
    closing -= 1
    short = max(short - stayers[at].optional, 0)
  }

  chosen
}
