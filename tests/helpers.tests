import freshgroups { History, Pair, Round }

// Reads names that are split by spaces.
pub fn named(text: Str) -> List<Text> { text.words().map(name => copy name) }

// Reads groups that are split by slashes, as in "Ann Bo / Cy Di".
pub fn round_of(groups: Str, sitting_out: Str = "") -> Round {
  Round { groups: groups.split('/').map(group => named(group)), sitting_out: named(sitting_out) }
}

pub fn history_of(rounds: [Round]) -> History { History { rounds } }

// Returns the names "0", "1" and so on.
pub fn people(count: Size) -> List<Text> { List.filled_by(count, number => "{number}") }

// Forbids every pair across the camps.
pub fn across(camps: [List<Text>]) -> List<Pair> {
  var pairs = List<Pair>()
  for at, camp in camps {
    for other in camps[..at].flat_map(earlier => copy earlier) {
      pairs.extend(camp.map(name => (copy other, copy name)))
    }
  }

  pairs
}
