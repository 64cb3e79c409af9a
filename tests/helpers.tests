import freshgroups { History, Pair, Round }
import random

// Reads names that are split by spaces.
pub fn named(text: Str) -> List<Text> { text.words().map(name => copy name) }

// Reads groups that are split by slashes, as in "Ann Bo / Cy Di".
pub fn round_of(groups: Str, sitting_out: Str = "") -> Round {
  Round { groups: groups.split('/').map(group => named(group)), sitting_out: named(sitting_out) }
}

pub fn only_groups(groups: List<List<Text>>) -> Round { Round { groups, sitting_out: [] } }

pub fn history_of(rounds: [Round]) -> History { History { rounds } }

// Returns the names "0", "1" and so on.
pub fn people(count: Size) -> List<Text> { List.filled_by(count, number => "{number}") }

pub fn sizes(round: Round) -> List<Int> { round.groups.map(group => Int(group.size)) }

// Forbids every pair across the camps.
pub fn across(camps: [List<Text>]) -> List<Pair> {
  var pairs = List<Pair>()
  for at, camp in camps {
    for other in camps[..at].flat_map(earlier => copy earlier) {
      pairs.extend(camp.map(name => (copy other, copy name)))
    }
  }

  pairs
}

// Pairs one person with each of the others.
pub fn loner(name: Text, roster: [Text]) -> List<Pair> {
  roster.filter(other => other != name).map(other => (copy name, copy other))
}

// Forbids each pair with this chance, unless both are in the same run of `spared` people.
pub fn random_pairs(count: Size, chance: F64, spared: Int, edit rng: random.Rng) -> List<Pair> {
  var pairs = List<Pair>()
  for first in 0..count {
    for second in 0..first {
      if first / spared != second / spared and rng.chance(chance) {
        pairs.push(("{first}", "{second}"))
      }
    }
  }

  pairs
}
