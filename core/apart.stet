// The pairs who must never share a group.

import ./seating { Person }

// The order of the two names doesn't matter.
pub type Pair = (Text, Text)

// Returns the people whom each person has to be kept from. A pair only counts if both are here, so
// a host can pass the same list whoever turns up.
pub fn avoided(people: Map<Text, Person>, pairs: [Pair]) -> List<List<Person>> {
  claim if pairs.is_empty() { result.all(others => others.is_empty()) }

  var avoids = List.filled(people.size, Set<Person>())
  for (first_name, second_name) in pairs {
    first = people.get(first_name) else continue
    second = people.get(second_name) else continue
    avoids[first].add(second)
    avoids[second].add(first)
  }

  avoids.map(others => others.keys())
}

pub spec fn are_kept_apart(groups: [List<Text>], pairs: [Pair]) -> Bool {
  every group in groups {
    every pair in pairs { not (group.has(pair.0) and group.has(pair.1)) }
  }
}

// Checks a finished round by its names, and so relies on nothing that the search worked out. It
// also rejects groups that list someone twice.
pub fn passes_check(groups: [List<Text>], pairs: [Pair]) -> Bool {
  claim if result { are_kept_apart(groups, pairs) }

  var group_of = Map<Text, Size>()
  for at, group in groups {
    for place, name in group {
      invariant every done in 0..at {
        every earlier in groups[done] { group_of.get(earlier) == done }
      }

      invariant every earlier in group[..place] { group_of.get(earlier) == at }

      if group_of.has(name) { return false }
      group_of[name] = at
    }
  }

  pairs.all(pair => not group_of.has(pair.0) or group_of.get(pair.0) != group_of.get(pair.1))
}
