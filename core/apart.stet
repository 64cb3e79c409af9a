// The pairs who must never share a group.

part proofs/apart

import ./history { Round }
import ./seating { Person }

// The order of the two names doesn't matter.
pub type Pair = (Text, Text)

// Returns the people whom each person has to be kept from. A pair only counts if both are here, so
// a host can pass the same list whoever turns up.
pub fn avoided(people: Map<Text, Person>, pairs: [Pair]) -> List<List<Person>> {
  claim if every pair in pairs { not (people.has(pair.0) and people.has(pair.1)) } {
    result.all(others => others.is_empty())
  }

  claim are_avoided(result, people, pairs)

  var avoids = List.filled(people.size, Set<Person>())
  for at, (first_name, second_name) in pairs {
    invariant every person, others in avoids {
      every other: Person {
        others.has(other) == are_paired(people, pairs[..at], person, other)
      }
    }

    first = people.get(first_name) else continue
    second = people.get(second_name) else continue
    avoids[first].add(second)
    avoids[second].add(first)
  }

  avoids.map(others => others.keys())
}

// True if each person's list has just those who are paired with them, once each.
spec fn are_avoided(avoids: [List<Person>], people: Map<Text, Person>, pairs: [Pair]) -> Bool {
  avoids.size == people.size and every person, others in avoids {
    others.all_distinct(other => other) and every other: Person {
      others.has(other) == are_paired(people, pairs, person, other)
    }
  }
}

// True if some pair names these two people, in either order.
spec fn are_paired(people: Map<Text, Person>, pairs: [Pair], first: Int, second: Int) -> Bool {
  any pair in pairs {
    (people.get(pair.0) == first and people.get(pair.1) == second)
      or (people.get(pair.0) == second and people.get(pair.1) == first)
  }
}

// True if everyone who is avoided returns it, and is listed once. Nobody avoids themselves.
pub spec fn are_mutual(avoids: [List<Person>]) -> Bool {
  every person, others in avoids {
    others.all_distinct(other => other) and every other in others {
      other < avoids.size and other != person and avoids[other].has(person)
    }
  }
}

// True if nobody shares a group with anyone whom they avoid.
pub spec fn separates(groups: [Size?], avoids: [List<Person>]) -> Bool {
  every person, others in avoids {
    every other in others { not seating.are_together(groups, person, other) }
  }
}

// True if `avoids` says by position just what `pairs` says by name, of those on the roster.
pub spec fn says_same(avoids: [List<Person>], pairs: [Pair], roster: [Text]) -> Bool {
  avoids.size == roster.size and every first, others in avoids {
    every second in 0..roster.size {
      others.has(second) == any pair in pairs {
        (pair.0 == roster[first] and pair.1 == roster[second])
          or (pair.0 == roster[second] and pair.1 == roster[first])
      }
    }
  }
}

pub spec fn are_kept_apart(groups: [List<Text>], pairs: [Pair]) -> Bool {
  every group in groups {
    every pair in pairs { not (group.has(pair.0) and group.has(pair.1)) }
  }
}

// The last line of defense, which runs in every build. Its caller has to prove that the pairs are
// apart without it, so it's also proved that it never costs a host her round.
pub fn confirm(round: Round, pairs: [Pair]) {
  proved require are_kept_apart(round.groups, pairs)
  proved require every name: Text { round.places_of(name) <= 1 }
  claim never panics

  if not passes_check(round.groups, pairs) { panic("the search let a forbidden pair meet") }
}

// Checks a finished round by its names, and so relies on nothing that the search worked out. It
// also rejects groups that list someone twice.
pub fn passes_check(groups: [List<Text>], pairs: [Pair]) -> Bool {
  claim if result { are_kept_apart(groups, pairs) }
  claim if are_kept_apart(groups, pairs)
      and every name: Text { groups.sum(group => group.count_of(name)) <= 1 } {
    result
  }

  var group_of = Map<Text, Size>()
  for at, group in groups {
    for place, name in group {
      invariant every done in 0..at {
        every earlier in groups[done] { group_of.get(earlier) == done }
      }

      invariant every earlier in group[..place] { group_of.get(earlier) == at }
      invariant every other: Text {
        Int(group_of.has(other))
          == groups[..at].sum(each => each.count_of(other)) + group[..place].count_of(other)
      }

      if group_of.has(name) { return false }
      group_of[name] = at
    }
  }

  pairs.all(pair => not group_of.has(pair.0) or group_of.get(pair.0) != group_of.get(pair.1))
}
