part of apart

pub proof fn avoided_is_right(
  avoids: [List<Person>],
  people: Map<Text, Person>,
  roster: [Text],
  pairs: [Pair],
) {
  require seating.is_index(people, roster), every pair in pairs { pair.0 != pair.1 }
  require are_avoided(avoids, people, pairs)
  claim are_mutual(avoids) and says_same(avoids, pairs, roster)
}

// The search works by position, and the host by name. They agree on whether the pairs are apart.
pub proof fn apart_by_name(
  round: Round,
  groups: [Size?],
  avoids: [List<Person>],
  pairs: [Pair],
  roster: [Text],
) {
  require seating.is_named(round, groups, roster),
    are_mutual(avoids),
    says_same(avoids, pairs, roster)
  claim are_kept_apart(round.groups, pairs) == separates(groups, avoids)

  prove every person, others in avoids {
    every other in others {
      if groups[person] is some(at) and groups[other] == at {
        round.groups[at].has(roster[person]) and round.groups[at].has(roster[other])
      }
    }
  }
}
