part of changes

spec fn Places.says(self, name: Text) -> Place {
  if @group_of.get(name) is some(at) {
    :group(at)
  } else if @bench.has(name) {
    :bench
  } else {
    :away
  }
}

pub spec fn groups_in(round: Round, roster: [Text]) -> [Size?] {
  roster.map(name => if place_in(round, name) is :group(at) { some(at) } else { none })
}

pub spec fn place_at(group: Size?) -> Place {
  if group is some(at) { :group(at) } else { :bench }
}

// True if two rounds differ only in the order of the names in each group and on the bench.
pub spec fn is_reordered(round: Round, other: Round) -> Bool {
  round.groups.size == other.groups.size
    and is_permutation(round.sitting_out, other.sitting_out)
    and every at, group in round.groups { is_permutation(group, other.groups[at]) }
}

// True if each group that has anyone in it is still there, under its new number.
spec fn are_renumbered(groups: [List<Text>], before: [List<Text>], closed: [Size]) -> Bool {
  every at, group in before {
    if group.size > 0 {
      number = at - closed.count(each => each < at)
      (every each in closed { each != at })
        and 0 <= number < groups.size
        and groups[number] == group
    }
  }
}

proof fn next_is_renumbered(
  groups: [List<Text>],
  before: [List<Text>],
  closed: [Size],
  group: List<Text>,
) {
  require are_renumbered(groups, before, closed), groups.size + closed.size == before.size
  require before.size <= Size.largest(), every each in closed { each < before.size }
  claim if group.size == 0 {
    are_renumbered(groups, before + [group], closed + [Size(before.size)])
  } else {
    are_renumbered(groups + [group], before + [group], closed)
  }
}

pub spec fn is_only_place(round: Round, name: Text) -> Bool {
  place = place_in(round, name)
  (place is :away) == (round.places_of(name) == 0)
    and (place is :bench) == round.sitting_out.has(name)
    and (if place is :group(at) { at < round.groups.size })
    and every at, group in round.groups { group.has(name) == (place is :group(own) and own == at) }
}

proof fn has_one_place(round: Round, name: Text) {
  require round.places_of(name) <= 1
  claim is_only_place(round, name)
}

pub proof fn all_have_one_place(round: Round) {
  require every name: Text { round.places_of(name) <= 1 }
  claim every name: Text { is_only_place(round, name) }
}

pub proof fn groups_are_named(round: Round, roster: [Text]) {
  require every name: Text { round.places_of(name) == Int(roster.has(name)) }
  require every name in roster { name.size <= 1 << 48 }
  claim seating.is_named(round, groups_in(round, roster), roster)

  all_have_one_place(round)
}

pub proof fn places_by_name(round: Round, groups: [Size?], roster: [Text]) {
  require seating.is_named(round, groups, roster)
  claim every person, name in roster { place_in(round, name) == place_at(groups[person]) }

  prove every person, name in roster {
    if groups[person] is some(at) { round.groups[at].has(name) }
  }
}
