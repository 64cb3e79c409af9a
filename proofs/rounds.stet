// Carries what's proved about seats and positions over to rounds of names.

part of freshgroups

// Counting a list's names through a roster that has each of them once gives the list's size.
proof fn count_through_roster(roster: [Text], names: [Text]) {
  require every name in names { roster.count_of(name) == 1 }
  claim roster.sum(name => names.count_of(name)) == names.size

  if names.last() is some(last) {
    rest = names[..names.size - 1]
    count_through_roster(roster, rest)
    prove roster.sum(name => names.count_of(name))
      == roster.sum(name => rest.count_of(name)) + roster.count_of(last)
  }
}

// Which list each person is in.
spec fn places_in(lists: [List<Text>], roster: [Text]) -> [Size] {
  require lists.size <= Size.largest()

  roster.map(name => Size(lists.find_where(names => names.has(name)) else 0))
}

// Someone who is listed is on the roster, and someone on the roster is in just one list.
proof fn is_listed_once(lists: [List<Text>], roster: [Text], name: Text) {
  require roster.count_of(name) <= 1,
    lists.sum(names => names.count_of(name)) == Int(roster.has(name))
  claim (lists.find_where(each => each.has(name)) is not none) == roster.has(name)
  claim every at, names in lists {
    names.count_of(name) == Int(lists.find_where(each => each.has(name)) == at)
      and names.has(name) == (lists.find_where(each => each.has(name)) == at)
      and if names.has(name) { roster.count_of(name) == 1 }
  }
}

proof fn places_match_lists(lists: [List<Text>], roster: [Text]) {
  require lists.size <= Size.largest(), every name: Text { roster.count_of(name) <= 1 }
  require every name in roster { name.size <= 1 << 48 }
  require every names in lists {
    every name in names { name.size <= 1 << 48 }
  }

  require every name: Text {
    lists.sum(names => names.count_of(name)) == Int(roster.has(name))
  }

  claim every person, place in places_in(lists, roster) {
    place < lists.size and every at, names in lists { names.has(roster[person]) == (at == place) }
  }

  claim every at, names in lists {
    places_in(lists, roster).count(place => place == at) == names.size
  }

  claim lists.sum(names => names.size) == roster.size

  // A name has one place, so the first list that has it is the only one.
  prove every person, name in roster {
    place = places_in(lists, roster)[person]
    place < lists.size and every at, names in lists {
      names.has(name) == (at == place) and names.count_of(name) == Int(at == place)
    }
  } by {
    is_listed_once(lists, roster, name)
  }

  // Every name that's listed is on the roster, so the roster can count them all.
  prove every name: Text {
    every names in lists {
      if names.has(name) { roster.count_of(name) == 1 }
    }
  }

  prove every names in lists { roster.sum(name => names.count_of(name)) == names.size } by {
    count_through_roster(roster, names)
  }

  sum_by_rows_or_columns(
    lists,
    roster,
    (names, name) => names.count_of(name),
    names => names.size,
    _ => 1,
  )
}

// Even groups that hold the right number of people have the layout's sizes, if the larger are
// first.
proof fn even_sizes_match(groups: [List<Text>], shape: Layout) {
  require groups.size == shape.group_count
  require groups.sum(group => group.size)
    == shape.group_count * shape.base_size + shape.larger_count
  require every later, group in groups {
    every at in 0..later { group.size <= groups[at].size <= group.size + 1 }
  }

  claim every at, group in groups { group.size == shape.base_size + Int(at < shape.larger_count) }

  least = groups[groups.size - 1].size
  larger = groups.find_where(group => group.size == least) else 0
  prove every at, group in groups { group.size == least + Int(at < larger) }
  sum_bounds(groups[..larger], group => group.size, least + 1, least + 1)
  sum_bounds(groups[larger..], group => group.size, least, least)
}

// True if `turns` and `avoids` say by position what the history and the pairs say by name.
spec fn is_by_position(
  turns: [Size],
  avoids: [List<Person>],
  roster: [Text],
  keep_apart: [Pair],
  history: History,
) -> Bool {
  opaque

  roster.size <= 1 << 48
    and (every name in roster { name.size <= 1 << 48 })
    and roster.all_distinct(name => name)
    and (every name: Text { roster.count_of(name) <= 1 })
    and turns.size == roster.size
    and (every person, name in roster { turns[person] == history.turns_of(name) })
    and apart.are_mutual(avoids)
    and apart.says_same(avoids, keep_apart, roster)
}

// True if a round has as many groups, and as many sitting out, as this layout.
spec fn has_counts(round: Round, shape: Layout) -> Bool {
  round.groups.size == shape.group_count and round.sitting_out.size == shape.sitting_out
}

// True if a round has this layout, whichever of its groups are the larger ones.
spec fn fits(round: Round, shape: Layout) -> Bool {
  has_counts(round, shape) and every group in round.groups {
    shape.base_size <= group.size <= shape.base_size + Int(shape.larger_count > 0)
  }
}

proof fn seated_keeps_rules(round: Round, seats: Seating, request: Request) {
  require respects_turns(seats.ranks, request.crowd.turns)
  require seating.is_named(round, seats.groups(), request.roster),
    apart.separates(seats.groups(), request.crowd.avoids)
  require fits(round, seats.layout),
    every name: Text { round.places_of(name) == request.roster.count_of(name) }
  require every seat, name in round.sitting_out { name == request.roster[seats.order[seat]] }
  claim request.allows(round)

  apart.apart_by_name(
    round,
    seats.groups(),
    request.crowd.avoids,
    request.keep_apart,
    request.roster,
  )
}

// Any round that keeps the rules would be an answer for the exhaustive search.
proof fn round_is_answer(round: Round, request: Request) {
  require has_counts(round, request.crowd.shape)
  require request.allows(round)
  claim not request.crowd.is_impossible()

  shape = request.crowd.shape
  roster = request.roster
  groups = round.groups.sorted_by(group => -group.size)
  lists = groups + [round.sitting_out]

  permutation_has_same_items(groups, round.groups)
  places_match_lists(lists, roster)
  even_sizes_match(groups, shape)
  places = places_in(lists, roster)
  prove every person, place in places {
    lists[place].has(roster[person])
      and round.sitting_out.has(roster[person]) == (place == shape.group_count)
  }

  prove every group in 0..shape.group_count {
    lists[group] == groups[group] and places.count(place => place == group) == lists[group].size
  }

  prove places.count(place => place == shape.group_count) == lists[shape.group_count].size
  prove exhaustive.is_answer(places, shape, request.crowd.turns, request.crowd.avoids)
}

proof fn impossible_by_name(request: Request) {
  claim every round: Round {
    if request.crowd.is_impossible() and has_counts(round, request.crowd.shape) {
      not request.allows(round)
    }
  } by {
    if request.allows(round) { round_is_answer(round, request) }
  }
}

// The cost that the search lowers is the staleness of the round that it stands for.
proof fn cost_by_name(
  round: Round,
  groups: [Size?],
  links: [List<Link>],
  roster: [Text],
  history: History,
) {
  require seating.is_named(round, groups, roster),
    are_penalties(links, roster, history),
    roster.all_distinct(name => name)
  claim meetings.staleness(round, roster, history) == swaps.double_cost(groups, links)

  seating.joined_by_name(round, groups, roster)
  size = history.rounds.size
  prove range_list(0, roster.size).map(person => roster[person]) == roster
  prove every person, name in roster {
    swaps.weight_in(links[person], groups, groups[person])
      == roster.sum(other => if name != other and round.joins(name, other) {
        meetings.cost_of_meeting(history, name, other, size)
      } else {
        0
      })
  } by {
    swaps.weight_by_person(links[person], groups, groups[person])
  }
}

proof fn swapped_names_are(names: [Text], first: Text, second: Text) {
  claim every name: Text {
    records.swapped_names(names, first, second).has(name)
      == names.has(if name == first { second } else if name == second { first } else { name })
  }
}

// Swapping two names is trading two positions.
proof fn swap_by_name(
  round: Round,
  groups: [Size?],
  roster: [Text],
  first: Person,
  second: Person,
) {
  require seating.is_named(round, groups, roster),
    roster.all_distinct(name => name),
    first < roster.size,
    second < roster.size
  require every name in roster { name.size <= 1 << 48 }
  claim seating.is_named(
    round.with_swap(roster[first], roster[second]),
    seating.traded(groups, first, second),
    roster,
  )

  swapped = round.with_swap(roster[first], roster[second])
  after = seating.traded(groups, first, second)
  prove every at, names in round.groups {
    every person, name in roster { swapped.groups[at].has(name) == (after[person] == at) }
  } by {
    swapped_names_are(names, roster[first], roster[second])
  }
}
