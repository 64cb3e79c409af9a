// Carries what's proved about seats and anchors over to an amended round of names.

part of freshgroups

proof fn even_round_fits(round: Round, request: Request) {
  claim if has_counts(round, request.crowd.shape) and request.allows(round) {
    fits(round, request.crowd.shape)
  }

  shape = request.crowd.shape
  if has_counts(round, shape) and request.allows(round) {
    groups = round.groups.sorted_by(group => -group.size)
    places_match_lists(groups + [round.sitting_out], request.roster)
    even_sizes_match(groups, shape)
  }
}

// True if `round` is `seated` with its groups in this order, and the names in each in any order.
spec fn is_rearranged(round: Round, seated: Round, order: [Size]) -> Bool {
  round.groups.size == seated.groups.size
    and order.size == seated.groups.size
    and (every name: Text { round.places_of(name) == seated.places_of(name) })
    and is_permutation(round.sitting_out, seated.sitting_out)
    and every at, group in round.groups {
      order[at] < seated.groups.size and is_permutation(group, seated.groups[order[at]])
    }
}

proof fn rearranged_keeps_rules(round: Round, seated: Round, order: [Size], request: Request) {
  require is_rearranged(round, seated, order),
    fits(seated, request.crowd.shape),
    request.allows(seated)
  claim fits(round, request.crowd.shape) and request.allows(round)
}

// Counts those whom a seating's groups take from their homes.
spec fn moves_at(groups: [Size?], tables: Tables, homes: [Place]) -> Int {
  require groups.size == homes.size

  range_list(0, homes.size).count(
    person => homes[person] is not :away and homes[person] != tables.place_of(groups[person])
  )
}

// True if no fair swap that keeps the pairs apart would move fewer, or as few at a lower cost.
spec fn is_closest_nearby(
  groups: [Size?],
  ranks: [Size],
  links: [List<Link>],
  avoids: [List<Person>],
  tables: Tables,
  homes: [Place],
) -> Bool {
  groups.size == links.size
    and ranks.size == links.size
    and homes.size == links.size
    and every first in 0..links.size {
      every second in 0..links.size {
        swapped = seating.traded(groups, first, second)
        if swaps.is_fair_trade(groups, ranks, first, second) and apart.separates(swapped, avoids) {
          moves_at(swapped, tables, homes) > moves_at(groups, tables, homes)
            or (moves_at(swapped, tables, homes) == moves_at(groups, tables, homes)
              and swaps.double_cost(swapped, links) >= swaps.double_cost(groups, links))
        }
      }
    }
}

// An anchor pulls by `cost` for a move, unless its owner has to move anyway.
proof fn pull_is_moves(
  groups: [Size?],
  anchors: [Anchor],
  tables: Tables,
  homes: [Place],
  cost: Int,
  person: Person,
  to: Size?,
) {
  require groups.size == homes.size, anchors.size == homes.size, person < homes.size
  require tables.is_anchor(anchors[person], homes[person], cost)
  require (groups[person] else -1) < tables.open_count, (to else -1) < tables.open_count

  spec moved = groups.with_item_at(person, to)
  spec extra = moves_at(moved, tables, homes) - moves_at(groups, tables, homes)
  claim -1 <= extra <= 1
  claim swaps.total_pull(moved, anchors) - swaps.total_pull(groups, anchors)
    == if extra > 0 { cost } else if extra < 0 { -cost } else { 0 }

  swaps.move_changes_pull(anchors, groups, person, to)
  count_differs_at(
    range_list(0, homes.size),
    person,
    each => homes[each] is not :away and homes[each] != tables.place_of(groups[each]),
    each => homes[each] is not :away and homes[each] != tables.place_of(moved[each]),
  )
}

// A move costs more than any change in the links could save.
proof fn moves_come_first(
  groups: [Size?],
  ranks: [Size],
  links: [List<Link>],
  anchors: [Anchor],
  avoids: [List<Person>],
  tables: Tables,
  homes: [Place],
  cost: Int,
) {
  require is_best_nearby(groups, ranks, links, anchors, avoids), swaps.are_balanced(links)
  require cost > swaps.all_links(links), links.size <= 1 << 48
  require homes.size == links.size, anchors.size == links.size
  require every person, home in homes { tables.is_anchor(anchors[person], home, cost) }
  require every group in groups { (group else -1) < tables.open_count }
  claim is_closest_nearby(groups, ranks, links, avoids, tables, homes)

  swaps.cost_is_bounded(groups, links)
  prove every first in 0..links.size {
    every second in 0..links.size {
      swapped = seating.traded(groups, first, second)
      if swaps.is_fair_trade(groups, ranks, first, second) and apart.separates(swapped, avoids) {
        moves_at(swapped, tables, homes) > moves_at(groups, tables, homes)
          or (moves_at(swapped, tables, homes) == moves_at(groups, tables, homes)
            and swaps.double_cost(swapped, links) >= swaps.double_cost(groups, links))
      }
    }
  } by {
    pull_is_moves(groups, anchors, tables, homes, cost, first, groups[second])
    pull_is_moves(
      groups.with_item_at(first, groups[second]),
      anchors,
      tables,
      homes,
      cost,
      second,
      groups[first],
    )
  }
}

// True if `numbered` has the same groups as `groups`, numbered by their positions in `order`.
spec fn is_numbered(numbered: [Size?], groups: [Size?], order: [Size]) -> Bool {
  numbered.size == groups.size and every person, group in numbered {
    if group is some(at) {
      at < order.size and groups[person] == order[at]
    } else {
      groups[person] is none
    }
  }
}

proof fn numbers_change_nothing(
  numbered: [Size?],
  groups: [Size?],
  order: [Size],
  links: [List<Link>],
  avoids: [List<Person>],
) {
  require is_numbered(numbered, groups, order),
    order.all_distinct(group => group),
    groups.size == links.size
  claim swaps.double_cost(numbered, links) == swaps.double_cost(groups, links)
  claim apart.separates(numbered, avoids) == apart.separates(groups, avoids)

  prove every person, own in links {
    swaps.weight_in(own, numbered, numbered[person]) == swaps.weight_in(own, groups, groups[person])
  }
}

// True if these are the people's places in the announced round, and it has no more groups than
// there are tables.
spec fn are_homes(homes: [Place], announced: Round, roster: [Text], tables: Tables) -> Bool {
  homes.size == roster.size and every person, name in roster {
    homes[person] == place_in(announced, name)
      and if homes[person] is :group(table) { table < tables.order.size }
  }
}

proof fn moves_by_name(
  round: Round,
  numbered: [Size?],
  groups: [Size?],
  tables: Tables,
  order: [Size],
  closed: [Size],
  announced: Round,
  homes: [Place],
  roster: [Text],
) {
  require seating.is_named(round, numbered, roster), is_numbered(numbered, groups, order)
  require tables.is_table_order(order), is_permutation(closed, tables.order[tables.open_count..])
  require are_homes(homes, announced, roster, tables)
  claim changes.moves(announced, round, closed, roster) == moves_at(groups, tables, homes)

  prove every person, name in roster {
    changes.is_same_place(place_in(announced, name), place_in(round, name), closed)
      == (homes[person] == tables.place_of(groups[person]))
  } by {
    if homes[person] is :group(table) and numbered[person] is some(at) {
      tables.same_place_is_same_table(order, closed, table, at)
    }
  }
}

proof fn closest_by_name(
  round: Round,
  seated: Round,
  seats: Seating,
  tables: Tables,
  order: [Size],
  closed: [Size],
  announced: Round,
  homes: [Place],
  request: Request,
) {
  require seats.ranks == request.crowd.turns
  require is_rearranged(round, seated, order),
    seating.is_named(seated, seats.groups(), request.roster)
  require tables.is_table_order(order), is_permutation(closed, tables.order[tables.open_count..])
  require are_homes(homes, announced, request.roster, tables), request.allows(round)
  require is_closest_nearby(
    seats.groups(),
    seats.ranks,
    penalties(request.crowd.known),
    request.crowd.avoids,
    tables,
    homes,
  )
  claim has_no_better_swap(
    round, closed, announced, request.roster, request.keep_apart, request.history,
  )

  links = penalties(request.crowd.known)
  avoids = request.crowd.avoids
  roster = request.roster
  keep_apart = request.keep_apart
  history = request.history
  groups = seats.groups()
  numbered = changes.groups_in(round, roster)
  changes.groups_are_named(round, roster)
  numbers_change_nothing(numbered, groups, order, links, avoids)
  moves_by_name(round, numbered, groups, tables, order, closed, announced, homes, roster)
  prove every first in 0..roster.size {
    every second in 0..roster.size {
      is_no_better(
        round.with_swap(roster[first], roster[second]),
        round,
        closed,
        announced,
        roster,
        keep_apart,
        history,
      )
    }
  } by {
    swapped = round.with_swap(roster[first], roster[second])
    after = seating.traded(numbered, first, second)
    traded = seating.traded(groups, first, second)
    swap_by_name(round, numbered, roster, first, second)
    numbers_change_nothing(after, traded, order, links, avoids)
    cost_by_name(swapped, after, links, roster, history)
    moves_by_name(swapped, after, traded, tables, order, closed, announced, homes, roster)
    apart.apart_by_name(swapped, after, avoids, keep_apart, roster)
    if request.allows(swapped) {
      prove swaps.is_fair_trade(numbered, seats.ranks, first, second)
      prove swaps.is_fair_trade(groups, seats.ranks, first, second)
    }
  }
}

// If nobody has moved, a swap either moves someone or changes nothing.
proof fn unmoved_is_best(round: Round, closed: [Size], announced: Round, request: Request) {
  require every name: Text { round.places_of(name) == Int(request.roster.has(name)) }
  require every name in request.roster {
    changes.is_same_place(place_in(announced, name), place_in(round, name), closed)
  }

  claim changes.moves(announced, round, closed, request.roster) == 0
  claim has_no_better_swap(
    round, closed, announced, request.roster, request.keep_apart, request.history,
  )

  roster = request.roster
  history = request.history
  groups = changes.groups_in(round, roster)
  changes.groups_are_named(round, roster)
  prove changes.moves(announced, round, closed, roster) == 0
  prove every first in 0..roster.size {
    every second in 0..roster.size {
      is_no_better(
        round.with_swap(roster[first], roster[second]),
        round,
        closed,
        announced,
        roster,
        request.keep_apart,
        history,
      )
    }
  } by {
    swapped = round.with_swap(roster[first], roster[second])
    after = seating.traded(groups, first, second)
    swap_by_name(round, groups, roster, first, second)
    changes.places_by_name(swapped, after, roster)
    if groups[first] == groups[second] {
      cost_by_name(swapped, groups, penalties(request.crowd.known), roster, history)
    } else {
      prove changes.moves(announced, swapped, closed, roster) > 0
    }
  }
}
