// Shows that ranks and anchors both put offers ahead of freshness, and never ahead of a turn.

part of freshgroups

// True if someone who has had fewer turns always has the lower rank.
spec fn respects_turns(ranks: [Size], turns: [Size]) -> Bool {
  ranks.size == turns.size and every first in 0..turns.size {
    every second in 0..turns.size {
      if turns[first] < turns[second] { ranks[first] < ranks[second] }
    }
  }
}

// How many more offers would be taken if two people traded places.
spec fn offers_gained(groups: [Size?], offered: [Bool], first: Int, second: Int) -> Int {
  require offered.size == groups.size, 0 <= first < groups.size, 0 <= second < groups.size

  Int(offered[first] and groups[second] is none)
    + Int(offered[second] and groups[first] is none)
    - Int(offered[first] and groups[first] is none)
    - Int(offered[second] and groups[second] is none)
}

// True if no fair swap that keeps the pairs apart would take more offers, or as many at less cost.
spec fn is_best_for_offers(groups: [Size?], offered: [Bool], crowd: Crowd) -> Bool {
  links = penalties(crowd.known)
  groups.size == links.size and offered.size == links.size and every first in 0..links.size {
    every second in 0..links.size {
      swapped = seating.traded(groups, first, second)
      if swaps.is_fair_trade(groups, crowd.turns, first, second)
          and apart.separates(swapped, crowd.avoids) {
        offers_gained(groups, offered, first, second) < 0
          or (offers_gained(groups, offered, first, second) == 0
            and swaps.double_cost(swapped, links) >= swaps.double_cost(groups, links))
      }
    }
  }
}

// This is `offers_go_first`, by position.
spec fn passes_over_no_offer(groups: [Size?], turns: [Size], offered: [Bool]) -> Bool {
  turns.size == groups.size and offered.size == groups.size and every benched in 0..groups.size {
    every person in 0..groups.size {
      if groups[benched] is none and not offered[benched] and offered[person] {
        groups[person] is none or turns[benched] < turns[person]
      }
    }
  }
}

proof fn ranks_put_offers_first(seats: Seating, offered: [Bool], crowd: Crowd) {
  require offering.are_ranks(seats.ranks, crowd.turns, offered)
  require is_best_nearby(seats.groups(), seats.ranks, penalties(crowd.known), [], crowd.avoids)
  claim passes_over_no_offer(seats.groups(), crowd.turns, offered)
  claim is_best_for_offers(seats.groups(), offered, crowd)
}

// An offer is worth more than any change in the links could save.
proof fn anchors_put_offers_first(
  groups: [Size?],
  offered: [Bool],
  anchors: [Anchor],
  worth: Int,
  crowd: Crowd,
) {
  spec links = penalties(crowd.known)

  require is_best_nearby(groups, crowd.turns, links, anchors, crowd.avoids)
  require worth > swaps.all_links(links), links.size <= 1 << 48
  require offered.size == links.size, offering.are_anchors(anchors, offered, worth)

  claim is_best_for_offers(groups, offered, crowd)

  swaps.cost_is_bounded(groups, links)
  prove every first in 0..links.size {
    every second in 0..links.size {
      swapped = seating.traded(groups, first, second)
      gained = offers_gained(groups, offered, first, second)
      saved = swaps.total_pull(groups, anchors) - swaps.total_pull(swapped, anchors)
      (if gained > 0 { saved >= worth })
        and (if gained == 0 { saved == 0 })
        and swaps.double_cost(swapped, links) < worth
    }
  } by {
    swaps.move_changes_pull(anchors, groups, first, groups[second])
    swaps.move_changes_pull(
      anchors,
      groups.with_item_at(first, groups[second]),
      second,
      groups[first],
    )
  }
}

spec fn are_offered(offered: [Bool], offers: [Text], roster: [Text]) -> Bool {
  offered.size == roster.size
    and every person, name in roster { offered[person] == offers.has(name) }
}

proof fn offers_go_first_by_name(
  round: Round,
  groups: [Size?],
  offered: [Bool],
  offers: [Text],
  request: Request,
) {
  require seating.is_named(round, groups, request.roster),
    are_offered(offered, offers, request.roster)
  claim if passes_over_no_offer(groups, request.crowd.turns, offered) {
    offers_go_first(round, offers, request.roster, request.history)
  }
}

spec fn taken_at(groups: [Size?], offered: [Bool]) -> Int {
  require offered.size == groups.size

  range_list(0, groups.size).count(person => offered[person] and groups[person] is none)
}

proof fn move_changes_taken(groups: [Size?], offered: [Bool], person: Person, to: Size?) {
  require offered.size == groups.size, person < groups.size
  claim taken_at(groups.with_item_at(person, to), offered)
    == taken_at(groups, offered)
      + Int(offered[person] and to is none)
      - Int(offered[person] and groups[person] is none)

  moved = groups.with_item_at(person, to)
  count_differs_at(
    range_list(0, groups.size),
    person,
    each => offered[each] and groups[each] is none,
    each => offered[each] and moved[each] is none,
  )
}

proof fn taken_by_name(
  round: Round,
  groups: [Size?],
  offered: [Bool],
  offers: [Text],
  roster: [Text],
) {
  require seating.is_named(round, groups, roster), are_offered(offered, offers, roster)
  claim offers_taken(round, offers, roster) == taken_at(groups, offered)
}

proof fn best_for_offers_by_name(
  round: Round,
  groups: [Size?],
  offered: [Bool],
  offers: [Text],
  request: Request,
) {
  require seating.is_named(round, groups, request.roster),
    are_offered(offered, offers, request.roster)
  require is_best_for_offers(groups, offered, request.crowd), request.allows(round)
  claim every first in request.roster {
    every second in request.roster {
      swapped = round.with_swap(first, second)
      if request.allows(swapped) {
        serves_no_better(swapped, round, offers, request.roster, request.history)
      }
    }
  }

  links = penalties(request.crowd.known)
  roster = request.roster
  history = request.history
  cost_by_name(round, groups, links, roster, history)
  taken_by_name(round, groups, offered, offers, roster)
  prove every first in 0..roster.size {
    every second in 0..roster.size {
      if request.allows(round.with_swap(roster[first], roster[second])) {
        serves_no_better(
          round.with_swap(roster[first], roster[second]),
          round,
          offers,
          roster,
          history,
        )
      }
    }
  } by {
    swapped = round.with_swap(roster[first], roster[second])
    after = seating.traded(groups, first, second)
    swap_by_name(round, groups, roster, first, second)
    apart.apart_by_name(swapped, after, request.crowd.avoids, request.keep_apart, roster)
    prove swaps.is_fair_trade(groups, request.crowd.turns, first, second)
    cost_by_name(swapped, after, links, roster, history)
    taken_by_name(swapped, after, offered, offers, roster)
    move_changes_taken(groups, offered, first, groups[second])
    move_changes_taken(groups.with_item_at(first, groups[second]), offered, second, groups[first])
  }
}
