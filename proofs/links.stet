// Shows that the links that swaps are scored by say what the history and the forbidden pairs do.

part of freshgroups

spec fn penalties(known: [List<Acquaintance>]) -> [List<Link>] {
  known.map(own => own.map(met => Link { other: met.other, cost: met.penalty }))
}

spec fn no_links(avoids: [List<Person>]) -> [List<Link>] { avoids.map(_ => bars([], 0)) }

spec fn bars(others: [Person], cost: Int) -> [Link] { others.map(other => Link { other, cost }) }

proof fn weight_of_distinct(own: [Link], other: Int) {
  require own.all_distinct(link => link.other)
  claim every link in own {
    if link.other == other { swaps.weight(own, other) == link.cost }
  }

  claim (any link in own { link.other == other }) or swaps.weight(own, other) == 0

  if own.size > 0 { weight_of_distinct(own[..own.size - 1], other) }
}

// A meeting costs the same from either side.
proof fn cost_is_mutual(history: History, first: Text, second: Text, rounds: Int) {
  claim meetings.cost_of_meeting(history, first, second, rounds)
    == meetings.cost_of_meeting(history, second, first, rounds)

  if 0 < rounds <= history.rounds.size { cost_is_mutual(history, first, second, rounds - 1) }
}

// True if each pair's links add up to what the history says it costs them to meet again.
spec fn are_penalties(links: [List<Link>], roster: [Text], history: History) -> Bool {
  links.size == roster.size and every person, own in links {
    every other, name in roster {
      swaps.weight(own, other)
        == if other == person {
          0
        } else {
          meetings.cost_of_meeting(history, roster[person], name, history.rounds.size)
        }
    }
  }
}

proof fn penalties_are_right(known: [List<Acquaintance>], roster: [Text], history: History) {
  require known.size == roster.size,
    every person, own in known { meetings.are_known(own, person, roster, history) }
  claim are_penalties(penalties(known), roster, history) and swaps.are_balanced(penalties(known))

  size = history.rounds.size
  prove every person, own in penalties(known) {
    every other, name in roster {
      swaps.weight(own, other)
        == if other == person {
          0
        } else {
          meetings.cost_of_meeting(history, roster[person], name, size)
        }
    }
  } by {
    prove own.size == known[person].size and every at, met in known[person] {
      own[at].other == met.other and own[at].cost == met.penalty
    }

    weight_of_distinct(own, other)
    if every round in history.rounds { not round.joins(roster[person], name) } {
      meetings.quiet_rounds(history, roster[person], name, 0, size)
    }
  }

  prove every first in roster {
    every second in roster {
      meetings.cost_of_meeting(history, first, second, size)
        == meetings.cost_of_meeting(history, second, first, size)
    }
  } by {
    cost_is_mutual(history, first, second, size)
  }
}

// True if `links` is `base` with `cost` added for each forbidden pair.
spec fn are_barred(
  links: [List<Link>],
  base: [List<Link>],
  avoids: [List<Person>],
  cost: Int,
) -> Bool {
  links.size == avoids.size
    and base.size == avoids.size
    and avoids.size <= 1 << 48
    and every person, own in links {
      every other in 0..links.size {
        swaps.weight(own, other)
          == swaps.weight(base[person], other) + if avoids[person].has(other) { cost } else { 0 }
      }
    }
}

proof fn bars_are_right(
  links: [List<Link>],
  base: [List<Link>],
  avoids: [List<Person>],
  cost: Int,
) {
  require links.size == avoids.size, base.size == avoids.size, 0 <= cost <= Int.max_value()
  require swaps.are_balanced(base), apart.are_mutual(avoids), avoids.size <= 1 << 48
  require every person, own in links { own == base[person] + bars(avoids[person], cost) }
  claim are_barred(links, base, avoids, cost) and swaps.are_balanced(links)

  prove every others in avoids {
    every other in 0..links.size {
      swaps.weight(bars(others, cost), other) == if others.has(other) { cost } else { 0 }
    }
  } by {
    prove every at, each in others { bars(others, cost)[at].other == each }
    weight_of_distinct(bars(others, cost), other)
  }
}

// A seating that costs less than one forbidden pair does has none.
proof fn cheap_is_apart(
  groups: [Size?],
  links: [List<Link>],
  base: [List<Link>],
  avoids: [List<Person>],
  cost: Int,
) {
  require groups.size == links.size, are_barred(links, base, avoids, cost)
  require swaps.are_balanced(links), swaps.are_balanced(base), apart.are_mutual(avoids)
  claim if swaps.double_cost(groups, links) < 2 * cost { apart.separates(groups, avoids) }

  prove every person, others in avoids {
    every other in others {
      if seating.are_together(groups, person, other) {
        swaps.double_cost(groups, links) >= 2 * cost
      }
    }
  } by {
    swaps.pair_is_paid_for(groups, links, person, other)
    prove swaps.weight(base[person], other) >= 0
  }
}

// The bars add nothing to a seating that keeps the pairs apart.
proof fn apart_pays_no_bars(
  groups: [Size?],
  links: [List<Link>],
  base: [List<Link>],
  avoids: [List<Person>],
  cost: Int,
) {
  require groups.size == links.size,
    are_barred(links, base, avoids, cost),
    apart.separates(groups, avoids)
  claim swaps.double_cost(groups, links) == swaps.double_cost(groups, base)

  prove every person, own in links {
    swaps.weight_in(own, groups, groups[person])
      == swaps.weight_in(base[person], groups, groups[person])
  } by {
    swaps.weight_by_person(own, groups, groups[person])
    swaps.weight_by_person(base[person], groups, groups[person])
  }
}

// True if no fair swap that keeps the pairs apart would lower the cost.
spec fn is_best_nearby(
  groups: [Size?],
  ranks: [Size],
  links: [List<Link>],
  anchors: [Anchor],
  avoids: [List<Person>],
) -> Bool {
  groups.size == links.size and ranks.size == links.size and every first in 0..links.size {
    every second in 0..links.size {
      swapped = seating.traded(groups, first, second)
      if swaps.is_fair_trade(groups, ranks, first, second) and apart.separates(swapped, avoids) {
        swaps.double_total(swapped, links, anchors) >= swaps.double_total(groups, links, anchors)
      }
    }
  }
}

proof fn settled_is_best(
  groups: [Size?],
  ranks: [Size],
  links: [List<Link>],
  base: [List<Link>],
  anchors: [Anchor],
  avoids: [List<Person>],
  cost: Int,
) {
  require swaps.is_settled(groups, ranks, links, anchors),
    are_barred(links, base, avoids, cost),
    apart.separates(groups, avoids)
  claim is_best_nearby(groups, ranks, base, anchors, avoids)

  apart_pays_no_bars(groups, links, base, avoids, cost)
}
