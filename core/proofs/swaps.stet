part of swaps

// Adds up one person's links to those in a group. The bench isn't a group, and costs nothing.
pub spec fn weight_in(own: [Link], groups: [Size?], group: Size?) -> Int {
  own.sum(
    link => if group is not none and link.other < groups.size and groups[link.other] == group {
      link.cost
    } else {
      0
    }
  )
}

spec fn weight_among(own: [Link], people: [Person]) -> Int {
  own.sum(link => if people.has(link.other) { link.cost } else { 0 })
}

// What a group's total gains when a link of this cost moves from one group to another.
spec fn shift(cost: Int, group: Size?, from: Size?, to: Size?) -> Int {
  if group is none or from == to {
    0
  } else if group == to {
    cost
  } else if group == from {
    -cost
  } else {
    0
  }
}

spec fn Scored.has_right_totals(self, links: [List<Link>]) -> Bool {
  @group_of.size == links.size
    and @own_cost.size == links.size
    and @anchors.size <= links.size
    and 2 * @total.widened() == double_total(@group_of, links, @anchors)
    and every person, own in links {
      @own_cost[person].widened()
        == pull_on(@anchors, person, @group_of[person])
          + weight_in(own, @group_of, @group_of[person])
    }
}

spec fn Scored.is_right(self, links: [List<Link>]) -> Bool {
  @has_right_totals(links) and @group_of == @seating.groups()
}

// True if `costs` has what each person's anchor and links would cost in this place.
spec fn are_costs_in<N: Number + Total>(
  costs: [N],
  links: [List<Link>],
  anchors: [Anchor],
  groups: [Size?],
  place: Size?,
) -> Bool {
  costs.size == links.size and every person, own in links {
    costs[person].widened() == pull_on(anchors, person, place) + weight_in(own, groups, place)
  }
}

// True if `swap` is a fair one out of this seat's group, and is right about what it would change.
spec fn Scored.is_trade(self, links: [List<Link>], seat: Size, swap: Swap<N>) -> Bool {
  require @is_right(links), seat < links.size

  swap.seat < links.size
    and @seating.can_swap(seat, swap.seat)
    and @group_of[@seating.order[seat]] != @group_of[@seating.order[swap.seat]]
    and double_total(
      traded(@group_of, @seating.order[seat], @seating.order[swap.seat]),
      links,
      @anchors,
    ) == 2 * (@total.widened() + swap.change.widened())
}

proof fn one_more_member(links: [List<Link>], seats: Seating, group: Size, at: Int) {
  require group < seats.layout.group_count

  spec members = seats.order[seats.layout.seats_before(group)..seats.layout.seats_before(group + 1)]

  require 0 <= at < members.size

  claim every own in links {
    weight_among(own, members[..at + 1])
      == weight_among(own, members[..at]) + weight(own, members[at])
  }
}

proof fn all_members(links: [List<Link>], seats: Seating, group: Size) {
  require group < seats.layout.group_count

  spec members = seats.order[seats.layout.seats_before(group)..seats.layout.seats_before(group + 1)]
  claim every own in links {
    weight_among(own, members) == weight_in(own, seats.groups(), group)
  }
}

proof fn move_changes_weight(
  own: [Link],
  groups: [Size?],
  person: Person,
  to: Size?,
  group: Size?,
) {
  require person < groups.size
  claim weight_in(own, groups.with_item_at(person, to), group)
    == weight_in(own, groups, group) + shift(weight(own, person), group, groups[person], to)

  if own.size > 0 {
    move_changes_weight(own[..own.size - 1], groups, person, to, group)
  }
}

// Links can be added up person by person, and not only link by link.
pub proof fn weight_by_person(own: [Link], groups: [Size?], group: Size?) {
  claim weight_in(own, groups, group)
    == range_list(0, groups.size).sum(other => if group is not none and groups[other] == group {
      weight(own, other)
    } else {
      0
    })

  if own.last() is some(last) {
    rest = own[..own.size - 1]
    weight_by_person(rest, groups, group)
    prove every size in 0..=groups.size {
      range_list(0, size).sum(other => if group is not none and groups[other] == group {
        weight(own, other)
      } else {
        0
      })
        == range_list(0, size).sum(other => if group is not none and groups[other] == group {
          weight(rest, other)
        } else {
          0
        })
          + if last.other < size and group is not none and groups[last.other] == group {
            last.cost
          } else {
            0
          }
    }
  }
}

// A move changes the cost by the same amount on both sides of the mover's links.
proof fn move_changes_costs(links: [List<Link>], groups: [Size?], person: Person, to: Size?) {
  require are_balanced(links), groups.size == links.size, person < links.size

  spec moved = groups.with_item_at(person, to)
  spec from = groups[person]
  spec gained = weight_in(links[person], groups, to) - weight_in(links[person], groups, from)
  claim weight_in(links[person], moved, to) == weight_in(links[person], groups, to)
  claim every other, own in links {
    other == person
      or weight_in(own, moved, moved[other])
        == weight_in(own, groups, groups[other])
          + shift(weight(links[person], other), groups[other], from, to)
  }

  claim double_cost(moved, links) == double_cost(groups, links) + 2 * gained

  prove weight(links[person], person) == 0
  prove every other, own in links {
    weight_in(own, moved, moved[other])
      == weight_in(own, groups, moved[other])
        + shift(weight(links[person], other), moved[other], from, to)
  } by {
    move_changes_weight(own, groups, person, to, moved[other])
  }

  weight_by_person(links[person], groups, to)
  weight_by_person(links[person], groups, from)
  prove every size in 0..=links.size {
    range_list(0, size).sum(each => weight_in(links[each], moved, moved[each]))
      == range_list(0, size).sum(each => weight_in(links[each], groups, groups[each]))
        + range_list(0, size).sum(other => if to is not none and groups[other] == to {
          weight(links[person], other)
        } else {
          0
        })
        - range_list(0, size).sum(other => if from is not none and groups[other] == from {
          weight(links[person], other)
        } else {
          0
        })
        + if person < size { gained } else { 0 }
  }
}

// What one of two people who trade places pays in the group that the other leaves.
spec fn cost_in_place_of(
  links: [List<Link>],
  groups: [Size?],
  person: Person,
  other: Person,
) -> Int {
  require groups.size == links.size, person < links.size, other < links.size

  if groups[other] is none {
    0
  } else {
    weight_in(links[person], groups, groups[other]) - weight(links[person], other)
  }
}

proof fn trade_changes_cost(links: [List<Link>], groups: [Size?], first: Person, second: Person) {
  require are_balanced(links),
    groups.size == links.size,
    first < links.size,
    second < links.size,
    groups[first] != groups[second]
  claim double_cost(traded(groups, first, second), links)
    == double_cost(groups, links) + 2 * (
      cost_in_place_of(links, groups, first, second)
        + cost_in_place_of(links, groups, second, first)
        - weight_in(links[first], groups, groups[first])
        - weight_in(links[second], groups, groups[second])
    )

  move_changes_costs(links, groups, first, groups[second])
  move_changes_costs(links, groups.with_item_at(first, groups[second]), second, groups[first])
  move_changes_weight(links[second], groups, first, groups[second], groups[first])
}

pub proof fn move_changes_pull(anchors: [Anchor], groups: [Size?], person: Person, to: Size?) {
  require person < groups.size
  claim total_pull(groups.with_item_at(person, to), anchors)
    == total_pull(groups, anchors)
      + pull_on(anchors, person, to)
      - pull_on(anchors, person, groups[person])

  moved = groups.with_item_at(person, to)
  sum_differs_at(
    range_list(0, groups.size),
    person,
    each => pull_on(anchors, each, groups[each]),
    each => pull_on(anchors, each, moved[each]),
  )
}

proof fn trade_changes_total(
  links: [List<Link>],
  anchors: [Anchor],
  groups: [Size?],
  first: Person,
  second: Person,
) {
  require are_balanced(links),
    groups.size == links.size,
    first < links.size,
    second < links.size,
    groups[first] != groups[second]
  claim double_total(traded(groups, first, second), links, anchors)
    == double_total(groups, links, anchors) + 2 * (
      cost_in_place_of(links, groups, first, second)
        + cost_in_place_of(links, groups, second, first)
        - weight_in(links[first], groups, groups[first])
        - weight_in(links[second], groups, groups[second]) + pull_on(anchors, first, groups[second])
        + pull_on(anchors, second, groups[first]) - pull_on(anchors, first, groups[first])
        - pull_on(anchors, second, groups[second])
    )

  trade_changes_cost(links, groups, first, second)
  move_changes_pull(anchors, groups, first, groups[second])
  move_changes_pull(anchors, groups.with_item_at(first, groups[second]), second, groups[first])
}

proof fn trade_changes_group(
  links: [List<Link>],
  groups: [Size?],
  leaving: Person,
  joining: Person,
  group: Size,
) {
  require are_balanced(links), groups.size == links.size, leaving < links.size, joining < links.size
  require groups[leaving] == group, groups[joining] != group
  claim every person, own in links {
    weight_in(own, traded(groups, leaving, joining), group)
      == weight_in(own, groups, group)
        - weight(links[leaving], person)
        + weight(links[joining], person)
  }
}

pub spec fn all_links(links: [List<Link>]) -> Int { links.sum(own => own.sum(link => link.cost)) }

// No seating costs more than all of the links together.
pub proof fn cost_is_bounded(groups: [Size?], links: [List<Link>]) {
  require are_balanced(links), groups.size == links.size
  claim 0 <= double_cost(groups, links) <= all_links(links)

  prove every person, own in links {
    0 <= weight_in(own, groups, groups[person]) <= own.sum(link => link.cost)
  }
}

// Two people who share a group add all of their links to its cost.
pub proof fn pair_is_paid_for(groups: [Size?], links: [List<Link>], first: Person, second: Person) {
  require are_balanced(links), groups.size == links.size, first < links.size, second < links.size
  require first != second, seating.are_together(groups, first, second)
  claim double_cost(groups, links) >= 2 * weight(links[first], second)

  prove every person, own in links { weight_in(own, groups, groups[person]) >= 0 }
  prove every size in 0..=links.size {
    range_list(0, size).sum(person => weight_in(links[person], groups, groups[person]))
      >= (if first < size { weight(links[first], second) } else { 0 })
        + if second < size { weight(links[first], second) } else { 0 }
  }
}

// True if trading these two people isn't open to them, or changes the total by no less than `best`.
spec fn Scored.is_no_better(
  self,
  links: [List<Link>],
  person: Person,
  other: Person,
  best: Swap<N>?,
) -> Bool {
  require @is_right(links), person < links.size, other < links.size

  @group_of[person] == @group_of[other]
    or not is_fair_trade(@group_of, @seating.ranks, person, other)
    or (best is some(swap)
      and double_total(traded(@group_of, person, other), links, @anchors)
        >= 2 * (@total.widened() + swap.change.widened()))
}

// True if nobody who has a cost and is in an earlier seat than `end` has a swap that would gain.
spec fn Scored.has_no_gain_before(self, end: Int, links: [List<Link>]) -> Bool {
  require @is_right(links)

  every seat, person in @seating.order {
    if seat < end and @own_cost[person] != 0 {
      every other in @seating.order {
        @is_no_better(links, person, other, Swap<N> { seat: 0, change: 0 })
      }
    }
  }
}

// A swap can only gain if one of the two has a cost, so it's enough to look from their side.
proof fn no_gain_is_settled<N: Number + Total>(scored: Scored<N>, links: [List<Link>]) {
  require are_balanced(links), scored.is_right(links)
  claim if scored.has_no_gain_before(links.size, links) {
    is_settled(scored.group_of, scored.seating.ranks, links, scored.anchors)
  }

  groups = scored.group_of
  seats = scored.seating
  if scored.has_no_gain_before(links.size, links) {
    prove every person in 0..links.size {
      every other in 0..links.size {
        if is_fair_trade(groups, seats.ranks, person, other) {
          double_total(traded(groups, person, other), links, scored.anchors)
            >= double_total(groups, links, scored.anchors)
        }
      }
    } by {
      if groups[person] == groups[other] {
        prove traded(groups, person, other) == groups
      } else {
        trade_changes_total(links, scored.anchors, groups, person, other)
        trade_changes_total(links, scored.anchors, groups, other, person)
        prove cost_in_place_of(links, groups, person, other) >= 0
        prove cost_in_place_of(links, groups, other, person) >= 0
        prove seats.order[seats.seat_of(person)] == person
          and seats.order[seats.seat_of(other)] == other
      }
    }
  }
}
