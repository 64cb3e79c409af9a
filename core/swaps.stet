// Improves a seating by swapping people, so that costly pairs end up in different groups, and
// people stay where they're anchored.

part proofs/swaps

import random
import ./seating { Person, Seating, traded }
import ./totals { Total }

// What it costs for one person to share a group with another.
pub data Link { other: Person, cost: Int }

// What it costs for one person to be anywhere but in `group`, or on the bench if that's none. A
// list of anchors goes by person, and is empty if everyone is free to go anywhere.
pub data Anchor { group: Size?, cost: Int } where cost >= 0

// What a person's anchor costs if they're in this group.
fn pull(anchors: [Anchor], person: Person, group: Size?) -> Int {
  claim result == pull_on(anchors, person, group)

  if anchors.get(person) is some(anchor) and anchor.group != group { anchor.cost } else { 0 }
}

pub spec fn pull_on(anchors: [Anchor], person: Int, group: Size?) -> Int {
  if anchors.get(person) is some(anchor) and anchor.group != group { anchor.cost } else { 0 }
}

pub spec fn total_pull(groups: [Size?], anchors: [Anchor]) -> Int {
  claim result >= 0 and (anchors.size > 0 or result == 0)

  range_list(0, groups.size).sum(person => pull_on(anchors, person, groups[person]))
}

// Two links to one person add up.
pub spec fn weight(own: [Link], other: Int) -> Int {
  own.sum(link => if link.other == other { link.cost } else { 0 })
}

// True if each link is to someone else and isn't negative, and each pair costs the same both ways.
pub spec fn are_balanced(links: [List<Link>]) -> Bool {
  every person, own in links {
    (every link in own {
      link.other < links.size and link.other != person and link.cost >= 0
    }) and every other, others in links { weight(own, other) == weight(others, person) }
  }
}

// Adds up the links between people who share a group. Each pair is counted from both sides.
pub spec fn double_cost(groups: [Size?], links: [List<Link>]) -> Int {
  require groups.size == links.size

  range_list(0, links.size).sum(person => weight_in(links[person], groups, groups[person]))
}

// Twice what the links and the anchors cost together.
pub spec fn double_total(groups: [Size?], links: [List<Link>], anchors: [Anchor]) -> Int {
  require groups.size == links.size

  double_cost(groups, links) + 2 * total_pull(groups, anchors)
}

// A seating with running totals. `own_cost` has the cost of each person's anchor and of their links
// within their group, and `total` counts each of those pairs once.
type Scored<N: Number + Total> {
  seating: Seating,
  anchors: List<Anchor>,
  group_of: List<Size?>,
  own_cost: List<N>,
  total: N,
}

// True if no fair swap of two people would lower the cost.
pub spec fn is_settled(
  groups: [Size?],
  ranks: [Size],
  links: [List<Link>],
  anchors: [Anchor],
) -> Bool {
  groups.size == links.size and ranks.size == links.size and every person in 0..links.size {
    every other in 0..links.size {
      if is_fair_trade(groups, ranks, person, other) {
        double_total(traded(groups, person, other), links, anchors)
          >= double_total(groups, links, anchors)
      }
    }
  }
}

pub spec fn is_fair_trade(groups: [Size?], ranks: [Size], first: Int, second: Int) -> Bool {
  require ranks.size == groups.size, 0 <= first < groups.size, 0 <= second < groups.size

  (groups[first] is none) == (groups[second] is none) or ranks[first] == ranks[second]
}

// Returns a seating that costs no more than `start`, and that no single fair swap would improve.
// Once it has looked at `max_steps` seats and links, it only takes the gains that are in plain
// view.
pub fn improve(
  start: Seating,
  links: [List<Link>],
  anchors: [Anchor],
  max_steps: Int,
  edit rng: random.Rng,
) -> Seating {
  proved require links.size == start.order.size and are_balanced(links)
  proved require anchors.size <= links.size
  claim result.rearranges(start)
  claim double_total(result.groups(), links, anchors)
    <= double_total(start.groups(), links, anchors)
  claim is_settled(result.groups(), result.ranks, links, anchors)

  if fits_int(links, anchors) {
    search<Int>(start, links, anchors, max_steps, edit rng)
  } else {
    search<i128>(start, links, anchors, max_steps, edit rng)
  }
}

// True if all of the costs together fit in an Int, so that any total that a search keeps does.
fn fits_int(links: [List<Link>], anchors: [Anchor]) -> Bool {
  links.sum(own => own.sum(link => i128(link.cost))) + anchors.sum(anchor => i128(anchor.cost))
    <= Int.max_value()
}

// Does the work of `improve`, and keeps its totals in an N.
fn search<N: Number + Total>(
  start: Seating,
  links: [List<Link>],
  anchors: [Anchor],
  max_steps: Int,
  edit rng: random.Rng,
) -> Seating {
  proved require links.size == start.order.size and are_balanced(links)
  proved require anchors.size <= links.size
  claim result.rearranges(start)
  claim double_total(result.groups(), links, anchors)
    <= double_total(start.groups(), links, anchors)
  claim is_settled(result.groups(), result.ranks, links, anchors)

  var current = Scored<N>.new(start, links, anchors), steps = 0
  var best = copy current

  // A small roster has few seatings to find, so it needn't use all of its steps.
  patience = 4 * links.size * links.size
  var dead_ends = 0
  while best.total > 0 and steps < max_steps and dead_ends < patience {
    decreases max(max_steps - steps, 0)

    // A shake can make `current` worse, but `best` never costs more than the start did.
    invariant best.is_right(links)
      and 2 * best.total.widened() <= double_total(start.groups(), links, anchors)

    before = current.total
    steps += current.sweep(links, :also_even, edit rng)
    if current.total < best.total { dead_ends = 0 }
    if current.total <= best.total { best = copy current }
    if current.total == before {
      dead_ends += 1
      current = copy best
      current.shake(links, edit rng)
    }
  }

  loop {
    decreases best.total.widened()
    invariant 2 * best.total.widened() <= double_total(start.groups(), links, anchors)

    before = best.total
    _ = best.sweep(links, :only_gains, edit rng)
    if best.total == before { return best.seating }
  }
}

// Adds up the links between people who share a group, and the anchors of those who are elsewhere.
pub fn cost(seating: Seating, links: [List<Link>], anchors: [Anchor]) -> i128 {
  proved require links.size == seating.order.size and are_balanced(links)
  proved require anchors.size <= links.size
  claim 2 * result == double_total(seating.groups(), links, anchors)

  Scored<i128>.new(seating, links, anchors).total
}

// Adds up every link, which is more than any seating could cost.
pub fn cost_of_all(links: [List<Link>]) -> Int {
  claim result == all_links(links)

  var total = 0
  for own in links {
    for link in own { total += link.cost }
  }

  total
}

fn Scored.new(seating: Seating, links: [List<Link>], anchors: [Anchor]) -> Scored<N> {
  proved require links.size == seating.order.size and are_balanced(links)
  proved require anchors.size <= links.size
  claim result.is_right(links) and result.seating == seating and result.anchors == anchors

  own_cost = pulls<N>(anchors, links.size, none)
  var scored = Scored {
    seating,
    anchors,
    group_of: List.filled(links.size, none),
    total: own_cost.sum(),
    own_cost,
  }

  for person, group in seating.group_of_each() {
    invariant scored.has_right_totals(links) and scored.seating == seating

    scored.move(links, person, group)
  }

  scored
}

// What each person's anchor would cost in this group.
fn pulls<N: Number + Total>(anchors: [Anchor], people: Size, group: Size?) -> List<N> {
  proved require anchors.size <= people
  claim result.size == people
    and every person, each in result { each.widened() == pull_on(anchors, person, group) }

  var all = List.filled(people, N.of_cost(0))
  for person in 0..anchors.size { all[person] = N.of_cost(pull(anchors, person, group)) }
  all
}

// A swap that changes nothing can open the way to one that gains.
type Accept = only_gains | also_even

// Makes the best swap for each person who has a cost, and returns the number of steps that took.
fn Scored.sweep(edit self, links: [List<Link>], accept: Accept, edit rng: random.Rng) -> Int {
  proved require are_balanced(links) and @is_right(links)
  claim @is_right(links) and @seating.rearranges(old @seating) and @anchors == old @anchors
  claim 0 <= @total <= old @total and result > 0
  claim if accept is :only_gains and @total == old @total {
    is_settled(@group_of, @seating.ranks, links, @anchors)
  }

  // Those on the bench have no links to pay for, but they may be anchored somewhere else.
  var steps = links.size + @sweep_place(links, none, accept, edit rng)
  for group in 0..@seating.layout.group_count {
    invariant @is_right(links) and @seating.rearranges(old @seating) and @total <= old @total
    invariant accept is :also_even
      or @total < old @total
      or @has_no_gain_before(@seating.layout.seats_before(group), links)

    steps += @sweep_place(links, group, accept, edit rng)
  }

  // This shows that the total isn't negative, which otherwise takes a long search.
  proof cost_is_bounded(@group_of, links)
  proof no_gain_is_settled(self, links)
  steps
}

// Sweeps one group, or the bench if that's none.
fn Scored.sweep_place(
  edit self,
  links: [List<Link>],
  place: Size?,
  accept: Accept,
  edit rng: random.Rng,
) -> Int {
  proved require are_balanced(links) and @is_right(links)
  proved require if place is some(group) { group < @seating.layout.group_count }
  claim @is_right(links) and @seating.rearranges(old @seating) and @anchors == old @anchors
  claim @total <= old @total and result >= 0
  claim if accept is :only_gains
      and @total == old @total
      and (old self).has_no_gain_before(
        if place is some(group) { @seating.layout.seats_before(group) } else { 0 },
        links,
      ) {
    @has_no_gain_before(
      @seating.layout.seats_before(if place is some(group) { group + 1 } else { 0 }),
      links,
    )
  }

  (first_seat, end) = @seating.layout.seats_of(place)
  if @seating.order[first_seat..end].all(person => @own_cost[person] == 0) { return 0 }

  // This has what each person's anchor and links would cost here.
  var cost_here = pulls<N>(@anchors, links.size, place), steps = 0
  if place is some(group) {
    for at, member in @seating.members(group) {
      invariant cost_here.size == links.size and every person, own in links {
        cost_here[person].widened()
          == pull_on(@anchors, person, place) + weight_among(own, @seating.members(group)[..at])
      }

      proof one_more_member(links, @seating, group, at)
      add_links(edit cost_here, links[member], 1)
      steps += links[member].size
    }

    proof all_members(links, @seating, group)
  }

  for seat in first_seat..end {
    invariant @is_right(links) and @seating.rearranges(old @seating) and @total <= old @total
    invariant @anchors == old @anchors
      and are_costs_in(cost_here, links, @anchors, @group_of, place)
    invariant if accept is :only_gains
        and @total == old @total
        and (old self).has_no_gain_before(first_seat, links) {
      @has_no_gain_before(seat, links)
    }

    leaving = @seating.order[seat]
    if @own_cost[leaving] == 0 { continue }
    steps += links.size + links[leaving].size
    swap = @best_swap(links, seat, cost_here, edit rng) else continue
    if swap.change > 0 or (swap.change == 0 and accept is :only_gains) { continue }
    if place is some(group) {
      proof trade_changes_group(links, @group_of, leaving, @seating.order[swap.seat], group)
      add_links(edit cost_here, links[leaving], -1)
      add_links(edit cost_here, links[@seating.order[swap.seat]], 1)
    }

    @swap(links, seat, swap.seat)
  }

  steps
}

// Adds each link's cost to the total of the person at its other end, or takes it off if `sign`
// is -1.
inline fn add_links<N: Number + Total>(edit totals: [N], own: [Link], sign: Int) {
  claim every other, total in totals {
    total.widened() == (old totals)[other].widened() + sign * weight(own, other)
  }

  for link in own { totals[link.other] += N.of_cost(sign * link.cost) }
}

// A seat to swap with, and what that would add to the total.
type Swap<N: Number + Total> { seat: Size, change: N }

// Finds the best swap to another place, for the person in `seat`. Ties are settled by chance.
fn Scored.best_swap(
  self,
  links: [List<Link>],
  seat: Size,
  cost_here: [N],
  edit rng: random.Rng,
) -> Swap<N>? {
  proved require are_balanced(links) and @is_right(links) and seat < links.size
  proved require are_costs_in(cost_here, links, @anchors, @group_of, @seating.layout.group_at(seat))
  claim if result is some(swap) { @is_trade(links, seat, swap) }
  claim every other in @seating.order { @is_no_better(links, @seating.order[seat], other, result) }

  person = @seating.order[seat]
  var cost_with = List.filled(links.size, N.of_cost(0))
  var cost_in =
    List.filled_by(@seating.layout.group_count, group => N.of_cost(pull(@anchors, person, group)))
  for at, link in links[person] {
    invariant every other, total in cost_with {
      total.widened() == weight(links[person][..at], other)
    }

    invariant every group, total in cost_in {
      total.widened()
        == pull_on(@anchors, person, Size(group))
          + weight_in(links[person][..at], @group_of, Size(group))
    }

    cost_with[link.other] += N.of_cost(link.cost)
    if @group_of[link.other] is some(group) { cost_in[group] += N.of_cost(link.cost) }
  }

  cost_on_bench = N.of_cost(pull(@anchors, person, none))
  is_playing = @group_of[person] is not none
  var best: Swap<N>? = none, ties = 0
  for other_seat, other in @seating.order {
    invariant if best is some(swap) { @is_trade(links, seat, swap) }
    invariant every done in 0..other_seat {
      @is_no_better(links, person, @seating.order[done], best)
    }

    if @group_of[other] == @group_of[person] or not @seating.can_swap(seat, other_seat) { continue }

    // Each of the two goes to a place that the other has just left.
    cost_there = if @group_of[other] is some(group) {
      cost_in[group] - cost_with[other]
    } else {
      cost_on_bench
    }

    other_cost = cost_here[other] - if is_playing { cost_with[other] } else { 0 }
    change = cost_there + other_cost - @own_cost[person] - @own_cost[other]
    proof trade_changes_total(links, @anchors, @group_of, person, other)

    // A program that imports the package has no saved proofs, and needs this step.
    prove double_total(traded(@group_of, person, other), links, @anchors)
      == 2 * (@total.widened() + change.widened())
    if best is some(swap) and change > swap.change { continue }
    ties = if best?.change == change { ties + 1 } else { 1 }
    if rng.below(ties) == 0 { best = Swap { seat: other_seat, change } }
  }

  best
}

// Tries a few swaps at random, whatever they cost, to get out of a dead end.
fn Scored.shake(edit self, links: [List<Link>], edit rng: random.Rng) {
  proved require are_balanced(links) and @is_right(links)
  claim @is_right(links) and @seating.rearranges(old @seating) and @anchors == old @anchors

  for _ in 0..rng.between(1, 4) {
    first = rng.below(links.size)
    second = rng.below(links.size)
    if @seating.can_swap(first, second) { @swap(links, first, second) }
  }
}

fn Scored.swap(edit self, links: [List<Link>], first_seat: Size, second_seat: Size) {
  proved require are_balanced(links) and @is_right(links)
  proved require first_seat < links.size
    and second_seat < links.size
    and @seating.can_swap(first_seat, second_seat)
  claim @is_right(links) and @seating.rearranges(old @seating) and @anchors == old @anchors
  claim @group_of
    == traded(old @group_of, (old @seating).order[first_seat], (old @seating).order[second_seat])

  first = @seating.order[first_seat]
  second = @seating.order[second_seat]
  first_group = @group_of[first]
  @move(links, first, @group_of[second])
  @move(links, second, first_group)
  @seating.swap(first_seat, second_seat)
}

// Updates the totals for a person who moves to a group, or to the bench if that's none.
fn Scored.move(edit self, links: [List<Link>], person: Person, to: Size?) {
  proved require are_balanced(links) and @has_right_totals(links) and person < links.size
  claim @has_right_totals(links) and @seating == old @seating and @anchors == old @anchors
  claim @group_of == (old @group_of).with_item_at(person, to)

  proof move_changes_costs(links, @group_of, person, to)
  from = @group_of[person]
  for at, link in links[person] {
    spec gained = weight_in(links[person][..at], @group_of, to)
      - weight_in(links[person][..at], @group_of, from)

    invariant @total.widened() == (old @total).widened() + gained
      and @own_cost[person].widened() == (old @own_cost)[person].widened() + gained
    invariant every other, own_cost in @own_cost {
      other == person
        or own_cost.widened()
          == (old @own_cost)[other].widened()
            + shift(weight(links[person][..at], other), @group_of[other], from, to)
    }

    group = @group_of[link.other] else continue
    change = N.of_cost(link.cost * (Int(to == group) - Int(from == group)))
    @own_cost[link.other] += change
    @own_cost[person] += change
    @total += change
  }

  proof move_changes_pull(@anchors, @group_of, person, to)
  extra_pull = N.of_cost(pull(@anchors, person, to) - pull(@anchors, person, from))
  @own_cost[person] += extra_pull
  @total += extra_pull
  @group_of[person] = to
}
