// Improves a seating by swapping people, so that costly pairs end up in different groups.

part proofs/swaps

import random
import ./seating { Person, Seating, traded }

// What it costs for one person to share a group with another.
pub data Link { other: Person, cost: Int }

// Two links to one person add up.
pub spec fn weight(own: [Link], other: Int) -> Int {
  own.sum(link => if link.other == other { link.cost } else { 0 })
}

// True if each link is to someone else and isn't negative, and each pair costs the same both ways.
pub spec fn are_balanced(links: [List<Link>]) -> Bool {
  every person, own in links {
    (every link in own {
      link.other < links.size and link.other != person and link.cost >= 0
    }) and every other, others in links { weight(own, other) == weight(others, person) }
  }
}

// Adds up the links between people who share a group. Each pair is counted from both sides.
pub spec fn double_cost(groups: [Size?], links: [List<Link>]) -> Int {
  require groups.size == links.size

  range_list(0, links.size).sum(person => weight_in(links[person], groups, groups[person]))
}

// A seating with running totals. `own_cost` has the cost of each person's links within their group,
// and `total` counts each of those pairs once.
type Scored { seating: Seating, group_of: List<Size?>, own_cost: List<Int>, total: Int }

// True if no fair swap of two people would lower the cost.
pub spec fn is_settled(groups: [Size?], turns: [Size], links: [List<Link>]) -> Bool {
  groups.size == links.size and turns.size == links.size and every person in 0..links.size {
    every other in 0..links.size {
      if is_fair_trade(groups, turns, person, other) {
        double_cost(traded(groups, person, other), links) >= double_cost(groups, links)
      }
    }
  }
}

pub spec fn is_fair_trade(groups: [Size?], turns: [Size], first: Int, second: Int) -> Bool {
  require turns.size == groups.size, 0 <= first < groups.size, 0 <= second < groups.size

  (groups[first] is none) == (groups[second] is none) or turns[first] == turns[second]
}

// Returns a seating that costs no more than `start`, and that no single fair swap would improve.
// Once it has looked at `max_steps` seats and links, it only takes the gains that are in plain
// view.
pub fn improve(
  start: Seating,
  links: [List<Link>],
  max_steps: Int,
  edit rng: random.Rng,
) -> Seating {
  proved require links.size == start.order.size and are_balanced(links)
  claim result.rearranges(start)
  claim double_cost(result.groups(), links) <= double_cost(start.groups(), links)
  claim is_settled(result.groups(), result.turns, links)

  var current = Scored.new(start, links), steps = 0
  var best = copy current

  // A small roster has few seatings to find, so it needn't use all of its steps.
  patience = 4 * links.size * links.size
  var dead_ends = 0
  while best.total > 0 and steps < max_steps and dead_ends < patience {
    decreases max(max_steps - steps, 0)

    // A shake can make `current` worse, but `best` never costs more than the start did.
    invariant best.is_right(links) and 2 * best.total <= double_cost(start.groups(), links)

    before = current.total
    steps += current.sweep(links, :also_even, edit rng)
    if current.total < best.total { dead_ends = 0 }
    if current.total <= best.total { best = copy current }
    if current.total == before {
      dead_ends += 1
      current = copy best
      current.shake(links, edit rng)
    }
  }

  loop {
    decreases best.total
    invariant 2 * best.total <= double_cost(start.groups(), links)

    before = best.total
    _ = best.sweep(links, :only_gains, edit rng)
    if best.total == before { return best.seating }
  }
}

// Adds up the links between people who share a group.
pub fn cost(seating: Seating, links: [List<Link>]) -> Int {
  proved require links.size == seating.order.size and are_balanced(links)
  claim 2 * result == double_cost(seating.groups(), links)

  Scored.new(seating, links).total
}

fn Scored.new(seating: Seating, links: [List<Link>]) -> Scored {
  proved require links.size == seating.order.size and are_balanced(links)
  claim result.is_right(links) and result.seating == seating

  var scored = Scored {
    seating,
    group_of: List.filled(links.size, none),
    own_cost: List.filled(links.size, 0),
    total: 0,
  }

  for person, group in seating.group_of_each() {
    invariant scored.has_right_totals(links) and scored.seating == seating
    invariant every done in 0..person { scored.group_of[done] == seating.groups()[done] }

    scored.move(links, person, group)
  }

  scored
}

// A swap that changes nothing can open the way to one that gains.
type Accept = only_gains | also_even

// Makes the best swap for each person who has a cost, and returns the number of steps that took.
fn Scored.sweep(edit self, links: [List<Link>], accept: Accept, edit rng: random.Rng) -> Int {
  proved require are_balanced(links) and @is_right(links)
  claim @is_right(links) and @seating.rearranges(old @seating)
  claim 0 <= @total <= old @total and result > 0
  claim if accept is :only_gains and @total == old @total {
    is_settled(@group_of, @seating.turns, links)
  }

  layout = @seating.layout
  var steps = links.size
  for group in 0..layout.group_count {
    invariant @is_right(links) and @seating.rearranges(old @seating) and @total <= old @total

    if @seating.members(group).all(person => @own_cost[person] == 0) { continue }

    // This has what each person's links to this group's members cost.
    var cost_here = List.filled(links.size, 0)
    for at, member in @seating.members(group) {
      invariant cost_here.size == links.size and every person, own in links {
        cost_here[person] == weight_among(own, @seating.members(group)[..at])
      }

      proof one_more_member(links, @seating, group, at)
      add_links(edit cost_here, links[member], 1)
      steps += links[member].size
    }

    proof all_members(links, @seating, group)

    for seat in layout.first_seat(group)..layout.first_seat(group + 1) {
      invariant are_costs_in(cost_here, links, @group_of, group)
      invariant accept is :also_even or @total < old @total or @has_no_gain_before(seat, links)

      leaving = @seating.order[seat]
      if @own_cost[leaving] == 0 { continue }
      steps += links.size + links[leaving].size
      swap = @best_swap(links, seat, cost_here, edit rng) else continue
      if swap.change > 0 or (swap.change == 0 and accept is :only_gains) { continue }

      proof trade_changes_group(links, @group_of, leaving, @seating.order[swap.seat], group)
      add_links(edit cost_here, links[leaving], -1)
      add_links(edit cost_here, links[@seating.order[swap.seat]], 1)
      @swap(links, seat, swap.seat)
    }
  }

  proof no_gain_is_settled(self, links)
  steps
}

// Adds each link's cost to the total of the person at its other end, or takes it off if `sign`
// is -1.
inline fn add_links(edit totals: [Int], own: [Link], sign: Int) {
  claim every other, total in totals { total == (old totals)[other] + sign * weight(own, other) }

  for link in own { totals[link.other] += sign * link.cost }
}

// A seat to swap with, and what that would add to the total.
type Swap { seat: Size, change: Int }

// Finds the best swap out of a group, for the person in `seat`. Ties are settled by chance.
fn Scored.best_swap(
  self,
  links: [List<Link>],
  seat: Size,
  cost_here: [Int],
  edit rng: random.Rng,
) -> Swap? {
  proved require are_balanced(links) and @is_right(links) and seat < links.size
  proved require @seating.layout.group_at(seat) is some(group)
    and are_costs_in(cost_here, links, @group_of, group)
  claim if result is some(swap) { @is_trade(links, seat, swap) }
  claim every other in @seating.order { @is_no_better(links, @seating.order[seat], other, result) }

  person = @seating.order[seat]
  var cost_with = List.filled(links.size, 0), cost_in = List.filled(@seating.layout.group_count, 0)
  for at, link in links[person] {
    invariant every other, total in cost_with { total == weight(links[person][..at], other) }
    invariant every group, total in cost_in {
      total == weight_in(links[person][..at], @group_of, Size(group))
    }

    cost_with[link.other] += link.cost
    if @group_of[link.other] is some(group) { cost_in[group] += link.cost }
  }

  var best: Swap? = none, ties = 0
  for other_seat, other in @seating.order {
    invariant if best is some(swap) { @is_trade(links, seat, swap) }
    invariant every done in 0..other_seat {
      @is_no_better(links, person, @seating.order[done], best)
    }

    if @group_of[other] == @group_of[person] or not @seating.can_swap(seat, other_seat) { continue }

    // Each of the two joins a group that the other has just left.
    cost_there = if @group_of[other] is some(group) { cost_in[group] - cost_with[other] } else { 0 }
    change = cost_there + cost_here[other] - cost_with[other] - @own_cost[person] - @own_cost[other]
    proof trade_changes_cost(links, @group_of, person, other)
    if best is some(swap) and change > swap.change { continue }
    ties = if best?.change == change { ties + 1 } else { 1 }
    if rng.below(ties) == 0 { best = Swap { seat: other_seat, change } }
  }

  best
}

// Tries a few swaps at random, whatever they cost, to get out of a dead end.
fn Scored.shake(edit self, links: [List<Link>], edit rng: random.Rng) {
  proved require are_balanced(links) and @is_right(links)
  claim @is_right(links) and @seating.rearranges(old @seating)

  for _ in 0..rng.between(1, 4) {
    first = rng.below(links.size)
    second = rng.below(links.size)
    if @seating.can_swap(first, second) { @swap(links, first, second) }
  }
}

fn Scored.swap(edit self, links: [List<Link>], first_seat: Size, second_seat: Size) {
  proved require are_balanced(links) and @is_right(links)
  proved require first_seat < links.size
    and second_seat < links.size
    and @seating.can_swap(first_seat, second_seat)
  claim @is_right(links) and @seating.rearranges(old @seating)
  claim @group_of
    == traded(old @group_of, (old @seating).order[first_seat], (old @seating).order[second_seat])

  first = @seating.order[first_seat]
  second = @seating.order[second_seat]
  first_group = @group_of[first]
  @move(links, first, @group_of[second])
  @move(links, second, first_group)
  @seating.swap(first_seat, second_seat)
}

// Updates the totals for a person who moves to a group, or to the bench if that's none.
fn Scored.move(edit self, links: [List<Link>], person: Person, to: Size?) {
  proved require are_balanced(links) and @has_right_totals(links) and person < links.size
  claim @has_right_totals(links) and @seating == old @seating
  claim @group_of == (old @group_of).with_item_at(person, to)

  proof move_changes_costs(links, @group_of, person, to)
  from = @group_of[person]
  for at, link in links[person] {
    spec gained = weight_in(links[person][..at], @group_of, to)
      - weight_in(links[person][..at], @group_of, from)

    invariant @total == old @total + gained
      and @own_cost[person] == (old @own_cost)[person] + gained
    invariant every other, own_cost in @own_cost {
      other == person
        or own_cost
          == (old @own_cost)[other]
            + shift(weight(links[person][..at], other), @group_of[other], from, to)
    }

    group = @group_of[link.other] else continue
    change = link.cost * (Int(to == group) - Int(from == group))
    @own_cost[link.other] += change
    @own_cost[person] += change
    @total += change
  }

  @group_of[person] = to
}
