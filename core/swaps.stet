// Improves a seating by swapping people, so that costly pairs end up in different groups.

import random
import ./seating { Person, Seating }

// What it costs for one person to share a group with another. If A has a link to B, then B has to
// have one to A with the same cost. Costs are positive, and two links to one person add up.
pub data Link { other: Person, cost: Int }

// A seating with running totals. `own_cost` has the cost of each person's links within their group,
// and `total` counts each of those pairs once.
type Scored { seating: Seating, group_of: List<Size?>, own_cost: List<Int>, total: Int }

// Returns a seating that costs no more than `start`, and that no single fair swap would improve.
// Once it has looked at `max_steps` seats and links, it only takes the gains that are in plain
// view.
pub fn improve(
  start: Seating,
  links: [List<Link>],
  max_steps: Int,
  edit rng: random.Rng,
) -> Seating {
  claim result.rearranges(start)

  var current = Scored.new(start, links), steps = 0
  var best = copy current

  // A small roster has few seatings to find, so it needn't use all of its steps.
  patience = 4 * links.size * links.size
  var dead_ends = 0
  while best.total > 0 and steps < max_steps and dead_ends < patience {
    before = current.total
    steps += current.sweep(links, :also_even, edit rng)
    if current.total < best.total { dead_ends = 0 }
    if current.total <= best.total { best = copy current }
    if current.total == before {
      dead_ends += 1
      current = copy best
      current.shake(links, edit rng)
    }
  }

  loop {
    before = best.total
    _ = best.sweep(links, :only_gains, edit rng)
    if best.total == before { return best.seating }
  }
}

// Adds up the links between people who share a group.
pub fn cost(seating: Seating, links: [List<Link>]) -> Int { Scored.new(seating, links).total }

fn Scored.new(seating: Seating, links: [List<Link>]) -> Scored {
  var scored = Scored {
    seating,
    group_of: List.filled(links.size, none),
    own_cost: List.filled(links.size, 0),
    total: 0,
  }

  for person, group in seating.group_of_each() { scored.move(links, person, group) }
  scored
}

// A swap that changes nothing can open the way to one that gains.
type Accept = only_gains | also_even

// Makes the best swap for each person who has a cost, and returns the number of steps that took.
fn Scored.sweep(edit self, links: [List<Link>], accept: Accept, edit rng: random.Rng) -> Int {
  claim @seating.rearranges(old @seating)

  layout = @seating.layout
  var steps = links.size
  for group in 0..layout.group_count {
    if @seating.members(group).all(person => @own_cost[person] == 0) { continue }

    // This has what each person's links to this group's members cost.
    var cost_here = List.filled(links.size, 0)
    for member in @seating.members(group) {
      for link in links[member] { cost_here[link.other] += link.cost }
      steps += links[member].size
    }

    for seat in layout.first_seat(group)..layout.first_seat(group + 1) {
      leaving = @seating.order[seat]
      if @own_cost[leaving] == 0 { continue }
      steps += links.size + links[leaving].size
      swap = @best_swap(links, seat, cost_here, edit rng) else continue
      if swap.change > 0 or (swap.change == 0 and accept is :only_gains) { continue }

      for link in links[leaving] { cost_here[link.other] -= link.cost }
      for link in links[@seating.order[swap.seat]] { cost_here[link.other] += link.cost }
      @swap(links, seat, swap.seat)
    }
  }

  steps
}

// A seat to swap with, and what that would add to the total.
type Swap { seat: Size, change: Int }

// Finds the best swap out of a group, for the person in `seat`. Ties are settled by chance.
fn Scored.best_swap(
  self,
  links: [List<Link>],
  seat: Size,
  cost_here: [Int],
  edit rng: random.Rng,
) -> Swap? {
  person = @seating.order[seat]
  var cost_with = List.filled(links.size, 0), cost_in = List.filled(@seating.layout.group_count, 0)
  for link in links[person] {
    cost_with[link.other] += link.cost
    if @group_of[link.other] is some(group) { cost_in[group] += link.cost }
  }

  var best: Swap? = none, ties = 0
  for other_seat, other in @seating.order {
    if @group_of[other] == @group_of[person] or not @seating.can_swap(seat, other_seat) { continue }

    // Each of the two joins a group that the other has just left.
    cost_there = if @group_of[other] is some(group) { cost_in[group] - cost_with[other] } else { 0 }
    change = cost_there + cost_here[other] - cost_with[other] - @own_cost[person] - @own_cost[other]
    if best is some(swap) and change > swap.change { continue }
    ties = if best?.change == change { ties + 1 } else { 1 }
    if rng.below(ties) == 0 { best = Swap { seat: other_seat, change } }
  }

  best
}

// Tries a few swaps at random, whatever they cost, to get out of a dead end.
fn Scored.shake(edit self, links: [List<Link>], edit rng: random.Rng) {
  claim @seating.rearranges(old @seating)

  for _ in 0..rng.between(1, 4) {
    first = rng.below(links.size)
    second = rng.below(links.size)
    if @seating.can_swap(first, second) { @swap(links, first, second) }
  }
}

fn Scored.swap(edit self, links: [List<Link>], first_seat: Size, second_seat: Size) {
  first = @seating.order[first_seat]
  second = @seating.order[second_seat]
  first_group = @group_of[first]
  @move(links, first, @group_of[second])
  @move(links, second, first_group)
  @seating.swap(first_seat, second_seat)
}

// Updates the totals for a person who moves to a group, or to the bench if that's none.
fn Scored.move(edit self, links: [List<Link>], person: Person, to: Size?) {
  from = @group_of[person]
  for link in links[person] {
    group = @group_of[link.other] else continue
    change = link.cost * (Int(to == group) - Int(from == group))
    @own_cost[link.other] += change
    @own_cost[person] += change
    @total += change
  }

  @group_of[person] = to
}
