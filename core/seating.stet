// Who sits where. A search can only change a Seating by swaps that are fair, so however it goes
// wrong, it can't lose anyone or make them sit out ahead of their turn.

import random
import ./history { Round }
import ./layout { Layout }

// A position in the roster.
pub type Person = Size

// `order` has the person in each seat, and `turns` has how often each person has sat out.
pub type Seating {
  pub readonly layout: Layout,
  pub readonly order: List<Person>,
  pub readonly turns: List<Size>,
}
  claim @order.size == @turns.size and @layout.people() == @turns.size
  claim every person in @order { person < @turns.size }
  claim is_permutation(@order, range_list(0, @turns.size))
  claim every benched in 0..@layout.sitting_out {
    every seat in @layout.sitting_out..@order.size {
      @turns[@order[benched]] <= @turns[@order[seat]]
    }
  }

// Seats everyone at random, apart from giving the bench to those who have sat out least.
pub fn Seating.random(layout: Layout, turns: [Size], edit rng: random.Rng) -> Seating {
  proved require layout.people() == turns.size
  claim result.layout == layout and result.turns == turns

  var order = List.filled_by(turns.size, person => Person(person))
  prove order == range_list(0, turns.size)
  rng.shuffle(edit order)
  order.sort_by(person => turns[person])

  // Without this, people who have sat out equally often would tend to share a group.
  spec sorted = order
  prove is_permutation(sorted, range_list(0, turns.size))
  rng.shuffle(edit order[layout.sitting_out..])
  prove is_permutation(order, sorted)
  Seating { layout, order, turns }
}

// True if two seatings differ only in who sits where.
pub spec fn Seating.rearranges(self, other: Seating) -> Bool {
  @layout == other.layout and @turns == other.turns
}

// Someone on the bench may only trade with a person in a group who has sat out equally often.
pub fn Seating.can_swap(self, first: Size, second: Size) -> Bool {
  (first < @layout.sitting_out) == (second < @layout.sitting_out)
    or @turns[@order[first]] == @turns[@order[second]]
}

// Swaps the people in two seats.
pub fn Seating.swap(edit self, first: Size, second: Size) {
  require first < @order.size, second < @order.size, @can_swap(first, second)
  claim @rearranges(old self)

  @order.swap(first, second)
}

pub fn Seating.members(self, group: Size) -> [Person] {
  @order[@layout.first_seat(group)..@layout.first_seat(group + 1)]
}

// Returns each person's group, or none for those who sit out.
pub fn Seating.group_of_each(self) -> List<Size?> {
  var group_of: List<Size?> = List.filled(@order.size, none)
  for group in 0..@layout.group_count {
    for person in @members(group) { group_of[person] = group }
  }

  group_of
}

// Puts names to the seats.
pub fn Seating.round(self, roster: [Text]) -> Round {
  proved require roster.size == @turns.size
  claim every name: Text { result.places_of(name) == roster.count_of(name) }
  claim result.sitting_out.size == @layout.sitting_out
  claim every seat, name in result.sitting_out { name == roster[@order[seat]] }
  claim result.groups.size == @layout.group_count
  claim every at, group in result.groups { group.size == @layout.size_of(at) }

  names = @order.map(person => roster[person])
  proof permutation_map(@order, range_list(0, roster.size), person => roster[person])
  prove range_list(0, roster.size).map(person => roster[person]) == roster
  prove is_permutation(names, roster)

  var groups = List<List<Text>>()
  for group in 0..@layout.group_count {
    invariant every name: Text {
      names[..@layout.sitting_out].count_of(name) + groups.sum(members => members.count_of(name))
        == names[..@layout.first_seat(group)].count_of(name)
    }

    groups.push(names[@layout.first_seat(group)..@layout.first_seat(group + 1)])
  }

  Round { groups, sitting_out: names[..@layout.sitting_out] }
}
