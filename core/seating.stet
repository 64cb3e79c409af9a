// Who sits where. A search can only change a Seating by swaps that are fair, so however it goes
// wrong, it can't lose anyone or make them sit out ahead of their turn.

import random
import ./history { Round }
import ./layout { Layout }

// A position in the roster.
pub type Person = Size

// `order` has the person in each seat. `ranks` has each person's rank in the line for the bench,
// where the lowest sit out first and equals may trade places. Only how the ranks compare matters.
pub type Seating {
  pub readonly layout: Layout,
  pub readonly order: List<Person>,
  pub readonly ranks: List<Size>,
}
  claim @order.size == @ranks.size and @layout.people() == @ranks.size
  claim every person in @order { person < @ranks.size }
  claim is_permutation(@order, range_list(0, @ranks.size))
  claim every benched in 0..@layout.sitting_out {
    every seat in @layout.sitting_out..@order.size {
      @ranks[@order[benched]] <= @ranks[@order[seat]]
    }
  }

// Seats everyone at random, apart from giving the bench to those with the lowest ranks.
pub fn Seating.random(layout: Layout, ranks: [Size], edit rng: random.Rng) -> Seating {
  proved require layout.people() == ranks.size
  claim result.layout == layout and result.ranks == ranks

  var order = List.filled_by(ranks.size, person => Person(person))
  prove order == range_list(0, ranks.size)
  rng.shuffle(edit order)
  order.sort_by(person => ranks[person])

  // Without this, people of equal rank would tend to share a group.
  spec sorted = order
  prove is_permutation(sorted, range_list(0, ranks.size))
  rng.shuffle(edit order[layout.sitting_out..])
  prove is_permutation(order, sorted)
  Seating { layout, order, ranks }
}

// Gives each person the group that `group_of` does, as long as that's fair and fits the layout.
pub fn Seating.regrouped(self, group_of: [Size?]) -> Seating {
  claim result.rearranges(self)

  var order = copy @order
  order.sort_by(person => group_of[person] is not none)
  order.sort_by(person => @ranks[person])
  spec sorted = order
  prove is_permutation(sorted, range_list(0, @ranks.size))
  order[@layout.sitting_out..].sort_by(person => group_of[person] else 0)
  prove is_permutation(order, sorted)
  Seating { layout: @layout, order, ranks: @ranks }
}

// True if two seatings differ only in who sits where.
pub spec fn Seating.rearranges(self, other: Seating) -> Bool {
  @layout == other.layout and @ranks == other.ranks
}

pub proof fn has_every_number(order: [Size], number: Int) {
  require is_permutation(order, range_list(0, order.size))
  claim if 0 <= number < order.size { order.find_where(each => each == number) is not none }

  if 0 <= number < order.size { prove range_list(0, order.size)[number] == number }
}

// Counting people seat by seat gives the same answer as counting them in the roster's order.
pub proof fn count_by_seat<T: Exact>(seating: Seating, values: [T], test: fn(T) -> Bool) {
  require values.size == seating.order.size
  claim seating.order.map(person => values[person]).count(test) == values.count(test)
}

// The seat that a person has.
pub spec fn Seating.seat_of(self, person: Int) -> Int {
  opaque

  claim if 0 <= person < @order.size { 0 <= result < @order.size and @order[result] == person }
  claim every seat, seated in @order {
    if seated == person { result == seat }
  }

  proof permutation_distinct(@order, range_list(0, @ranks.size), each => each)
  proof has_every_number(@order, person)

  @order.find_where(seated => seated == person) else 0
}

// Each person's group, or none for those who sit out.
pub spec fn Seating.groups(self) -> [Size?] {
  opaque

  claim result.size == @order.size
  claim every person, group in result { group == @layout.group_at(@seat_of(person)) }
  claim every seat, person in @order { result[person] == @layout.group_at(seat) }

  range_list(0, @order.size).map(person => @layout.group_at(@seat_of(person)))
}

// True if two people are in the same group. Those who sit out aren't in one.
pub spec fn are_together(groups: [Size?], first: Int, second: Int) -> Bool {
  groups.get(first) is some(some(group))
    and groups.get(second) is some(some(other))
    and group == other
}

// Someone on the bench may only trade with a person in a group who has the same rank.
pub fn Seating.can_swap(self, first: Size, second: Size) -> Bool {
  (first < @layout.sitting_out) == (second < @layout.sitting_out)
    or @ranks[@order[first]] == @ranks[@order[second]]
}

// Each person's group after two of them have traded places.
pub spec fn traded(groups: [Size?], first: Int, second: Int) -> [Size?] {
  require 0 <= first < groups.size, 0 <= second < groups.size

  groups.with_item_at(first, groups[second]).with_item_at(second, groups[first])
}

// Swaps the people in two seats.
pub fn Seating.swap(edit self, first: Size, second: Size) {
  require first < @order.size, second < @order.size, @can_swap(first, second)
  claim @rearranges(old self)
  claim @order == (old @order)
    .with_item_at(first, (old @order)[second])
    .with_item_at(second, (old @order)[first])
  claim @groups() == traded((old self).groups(), (old @order)[first], (old @order)[second])

  @order.swap(first, second)
}

pub fn Seating.members(self, group: Size) -> [Person] {
  @order[@layout.first_seat(group)..@layout.first_seat(group + 1)]
}

// Returns each person's group, or none for those who sit out.
pub fn Seating.group_of_each(self) -> List<Size?> {
  claim result == @groups()

  var group_of: List<Size?> = List.filled(@order.size, none)
  for group in 0..@layout.group_count {
    for at, person in @members(group) {
      invariant every seat, seated in @order {
        group_of[seated]
          == if seat < @layout.seats_before(group) + at { @layout.group_at(seat) } else { none }
      }

      group_of[person] = group
    }
  }

  group_of
}

// True if `people` has each name's position in the roster, and nothing else.
pub spec fn is_index(people: Map<Text, Person>, roster: [Text]) -> Bool {
  people.size == roster.size
    and (every person, name in roster { people.get(name) == person })
    and every name, person in people { person < roster.size and roster[person] == name }
}

// True if a round has just the people whom `groups` puts in each group.
pub spec fn is_named(round: Round, groups: [Size?], roster: [Text]) -> Bool {
  groups.size == roster.size
    and (every person, name in roster { round.sitting_out.has(name) == (groups[person] is none) })
    and (every group in groups {
      if group is some(at) { at < round.groups.size }
    })
    and (every names in round.groups {
      every name in names { roster.has(name) }
    })
    and every at, names in round.groups {
      every person, name in roster { names.has(name) == (groups[person] == at) }
    }
}

// Two people share a group by name just when they do by position.
pub proof fn joined_by_name(round: Round, groups: [Size?], roster: [Text]) {
  require is_named(round, groups, roster)
  claim every first, name in roster {
    every second, other in roster {
      round.joins(name, other) == are_together(groups, first, second)
    }
  }

  prove every person, name in roster {
    if groups[person] is some(at) { round.groups[at].has(name) }
  }
}

// Puts names to the seats.
pub fn Seating.round(self, roster: [Text]) -> Round {
  proved require roster.size == @ranks.size
  claim every name: Text { result.places_of(name) == roster.count_of(name) }
  claim result.sitting_out.size == @layout.sitting_out
  claim every seat, name in result.sitting_out { name == roster[@order[seat]] }
  claim result.groups.size == @layout.group_count
  claim every at, group in result.groups { group.size == @layout.size_of(at) }
  claim if roster.all_distinct(name => name) { is_named(result, @groups(), roster) }

  names = @order.map(person => roster[person])
  proof permutation_map(@order, range_list(0, roster.size), person => roster[person])
  prove range_list(0, roster.size).map(person => roster[person]) == roster
  prove is_permutation(names, roster)

  var groups = List<List<Text>>()
  for group in 0..@layout.group_count {
    invariant every name: Text {
      names[..@layout.sitting_out].count_of(name) + groups.sum(members => members.count_of(name))
        == names[..@layout.first_seat(group)].count_of(name)
    }

    groups.push(names[@layout.first_seat(group)..@layout.first_seat(group + 1)])
  }

  prove every at, group in groups {
    group == names[@layout.seats_before(at)..@layout.seats_before(at + 1)]
  }

  prove every at, group in groups {
    every person, name in roster {
      if @groups()[person] == at { group[@seat_of(person) - @layout.seats_before(at)] == name }
    }
  }

  prove every person, name in roster { names[@seat_of(person)] == name }
  Round { groups, sitting_out: names[..@layout.sitting_out] }
}
