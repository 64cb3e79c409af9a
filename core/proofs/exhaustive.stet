part of exhaustive

// Counts those who have no place yet, and could be given one on the bench.
spec fn waiting_for_bench(duties: [Duty], place_of: [Size?]) -> Int {
  require duties.size == place_of.size

  range_list(0, duties.size)
    .count(person => place_of[person] is none and duties[person] is not :must_play)
}

// True if two Partials differ only in who has been placed.
spec fn Partial.is_like(self, other: Partial) -> Bool {
  @duties == other.duties and @sizes == other.sizes and @bench == other.bench
}

// True if the places and the duties are those of this seating.
spec fn Partial.is_for(self, start: Seating) -> Bool {
  @bench == start.layout.group_count
    and are_sizes(@sizes, start.layout)
    and are_duties(@duties, start.ranks, start.layout.sitting_out)
}

// True if these people have places, and so have all who must sit out.
spec fn Partial.has_placed(self, start: Seating, people: [Person]) -> Bool {
  @is_for(start) and every person, place in @place_of {
    place is not none or not (people.has(person) or @duties[person] is :must_sit_out)
  }
}

// True if this person has a place, and so has everyone who had one before.
spec fn Partial.extends(self, before: Partial, person: Person) -> Bool {
  @is_like(before) and every each, place in @place_of {
    place is not none or (each != person and before.place_of[each] is none)
  }
}

spec fn are_sizes(sizes: [Size], layout: Layout) -> Bool {
  sizes.size == layout.group_count + 1
    and sizes[layout.group_count] == layout.sitting_out
    and every group in 0..layout.group_count {
      sizes[group] == layout.base_size + Int(group < layout.larger_count)
    }
}

spec fn Partial.is_apart(self, avoids: [List<Person>]) -> Bool {
  avoids.size == @place_of.size and every person, others in avoids {
    if @place_of[person] is some(place) and place != @bench {
      every other in others { other < avoids.size and @place_of[other] != place }
    }
  }
}

// True if a person can be given this place, and the bench can still be filled fairly.
spec fn Partial.has_room(self, person: Person, place: Size) -> Bool {
  require person < @place_of.size

  place <= @bench
    and @room[place] > 0
    and allows(@duties[person], place == @bench)
    and (place == @bench or @duties[person] is :must_play or @optional_players > 0)
}

spec fn Partial.is_open(self, person: Person, avoids: [Person], place: Size) -> Bool {
  require person < @place_of.size, every other in avoids { other < @place_of.size }

  @has_room(person, place)
    and (place == @bench or every other in avoids { @place_of[other] != place })
}

proof fn sizes_add_up(layout: Layout, sizes: [Size], groups: Int) {
  require are_sizes(sizes, layout), 0 <= groups <= layout.group_count
  claim layout.sitting_out + sizes[..groups].sum() == layout.seats_before(groups)

  if groups > 0 { sizes_add_up(layout, sizes, groups - 1) }
}

proof fn one_is_placed(duties: [Duty], place_of: [Size?], person: Person, place: Size) {
  require duties.size == place_of.size, person < duties.size, place_of[person] is none
  claim waiting_for_bench(duties, place_of.with_item_at(person, some(place)))
    == waiting_for_bench(duties, place_of) - Int(duties[person] is not :must_play)

  after = place_of.with_item_at(person, some(place))
  count_differs_at(
    range_list(0, duties.size),
    person,
    each => place_of[each] is none and duties[each] is not :must_play,
    each => after[each] is none and duties[each] is not :must_play,
  )
}

// `waiting` has those who avoid someone and have no place, in the order of their seats.
proof fn queue_is_right(
  queue: [Person],
  waiting: [Person],
  start: Seating,
  avoids: [List<Person>],
  place_of: [Size?],
) {
  require avoids.size == start.order.size, place_of.size == start.order.size
  require waiting
    == start.order.filter(person => not avoids[person].is_empty() and place_of[person] is none)
  require is_permutation(queue, waiting)
  claim queue.all_distinct(person => person)
  claim every person in queue { person < avoids.size and place_of[person] is none }
  claim every person, others in avoids {
    others.is_empty() or place_of[person] is not none or queue.has(person)
  }
}

// Someone who isn't needed on the bench can always be given a place in a group.
proof fn some_group_has_room(partial: Partial, person: Person) {
  require person < partial.place_of.size, partial.place_of[person] is none
  require partial.duties[person] is :must_play or partial.room[partial.bench] == 0
  claim any group in 0..partial.bench { partial.room[group] > 0 }
  claim partial.duties[person] is :must_play or partial.optional_players > 0

  people = range_list(0, partial.duties.size)
  prove people.map(each => partial.place_of[each]) == partial.place_of
  prove partial.room.sum() > partial.room[partial.bench]
}

// Each place has as many people as seats. So if a seat has the wrong person, and those before it
// are right, a later one has someone who belongs there.
proof fn someone_later_belongs(partial: Partial, seating: Seating, wanted: [Size], seat: Int) {
  require seating.order.size == partial.place_of.size,
    wanted.size == seating.order.size,
    0 <= seat < wanted.size
  require wanted[seat] <= partial.bench, every place in partial.place_of { place is not none }
  require every place, size in partial.sizes { wanted.count(at => at == place) == size }
  require every done in 0..seat { partial.place_of[seating.order[done]] == wanted[done] }
  claim any later in seat..wanted.size { partial.place_of[seating.order[later]] == wanted[seat] }

  place = wanted[seat]
  seated = seating.order.map(person => partial.place_of[person])
  count_by_seat(seating, partial.place_of, at => at == place)
  prove partial.room.sum() == 0
  prove partial.room[place] == 0
  prove seated[..seat].count(at => at == place) == wanted[..seat].count(at => at == place)
  prove wanted[seat..].count(at => at == place) > 0
  prove seated[seat..].count(at => at == place) > 0
}
