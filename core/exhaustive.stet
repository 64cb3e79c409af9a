// Tries every way to keep the forbidden pairs apart. Swaps are quicker to find one, but only this
// can tell that there's none.

part proofs/exhaustive, proofs/impossible

import ./apart { are_mutual, separates }
import ./duty { Duty, allows, are_duties, duties }
import ./layout { Layout }
import ./seating { Person, Seating, count_by_seat }

pub type Outcome = found(Seating) | impossible | out_of_steps

// A seating that's partly filled in. A place is a group's number, or `bench`, which follows them.
// `optional_players` is how many more of those who may sit out can be spared for the groups.
type Partial {
  duties: List<Duty>,
  sizes: List<Size>,
  room: List<Size>,
  bench: Size,
  place_of: List<Size?>,
  optional_players: Size,
}
  claim @duties.size == @place_of.size and @sizes.size == @bench + 1 and @room.size == @bench + 1
  claim every person, place in @place_of {
    if place is some(at) { at <= @bench and allows(@duties[person], at == @bench) }
  }

  // The running counts agree with where people are.
  claim every place, size in @sizes { @room[place] + @place_of.count(at => at == place) == size }
  claim @room.sum() == @place_of.count(at => at is none)
  claim @optional_players + @room[@bench] == waiting_for_bench(@duties, @place_of)

// True if every way to fill this layout either benches someone ahead of their turn or puts a
// forbidden pair together. `places` has each person's group, or the next number for the bench.
pub spec fn is_impossible(layout: Layout, ranks: [Size], avoids: [List<Person>]) -> Bool {
  every places: List<Size> { not is_answer(places, layout, ranks, avoids) }
}

pub spec fn is_answer(
  places: [Size],
  layout: Layout,
  ranks: [Size],
  avoids: [List<Person>],
) -> Bool {
  bench = layout.group_count
  places.size == ranks.size
    and (every place in places { place <= bench })
    and places.count(place => place == bench) == layout.sitting_out
    and (every group in 0..bench {
      places.count(place => place == group) == layout.base_size + Int(group < layout.larger_count)
    })
    and (every benched, place in places {
      every player, other in places {
        if place == bench and other != bench { ranks[benched] <= ranks[player] }
      }
    })
    and keeps_apart(places, bench, avoids)
}

spec fn keeps_apart(places: [Size], bench: Int, avoids: [List<Person>]) -> Bool {
  places.size == avoids.size and every person, others in avoids {
    every other in others {
      other < places.size and (places[person] == bench or places[person] != places[other])
    }
  }
}

// Looks for a fair rearrangement in which nobody shares a group with anyone whom they avoid.
pub fn search(start: Seating, avoids: [List<Person>], max_steps: Size) -> Outcome {
  proved require avoids.size == start.order.size and are_mutual(avoids)
  claim never panics
  claim terminates
  claim if result is :found(seating) {
    seating.rearranges(start) and separates(seating.groups(), avoids)
  }

  claim if result is :impossible { is_impossible(start.layout, start.ranks, avoids) }

  var partial = Partial.new(start)

  // The hardest people go first, so that a dead end shows early. Those who avoid nobody fit
  // anywhere, and are left out.
  queue = start.order
    .filter(person => not avoids[person].is_empty() and partial.place_of[person] is none)
    .sorted_by(person => -avoids[person].size)

  proof queue_is_right(
    queue,
    start.order.filter(
      person => not avoids[person].is_empty() and partial.place_of[person] is none
    ),
    start,
    avoids,
    partial.place_of,
  )
  var placed = 0, steps = 0
  while placed < queue.size {
    decreases max(max_steps - steps, 0)
    invariant partial.is_for(start) and partial.is_apart(avoids)
    invariant every at, person in queue {
      if at != placed { (partial.place_of[person] is not none) == (at < placed) }
    }

    // Places are tried in order, and nothing that was passed over could have worked.
    invariant none_before(partial.task(avoids), partial.place_of, queue, placed)

    if steps >= max_steps { return :out_of_steps }
    person = queue[placed]
    steps += partial.sizes.size + avoids[person].size

    // After a dead end, this person moves on from the place that led to it.
    spec before = partial.place_of
    from = if partial.remove(person) is some(place) { place + 1 } else { 0 }
    next = partial.next_place(person, avoids[person], from)
    proof step_skips_nothing(partial, avoids, before, queue, placed, from, next)
    if next is some(place) {
      partial.add(person, place)
      placed += 1
    } else if placed == 0 {
      proof no_plan_is_no_answer(partial, start, avoids)
      return :impossible
    } else {
      placed -= 1
    }
  }

  partial.fill(start.order)
  :found(partial.applied_to(start))
}

// Returns every fair rearrangement that keeps the pairs apart. Those that differ only in the order
// of their groups count as one. It's for a handful of people.
pub fn every_seating(start: Seating, avoids: [List<Person>]) -> List<Seating> {
  proved require avoids.size == start.order.size and are_mutual(avoids)
  claim every seating in result { seating.rearranges(start) }

  var partials: List<Partial> = [Partial.new(start)]
  for at, person in start.order {
    invariant every partial in partials { partial.has_placed(start, start.order[..at]) }

    var longer = List<Partial>()
    for partial in partials {
      invariant every each in longer { each.has_placed(start, start.order[..at + 1]) }

      longer.append(partial.ways_to_place(person, avoids[person]))
    }

    partials = longer
  }

  partials.map(partial => partial.applied_to(start))
}

// Returns a copy for each place that's worth trying, or just one if the person has a place.
fn Partial.ways_to_place(self, person: Person, avoids: [Person]) -> List<Partial> {
  proved require person < @place_of.size and every other in avoids { other < @place_of.size }
  proved require @place_of[person] is not none or @duties[person] is not :must_sit_out
  claim every way in result { way.extends(self, person) }

  if @place_of[person] is not none { return [self] }
  var ways = List<Partial>(), from = 0
  while @next_place(person, avoids, from) is some(place) {
    decreases max(@bench + 1 - from, 0)
    invariant every way in ways { way.extends(self, person) }

    var way = copy self
    way.add(person, place)
    ways.push(way)
    from = place + 1
  }

  ways
}

// Starts with only those who must sit out.
fn Partial.new(start: Seating) -> Partial {
  claim never panics
  claim result.is_for(start)
  claim every person, place in result.place_of {
    (place is not none) == (result.duties[person] is :must_sit_out)
  }

  layout = start.layout
  all_duties = duties(start)
  sizes = List.filled_by(layout.group_count, group => layout.size_of(group)) + [layout.sitting_out]
  proof sizes_add_up(layout, sizes, layout.group_count)
  prove range_list(0, all_duties.size).map(person => all_duties[person]) == all_duties
  var partial = Partial {
    duties: all_duties,
    sizes,
    room: sizes,
    bench: layout.group_count,
    place_of: List.filled(start.order.size, none),
    optional_players: all_duties.count(duty => duty is not :must_play) - layout.sitting_out,
  }

  for person, duty in all_duties {
    invariant partial.is_for(start) and partial.duties == all_duties
    invariant partial.room[partial.bench]
        + all_duties[..person].count(each => each is :must_sit_out)
      == layout.sitting_out
    invariant every other, place in partial.place_of {
      (place is not none) == (other < person and all_duties[other] is :must_sit_out)
    }

    if duty is :must_sit_out { partial.add(person, partial.bench) }
  }

  partial
}

fn Partial.add(edit self, person: Person, place: Size) {
  proved require person < @place_of.size and @place_of[person] is none and @has_room(person, place)
  claim never panics
  claim @is_like(old self) and @place_of == (old @place_of).with_item_at(person, some(place))
  claim @room == (old @room).with_item_at(place, (old @room)[place] - 1)

  proof one_is_placed(@duties, @place_of, person, place)
  @place_of[person] = place
  @room[place] -= 1
  if place != @bench and @duties[person] is :may_sit_out { @optional_players -= 1 }
}

// Returns the place that the person had, if any.
fn Partial.remove(edit self, person: Person) -> Size? {
  proved require person < @place_of.size and @duties[person] is not :must_sit_out
  claim never panics
  claim result == (old @place_of)[person]
  claim @is_like(old self) and @place_of == (old @place_of).with_item_at(person, none)

  place = try @place_of[person].take()
  proof one_is_placed(@duties, @place_of, person, place)
  @room[place] += 1
  if place != @bench and @duties[person] is :may_sit_out { @optional_players += 1 }
  place
}

// Returns the first place that's worth trying for this person, starting at `from`.
fn Partial.next_place(self, person: Person, avoids: [Person], from: Size) -> Size? {
  proved require person < @place_of.size and @duties[person] is not :must_sit_out
  proved require every other in avoids { other < @place_of.size }
  claim never panics
  claim if result is some(place) { place >= from and @is_open(person, avoids, place) }
  claim every skipped in from..(result else @bench + 1) {
    not @is_worth_trying(person, avoids, skipped)
  }

  may_sit_out = @duties[person] is :may_sit_out
  if not may_sit_out or @optional_players > 0 {
    var is_barred = List.filled(@sizes.size, false)
    for at, other in avoids {
      invariant every place, barred in is_barred {
        barred == any earlier in avoids[..at] { @place_of[earlier] == place }
      }

      if @place_of[other] is some(place) { is_barred[place] = true }
    }

    largest_possible = @place_of.size - avoids.size
    for group in from..@bench {
      fits = @room[group] > 0 and not is_barred[group] and @sizes[group] <= largest_possible
      if fits and not @is_like_previous(group) { return group }
    }
  }

  if may_sit_out and from <= @bench and @room[@bench] > 0 { @bench } else { none }
}

// Empty groups of one size are interchangeable, so only the first of them needs to be tried.
fn Partial.is_like_previous(self, group: Size) -> Bool {
  group > 0
    and @sizes[group - 1] == @sizes[group]
    and @room[group - 1] == @sizes[group]
    and @room[group] == @sizes[group]
}

// Gives the remaining places to the people who avoid nobody.
fn Partial.fill(edit self, people: [Person]) {
  proved require every person in people { person < @place_of.size }
  proved require every person, place in @place_of {
    place is not none or @duties[person] is not :must_sit_out
  }

  claim never panics
  claim @is_like(old self)
  claim every person in people { @place_of[person] is not none }
  claim every person, place in old @place_of { place is none or @place_of[person] == place }

  var group = 0
  for person in people {
    invariant every full in 0..group { @room[full] == 0 }
    invariant every other, place in old @place_of { place is none or @place_of[other] == place }

    if @place_of[person] is not none { continue }
    if @duties[person] is :may_sit_out and @room[@bench] > 0 {
      @add(person, @bench)
    } else {
      proof some_group_has_room(self, person)
      while @room[group] == 0 {
        invariant 0 <= group < @bench and every full in 0..group { @room[full] == 0 }

        group += 1
      }

      @add(person, group)
    }
  }
}

// Swaps everyone into their places. The bench is settled first, so that each swap across its edge
// is between two people who may sit out.
fn Partial.applied_to(self, start: Seating) -> Seating {
  proved require @is_for(start) and every place in @place_of { place is not none }
  claim never panics
  claim result.rearranges(start)
  claim every person, group in result.groups() { @place_of[person] == (group else @bench) }

  var wanted = List.filled(@sizes[@bench], @bench)
  for group in 0..@bench {
    invariant wanted.size == start.layout.seats_before(group)
    invariant every seat, place in wanted { place == (start.layout.group_at(seat) else @bench) }
    invariant every place, size in @sizes {
      wanted.count(at => at == place) == if place < group or place == @bench { size } else { 0 }
    }

    wanted.grow_by(@sizes[group], group)
  }

  var seating = copy start
  for seat, place in wanted {
    invariant every done in 0..seat { @place_of[seating.order[done]] == wanted[done] }

    if @place_of[seating.order[seat]] == place { continue }
    proof someone_later_belongs(self, seating, wanted, seat)
    other_seat = seating.order.find_last_where(person => @place_of[person] == place)
    seating.swap(seat, other_seat else panic("each place has as many people as seats"))
  }

  seating
}
