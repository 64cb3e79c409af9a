// Tries every way to keep the forbidden pairs apart. Swaps are quicker to find one, but only this
// can tell that there's none.

import ./seating { Person, Seating }

pub type Outcome = found(Seating) | impossible | out_of_steps

// What fairness allows a person this round.
type Duty = must_sit_out | may_sit_out | must_play

// A seating that's partly filled in. A place is a group's number, or `bench`, which follows them.
// `optional_players` is how many more of those who may sit out can be spared for the groups.
type Partial {
  duties: List<Duty>,
  sizes: List<Size>,
  room: List<Size>,
  bench: Size,
  place_of: List<Size?>,
  optional_players: Size,
}

// Looks for a fair rearrangement in which nobody shares a group with anyone whom they avoid. Each
// list in `avoids` has no duplicates.
pub fn search(start: Seating, avoids: [List<Person>], max_steps: Size) -> Outcome {
  claim if result is :found(seating) { seating.rearranges(start) }

  var partial = Partial.new(start)

  // The hardest people go first, so that a dead end shows early. Those who avoid nobody fit
  // anywhere, and are left out.
  queue = start.order
    .filter(person => not avoids[person].is_empty() and partial.place_of[person] is none)
    .sorted_by(person => -avoids[person].size)

  var placed = 0, steps = 0
  while placed < queue.size {
    if steps >= max_steps { return :out_of_steps }
    person = queue[placed]
    steps += partial.sizes.size + avoids[person].size

    // After a dead end, this person moves on from the place that led to it.
    from = if partial.remove(person) is some(place) { place + 1 } else { 0 }
    if partial.next_place(person, avoids[person], from) is some(place) {
      partial.add(person, place)
      placed += 1
    } else if placed == 0 {
      return :impossible
    } else {
      placed -= 1
    }
  }

  partial.fill(start.order)
  :found(partial.applied_to(start))
}

// Returns what fairness allows each person, given any one fair seating.
fn duties(seating: Seating) -> List<Duty> {
  cutoff = seating.order[..seating.layout.sitting_out].map(person => seating.turns[person]).max()
  seating.turns.map(turns => match cutoff {
    some(most) if turns < most => Duty.must_sit_out
    some(most) if turns == most => Duty.may_sit_out
    else => Duty.must_play
  })
}

// Starts with only those who must sit out.
fn Partial.new(start: Seating) -> Partial {
  layout = start.layout
  all_duties = duties(start)
  sizes = List.filled_by(layout.group_count, group => layout.size_of(group)) + [layout.sitting_out]
  var partial = Partial {
    duties: all_duties,
    sizes,
    room: sizes,
    bench: layout.group_count,
    place_of: List.filled(start.order.size, none),
    optional_players: all_duties.count(duty => duty is not :must_play) - layout.sitting_out,
  }

  for person, duty in all_duties {
    if duty is :must_sit_out { partial.add(person, partial.bench) }
  }

  partial
}

fn Partial.add(edit self, person: Person, place: Size) {
  @place_of[person] = place
  @room[place] -= 1
  if place != @bench and @duties[person] is :may_sit_out { @optional_players -= 1 }
}

// Returns the place that the person had, if any.
fn Partial.remove(edit self, person: Person) -> Size? {
  place = try @place_of[person].take()
  @room[place] += 1
  if place != @bench and @duties[person] is :may_sit_out { @optional_players += 1 }
  place
}

// Returns the first place that's worth trying for this person, starting at `from`.
fn Partial.next_place(self, person: Person, avoids: [Person], from: Size) -> Size? {
  may_sit_out = @duties[person] is :may_sit_out
  if not may_sit_out or @optional_players > 0 {
    var is_barred = List.filled(@sizes.size, false)
    for other in avoids {
      if @place_of[other] is some(place) { is_barred[place] = true }
    }

    largest_possible = @place_of.size - avoids.size
    for group in from..@bench {
      fits = @room[group] > 0 and not is_barred[group] and @sizes[group] <= largest_possible
      if fits and not @is_like_previous(group) { return group }
    }
  }

  if may_sit_out and from <= @bench and @room[@bench] > 0 { @bench } else { none }
}

// Empty groups of one size are interchangeable, so only the first of them needs to be tried.
fn Partial.is_like_previous(self, group: Size) -> Bool {
  group > 0
    and @sizes[group - 1] == @sizes[group]
    and @room[group - 1] == @sizes[group]
    and @room[group] == @sizes[group]
}

// Gives the remaining places to the people who avoid nobody.
fn Partial.fill(edit self, people: [Person]) {
  var group = 0
  for person in people {
    if @place_of[person] is not none { continue }
    if @duties[person] is :may_sit_out and @room[@bench] > 0 {
      @add(person, @bench)
    } else {
      while @room[group] == 0 { group += 1 }
      @add(person, group)
    }
  }
}

// Swaps everyone into their places. The bench is settled first, so that each swap across its edge
// is between two people who may sit out.
fn Partial.applied_to(self, start: Seating) -> Seating {
  claim result.rearranges(start)

  var wanted = List.filled(@sizes[@bench], @bench)
  for group in 0..@bench { wanted.grow_by(@sizes[group], group) }

  var seating = copy start
  for seat, place in wanted {
    if @place_of[seating.order[seat]] == place { continue }
    other_seat = seating.order.find_last_where(person => @place_of[person] == place)
    seating.swap(seat, other_seat else panic("each place has as many people as seats"))
  }

  seating
}
