// Shows that the exhaustive search passes over no answer, despite its shortcuts.

part of exhaustive

// What a search has to solve.
spec data Task { duties: List<Duty>, sizes: List<Size>, avoids: List<List<Person>> }

spec fn Partial.task(self, avoids: [List<Person>]) -> Task {
  Task { duties: @duties, sizes: @sizes, avoids }
}

// True if these places solve the task. The last place is the bench.
spec fn is_plan(task: Task, places: [Size]) -> Bool {
  bench = task.sizes.size - 1
  places.size == task.duties.size
    and (every person, place in places {
      place <= bench and allows(task.duties[person], place == bench)
    })
    and (every place, size in task.sizes { places.count(at => at == place) == size })
    and keeps_apart(places, bench, task.avoids)
}

// True if a plan has everyone who has been placed so far where they are.
spec fn continues(places: [Size], place_of: [Size?]) -> Bool {
  places.size == place_of.size
    and every person, place in place_of { place is none or place == places[person] }
}

// True if no plan that continues from here gives this person a place before `least`.
spec fn needs_at_least(task: Task, place_of: [Size?], person: Person, least: Int) -> Bool {
  every places: List<Size> {
    if is_plan(task, places) and continues(places, place_of) and person < places.size {
      places[person] >= least
    }
  }
}

// True if a plan agrees with the search about the first `depth` people in the queue.
spec fn agrees(places: [Size], place_of: [Size?], queue: [Person], depth: Int) -> Bool {
  every at, person in queue {
    if at < depth {
      person < places.size and person < place_of.size and place_of[person] == places[person]
    }
  }
}

// The search goes through plans in dictionary order. This is true if none comes before where it has
// got to. If the person at `placed` still has a place, that one has just proved to be a dead end.
spec fn none_before(task: Task, place_of: [Size?], queue: [Person], placed: Int) -> Bool {
  every places: List<Size> {
    if is_plan(task, places) {
      every depth, person in queue {
        if depth <= placed
            and person < places.size
            and person < place_of.size
            and agrees(places, place_of, queue, depth)
            and place_of[person] is some(place) {
          places[person] >= place + Int(depth == placed)
        }
      }
    }
  }
}

// True if a group is empty, and so is one of the same size just before it.
spec fn Partial.has_empty_twin(self, group: Int) -> Bool {
  0 < group < @bench
    and @sizes[group - 1] == @sizes[group]
    and @room[group - 1] == @sizes[group]
    and @room[group] == @sizes[group]
}

spec fn Partial.is_worth_trying(self, person: Person, avoids: [Person], place: Size) -> Bool {
  require person < @place_of.size, every other in avoids { other < @place_of.size }

  @is_open(person, avoids, place)
    and (place == @bench
      or (@sizes[place] + avoids.size <= @place_of.size and not @has_empty_twin(place)))
}

// If one list passes its test wherever another does, and at `extra` too, it has the larger count.
proof fn count_is_larger<A: Exact, B: Exact>(
  fewer: [A],
  few_test: fn(A) -> Bool,
  more: [B],
  more_test: fn(B) -> Bool,
  extra: Int,
) {
  require fewer.size == more.size,
    0 <= extra < more.size,
    more_test(more[extra]),
    not few_test(fewer[extra])
  require every at, item in fewer {
    if few_test(item) { more_test(more[at]) }
  }

  claim fewer.count(few_test) < more.count(more_test)
}

// A plan can only give someone a place that has room for them.
proof fn plan_has_room(partial: Partial, avoids: [List<Person>], places: [Size], person: Person) {
  require is_plan(partial.task(avoids), places), continues(places, partial.place_of)
  require person < places.size, partial.place_of[person] is none
  claim partial.has_room(person, places[person])

  size = places.size
  place = places[person]
  bench = partial.bench
  place_of = partial.place_of
  count_is_larger(place_of, at => at == place, places, at => at == place, person)
  prove partial.room[place] > 0
  if place != bench and partial.duties[person] is :may_sit_out {
    will_sit = range_list(0, size).map(each => place_of[each] is none and places[each] == bench)
    may_sit = range_list(0, size)
      .map(each => place_of[each] is none and partial.duties[each] is not :must_play)
    count_is_larger(will_sit, does => does, may_sit, does => does, person)
  }
}

// Someone's group can't be larger than the number of people whom they don't avoid.
proof fn group_leaves_out(places: [Size], group: Size, others: [Person]) {
  require others.all_distinct(other => other),
    every other in others { other < places.size and places[other] != group }
  claim places.count(at => at == group) + others.size <= places.size

  outside = range_list(0, places.size).filter(person => places[person] != group)
  prove every other in others {
    range_list(0, places.size)[other] == other and outside.has(other)
  }

  pigeonhole(others, other => Int(other), outside)
}

// The same plan, with two groups' numbers exchanged.
spec fn renumbered(places: [Size], first: Size, second: Size) -> [Size] {
  places.map(place => if place == first { second } else if place == second { first } else { place })
}

proof fn twin_is_as_good(partial: Partial, avoids: [List<Person>], places: [Size], group: Size) {
  require is_plan(partial.task(avoids), places),
    continues(places, partial.place_of),
    partial.has_empty_twin(group)
  claim is_plan(partial.task(avoids), renumbered(places, group - 1, group))
  claim continues(renumbered(places, group - 1, group), partial.place_of)

  other = renumbered(places, group - 1, group)
  prove partial.place_of.count(at => at == group) == 0
    and partial.place_of.count(at => at == group - 1) == 0
  prove every place in 0..=partial.bench {
    other.count(at => at == place) == places.count(
      at => at
        == if place == group { group - 1 } else if place == group - 1 { group } else { place }
    )
  }
}

// Nothing is lost by passing over places that aren't worth trying.
proof fn skipping_loses_nothing(
  partial: Partial,
  avoids: [List<Person>],
  person: Person,
  from: Size,
  to: Int,
) {
  require avoids.size == partial.place_of.size,
    are_mutual(avoids),
    person < avoids.size,
    partial.place_of[person] is none
  require needs_at_least(partial.task(avoids), partial.place_of, person, from),
    to <= partial.bench + 1
  require every skipped in from..to { not partial.is_worth_trying(person, avoids[person], skipped) }
  claim needs_at_least(partial.task(avoids), partial.place_of, person, to)
  decreases max(to, 0)

  if to > from {
    skipping_loses_nothing(partial, avoids, person, from, to - 1)
    prove every places: List<Size> {
      if is_plan(partial.task(avoids), places) and continues(places, partial.place_of) {
        places[person] != to - 1
      }
    } by {
      plan_has_room(partial, avoids, places, person)
      place = places[person]
      if place == to - 1 {
        group_leaves_out(places, place, avoids[person])
        twin_is_as_good(partial, avoids, places, place)
      }
    }
  }
}

// One step of the search, in which the person at `placed` has left the place that `before` gave
// them, and `next` is their next one.
proof fn step_skips_nothing(
  partial: Partial,
  avoids: [List<Person>],
  before: [Size?],
  queue: [Person],
  placed: Int,
  from: Size,
  next: Size?,
) {
  require avoids.size == partial.place_of.size, are_mutual(avoids), 0 <= placed < queue.size
  require queue.all_distinct(person => person), every person in queue { person < avoids.size }
  require before.size == avoids.size, partial.place_of == before.with_item_at(queue[placed], none)
  require from == (if before[queue[placed]] is some(place) { place + 1 } else { 0 })
  require every at, person in queue { (partial.place_of[person] is not none) == (at < placed) }
  require every person, place in partial.place_of {
    queue.has(person) or place is none or partial.duties[person] is :must_sit_out
  }

  require none_before(partial.task(avoids), before, queue, placed)
  require (next else 0) <= partial.bench
  require every skipped in from..(next else partial.bench + 1) {
    not partial.is_worth_trying(queue[placed], avoids[queue[placed]], skipped)
  }

  claim if next is not none {
    none_before(
      partial.task(avoids),
      partial.place_of.with_item_at(queue[placed], next),
      queue,
      placed + 1,
    )
  }

  claim if next is none and placed > 0 {
    none_before(partial.task(avoids), partial.place_of, queue, placed - 1)
  }

  claim if next is none and placed == 0 {
    every places: List<Size> { not is_plan(partial.task(avoids), places) }
  }

  task = partial.task(avoids)
  person = queue[placed]
  prove every places: List<Size> {
    if is_plan(task, places) {
      agrees(places, partial.place_of, queue, placed) == continues(places, partial.place_of)
    }
  }

  skipping_loses_nothing(partial, avoids, person, from, next else partial.bench + 1)
}

// Every fair answer gives each person what their duty allows.
proof fn answer_is_plan(partial: Partial, start: Seating, avoids: [List<Person>], places: [Size]) {
  require partial.is_for(start), is_answer(places, start.layout, start.ranks, avoids)
  claim is_plan(partial.task(avoids), places)

  bench = partial.bench
  all_duties = partial.duties
  prove every person, place in places { allows(all_duties[person], place == bench) } by {
    if place == bench and all_duties[person] is :must_play {
      count_is_larger(all_duties, duty => duty is not :must_play, places, at => at == bench, person)
    }

    if place != bench and all_duties[person] is :must_sit_out {
      count_is_larger(places, at => at == bench, all_duties, duty => duty is :must_sit_out, person)
    }
  }
}

proof fn no_plan_is_no_answer(partial: Partial, start: Seating, avoids: [List<Person>]) {
  require partial.is_for(start),
    every places: List<Size> { not is_plan(partial.task(avoids), places) }
  claim is_impossible(start.layout, start.ranks, avoids)

  prove every places: List<Size> {
    if is_answer(places, start.layout, start.ranks, avoids) {
      is_plan(partial.task(avoids), places)
    }
  } by {
    answer_is_plan(partial, start, avoids, places)
  }
}
