import random
import ./layout { Leftovers, plan }

// Tries every order of the people who aren't yet seated, with no shortcuts. `places` has each
// seat's group, or none for the bench.
fn can_finish(seated: [Person], places: [Size?], turns: [Size], avoids: [List<Person>]) -> Bool {
  max_depth 10

  if seated.size == places.size { return true }
  for person in 0..places.size {
    order = seated + [person]
    if seated.has(person) or not is_allowed(order, places, turns, avoids) { continue }
    if can_finish(order, places, turns, avoids) { return true }
  }

  false
}

fn is_allowed(order: [Person], places: [Size?], turns: [Size], avoids: [List<Person>]) -> Bool {
  for seat, person in order {
    for other_seat, other in order {
      if places[seat] is none {
        if places[other_seat] is not none and turns[person] > turns[other] { return false }
      } else if places[seat] == places[other_seat] and avoids[person].has(other) {
        return false
      }
    }
  }

  true
}

test "it finds a seating exactly when trying every order does" {
  var rng = random.new(1), found = 0, impossible = 0
  for _ in 0..1_500 {
    count = rng.between(4, 7)
    shape = plan(count, rng.between(2, 4), Leftovers.all[rng.below(3)]) else panic("4 make a group")
    turns = List.filled_by(count, _ => Size(rng.below(3)))
    density = rng.float() * 0.7
    var avoids = List.filled(count, List<Person>())
    for first in 0..count {
      for second in 0..first {
        if not rng.chance(density) { continue }
        avoids[first].push(second)
        avoids[second].push(first)
      }
    }

    var places: List<Size?> = List.filled(shape.sitting_out, none)
    for group in 0..shape.group_count { places.grow_by(shape.size_of(group), group) }

    match search(Seating.random(shape, turns, edit rng), avoids, 1_000_000) {
      :found(seating) => {
        expect is_allowed(seating.order, places, turns, avoids)
        found += 1
      }
      :impossible => {
        expect not can_finish([], places, turns, avoids)
        impossible += 1
      }
      :out_of_steps => panic("seven people can't take a million steps")
    }
  }

  expect found > 400 and impossible > 400
}
