import random
import ./layout { Layout, Leftovers, plan }

// Tries every order of the people who aren't yet seated, with no shortcuts. `places` has each
// seat's group, or none for the bench.
fn can_finish(seated: [Person], places: [Size?], ranks: [Size], avoids: [List<Person>]) -> Bool {
  max_depth 10

  if seated.size == places.size { return true }
  for person in 0..places.size {
    order = seated + [person]
    if seated.has(person) or not is_allowed(order, places, ranks, avoids) { continue }
    if can_finish(order, places, ranks, avoids) { return true }
  }

  false
}

fn is_allowed(order: [Person], places: [Size?], ranks: [Size], avoids: [List<Person>]) -> Bool {
  for seat, person in order {
    for other_seat, other in order {
      if places[seat] is none {
        if places[other_seat] is not none and ranks[person] > ranks[other] { return false }
      } else if places[seat] == places[other_seat] and avoids[person].has(other) {
        return false
      }
    }
  }

  true
}

fn places_of_seats(shape: Layout) -> List<Size?> {
  var places: List<Size?> = List.filled(shape.sitting_out, none)
  for group in 0..shape.group_count { places.grow_by(shape.size_of(group), group) }
  places
}

// Forbids each pair with this chance, unless `teams` has both people in the same team.
fn random_avoids(teams: [Size?], chance: F64, edit rng: random.Rng) -> List<List<Person>> {
  var avoids = List.filled(teams.size, List<Person>())
  for first, team in teams {
    for second in 0..first {
      if (team is not none and team == teams[second]) or not rng.chance(chance) { continue }
      avoids[first].push(second)
      avoids[second].push(first)
    }
  }

  avoids
}

test "it finds a seating exactly when trying every order does" {
  var rng = random.new(1), found = 0, impossible = 0
  for _ in 0..1_500 {
    count = rng.between(4, 7)
    shape = plan(count, rng.between(2, 4), Leftovers.all[rng.below(3)]) else panic("4 make a group")
    ranks = List.filled_by(count, _ => Size(rng.below(3)))
    avoids = random_avoids(List.filled(count, none), rng.float() * 0.7, edit rng)
    places = places_of_seats(shape)
    match search(Seating.random(shape, ranks, edit rng), avoids, 1_000_000) {
      :found(seating) => {
        expect is_allowed(seating.order, places, ranks, avoids)
        found += 1
      }
      :impossible => {
        expect not can_finish([], places, ranks, avoids)
        impossible += 1
      }
      :out_of_steps => panic("seven people can't take a million steps")
    }
  }

  expect found > 400 and impossible > 400
}

// Returns every set of `size` people who can share a group. A set has one bit for each person.
fn possible_groups(avoids: [List<Person>], size: Size) -> List<Int> {
  var sets: List<Int> = [0]
  for _ in 0..size {
    var larger = List<Int>()
    for set in sets {
      for person, others in avoids {
        if set < (1 << person) and not others.any(other => has_person(set, other)) {
          larger.push(set | (1 << person))
        }
      }
    }

    sets = larger
  }

  sets
}

fn has_person(set: Int, person: Person) -> Bool { ((set >> person) & 1) == 1 }

// Lists every set of people who can fill the groups, and looks for one that leaves a fair bench.
// That's quick enough for twice as many people as trying every order is.
fn has_seating(shape: Layout, ranks: [Size], avoids: [List<Person>]) -> Bool {
  var playing: List<Int> = [0]
  for group in 0..shape.group_count {
    var reached = Set<Int>()
    for members in possible_groups(avoids, shape.size_of(group)) {
      for others in playing {
        if (members & others) == 0 { reached.add(members | others) }
      }
    }

    playing = reached.keys()
  }

  playing.any(set => every benched, own_rank in ranks {
    has_person(set, benched)
      or every player, other_rank in ranks { not has_person(set, player) or own_rank <= other_rank }
  })
}

test "it agrees with trying every set of players, in up to seven groups or groups of seven" {
  // Each chance is about where a seating stops being likely.
  (size, chance) = each((2, 0.75), (3, 0.55), (4, 0.4), (5, 0.3), (6, 0.2), (7, 0.15))
  var rng = random.new(size), found = 0, impossible = 0
  for _ in 0..100 {
    count = rng.between(10, 15)
    shape = plan(count, size, Leftovers.all[rng.below(3)]) else panic("10 make a group")
    ranks = List.filled_by(count, _ => Size(rng.below(3)))
    avoids = random_avoids(List.filled(count, none), chance * (0.7 + rng.float() * 0.5), edit rng)
    match search(Seating.random(shape, ranks, edit rng), avoids, 100_000_000) {
      :found(seating) => {
        expect is_allowed(seating.order, places_of_seats(shape), ranks, avoids)
        found += 1
      }
      :impossible => {
        expect not has_seating(shape, ranks, avoids)
        impossible += 1
      }
      :out_of_steps => panic("fifteen people don't need this many steps")
    }
  }

  expect found >= 20 and impossible >= 20
}

test "it finds a seating that was planted among very many groups, or very large ones" {
  (count, size) = each((45, 2), (203, 2), (100, 7), (150, 12), (131, 40), (205, 100))
  shape = plan(count, size, each(Leftovers.all)) else panic("there are enough for a group")
  var rng = random.new(count)
  ranks = List.filled_by(count, _ => Size(rng.below(3)))

  // All pairs are forbidden, apart from those who share a group in this seating.
  planted = Seating.random(shape, ranks, edit rng)
  avoids = random_avoids(planted.group_of_each(), 1.0, edit rng)
  outcome = search(Seating.random(shape, ranks, edit rng), avoids, 1_000_000)
  expect outcome is :found(seating)
    and is_allowed(seating.order, places_of_seats(shape), ranks, avoids)
}

test "every way to group ten people is listed once" {
  (size, leftovers, ways) =
    each((2, Leftovers.sit_out, 945), (3, :sit_out, 2_800), (3, :smaller_groups, 6_300))
  var rng = random.new(1)
  shape = plan(10, size, leftovers) else panic("10 make a group")
  all = every_seating(
    Seating.random(shape, List.filled(10, 0), edit rng),
    List.filled(10, List<Person>()),
  )
  groupings = all.map(
    seats => List.filled_by(shape.group_count, group => seats.members(group).sorted()).sorted()
  )
  expect all.size == ways and Set.of(groupings).size == ways
}
