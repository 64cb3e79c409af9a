// The two stages that end every search, for a draw or an amendment: first the forbidden pairs are
// split up, and then the repeats.

part of freshgroups

// Splits up the forbidden pairs, by the first of three methods that settles it: swaps, trying every
// way, or seating camps. Repeats are left for later, since they'd get in the search's way.
fn separate(
  start: Seating,
  avoids: [List<Person>],
  max_steps: Size,
  edit rng: random.Rng,
) -> Seating fails Problem {
  proved require avoids.size == start.order.size and apart.are_mutual(avoids)
  claim if succeeds { result.rearranges(start) } else { fails :impossible or fails :gave_up }
  claim if avoids.all(others => others.is_empty()) { succeeds }
  claim if succeeds { apart.separates(result.groups(), avoids) }
  claim if fails :impossible { exhaustive.is_impossible(start.layout, start.ranks, avoids) }

  if avoids.all(others => others.is_empty()) { return start }
  clashes = avoids.map(others => others.map(other => Link { other, cost: 1 }))
  proof bars_are_right(clashes, no_links(avoids), avoids, 1)
  seats = swaps.improve(start, clashes, [], max_steps, edit rng)
  proof cheap_is_apart(seats.groups(), clashes, no_links(avoids), avoids, 1)
  if swaps.cost(seats, clashes, []) == 0 { return seats }
  match exhaustive.search(seats, avoids, max_steps) {
    :found(found) => found
    :impossible => fail :impossible
    :out_of_steps =>
      separate_by_camp(start, avoids, clashes, max_steps, edit rng) else fail :gave_up
  }
}

// Gives each camp groups of its own, and then splits up the pairs within them. Returns none if
// there are no such camps, or if a pair is still together. `clashes` costs 1 for each forbidden
// pair.
fn separate_by_camp(
  start: Seating,
  avoids: [List<Person>],
  clashes: [List<Link>],
  max_steps: Size,
  edit rng: random.Rng,
) -> Seating? {
  proved require avoids.size == start.order.size and apart.are_mutual(avoids)
  proved require are_barred(clashes, no_links(avoids), avoids, 1) and swaps.are_balanced(clashes)
  claim if result is some(seats) {
    seats.rearranges(start) and apart.separates(seats.groups(), avoids)
  }

  shares = try camps.share_out(start, avoids)

  // Once the camps have their own groups, a swap between two camps never gains. So with no steps to
  // wander in, the swaps are sure to split a pair or two within each camp, if anything could.
  nearly = swaps.improve(camps.seat(start, shares, edit rng), clashes, [], 0, edit rng)
  seats = swaps.improve(nearly, clashes, [], max_steps, edit rng)
  proof cheap_is_apart(seats.groups(), clashes, no_links(avoids), avoids, 1)
  if swaps.cost(seats, clashes, []) == 0 { seats } else { none }
}

// Lowers the cost of repeats and anchors, in a seating whose forbidden pairs are already apart.
fn freshen(
  start: Seating,
  crowd: Crowd,
  anchors: [Anchor],
  max_steps: Size,
  edit rng: random.Rng,
) -> Seating {
  proved require start.order.size == crowd.turns.size and anchors.size <= crowd.turns.size
  proved require apart.separates(start.groups(), crowd.avoids)
  claim result.rearranges(start) and apart.separates(result.groups(), crowd.avoids)
  claim is_best_nearby(result.groups(), result.ranks, penalties(crowd.known), anchors, crowd.avoids)

  // One forbidden pair costs more than the whole start does, so it's never part of an improvement.
  // For ten thousand people, that fits in an Int until the history has over 400 billion meetings.
  base = links_of(crowd.known)
  cost = Int(swaps.cost(start, base, anchors)) + 1
  links = with_bars(base, crowd.avoids, cost)
  proof bars_are_right(links, penalties(crowd.known), crowd.avoids, cost)
  proof apart_pays_no_bars(start.groups(), links, penalties(crowd.known), crowd.avoids, cost)
  seats = swaps.improve(start, links, anchors, max_steps, edit rng)
  proof cheap_is_apart(seats.groups(), links, penalties(crowd.known), crowd.avoids, cost)
  proof settled_is_best(
    seats.groups(),
    seats.ranks,
    links,
    penalties(crowd.known),
    anchors,
    crowd.avoids,
    cost,
  )
  seats
}

fn links_of(known: [List<Acquaintance>]) -> List<List<Link>> {
  claim result == penalties(known)

  known.map(own => own.map(met => Link { other: met.other, cost: met.penalty }))
}

// Adds a link of this cost for each forbidden pair.
fn with_bars(take base: List<List<Link>>, avoids: [List<Person>], cost: Int) -> List<List<Link>> {
  proved require base.size == avoids.size
  claim result.size == avoids.size
    and every person, own in result { own == (old base)[person] + bars(avoids[person], cost) }

  for person, others in avoids {
    base[person].extend(others.map(other => Link { other, cost }))
  }

  base
}
