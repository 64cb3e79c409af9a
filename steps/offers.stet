// Finds a seating for a draw, with as many offers to sit out taken as it can.

part of freshgroups

// Finds a seating that takes as many offers as the turns allow. It fails if the pairs prevent that.
fn take_every_offer(
  shape: Layout,
  turns: [Size],
  offered: [Bool],
  known: [List<Acquaintance>],
  avoids: [List<Person>],
  max_steps: Size,
  edit rng: random.Rng,
) -> Seating fails Problem {
  proved require shape.people() == turns.size and offered.size == turns.size
  proved require known.size == turns.size and swaps.are_balanced(penalties(known))
  proved require avoids.size == turns.size and apart.are_mutual(avoids)
  claim if succeeds {
    result.layout == shape
      and respects_turns(result.ranks, turns)
      and apart.separates(result.groups(), avoids)
      and is_best_for_offers(result.groups(), turns, offered, penalties(known), avoids)
  } else {
    fails :impossible or fails :gave_up
  }

  claim if succeeds { passes_over_no_offer(result.groups(), turns, offered) }
  claim if avoids.all(others => others.is_empty()) { succeeds }
  claim if fails :impossible and not offered.has(true) {
    exhaustive.is_impossible(shape, turns, avoids)
  }

  start = Seating.random(shape, offering.ranks(turns, offered), edit rng)
  separated = separate(start, avoids, max_steps, edit rng)
  seats = freshen(separated, known, avoids, [], max_steps, edit rng)
  proof ranks_put_offers_first(seats, turns, offered, penalties(known), avoids)
  seats
}

// Takes what offers it can, when someone who didn't offer may have to sit out to keep a pair apart.
fn take_some_offers(
  shape: Layout,
  turns: [Size],
  offered: [Bool],
  known: [List<Acquaintance>],
  avoids: [List<Person>],
  max_steps: Size,
  edit rng: random.Rng,
) -> Seating fails Problem {
  proved require shape.people() == turns.size and offered.size == turns.size
  proved require known.size == turns.size and swaps.are_balanced(penalties(known))
  proved require avoids.size == turns.size and apart.are_mutual(avoids)
  claim if succeeds {
    result.layout == shape
      and respects_turns(result.ranks, turns)
      and apart.separates(result.groups(), avoids)
      and is_best_for_offers(result.groups(), turns, offered, penalties(known), avoids)
  } else {
    fails :impossible or fails :gave_up
  }

  claim if fails :impossible { exhaustive.is_impossible(shape, turns, avoids) }

  start = Seating.random(shape, turns, edit rng)
  separated = separate(start, avoids, max_steps, edit rng)

  // One offer is worth more than all repeats together.
  worth = swaps.cost_of_all(links_of(known)) + 1
  anchors = offering.anchors(offered, worth)
  seats = freshen(separated, known, avoids, anchors, max_steps, edit rng)
  proof anchors_put_offers_first(
    seats.groups(),
    turns,
    offered,
    penalties(known),
    anchors,
    avoids,
    worth,
  )
  seats
}
