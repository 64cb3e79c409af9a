// Finds a seating for a draw, with as many offers to sit out taken as it can.

part of freshgroups

// Finds a seating that takes as many offers as the turns allow. It fails if the pairs prevent that.
fn take_every_offer(crowd: Crowd, offered: [Bool], max_steps: Size, edit rng: random.Rng) -> Seating
    fails Problem {
  proved require offered.size == crowd.turns.size
  claim if succeeds {
    result.layout == crowd.shape
      and respects_turns(result.ranks, crowd.turns)
      and apart.separates(result.groups(), crowd.avoids)
      and is_best_for_offers(
        result.groups(),
        crowd.turns,
        offered,
        penalties(crowd.known),
        crowd.avoids,
      )
  } else {
    fails :impossible or fails :gave_up
  }

  claim if succeeds { passes_over_no_offer(result.groups(), crowd.turns, offered) }
  claim if crowd.has_no_pairs() { succeeds }
  claim if fails :impossible and not offered.has(true) { crowd.is_impossible() }

  start = Seating.random(crowd.shape, offering.ranks(crowd.turns, offered), edit rng)
  separated = separate(start, crowd.avoids, max_steps, edit rng)
  seats = freshen(separated, crowd, [], max_steps, edit rng)
  proof ranks_put_offers_first(seats, crowd.turns, offered, penalties(crowd.known), crowd.avoids)
  seats
}

// Takes what offers it can, when someone who didn't offer may have to sit out to keep a pair apart.
fn take_some_offers(crowd: Crowd, offered: [Bool], max_steps: Size, edit rng: random.Rng) -> Seating
    fails Problem {
  proved require offered.size == crowd.turns.size
  claim if succeeds {
    result.layout == crowd.shape
      and respects_turns(result.ranks, crowd.turns)
      and apart.separates(result.groups(), crowd.avoids)
      and is_best_for_offers(
        result.groups(),
        crowd.turns,
        offered,
        penalties(crowd.known),
        crowd.avoids,
      )
  } else {
    fails :impossible or fails :gave_up
  }

  claim if fails :impossible { crowd.is_impossible() }

  start = Seating.random(crowd.shape, crowd.turns, edit rng)
  separated = separate(start, crowd.avoids, max_steps, edit rng)

  // One offer is worth more than all repeats together.
  worth = swaps.cost_of_all(links_of(crowd.known)) + 1
  anchors = offering.anchors(offered, worth)
  seats = freshen(separated, crowd, anchors, max_steps, edit rng)
  proof anchors_put_offers_first(
    seats.groups(),
    crowd.turns,
    offered,
    penalties(crowd.known),
    anchors,
    crowd.avoids,
    worth,
  )
  seats
}
