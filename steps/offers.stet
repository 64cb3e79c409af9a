// Finds a seating for a draw, with as many offers to sit out taken as it can.

part of freshgroups

// There are two ways to favor offers. Ranking them takes every offer that the turns allow, so it's
// tried first. If the forbidden pairs then can't be split, the offers are weighed instead.
fn take_offers(request: Request, offered: [Bool], seed: Int, max_steps: Size) -> Seating
    fails Problem {
  proved require offered.size == request.crowd.turns.size

  var rng = request.stream(seed)
  rank_offers(request.crowd, offered, max_steps, edit rng) catch e {
    if not offered.has(true) { fail e }

    // With the stream started again, this finds a round whenever a draw with no offers would.
    rng = request.stream(seed)
    weigh_offers(request.crowd, offered, max_steps, edit rng)
  }
}

// Ranks those who offered ahead of their equals, so that no swap can pass an offer over. That makes
// the offers binding, so if there are any, a failure doesn't show that there's no round.
fn rank_offers(crowd: Crowd, offered: [Bool], max_steps: Size, edit rng: random.Rng) -> Seating
    fails Problem {
  proved require offered.size == crowd.turns.size
  claim if succeeds {
    is_drawn(result, crowd, offered)
  } else {
    fails :impossible or fails :gave_up
  }

  claim if succeeds { passes_over_no_offer(result.groups(), crowd.turns, offered) }
  claim if crowd.has_no_pairs() { succeeds }
  claim if fails :impossible and not offered.has(true) { crowd.is_impossible() }

  start = Seating.random(crowd.shape, offering.ranks(crowd.turns, offered), edit rng)
  separated = separate(start, crowd.avoids, max_steps, edit rng)
  seats = freshen(separated, crowd, [], max_steps, edit rng)
  proof ranks_put_offers_first(seats, offered, crowd)
  seats
}

// Ranks by turns alone, and makes it costly to pass an offer over. So someone who didn't offer can
// sit out to keep a pair apart.
fn weigh_offers(crowd: Crowd, offered: [Bool], max_steps: Size, edit rng: random.Rng) -> Seating
    fails Problem {
  proved require offered.size == crowd.turns.size
  claim if succeeds {
    is_drawn(result, crowd, offered)
  } else {
    fails :impossible or fails :gave_up
  }

  claim if fails :impossible { crowd.is_impossible() }

  start = Seating.random(crowd.shape, crowd.turns, edit rng)
  separated = separate(start, crowd.avoids, max_steps, edit rng)

  // One offer is worth more than all repeats together.
  worth = swaps.cost_of_all(links_of(crowd.known)) + 1
  anchors = offering.anchors(offered, worth)
  seats = freshen(separated, crowd, anchors, max_steps, edit rng)
  proof anchors_put_offers_first(seats.groups(), offered, anchors, worth, crowd)
  seats
}

// True if a seating keeps the rules, and no swap would take more offers, or as many at less cost.
spec fn is_drawn(seats: Seating, crowd: Crowd, offered: [Bool]) -> Bool {
  seats.layout == crowd.shape
    and respects_turns(seats.ranks, crowd.turns)
    and apart.separates(seats.groups(), crowd.avoids)
    and is_best_for_offers(seats.groups(), offered, crowd)
}
