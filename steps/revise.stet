// Finds a round for an amendment, as close to the announced one as it can.

part of freshgroups

// Returns what's left of the announced round if that will do, and otherwise one that's close to it.
fn revise(request: Request, announced: Round, max_steps: Size, edit rng: random.Rng) -> Revision
    fails Problem {
  proved require every name: Text { announced.places_of(name) <= 1 }
  claim succeeds or fails :gave_up or (fails :impossible and request.crowd.is_impossible())
  claim if request.crowd.has_no_pairs() { succeeds }
  claim if succeeds {
    fits(result.round, request.crowd.shape)
      and request.allows(result.round)
      and changes.are_closed(result.closed, announced.groups.size, request.crowd.shape.group_count)
      and has_no_better_swap(
        result.round, result.closed, announced, request.roster, request.keep_apart, request.history,
      )
  }

  spec remains = changes.what_remains(announced, request.roster)

  claim if has_counts(remains, request.crowd.shape) and request.allows(remains) {
    succeeds
      and result.round == remains
      and changes.moves(announced, result.round, result.closed, request.roster) == 0
  }

  kept = changes.without_leavers(announced, request.roster)
  proof even_round_fits(kept.round, request)
  if still_stands(kept.round, request) {
    proof unmoved_is_best(kept.round, kept.closed, announced, request)
    return kept
  }

  homes = changes.places(announced, request.roster)
  all_tables = Tables.new(announced.groups.size, request.crowd.shape.group_count)
  Plan { seating: seats, tables } = mend(request.crowd, all_tables, homes, max_steps, edit rng)
  closed = tables.closed()
  order = tables.groups_in_order()
  seated = seats.round(request.roster)
  round = changes.stayers_first(announced, seated.reordered(order), closed, request.roster)
  proof seated_keeps_rules(seated, seats, request)
  proof rearranged_keeps_rules(round, seated, order, request)
  proof closest_by_name(round, seated, seats, tables, order, closed, announced, homes, request)
  Revision { round, closed }
}

// Says whether what's left of the announced round keeps the rules, and so needs no amending.
fn still_stands(round: Round, request: Request) -> Bool {
  proved require every name: Text { round.places_of(name) <= Int(request.roster.has(name)) }
  claim result == (fits(round, request.crowd.shape) and request.allows(round))

  Request { roster, keep_apart, history, crowd: Crowd { shape, .. } } = request
  largest = shape.size_of(0)
  has_shape = round.groups.size == shape.group_count
    and round.sitting_out.size == shape.sitting_out
    and round.groups.all(group => shape.base_size <= group.size <= largest)
  if not has_shape { return false }

  places = changes.places(round, roster)
  proof changes.all_have_one_place(round)
  if places.any(place => place is :away) or not apart.passes_check(round.groups, keep_apart) {
    return false
  }

  most_turns = round.sitting_out.map(name => history.times_sat_out(name)).max() else return true
  every person, name in roster {
    places[person] is :bench or history.times_sat_out(name) >= most_turns
  }
}

// How many moves a proposal will make to split one forbidden pair. If that's not enough, `separate`
// sees to it, whatever the moves. A change to this changes the answer that a seed gives.
const moves_per_forbidden_pair = 10

// Finds a seating that keeps the pairs apart, with the fewest moves from `homes` that it can, and
// then the fewest repeats.
fn mend(crowd: Crowd, tables: Tables, homes: [Place], max_steps: Size, edit rng: random.Rng) -> Plan
    fails Problem {
  proved require homes.size == crowd.turns.size and tables.open_count == crowd.shape.group_count
  claim succeeds or fails :gave_up or (fails :impossible and crowd.is_impossible())
  claim if crowd.has_no_pairs() { succeeds }
  claim if succeeds {
    result.seating.layout == crowd.shape
      and result.seating.ranks == crowd.turns
      and result.tables.rearranges(tables)
      and apart.separates(result.seating.groups(), crowd.avoids)
      and is_closest_nearby(
        result.seating.groups(),
        crowd.turns,
        penalties(crowd.known),
        crowd.avoids,
        result.tables,
        homes,
      )
  }

  Crowd { shape, turns, avoids, known } = crowd

  // Nobody offers in an amendment, so the turns alone rank people for the bench.
  start = Seating.random(shape, turns, edit rng)

  // One move costs more than all repeats together, so nobody is moved for freshness.
  base = links_of(known)
  move_cost = swaps.cost_of_all(base) + 1
  pair_cost = moves_per_forbidden_pair * move_cost
  links = with_bars(base, avoids, pair_cost)
  proof bars_are_right(links, penalties(known), avoids, pair_cost)
  task = Task { start, duties: duty.duties(start), homes, avoids, links, move_cost }
  best = if homes.size <= small.most_people {
    small.best_plan(task, tables, edit rng)
  } else {
    none
  }

  proposed = best else mending.propose(task, tables, max_steps, edit rng)
  separated = separate(proposed.seating, avoids, max_steps, edit rng)
  anchors = proposed.tables.anchors(homes, move_cost)
  seats = freshen(separated, crowd, anchors, max_steps, edit rng)
  proof moves_come_first(
    seats.groups(),
    seats.ranks,
    penalties(known),
    anchors,
    avoids,
    proposed.tables,
    homes,
    move_cost,
  )
  Plan { seating: seats, tables: proposed.tables }
}
