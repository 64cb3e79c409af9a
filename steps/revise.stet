// Finds a round for an amendment, as close to the announced one as it can.

part of freshgroups

// Returns what's left of the announced round if that will do, and otherwise one that's close to it.
fn revise(
  announced: Round,
  shape: Layout,
  roster: [Text],
  keep_apart: [Pair],
  earlier: History,
  turns: [Size],
  avoids: [List<Person>],
  known: [List<Acquaintance>],
  max_steps: Size,
  edit rng: random.Rng,
) -> Revision fails Problem {
  proved require shape.people() == roster.size
    and every name: Text { announced.places_of(name) <= 1 }
  proved require is_by_position(turns, avoids, roster, keep_apart, earlier)
  proved require are_penalties(penalties(known), roster, earlier)
    and swaps.are_balanced(penalties(known))
  claim succeeds
    or fails :gave_up
    or (fails :impossible and exhaustive.is_impossible(shape, turns, avoids))
  claim if avoids.all(others => others.is_empty()) { succeeds }
  claim if succeeds {
    fits(result.round, shape)
      and keeps_rules(result.round, roster, keep_apart, earlier)
      and changes.are_closed(result.closed, announced.groups.size, shape.group_count)
      and has_no_better_swap(result.round, result.closed, announced, roster, keep_apart, earlier)
  }

  spec remains = changes.what_remains(announced, roster)

  claim if remains.groups.size == shape.group_count
      and remains.sitting_out.size == shape.sitting_out
      and keeps_rules(remains, roster, keep_apart, earlier) {
    succeeds
      and result.round == remains
      and changes.moves(announced, result.round, result.closed, roster) == 0
  }

  kept = changes.without_leavers(announced, roster)
  proof even_round_fits(kept.round, shape, roster, keep_apart, earlier)
  if still_stands(kept.round, shape, roster, keep_apart, earlier) {
    proof unmoved_is_best(
      kept.round,
      kept.closed,
      announced,
      penalties(known),
      roster,
      keep_apart,
      earlier,
    )
    return kept
  }

  start = Seating.random(shape, turns, edit rng)
  homes = changes.places(announced, roster)
  Plan { seating: seats, tables } = mend(
    start,
    Tables.new(announced.groups.size, shape.group_count),
    homes,
    known,
    avoids,
    max_steps,
    edit rng,
  )
  closed = tables.closed()
  order = tables.groups_in_order()
  seated = seats.round(roster)
  round = changes.stayers_first(announced, seated.reordered(order), closed, roster)
  proof seated_keeps_rules(seated, seats, turns, avoids, roster, keep_apart, earlier)
  proof rearranged_keeps_rules(round, seated, order, shape, roster, keep_apart, earlier)
  proof closest_by_name(
    round,
    seated,
    seats,
    tables,
    order,
    closed,
    announced,
    homes,
    penalties(known),
    avoids,
    roster,
    keep_apart,
    earlier,
  )
  Revision { round, closed }
}

// Says whether what's left of the announced round keeps the rules, and so needs no amending.
fn still_stands(
  round: Round,
  shape: Layout,
  roster: [Text],
  keep_apart: [Pair],
  earlier: History,
) -> Bool {
  proved require every name: Text { round.places_of(name) <= Int(roster.has(name)) }
  claim result == (fits(round, shape) and keeps_rules(round, roster, keep_apart, earlier))

  largest = shape.size_of(0)
  has_shape = round.groups.size == shape.group_count
    and round.sitting_out.size == shape.sitting_out
    and round.groups.all(group => shape.base_size <= group.size <= largest)
  if not has_shape { return false }

  places = changes.places(round, roster)
  proof changes.all_have_one_place(round)
  if places.any(place => place is :away) or not apart.passes_check(round.groups, keep_apart) {
    return false
  }

  most_turns = round.sitting_out.map(name => earlier.times_sat_out(name)).max() else return true
  every person, name in roster {
    places[person] is :bench or earlier.times_sat_out(name) >= most_turns
  }
}

// How many moves a proposal will make to split one forbidden pair. If that's not enough, `separate`
// sees to it, whatever the moves. A change to this changes the answer that a seed gives.
const moves_per_forbidden_pair = 10

// Finds a seating that keeps the pairs apart, with the fewest moves from `homes` that it can, and
// then the fewest repeats.
fn mend(
  start: Seating,
  tables: Tables,
  homes: [Place],
  known: [List<Acquaintance>],
  avoids: [List<Person>],
  max_steps: Size,
  edit rng: random.Rng,
) -> Plan fails Problem {
  proved require known.size == start.order.size and swaps.are_balanced(penalties(known))
  proved require avoids.size == start.order.size and apart.are_mutual(avoids)
  proved require homes.size == start.order.size and tables.open_count == start.layout.group_count
  claim succeeds
    or fails :gave_up
    or (fails :impossible and exhaustive.is_impossible(start.layout, start.ranks, avoids))
  claim if avoids.all(others => others.is_empty()) { succeeds }
  claim if succeeds {
    result.seating.rearranges(start)
      and result.tables.rearranges(tables)
      and apart.separates(result.seating.groups(), avoids)
      and is_closest_nearby(
        result.seating.groups(),
        start.ranks,
        penalties(known),
        avoids,
        result.tables,
        homes,
      )
  }

  // One move costs more than all repeats together, so nobody is moved for freshness.
  base = links_of(known)
  move_cost = swaps.cost_of_all(base) + 1
  proof swaps.cost_is_bounded(start.groups(), base)

  pair_cost = moves_per_forbidden_pair * move_cost
  links = with_bars(base, avoids, pair_cost)
  proof bars_are_right(links, penalties(known), avoids, pair_cost)
  task = Task { start, duties: duty.duties(start), homes, avoids, links, move_cost }
  best = if homes.size <= small.most_people {
    small.best_plan(task, tables, edit rng)
  } else {
    none
  }

  proposed = best else mending.propose(task, tables, max_steps, edit rng)
  separated = separate(proposed.seating, avoids, max_steps, edit rng)
  anchors = proposed.tables.anchors(homes, move_cost)
  seats = freshen(separated, known, avoids, anchors, max_steps, edit rng)
  proof moves_come_first(
    seats.groups(),
    seats.ranks,
    penalties(known),
    anchors,
    avoids,
    proposed.tables,
    homes,
    move_cost,
  )
  Plan { seating: seats, tables: proposed.tables }
}
