// Amends a round that has been announced, when people arrive late or leave.

part of freshgroups

pub type Place = changes.Place
pub type Change = changes.Change

// `history` is the one that was passed in, with `round` in place of its last. `closed` has the
// positions of the announced groups that closed, in order. `changes` is the list to read out.
pub data Amendment {
  round: Round,
  repeats: List<Repeat>,
  history: History,
  closed: List<Size>,
  changes: List<Change>,
}

// A history that can't be amended. These aren't Problems, since a draw never fails with one.
pub type HistoryProblem = nothing_to_amend | announced_twice(Text)

pub HistoryProblem is Shown {
  fn text(self) -> Text {
    match self {
      :nothing_to_amend => "the history has no round to amend"
      :announced_twice(name) => "the round to amend lists {name} twice"
    }
  }
}

// Replaces the history's last round with one for those who are here now, and moves as few of them
// as it can. The same arguments always give the same amendment.
pub fn amend(
  roster: [Text],
  group_size: Int,
  keep_apart: [Pair],
  history: History,
  seed: Int,
  leftovers: Leftovers = :sit_out,
  max_steps: Size = 20_000_000,
) -> Amendment fails Problem | HistoryProblem {
  claim terminates

  spec announced = history.rounds.last() else Round { groups: [], sitting_out: [] }
  spec earlier = history.before_last()

  // The round keeps every rule of a drawn one, and only the earlier rounds count for turns.
  claim if succeeds {
    is_valid(result.round, roster, group_size, keep_apart, earlier, leftovers)
  }

  claim if succeeds { lists_repeats(result.repeats, result.round, roster, earlier) }

  // The history loses only the round that's replaced.
  claim if succeeds {
    result.history.rounds == history.rounds[..history.rounds.size - 1] + [result.round]
  }

  claim if succeeds {
    changes.are_closed(result.closed, announced.groups.size, result.round.groups.size)
      and changes.is_list(result.changes, announced, result.round, result.closed, roster)
  }

  // Nobody is told to go anywhere if there's no need, whatever the effort.
  spec has_round = history.rounds.size > 0 and every name: Text { announced.places_of(name) <= 1 }
  spec is_sensible = has_round and makes_sense(roster, group_size, keep_apart, leftovers)
  spec remains = changes.what_remains(announced, roster)

  claim if is_sensible
      and is_sized(remains, roster, group_size, leftovers)
      and keeps_rules(remains, roster, keep_apart, earlier) {
    succeeds
      and result.round == remains
      and changes.moves(announced, result.round, result.closed, roster) == 0
  }

  claim if succeeds {
    has_no_better_swap(result.round, result.closed, announced, roster, keep_apart, earlier)
  }

  // The failures mean what they do for a draw.
  claim is_sensible == (succeeds or fails :impossible or fails :gave_up)
  claim if is_sensible and has_no_pair_here(roster, keep_apart) { succeeds }
  claim if fails Problem(problem) {
    is_true_reason(problem, roster, group_size, keep_apart, earlier, leftovers)
  }

  claim if fails :nothing_to_amend { history.rounds.size == 0 }
  claim if fails :announced_twice(name) { announced.places_of(name) > 1 }

  last = history.rounds.last() else fail HistoryProblem.nothing_to_amend
  _ = positions(last.everyone()) catch :listed_twice(name) {
    fail HistoryProblem.announced_twice(name)
  }

  past = History { rounds: history.rounds[..history.rounds.size - 1] }
  (people, shape) = read_request(roster, group_size, keep_apart, leftovers)
  avoids = apart.avoided(people, keep_apart)
  proof apart.avoided_is_right(avoids, people, roster, keep_apart)
  known = meetings.acquaintances(people, past)
  proof penalties_are_right(known, roster, past)
  turns: List<Size> = roster.map(name => past.times_sat_out(name))
  prove is_by_position(turns, avoids, roster, keep_apart, past)
  proof impossible_by_name(shape, turns, avoids, roster, keep_apart, past)
  var rng = random.stream(seed, past.rounds.size)
  Revision { round, closed } =
    revise(last, shape, roster, keep_apart, past, turns, avoids, known, max_steps, edit rng)
  apart.confirm(round, keep_apart)

  group_of = changes.groups_of(round, roster)
  proof changes.groups_are_named(round, roster)
  repeats = meetings.repeats(group_of, known, roster)
  proof meetings.repeats_by_name(repeats, group_of, known, round, roster, past)
  listed = changes.list(last, round, closed, roster)
  Amendment {
    round,
    repeats,
    history: History { rounds: past.rounds + [round] },
    closed,
    changes: listed,
  }
}

// Returns what's left of the announced round if that will do, and otherwise one that's close to it.
fn revise(
  announced: Round,
  shape: Layout,
  roster: [Text],
  keep_apart: [Pair],
  earlier: History,
  turns: [Size],
  avoids: [List<Person>],
  known: [List<Acquaintance>],
  max_steps: Size,
  edit rng: random.Rng,
) -> Revision fails Problem {
  proved require shape.people() == roster.size
    and every name: Text { announced.places_of(name) <= 1 }
  proved require is_by_position(turns, avoids, roster, keep_apart, earlier)
  proved require are_penalties(penalties(known), roster, earlier)
    and swaps.are_balanced(penalties(known))
  claim succeeds
    or fails :gave_up
    or (fails :impossible and exhaustive.is_impossible(shape, turns, avoids))
  claim if avoids.all(others => others.is_empty()) { succeeds }
  claim if succeeds {
    fits(result.round, shape)
      and keeps_rules(result.round, roster, keep_apart, earlier)
      and changes.are_closed(result.closed, announced.groups.size, shape.group_count)
      and has_no_better_swap(result.round, result.closed, announced, roster, keep_apart, earlier)
  }

  spec remains = changes.what_remains(announced, roster)

  claim if remains.groups.size == shape.group_count
      and remains.sitting_out.size == shape.sitting_out
      and keeps_rules(remains, roster, keep_apart, earlier) {
    succeeds
      and result.round == remains
      and changes.moves(announced, result.round, result.closed, roster) == 0
  }

  kept = changes.without_leavers(announced, roster)
  proof even_round_fits(kept.round, shape, roster, keep_apart, earlier)
  if still_stands(kept.round, shape, roster, keep_apart, earlier) {
    proof unmoved_is_best(
      kept.round,
      kept.closed,
      announced,
      penalties(known),
      roster,
      keep_apart,
      earlier,
    )
    return kept
  }

  start = Seating.random(shape, turns, edit rng)
  homes = changes.places(announced, roster)
  Plan { seating: seats, tables } = mend(
    start,
    Tables.new(announced.groups.size, shape.group_count),
    homes,
    known,
    avoids,
    max_steps,
    edit rng,
  )
  closed = tables.closed()
  order = tables.groups_in_order()
  seated = seats.round(roster)
  round = changes.stayers_first(announced, seated.reordered(order), closed, roster)
  proof seated_keeps_rules(seated, seats, turns, avoids, roster, keep_apart, earlier)
  proof rearranged_keeps_rules(round, seated, order, shape, roster, keep_apart, earlier)
  proof closest_by_name(
    round,
    seated,
    seats,
    tables,
    order,
    closed,
    announced,
    homes,
    penalties(known),
    avoids,
    roster,
    keep_apart,
    earlier,
  )
  Revision { round, closed }
}

// Says whether what's left of the announced round keeps the rules, and so needs no amending.
fn still_stands(
  round: Round,
  shape: Layout,
  roster: [Text],
  keep_apart: [Pair],
  earlier: History,
) -> Bool {
  proved require every name: Text { round.places_of(name) <= Int(roster.has(name)) }
  claim result == (fits(round, shape) and keeps_rules(round, roster, keep_apart, earlier))

  largest = shape.size_of(0)
  has_shape = round.groups.size == shape.group_count
    and round.sitting_out.size == shape.sitting_out
    and round.groups.all(group => shape.base_size <= group.size <= largest)
  if not has_shape { return false }

  places = changes.places(round, roster)
  proof changes.all_have_one_place(round)
  if places.any(place => place is :away) or not apart.passes_check(round.groups, keep_apart) {
    return false
  }

  most_turns = round.sitting_out.map(name => earlier.times_sat_out(name)).max() else return true
  every person, name in roster {
    places[person] is :bench or earlier.times_sat_out(name) >= most_turns
  }
}

// How many moves a proposal will make to split one forbidden pair. If that's not enough, `separate`
// sees to it, whatever the moves. A change to this changes the answer that a seed gives.
const moves_per_forbidden_pair = 10

// Finds a seating that keeps the pairs apart, with the fewest moves from `homes` that it can, and
// then the fewest repeats.
fn mend(
  start: Seating,
  tables: Tables,
  homes: [Place],
  known: [List<Acquaintance>],
  avoids: [List<Person>],
  max_steps: Size,
  edit rng: random.Rng,
) -> Plan fails Problem {
  proved require known.size == start.order.size and swaps.are_balanced(penalties(known))
  proved require avoids.size == start.order.size and apart.are_mutual(avoids)
  proved require homes.size == start.order.size and tables.open_count == start.layout.group_count
  claim succeeds
    or fails :gave_up
    or (fails :impossible and exhaustive.is_impossible(start.layout, start.ranks, avoids))
  claim if avoids.all(others => others.is_empty()) { succeeds }
  claim if succeeds {
    result.seating.rearranges(start)
      and result.tables.rearranges(tables)
      and apart.separates(result.seating.groups(), avoids)
      and is_closest_nearby(
        result.seating.groups(),
        start.ranks,
        penalties(known),
        avoids,
        result.tables,
        homes,
      )
  }

  // One move costs more than all repeats together, so nobody is moved for freshness.
  base = links_of(known)
  move_cost = swaps.cost_of_all(base) + 1
  proof swaps.cost_is_bounded(start.groups(), base)

  pair_cost = moves_per_forbidden_pair * move_cost
  links = with_bars(base, avoids, pair_cost)
  proof bars_are_right(links, penalties(known), avoids, pair_cost)
  task = Task { start, duties: duty.duties(start), homes, avoids, links, move_cost }
  best = if homes.size <= small.most_people {
    small.best_plan(task, tables, edit rng)
  } else {
    none
  }

  proposed = best else mending.propose(task, tables, max_steps, edit rng)
  separated = separate(proposed.seating, avoids, max_steps, edit rng)
  anchors = proposed.tables.anchors(homes, move_cost)
  seats = freshen(separated, known, avoids, anchors, max_steps, edit rng)
  proof moves_come_first(
    seats.groups(),
    seats.ranks,
    penalties(known),
    anchors,
    avoids,
    proposed.tables,
    homes,
    move_cost,
  )
  Plan { seating: seats, tables: proposed.tables }
}
