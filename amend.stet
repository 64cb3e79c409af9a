// Amends a round that has been announced, when people arrive late or leave.

part of freshgroups

pub type Place = changes.Place
pub type Change = changes.Change

// `history` is the one that was passed in, with `round` in place of its last. `closed` has the
// positions of the announced groups that closed, in order. `changes` is the list to read out.
pub data Amendment {
  round: Round,
  repeats: List<Repeat>,
  history: History,
  closed: List<Size>,
  changes: List<Change>,
}

// A history that can't be amended. These aren't Problems, since a draw never fails with one.
pub type HistoryProblem = nothing_to_amend | announced_twice(Text)

pub HistoryProblem is Shown {
  fn text(self) -> Text {
    match self {
      :nothing_to_amend => "the history has no round to amend"
      :announced_twice(name) => "the round to amend lists {name} twice"
    }
  }
}

// Replaces the history's last round with one for those who are here now, and moves as few of them
// as it can. The same arguments always give the same amendment.
pub fn amend(
  roster: [Text],
  group_size: Int,
  keep_apart: [Pair],
  history: History,
  seed: Int,
  leftovers: Leftovers = :sit_out,
  max_steps: Size = 20_000_000,
) -> Amendment fails Problem | HistoryProblem {
  announced = history.rounds.last() else fail HistoryProblem.nothing_to_amend
  _ = positions(announced.everyone()) catch :listed_twice(name) {
    fail HistoryProblem.announced_twice(name)
  }

  earlier = History { rounds: history.rounds[..history.rounds.size - 1] }
  (people, shape) = read_request(roster, group_size, keep_apart, leftovers)
  known = meetings.acquaintances(people, earlier)
  var revision = changes.without_leavers(announced, roster)
  if not still_stands(revision.round, shape, roster, keep_apart, earlier) {
    var rng = random.stream(seed, earlier.rounds.size)
    revision =
      revise(announced, shape, roster, people, keep_apart, earlier, known, max_steps, edit rng)
  }

  Revision { round, closed } = take revision
  apart.confirm(round, keep_apart)
  group_of = changes.groups_of(round, roster)
  Amendment {
    repeats: meetings.repeats(group_of, known, roster),
    changes: changes.list(announced, round, closed, roster),
    history: History { rounds: earlier.rounds + [round] },
    round,
    closed,
  }
}

// Says whether what's left of the announced round keeps the rules, and so needs no amending.
fn still_stands(
  round: Round,
  shape: Layout,
  roster: [Text],
  keep_apart: [Pair],
  earlier: History,
) -> Bool {
  places = changes.places(round, roster)
  most_turns = round.sitting_out.map(name => earlier.times_sat_out(name)).max() else 0
  round.groups.size == shape.group_count
    and round.sitting_out.size == shape.sitting_out
    and round.groups.all(group => shape.base_size <= group.size <= shape.size_of(0))
    and not places.has(:away)
    and apart.passes_check(round.groups, keep_apart)
    and round.groups.all(group => group.all(name => earlier.times_sat_out(name) >= most_turns))
}

// Makes a round for this roster that's as close to the announced one as it can find.
fn revise(
  announced: Round,
  shape: Layout,
  roster: [Text],
  people: Map<Text, Person>,
  keep_apart: [Pair],
  earlier: History,
  known: [List<Acquaintance>],
  max_steps: Size,
  edit rng: random.Rng,
) -> Revision fails Problem {
  avoids = apart.avoided(people, keep_apart)
  start = Seating.random(shape, roster.map(name => earlier.times_sat_out(name)), edit rng)
  homes = changes.places(announced, roster)
  tables = Tables.new(announced.groups.size, shape.group_count)
  mended = mend(start, tables, homes, known, avoids, max_steps, edit rng)
  closed = mended.tables.closed()
  arranged = mended.tables.arrange(mended.seating.round(roster))
  Revision { round: changes.stayers_first(announced, arranged, closed, roster), closed }
}

// Finds a seating that keeps the pairs apart, with the fewest moves from `homes` that it can, and
// then the fewest repeats.
fn mend(
  start: Seating,
  tables: Tables,
  homes: [Place],
  known: [List<Acquaintance>],
  avoids: [List<Person>],
  max_steps: Size,
  edit rng: random.Rng,
) -> mending.Plan fails Problem {
  // One move costs more than all repeats together, so nobody is moved for freshness.
  move_cost = known.sum(own => own.sum(met => met.penalty)) + 1

  // A proposal gives several moves to split a forbidden pair. If that's not enough, `separate` sees
  // to it, whatever the moves.
  links = with_bars(links_of(known), avoids, 10 * move_cost)
  task = mending.Task { start, homes, avoids, links, move_cost }
  best = if homes.size <= small.most_people {
    small.best_plan(task, tables, edit rng)
  } else {
    none
  }

  proposed = best else mending.propose(task, tables, max_steps, edit rng)
  separated = separate(proposed.seating, avoids, max_steps, edit rng)
  anchors = proposed.tables.anchors(homes, move_cost)
  seats = freshen(separated, known, avoids, anchors, max_steps, edit rng)
  mending.Plan { seating: seats, tables: proposed.tables }
}
