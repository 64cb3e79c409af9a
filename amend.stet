// Amends a round that has been announced, when people arrive late or leave.

part of freshgroups

pub type Place = changes.Place
pub type Change = changes.Change

// `history` is the one that was passed in, with `round` in place of its last. `closed` has the
// positions of the announced groups that closed, in order. `changes` is the list to read out.
pub data Amendment {
  round: Round,
  repeats: List<Repeat>,
  history: History,
  closed: List<Size>,
  changes: List<Change>,
}

// A history that can't be amended. These aren't Problems, since a draw never fails with one.
pub type HistoryProblem = nothing_to_amend | announced_twice(Text)

pub HistoryProblem is Shown {
  fn text(self) -> Text {
    match self {
      :nothing_to_amend => "the history has no round to amend"
      :announced_twice(name) => "the round to amend lists {name} twice"
    }
  }
}

// Replaces the history's last round with one for those who are here now, and moves as few of them
// as it can. The same arguments always give the same amendment.
pub fn amend(
  roster: [Text],
  group_size: Int,
  keep_apart: [Pair],
  history: History,
  seed: Int,
  leftovers: Leftovers = :sit_out,
  max_steps: Size = 20_000_000,
) -> Amendment fails Problem | HistoryProblem {
  announced = history.rounds.last() else fail HistoryProblem.nothing_to_amend
  announced_order = positions(announced.everyone()) catch :listed_twice(name) {
    fail HistoryProblem.announced_twice(name)
  }

  earlier = History { rounds: history.rounds[..history.rounds.size - 1] }
  (people, shape) = read_request(roster, group_size, keep_apart, leftovers)
  avoids = apart.avoided(people, keep_apart)
  known = meetings.acquaintances(people, earlier)
  var rng = random.stream(seed, earlier.rounds.size)
  start = Seating.random(shape, roster.map(name => earlier.times_sat_out(name)), edit rng)
  homes = changes.places(announced, roster)
  tables = Tables.new(announced.groups.size, shape.group_count)
  mended = mend(start, tables, homes, known, avoids, max_steps, edit rng)
  closed = mended.tables.closed()
  unsorted = mended.tables.arrange(mended.seating.round(roster))
  listed = changes.list(announced, unsorted, closed, roster)

  // Those who stayed keep their announced order, and the others follow in the roster's.
  var rank = copy announced_order
  for at, change in listed { rank[change.name] = announced_order.size + at }
  round = Round {
    groups: unsorted.groups.map(group => group.sorted_by(name => rank[name])),
    sitting_out: unsorted.sitting_out.sorted_by(name => rank[name]),
  }

  apart.confirm(round, keep_apart)
  Amendment {
    round,
    repeats: meetings.repeats(mended.seating, known, roster),
    history: History { rounds: earlier.rounds + [round] },
    closed,
    changes: listed,
  }
}

// Finds a seating that keeps the pairs apart, with the fewest moves from `homes` that it can, and
// then the fewest repeats.
fn mend(
  start: Seating,
  tables: Tables,
  homes: [Place],
  known: [List<Acquaintance>],
  avoids: [List<Person>],
  max_steps: Size,
  edit rng: random.Rng,
) -> mending.Plan fails Problem {
  // One move costs more than all repeats together, so nobody is moved for freshness.
  move_cost = known.sum(own => own.sum(met => met.penalty)) + 1

  // A proposal gives several moves to split a forbidden pair. If that's not enough, `separate` sees
  // to it, whatever the moves.
  links = with_bars(links_of(known), avoids, 10 * move_cost)
  task = mending.Task { start, homes, avoids, links, move_cost }
  best = if homes.size <= small.most_people {
    small.best_plan(task, tables, edit rng)
  } else {
    none
  }

  proposed = best else mending.propose(task, tables, max_steps, edit rng)
  separated = separate(proposed.seating, avoids, max_steps, edit rng)
  anchors = proposed.tables.anchors(homes, move_cost)
  seats = freshen(separated, known, avoids, anchors, max_steps, edit rng)
  mending.Plan { seating: seats, tables: proposed.tables }
}
