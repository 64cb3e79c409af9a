// Amends a round that has been announced, when people arrive late or leave.

part of freshgroups

pub type Place = changes.Place
pub type Change = changes.Change

// `history` is the one that was passed in, with `round` in place of its last. `closed` has the
// positions of the announced groups that closed, in order. `changes` is the list to read out.
pub data Amendment {
  round: Round,
  repeats: List<Repeat>,
  history: History,
  closed: List<Size>,
  changes: List<Change>,
}

// A history that can't be amended. These aren't Problems, since a draw never fails with one.
pub type HistoryProblem = nothing_to_amend | announced_twice(Text)

pub HistoryProblem is Shown {
  fn text(self) -> Text {
    match self {
      :nothing_to_amend => "the history has no round to amend"
      :announced_twice(name) => "the round to amend lists {name} twice"
    }
  }
}

// Replaces the history's last round with one for those who are here now, and moves as few of them
// as it can. The same arguments always give the same amendment.
pub fn amend(
  roster: [Text],
  group_size: Int,
  keep_apart: [Pair],
  history: History,
  seed: Int,
  leftovers: Leftovers = :sit_out,
  max_steps: Size = 20_000_000,
) -> Amendment fails Problem | HistoryProblem {
  claim terminates

  spec announced = history.rounds.last() else Round { groups: [], sitting_out: [] }
  spec earlier = history.before_last()

  // The round keeps every rule of a drawn one, and only the earlier rounds count for turns.
  claim if succeeds {
    is_valid(result.round, roster, group_size, keep_apart, earlier, leftovers)
  }

  claim if succeeds { lists_repeats(result.repeats, result.round, roster, earlier) }

  // The history loses only the round that's replaced.
  claim if succeeds {
    result.history.rounds == history.rounds[..history.rounds.size - 1] + [result.round]
  }

  claim if succeeds {
    changes.are_closed(result.closed, announced.groups.size, result.round.groups.size)
      and changes.is_list(result.changes, announced, result.round, result.closed, roster)
  }

  // Nobody is told to go anywhere if there's no need, whatever the effort.
  spec has_round = history.rounds.size > 0 and every name: Text { announced.places_of(name) <= 1 }
  spec is_sensible = has_round and makes_sense(roster, group_size, keep_apart, leftovers)
  spec remains = changes.what_remains(announced, roster)

  claim if is_sensible
      and is_sized(remains, roster, group_size, leftovers)
      and keeps_rules(remains, roster, keep_apart, earlier) {
    succeeds
      and result.round == remains
      and changes.moves(announced, result.round, result.closed, roster) == 0
  }

  claim if succeeds {
    has_no_better_swap(result.round, result.closed, announced, roster, keep_apart, earlier)
  }

  // The failures mean what they do for a draw.
  claim is_sensible == (succeeds or fails :impossible or fails :gave_up)
  claim if is_sensible and has_no_pair_here(roster, keep_apart) { succeeds }
  claim if fails Problem(problem) {
    is_true_reason(problem, roster, group_size, keep_apart, earlier, leftovers)
  }

  claim if fails :nothing_to_amend { history.rounds.size == 0 }
  claim if fails :announced_twice(name) { announced.places_of(name) > 1 }

  last = history.rounds.last() else fail HistoryProblem.nothing_to_amend
  _ = positions(last.everyone()) catch :listed_twice(name) {
    fail HistoryProblem.announced_twice(name)
  }

  past = History { rounds: history.rounds[..history.rounds.size - 1] }
  request = Request.new(roster, group_size, keep_apart, past, leftovers)
  proof impossible_by_name(request)
  var rng = request.stream(seed)
  Revision { round, closed } = revise(request, last, max_steps, edit rng)
  apart.confirm(round, keep_apart)

  group_of = changes.groups_of(round, roster)
  proof changes.groups_are_named(round, roster)
  repeats = meetings.repeats(group_of, request.crowd.known, roster)
  proof meetings.repeats_by_name(repeats, group_of, request.crowd.known, round, roster, past)
  listed = changes.list(last, round, closed, roster)
  Amendment {
    round,
    repeats,
    history: History { rounds: past.rounds + [round] },
    closed,
    changes: listed,
  }
}
