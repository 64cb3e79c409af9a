// The terms in which `draw`, `draw_with_offers` and `amend` state their claims. None of this runs,
// and it's kept apart from the code that it judges.

part of freshgroups

// True if a round is one that this request may be given.
spec fn is_valid(
  round: Round,
  roster: [Text],
  size: Int,
  keep_apart: [Pair],
  history: History,
  leftovers: Leftovers,
) -> Bool {
  size >= 2
    and is_sized(round, roster, size, leftovers)
    and keeps_rules(round, roster, keep_apart, history)
    and every group in round.groups { layout.allows_size(leftovers, size, group.size) }
}

// True if a round has as many groups, and as many sitting out, as a draw would give.
spec fn is_sized(round: Round, roster: [Text], size: GroupSize, leftovers: Leftovers) -> Bool {
  round.groups.size == layout.groups_needed(roster.size, size, leftovers)
    and round.sitting_out.size == layout.fewest_sitting_out(roster.size, size, leftovers)
}

// True if a round places everyone once, in even groups, with the pairs apart and a fair bench.
spec fn keeps_rules(round: Round, roster: [Text], keep_apart: [Pair], history: History) -> Bool {
  (every name: Text { round.places_of(name) == Int(roster.has(name)) })
    and (every group in round.groups {
      every other in round.groups { group.size <= other.size + 1 }
    })
    and apart.are_kept_apart(round.groups, keep_apart)
    and every benched in round.sitting_out {
      every name in roster {
        round.sitting_out.has(name) or history.turns_of(benched) <= history.turns_of(name)
      }
    }
}

// True if `repeats` has every pair who meet again and no others, once each and in order.
spec fn lists_repeats(repeats: [Repeat], round: Round, roster: [Text], history: History) -> Bool {
  meetings.are_repeats(repeats, round, roster, history) and meetings.are_in_order(repeats, roster)
}

spec fn fewest_people(size: Int, leftovers: Leftovers) -> Int {
  if leftovers is :smaller_groups { 2 } else { size }
}

// True if a request has no mistake in it, and enough people for a group.
spec fn makes_sense(roster: [Text], size: Int, keep_apart: [Pair], leftovers: Leftovers) -> Bool {
  size >= 2
    and roster.size >= fewest_people(size, leftovers)
    and (every name: Text { roster.count_of(name) <= 1 })
    and (every pair in keep_apart { pair.0 != pair.1 })
}

spec fn has_no_pair_here(roster: [Text], keep_apart: [Pair]) -> Bool {
  every pair in keep_apart { not (roster.has(pair.0) and roster.has(pair.1)) }
}

// True if a request really has this problem. Giving up says nothing about the request.
spec fn is_true_reason(
  problem: Problem,
  roster: [Text],
  size: Int,
  keep_apart: [Pair],
  history: History,
  leftovers: Leftovers,
) -> Bool {
  match problem {
    :group_size_below_two => size < 2
    :listed_twice(name) => roster.count_of(name) > 1
    :apart_from_self(name) => keep_apart.has((name, name))
    :too_few_people => roster.size < fewest_people(size, leftovers)
    :impossible => size >= 2 and every round: Round {
      if is_sized(round, roster, size, leftovers) {
        not keeps_rules(round, roster, keep_apart, history)
      }
    }
    :gave_up => true
  }
}

// True if anyone who sits out without offering has had fewer turns than each who offered and plays.
spec fn offers_go_first(round: Round, offers: [Text], roster: [Text], history: History) -> Bool {
  every benched in roster {
    every name in roster {
      if round.sitting_out.has(benched) and not offers.has(benched) and offers.has(name) {
        round.sitting_out.has(name) or history.turns_of(benched) < history.turns_of(name)
      }
    }
  }
}

spec fn offers_taken(round: Round, offers: [Text], roster: [Text]) -> Int {
  claim if offers.is_empty() { result == 0 }

  roster.count(name => offers.has(name) and round.sitting_out.has(name))
}

// True if `other` takes fewer offers than `round`, or as many and is no fresher.
spec fn serves_no_better(
  other: Round,
  round: Round,
  offers: [Text],
  roster: [Text],
  history: History,
) -> Bool {
  extra_offers = offers_taken(other, offers, roster) - offers_taken(round, offers, roster)
  extra_offers < 0
    or (extra_offers == 0
      and meetings.staleness(other, roster, history) >= meetings.staleness(round, roster, history))
}

// True if no swap that keeps the rules would move fewer people, or as few and be fresher.
spec fn has_no_better_swap(
  round: Round,
  closed: [Size],
  announced: Round,
  roster: [Text],
  keep_apart: [Pair],
  earlier: History,
) -> Bool {
  every first in roster {
    every second in roster {
      is_no_better(
        round.with_swap(first, second),
        round,
        closed,
        announced,
        roster,
        keep_apart,
        earlier,
      )
    }
  }
}

// True if `other` breaks a rule, or moves more people than `round`, or as many and is no fresher.
spec fn is_no_better(
  other: Round,
  round: Round,
  closed: [Size],
  announced: Round,
  roster: [Text],
  keep_apart: [Pair],
  earlier: History,
) -> Bool {
  extra_moves = changes.moves(announced, other, closed, roster)
    - changes.moves(announced, round, closed, roster)
  not keeps_rules(other, roster, keep_apart, earlier)
    or extra_moves > 0
    or (extra_moves == 0
      and meetings.staleness(other, roster, earlier) >= meetings.staleness(round, roster, earlier))
}
