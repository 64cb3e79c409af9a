part of meetings

// True if `members` has the positions of just those of these names that are on the roster.
spec fn are_members(members: [Person], names: [Text], roster: [Text]) -> Bool {
  (every person in members { person < roster.size })
    and every person, name in roster { members.has(person) == names.has(name) }
}

spec fn is_listed(
  past_groups: [PastGroup],
  names: [Text],
  rounds_ago: Int,
  roster: [Text],
) -> Bool {
  any past in past_groups {
    past.rounds_ago == rounds_ago and are_members(past.members, names, roster)
  }
}

// True if each of these groups is in the history, and the oldest come first.
spec fn are_past_groups(past_groups: [PastGroup], roster: [Text], history: History) -> Bool {
  every at, past in past_groups {
    0 < past.rounds_ago <= history.rounds.size
      and (any names in history.rounds[history.rounds.size - past.rounds_ago].groups {
        are_members(past.members, names, roster)
      })
      and every earlier in 0..at { past_groups[earlier].rounds_ago >= past.rounds_ago }
  }
}

// True if `own_groups` has the numbers of just the groups that this person was in, in order.
spec fn are_groups_of(own_groups: [Size], person: Person, past_groups: [PastGroup]) -> Bool {
  (every at, group in own_groups {
    group < past_groups.size
      and past_groups[group].members.has(person)
      and every earlier in 0..at { own_groups[earlier] <= group }
  })
    and every group, past in past_groups {
      if past.members.has(person) { own_groups.has(group) }
    }
}

proof fn one_more_group(
  past_groups: [PastGroup],
  before: [List<Size>],
  after: [List<Size>],
  past: PastGroup,
) {
  require every person, own_groups in before { are_groups_of(own_groups, person, past_groups) }
  require after.size == before.size and every person, own_groups in after {
    own_groups.size == before[person].size + past.members.count_of(person)
      and before[person].is_prefix_of(own_groups)
      and every added in before[person].size..own_groups.size {
        own_groups[added] == past_groups.size
      }
  }

  claim every person, own_groups in after {
    are_groups_of(own_groups, person, past_groups + [past])
  }
}

// True if these groups, oldest first, are the times that this person has met anyone.
spec fn are_meetings(
  past_groups: [PastGroup],
  own_groups: [Size],
  person: Person,
  roster: [Text],
  history: History,
) -> Bool {
  size = history.rounds.size
  person < roster.size
    and (every group in own_groups {
      group < past_groups.size and 0 < past_groups[group].rounds_ago <= size
    })
    and (every at, group in own_groups {
      (every earlier in 0..at {
        past_groups[own_groups[earlier]].rounds_ago >= past_groups[group].rounds_ago
      })
        and every other in past_groups[group].members {
          other < roster.size
            and history.rounds[size - past_groups[group].rounds_ago].joins(
              roster[person],
              roster[other],
            )
        }
    })
    and every at, round in history.rounds {
      every other, name in roster {
        if round.joins(roster[person], name) {
          any group in own_groups {
            past_groups[group].rounds_ago == size - at and past_groups[group].members.has(other)
          }
        }
      }
    }
}

proof fn own_groups_are_meetings(
  past_groups: [PastGroup],
  own_groups: [Size],
  person: Person,
  roster: [Text],
  history: History,
) {
  require person < roster.size,
    are_past_groups(past_groups, roster, history),
    are_groups_of(own_groups, person, past_groups)
  require every at, round in history.rounds {
    every names in round.groups {
      is_listed(past_groups, names, history.rounds.size - at, roster)
    }
  }

  claim are_meetings(past_groups, own_groups, person, roster, history)
}

// True if `met` adds up the meetings of two people, as far as the one that it has as their last.
spec fn is_summary(met: Acquaintance, first: Text, second: Text, history: History) -> Bool {
  last = history.rounds.size - met.rounds_ago
  0 <= last < history.rounds.size
    and history.rounds[last].joins(first, second)
    and met.times_met == meetings_in(history, first, second, last + 1)
    and met.penalty == cost_of_meeting(history, first, second, last + 1)
}

spec fn meetings_in(history: History, first: Text, second: Text, rounds: Int) -> Int {
  claim if 0 <= rounds <= history.rounds.size {
    result == history.rounds[..rounds].sum(round => Int(round.joins(first, second)))
  }

  if not (0 < rounds <= history.rounds.size) { return 0 }
  meetings_in(history, first, second, rounds - 1)
    + Int(history.rounds[rounds - 1].joins(first, second))
}

spec fn are_summaries(
  known: Map<Person, Acquaintance>,
  person: Person,
  roster: [Text],
  history: History,
) -> Bool {
  person < roster.size and every other, met in known {
    met.other == other
      and other < roster.size
      and other != person
      and is_summary(met, roster[person], roster[other], history)
  }
}

// True if `known` takes in these groups' meetings.
spec fn has_read(
  known: Map<Person, Acquaintance>,
  past_groups: [PastGroup],
  groups: [Size],
  person: Person,
) -> Bool {
  every group in groups {
    group < past_groups.size and every other in past_groups[group].members {
      other == person
        or (known.get(other) is some(met) and met.rounds_ago <= past_groups[group].rounds_ago)
    }
  }
}

// Rounds in which two people didn't meet add nothing.
pub proof fn quiet_rounds(history: History, first: Text, second: Text, from: Int, to: Int) {
  require 0 <= from <= to <= history.rounds.size,
    every at in from..to { not history.rounds[at].joins(first, second) }
  claim meetings_in(history, first, second, to) == meetings_in(history, first, second, from)
  claim cost_of_meeting(history, first, second, to) == cost_of_meeting(history, first, second, from)

  if from < to { quiet_rounds(history, first, second, from, to - 1) }
}

// When a new meeting is read, every earlier one of that pair has been added up.
proof fn next_meeting(
  known: Map<Person, Acquaintance>,
  past_groups: [PastGroup],
  own_groups: [Size],
  at: Int,
  person: Person,
  other: Person,
  roster: [Text],
  history: History,
) {
  require are_meetings(past_groups, own_groups, person, roster, history), 0 <= at < own_groups.size
  require are_summaries(known, person, roster, history),
    has_read(known, past_groups, own_groups[..at], person)
  require past_groups[own_groups[at]].members.has(other), other != person
  require every _, met in known { met.rounds_ago >= past_groups[own_groups[at]].rounds_ago }

  spec rounds_ago = past_groups[own_groups[at]].rounds_ago
  spec now = history.rounds.size - rounds_ago
  claim other < roster.size and history.rounds[now].joins(roster[person], roster[other])
  claim if known.get(other)?.rounds_ago != rounds_ago {
    meetings_in(history, roster[person], roster[other], now + 1)
        == (known.get(other)?.times_met else 0) + 1
      and cost_of_meeting(history, roster[person], roster[other], now + 1)
        == (known.get(other)?.penalty else 0) + 1_000 + 4_000 / rounds_ago
  }

  if known.get(other)?.rounds_ago != rounds_ago {
    from = if known.get(other) is some(met) { history.rounds.size - met.rounds_ago + 1 } else { 0 }

    quiet_rounds(history, roster[person], roster[other], from, now)
  }
}

proof fn all_are_known(
  known: Map<Person, Acquaintance>,
  past_groups: [PastGroup],
  own_groups: [Size],
  person: Person,
  roster: [Text],
  history: History,
) {
  require are_meetings(past_groups, own_groups, person, roster, history)
  require are_summaries(known, person, roster, history),
    has_read(known, past_groups, own_groups, person)
  claim are_known(known.values(), person, roster, history)

  size = history.rounds.size
  prove every other, met in known {
    last_met(history, roster[person], roster[other], met.rounds_ago)
  }

  prove every other, met in known {
    met.times_met == meetings_in(history, roster[person], roster[other], size)
      and met.penalty == cost_of_meeting(history, roster[person], roster[other], size)
  }
}

spec fn reports(repeat: Repeat, person: Int, met: Acquaintance, roster: [Text]) -> Bool {
  0 <= person < met.other < roster.size
    and repeat.first == roster[person]
    and repeat.second == roster[met.other]
    and repeat.times_met == met.times_met
    and repeat.rounds_ago == met.rounds_ago
}

// True if `found` has the acquaintances who share a group, for the first `done` people.
pub spec fn are_reported(
  found: [Repeat],
  groups: [Size?],
  known: [List<Acquaintance>],
  roster: [Text],
  done: Int,
) -> Bool {
  (every repeat in found {
    any person, own in known {
      any met in own {
        are_together(groups, person, met.other) and reports(repeat, person, met, roster)
      }
    }
  })
    and every person, own in known {
      every met in own {
        if person < done and person < met.other and are_together(groups, person, met.other) {
          any repeat in found { reports(repeat, person, met, roster) }
        }
      }
    }
}

pub proof fn repeats_by_name(
  found: [Repeat],
  groups: [Size?],
  known: [List<Acquaintance>],
  round: Round,
  roster: [Text],
  history: History,
) {
  require known.size == roster.size,
    roster.all_distinct(name => name),
    seating.is_named(round, groups, roster)
  require every person, own in known { are_known(own, person, roster, history) }
  require are_reported(found, groups, known, roster, known.size)
  claim are_repeats(found, round, roster, history)

  seating.joined_by_name(round, groups, roster)
}
