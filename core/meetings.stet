// Works out from the history which of today's people have met before.

part proofs/meetings

import ./history { History, Round }
import ./seating { Person, are_together }

// What one person's past meetings with another add up to. The last round was 1 round ago.
pub data Acquaintance { other: Person, times_met: Size, rounds_ago: Size, penalty: Int }

// Two people in this round who have shared a group before. `first` is earlier in the roster.
// `times_met` leaves out this round, and `rounds_ago` is 1 if they met in the round just before it.
pub data Repeat { first: Text, second: Text, times_met: Size, rounds_ago: Size }

// A past group, without the people who are away today.
type PastGroup { rounds_ago: Size, members: List<Person> }
  // Every pair of members is looked at, so there mustn't be more of them than today has people.
  claim @members.all_distinct(person => person)

// What one past meeting adds to the cost of meeting again. It fades from 5,000 toward 1,000, and
// not toward 0, so that a stranger is always the better choice.
fn penalty(rounds_ago: Size) -> Int { 1_000 + 4_000 / rounds_ago }

// What it costs for two people to meet again, counting the history's first `rounds` rounds.
pub spec fn cost_of_meeting(history: History, first: Text, second: Text, rounds: Int) -> Int {
  claim result >= 0

  if not (0 < rounds <= history.rounds.size) { return 0 }
  rounds_ago = history.rounds.size - (rounds - 1)
  cost_of_meeting(history, first, second, rounds - 1)
    + if history.rounds[rounds - 1].joins(first, second) { 1_000 + 4_000 / rounds_ago } else { 0 }
}

// Adds up what each person's meetings in this round cost, so each pair counts twice.
pub spec fn staleness(round: Round, roster: [Text], history: History) -> Int {
  roster.sum(name => roster.sum(other => if name != other and round.joins(name, other) {
    cost_of_meeting(history, name, other, history.rounds.size)
  } else {
    0
  }))
}

// True if two people last shared a group this many rounds ago.
pub spec fn last_met(history: History, first: Text, second: Text, rounds_ago: Int) -> Bool {
  last = history.rounds.size - rounds_ago
  0 <= last < history.rounds.size
    and history.rounds[last].joins(first, second)
    and every later in last + 1..history.rounds.size {
      not history.rounds[later].joins(first, second)
    }
}

// True if `own` lists, once each, just those on the roster whom this person has met, and is right
// about their meetings.
pub spec fn are_known(
  own: [Acquaintance],
  person: Person,
  roster: [Text],
  history: History,
) -> Bool {
  person < roster.size
    and own.all_distinct(met => met.other)
    and (every met in own {
      met.other < roster.size
        and met.other != person
        and last_met(history, roster[person], roster[met.other], met.rounds_ago)
        and met.times_met == history.meetings_of(roster[person], roster[met.other])
        and met.penalty
          == cost_of_meeting(history, roster[person], roster[met.other], history.rounds.size)
    })
    and every other, name in roster {
      other == person
        or (any met in own { met.other == other })
        or every round in history.rounds { not round.joins(roster[person], name) }
    }
}

// Returns each person's acquaintances. `people` has everyone's position in the roster.
pub fn acquaintances(people: Map<Text, Person>, history: History) -> List<List<Acquaintance>> {
  proved require seating.is_index(people, people.keys())
  claim result.size == people.size
  claim every person, own in result { are_known(own, person, people.keys(), history) }

  spec roster = people.keys()
  var past_groups = List<PastGroup>(), groups_of = List.filled(people.size, List<Size>())
  for at, round in history.rounds {
    for group in round.groups {
      invariant are_past_groups(past_groups, roster, history) and groups_of.size == roster.size
      invariant every past in past_groups { past.rounds_ago >= history.rounds.size - at }
      invariant every done in 0..at {
        every names in history.rounds[done].groups {
          is_listed(past_groups, names, history.rounds.size - done, roster)
        }
      }

      invariant every person, own_groups in groups_of {
        are_groups_of(own_groups, person, past_groups)
      }

      // A group that was written by hand may list someone any number of times.
      var members = group.filter_map(name => people.get(name))
      members.sort()
      members.dedup()
      prove are_members(members, group, roster)
      spec before = groups_of
      for person in members { groups_of[person].push(past_groups.size) }

      proof one_more_group(past_groups, before, groups_of, PastGroup {
        rounds_ago: history.rounds.size - at,
        members,
      })

      past_groups.push(PastGroup { rounds_ago: history.rounds.size - at, members })
    }
  }

  var all = List<List<Acquaintance>>()
  for person, own_groups in groups_of {
    invariant all.size == person
      and every done, own in all { are_known(own, done, roster, history) }

    proof own_groups_are_meetings(past_groups, own_groups, person, roster, history)
    var known = Map<Person, Acquaintance>()
    for at, group in own_groups {
      rounds_ago = past_groups[group].rounds_ago
      for place, other in past_groups[group].members {
        invariant are_summaries(known, person, roster, history)
        invariant has_read(known, past_groups, own_groups[..at], person)
        invariant every _, met in known { met.rounds_ago >= rounds_ago }
        invariant every done in past_groups[group].members[..place] {
          done == person or known.get(done)?.rounds_ago == rounds_ago
        }

        if other == person { continue }
        proof next_meeting(known, past_groups, own_groups, at, person, other, roster, history)
        edit met = known.get_or_insert(other, Acquaintance {
          other,
          times_met: 0,
          rounds_ago: 0,
          penalty: 0,
        })

        // A round that was written by hand may have a pair in two groups, but it's one meeting.
        if met.rounds_ago == rounds_ago { continue }
        met.times_met += 1
        met.rounds_ago = rounds_ago
        met.penalty += penalty(rounds_ago)
      }
    }

    proof all_are_known(known, past_groups, own_groups, person, roster, history)
    all.push(known.values())
  }

  all
}

// True if `found` has just the pairs in this round who have met before, with the right counts.
pub spec fn are_repeats(found: [Repeat], round: Round, roster: [Text], history: History) -> Bool {
  (every repeat in found {
    repeat.first != repeat.second
      and round.joins(repeat.first, repeat.second)
      and repeat.times_met == history.meetings_of(repeat.first, repeat.second)
      and last_met(history, repeat.first, repeat.second, repeat.rounds_ago)
  })
    and every later, second in roster {
      every first in roster[..later] {
        if round.joins(first, second) and history.meetings_of(first, second) > 0 {
          any repeat in found { repeat.first == first and repeat.second == second }
        }
      }
    }
}

// True if each pair is in the roster's order, and comes strictly after the pairs before it.
pub spec fn are_in_order(found: [Repeat], roster: [Text]) -> Bool {
  every at, repeat in found {
    first = position(roster, repeat.first)
    second = position(roster, repeat.second)
    first < second and every earlier in 0..at {
      position(roster, found[earlier].first) < first
        or (position(roster, found[earlier].first) == first
          and position(roster, found[earlier].second) < second)
    }
  }
}

spec fn position(roster: [Text], name: Text) -> Int {
  roster.find_where(each => each == name) else roster.size
}

// Lists the acquaintances who share a group, in the order of the roster.
pub fn repeats(group_of: [Size?], known: [List<Acquaintance>], roster: [Text]) -> List<Repeat> {
  proved require roster.all_distinct(name => name)
  proved require every own in known { own.all_distinct(met => met.other) }
  claim are_reported(result, group_of, known, roster, known.size)
  claim are_in_order(result, roster)

  var found = List<Repeat>()
  for person, own in known {
    invariant are_reported(found, group_of, known, roster, person)
    invariant are_in_order(found, roster)
    invariant every repeat in found { position(roster, repeat.first) < person }

    group = group_of[person] else continue
    again = own
      .filter(met => met.other > person and group_of[met.other] == group)
      .sorted_by(met => met.other)
    spec before = found
    for at, met in again {
      invariant found.size == before.size + at and before.is_prefix_of(found)

      found.push(Repeat {
        first: roster[person],
        second: roster[met.other],
        times_met: met.times_met,
        rounds_ago: met.rounds_ago,
      })
    }

    prove every at in before.size..found.size {
      reports(found[at], person, again[at - before.size], roster)
    }
  }

  found
}
