// Works out from the history which of today's people have met before.

import ./history { History }
import ./seating { Person, Seating }

// What one person's past meetings with another add up to. The last round was 1 round ago.
pub data Acquaintance { other: Person, times_met: Size, rounds_ago: Size, penalty: Int }

// Two people in this round who have shared a group before. `first` is earlier in the roster.
// `times_met` leaves out this round, and `rounds_ago` is 1 if they met in the round just before it.
pub data Repeat { first: Text, second: Text, times_met: Size, rounds_ago: Size }

// A past group, without the people who are away today.
type PastGroup { rounds_ago: Size, members: List<Person> }

// What one past meeting adds to the cost of meeting again. It fades from 5,000 toward 1,000, and
// not toward 0, so that a stranger is always the better choice.
fn penalty(rounds_ago: Size) -> Int { 1_000 + 4_000 / rounds_ago }

// Returns each person's acquaintances. `people` has everyone's position in the roster.
pub fn acquaintances(people: Map<Text, Person>, history: History) -> List<List<Acquaintance>> {
  var past_groups = List<PastGroup>(), groups_of = List.filled(people.size, List<Size>())
  for at, round in history.rounds {
    for group in round.groups {
      members = group.filter_map(name => people.get(name))
      for person in members { groups_of[person].push(past_groups.size) }
      past_groups.push(PastGroup { rounds_ago: history.rounds.size - at, members })
    }
  }

  var all = List<List<Acquaintance>>()
  for person, own_groups in groups_of {
    var known = Map<Person, Acquaintance>()
    for group in own_groups {
      rounds_ago = past_groups[group].rounds_ago
      for other in past_groups[group].members {
        if other == person { continue }
        edit met = known.get_or_insert(other, Acquaintance {
          other,
          times_met: 0,
          rounds_ago: 0,
          penalty: 0,
        })

        // A round that was written by hand may list someone twice, but it's still one meeting.
        if met.rounds_ago == rounds_ago { continue }
        met.times_met += 1
        met.rounds_ago = rounds_ago
        met.penalty += penalty(rounds_ago)
      }
    }

    all.push(known.values())
  }

  all
}

// Lists the acquaintances who share a group, in the order of the roster.
pub fn repeats(seating: Seating, known: [List<Acquaintance>], roster: [Text]) -> List<Repeat> {
  group_of = seating.group_of_each()
  var found = List<Repeat>()
  for person, own in known {
    group = group_of[person] else continue
    again = own.filter(met => met.other > person and group_of[met.other] == group)
    for met in again.sorted_by(each => each.other) {
      found.push(Repeat {
        first: roster[person],
        second: roster[met.other],
        times_met: met.times_met,
        rounds_ago: met.rounds_ago,
      })
    }
  }

  found
}
