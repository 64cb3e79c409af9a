// Compares an amended round with the one that was announced.

part proofs/changes

import ./history { Round }
import ./seating

// A group goes by its position in its round's `groups`, so the first is 0.
pub type Place = group(Size) | bench | away

// Someone who moved, arrived or left. `from` is her place in the announced round, and `to` in the
// amended one.
pub data Change { name: Text, from: Place, to: Place }

// An amended round, and the positions of the announced groups that are no more.
pub data Revision { round: Round, closed: List<Size> }

pub spec fn place_in(round: Round, name: Text) -> Place {
  if round.groups.find_where(group => group.has(name)) is some(at) and at <= Size.largest() {
    :group(Size(at))
  } else if round.sitting_out.has(name) {
    :bench
  } else {
    :away
  }
}

// True if someone is where she was. A group's number drops by one for each earlier one that closed.
pub spec fn is_same_place(from: Place, to: Place, closed: [Size]) -> Bool {
  if from is :group(before) {
    to is :group(after)
      and not closed.has(before)
      and after == before - closed.count(each => each < before)
  } else {
    to == from
  }
}

// Counts those who were in the announced round, are still here, and aren't where they were.
pub spec fn moves(announced: Round, amended: Round, closed: [Size], roster: [Text]) -> Int {
  roster.count(
    name => place_in(announced, name) is not :away
      and not is_same_place(place_in(announced, name), place_in(amended, name), closed)
  )
}

pub spec fn is_rising(numbers: [Size]) -> Bool {
  every later, number in numbers {
    every at in 0..later { numbers[at] < number }
  }
}

// True if `closed` lists some of this many groups, in order, and leaves no more than `needed`. None
// closes unless it has to.
pub spec fn are_closed(closed: [Size], announced_count: Int, needed: Int) -> Bool {
  is_rising(closed)
    and closed.size == max(announced_count - needed, 0)
    and every at in closed { at < announced_count }
}

// The announced round less those who left, and less any group that they all left.
pub spec fn what_remains(announced: Round, roster: [Text]) -> Round {
  Round {
    groups: announced.groups
      .map(group => group.filter(name => roster.has(name)))
      .filter(group => group.size > 0),
    sitting_out: announced.sitting_out.filter(name => roster.has(name)),
  }
}

// Where a round has each person, for quick lookups.
type Places { group_of: Map<Text, Size>, bench: Set<Text> }

fn Places.new(round: Round) -> Places {
  claim every name: Text { result.says(name) == place_in(round, name) }

  var group_of = Map<Text, Size>()
  for at, group in round.groups {
    for seat, name in group {
      invariant every other: Text {
        if group_of.get(other) is some(first) {
          first <= at
            and round.groups[first].has(other)
            and every earlier in 0..first { not round.groups[earlier].has(other) }
        } else {
          not group[..seat].has(other)
            and every earlier in 0..at { not round.groups[earlier].has(other) }
        }
      }

      if not group_of.has(name) { group_of[name] = at }
    }
  }

  Places { group_of, bench: Set.of(round.sitting_out) }
}

fn Places.of(self, name: Text) -> Place {
  claim result == @says(name)

  if @group_of.get(name) is some(at) {
    :group(at)
  } else if @bench.has(name) {
    :bench
  } else {
    :away
  }
}

// Returns where a round has each of these people.
pub fn places(round: Round, names: [Text]) -> List<Place> {
  claim result.size == names.size
    and every at, name in names { result[at] == place_in(round, name) }

  index = Places.new(round)
  names.map(name => index.of(name))
}

// Returns each person's group, or none if she isn't in one.
pub fn groups_of(round: Round, roster: [Text]) -> List<Size?> {
  claim result == groups_in(round, roster)

  places(round, roster).map(place => if place is :group(at) { at } else { none })
}

// Takes out those who have left, and closes any group that then has nobody.
pub fn without_leavers(announced: Round, roster: [Text]) -> Revision {
  proved require every name: Text { announced.places_of(name) <= 1 }
  claim result.round == what_remains(announced, roster)
  claim are_closed(result.closed, announced.groups.size, result.round.groups.size)
  claim every name: Text {
    result.round.places_of(name) == if roster.has(name) { announced.places_of(name) } else { 0 }
  }

  claim every name in roster {
    is_same_place(place_in(announced, name), place_in(result.round, name), result.closed)
  }

  here = Set.of(roster)
  remaining = announced.groups.map(group => group.filter(name => here.has(name)))
  prove every at, group in announced.groups {
    remaining[at] == group.filter(name => roster.has(name))
  }

  var groups = List<List<Text>>(), closed = List<Size>()
  for at, group in remaining {
    invariant groups == remaining[..at].filter(each => each.size > 0)
    invariant groups.size + closed.size == at
      and is_rising(closed)
      and every each in closed { each < at }
    invariant are_renumbered(groups, remaining[..at], closed)
    invariant every name: Text {
      groups.sum(each => each.count_of(name))
        == if roster.has(name) {
          announced.groups[..at].sum(each => each.count_of(name))
        } else {
          0
        }
    }

    proof next_is_renumbered(groups, remaining[..at], closed, group)
    if group.is_empty() { closed.push(at) } else { groups.push(group) }
  }

  round = Round { groups, sitting_out: announced.sitting_out.filter(name => here.has(name)) }
  prove every name: Text {
    round.places_of(name) == if roster.has(name) { announced.places_of(name) } else { 0 }
  }

  prove every name in roster {
    is_same_place(place_in(announced, name), place_in(round, name), closed)
  } by {
    has_one_place(announced, name)
    has_one_place(round, name)
    if place_in(announced, name) is :group(at) {
      prove remaining[at].has(name)
      prove round.groups[at - closed.count(each => each < at)].has(name)
    }
  }

  Revision { round, closed }
}

// In each group and on the bench, puts those who stayed in their announced order, and then the
// others in the roster's.
pub fn stayers_first(announced: Round, amended: Round, closed: [Size], roster: [Text]) -> Round {
  proved require is_rising(closed)
  claim is_reordered(result, amended)
  claim every name: Text { result.places_of(name) == amended.places_of(name) }

  listed = list(announced, amended, closed, roster).map(change => copy change.name)
  var rank = Map<Text, Int>()
  for at, name in announced.everyone() + listed { rank[name] = at }
  var groups = List<List<Text>>()
  for at, group in amended.groups {
    invariant groups.size == at
      and every done, each in groups { is_permutation(each, amended.groups[done]) }
    invariant every name: Text {
      groups.sum(each => each.count_of(name))
        == amended.groups[..at].sum(each => each.count_of(name))
    }

    groups.push(group.sorted_by(name => rank[name]))
  }

  Round { groups, sitting_out: amended.sitting_out.sorted_by(name => rank[name]) }
}

// Lists those who moved or arrived, in the roster's order, and then those who left, in the
// announced order. `closed` has the announced round's groups that are no more.
pub fn list(announced: Round, amended: Round, closed: [Size], roster: [Text]) -> List<Change> {
  proved require is_rising(closed)
  claim is_list(result, announced, amended, closed, roster)

  before = Places.new(announced)
  after = Places.new(amended)
  here = Set.of(roster)
  moved = roster.filter(name => not stays(before.of(name), after.of(name), closed))
  left = announced.everyone().filter(name => not here.has(name))
  prove moved == roster.filter(
    name => not is_same_place(place_in(announced, name), place_in(amended, name), closed)
  )
  prove left == announced.in_order().filter(name => not roster.has(name))
  spec names = moved + left
  listed = (moved + left).map(name => Change { name, from: before.of(name), to: after.of(name) })
  prove listed.map(change => change.name) == names
  listed
}

// True if `changes` has just those who moved, arrived or left, in order and with the right places.
pub spec fn is_list(
  changes: [Change],
  announced: Round,
  amended: Round,
  closed: [Size],
  roster: [Text],
) -> Bool {
  changes.map(change => change.name)
      == roster.filter(
        name => not is_same_place(place_in(announced, name), place_in(amended, name), closed)
      ) + announced.in_order().filter(name => not roster.has(name))
    and every change in changes {
      change.from == place_in(announced, change.name)
        and change.to == place_in(amended, change.name)
    }
}

fn stays(from: Place, to: Place, closed: [Size]) -> Bool {
  // As a `proved require`, the condition would burden the proof of the `filter` that calls this,
  // which a program that imports the package then can't always finish.
  claim if is_rising(closed) { result == is_same_place(from, to, closed) }

  :group(before) = from else return to == from
  closed_earlier = closed.partition_point(each => each < before)
  closed.get(closed_earlier) != before and to is :group(after) and after == before - closed_earlier
}
