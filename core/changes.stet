// Compares an amended round with the one that was announced.

import ./history { Round }

// A group goes by its position in its round's `groups`, so the first is 0.
pub type Place = group(Size) | bench | away

// Someone who moved, arrived or left. `from` is her place in the announced round, and `to` in the
// amended one.
pub data Change { name: Text, from: Place, to: Place }

// An amended round, and the positions of the announced groups that are no more.
pub data Revision { round: Round, closed: List<Size> }

pub spec fn place_in(round: Round, name: Text) -> Place {
  if round.groups.find_where(group => group.has(name)) is some(at) and at <= Size.largest() {
    :group(Size(at))
  } else if round.sitting_out.has(name) {
    :bench
  } else {
    :away
  }
}

// True if someone is where she was. A group's number drops by one for each earlier one that closed.
pub spec fn is_same_place(from: Place, to: Place, closed: [Size]) -> Bool {
  if from is :group(before) {
    to is :group(after)
      and not closed.has(before)
      and after == before - closed.count(each => each < before)
  } else {
    to == from
  }
}

// Counts those who were in the announced round, are still here, and aren't where they were.
pub spec fn moves(announced: Round, amended: Round, closed: [Size], roster: [Text]) -> Int {
  roster.count(
    name => place_in(announced, name) is not :away
      and not is_same_place(place_in(announced, name), place_in(amended, name), closed)
  )
}

pub spec fn is_rising(numbers: [Size]) -> Bool {
  every later, number in numbers {
    every at in 0..later { numbers[at] < number }
  }
}

// Returns where a round has each of these people.
pub fn places(round: Round, names: [Text]) -> List<Place> {
  proved require every name: Text { round.places_of(name) <= 1 }
  claim result.size == names.size
    and every at, name in names { result[at] == place_in(round, name) }

  var place_of = Map<Text, Place>()
  for name in round.sitting_out { place_of[name] = :bench }
  for at, group in round.groups {
    for name in group { place_of[name] = :group(at) }
  }

  names.map(name => place_of.get(name) else Place.away)
}

// Returns each person's group, or none if she isn't in one.
pub fn groups_of(round: Round, roster: [Text]) -> List<Size?> {
  places(round, roster).map(place => if place is :group(at) { at } else { none })
}

// Takes out those who have left, and closes any group that then has nobody.
pub fn without_leavers(announced: Round, roster: [Text]) -> Revision {
  here = Set.of(roster)
  remaining = announced.groups.map(group => group.filter(name => here.has(name)))
  var groups = List<List<Text>>(), closed = List<Size>()
  for at, group in remaining {
    if group.is_empty() { closed.push(at) } else { groups.push(group) }
  }

  sitting_out = announced.sitting_out.filter(name => here.has(name))
  Revision { round: Round { groups, sitting_out }, closed }
}

// In each group and on the bench, puts those who stayed in their announced order, and then the
// others in the roster's.
pub fn stayers_first(announced: Round, amended: Round, closed: [Size], roster: [Text]) -> Round {
  var rank = Map<Text, Int>()
  for at, name in announced.everyone()
      + list(announced, amended, closed, roster).map(change => copy change.name) {
    rank[name] = at
  }

  Round {
    groups: amended.groups.map(group => group.sorted_by(name => rank[name])),
    sitting_out: amended.sitting_out.sorted_by(name => rank[name]),
  }
}

// Lists those who moved or arrived, in the roster's order, and then those who left, in the
// announced order. `closed` has the announced round's groups that are no more.
pub fn list(announced: Round, amended: Round, closed: [Size], roster: [Text]) -> List<Change> {
  proved require every name: Text { announced.places_of(name) <= 1 }
  proved require every name: Text { amended.places_of(name) == Int(roster.has(name)) }
  proved require is_rising(closed)
  claim is_list(result, announced, amended, closed, roster)

  here = Set.of(roster)
  names = roster + announced.everyone().filter(name => not here.has(name))
  before = places(announced, names)
  after = places(amended, names)
  List
    .filled_by(names.size, at => Change { name: names[at], from: before[at], to: after[at] })
    .filter(change => not stays(change.from, change.to, closed))
}

// True if `changes` has just those who moved, arrived or left, in order and with the right places.
pub spec fn is_list(
  changes: [Change],
  announced: Round,
  amended: Round,
  closed: [Size],
  roster: [Text],
) -> Bool {
  changes.map(change => change.name)
      == roster.filter(
        name => not is_same_place(place_in(announced, name), place_in(amended, name), closed)
      ) + announced.in_order().filter(name => not roster.has(name))
    and every change in changes {
      change.from == place_in(announced, change.name)
        and change.to == place_in(amended, change.name)
    }
}

fn stays(from: Place, to: Place, closed: [Size]) -> Bool {
  proved require is_rising(closed)
  claim result == is_same_place(from, to, closed)

  :group(before) = from else return to == from
  closed_earlier = closed.partition_point(each => each < before)
  closed.get(closed_earlier) != before and to is :group(after) and after == before - closed_earlier
}
