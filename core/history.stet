// The record of past rounds. It keeps the rounds themselves and not totals, so a host can correct
// one, or add one that was arranged by hand, and nothing gets out of step.

import json { Json }

pub data Round { groups: List<List<Text>>, sitting_out: List<Text> }

// Counts every place where a round lists this name.
pub spec fn Round.places_of(self, name: Text) -> Int {
  @sitting_out.count_of(name) + @groups.sum(group => group.count_of(name))
}

// The order in which a round is announced.
pub spec fn Round.in_order(self) -> [Text] { @groups.flat_map(group => group) + @sitting_out }

// Lists each group in turn, and then the bench.
pub fn Round.everyone(self) -> List<Text> {
  claim result == @in_order()
  claim every name: Text { result.count_of(name) == @places_of(name) }

  proof joined_counts(@groups)
  @groups.flat_map(group => copy group) + @sitting_out
}

proof fn joined_counts(groups: [List<Text>]) {
  claim every name: Text {
    groups.flat_map(group => group).count_of(name) == groups.sum(group => group.count_of(name))
  }

  if groups.last() is some(last) {
    rest = groups[..groups.size - 1]
    joined_counts(rest)
  }
}

// Puts the groups in another order. `order` has the present position of each.
pub fn Round.reordered(self, order: [Size]) -> Round {
  proved require is_permutation(order, range_list(0, @groups.size))
  claim result.sitting_out == @sitting_out and result.groups.size == @groups.size
  claim every at, group in result.groups {
    order[at] < @groups.size and group == @groups[order[at]]
  }

  claim every name: Text { result.places_of(name) == @places_of(name) }

  groups = order.map(at => copy @groups[at])
  Round { groups, sitting_out: @sitting_out }
}

// True if a round has both of these names in one group.
pub spec fn Round.joins(self, first: Text, second: Text) -> Bool {
  any group in @groups { group.has(first) and group.has(second) }
}

// The round that there'd be if two people traded places.
pub spec fn Round.with_swap(self, first: Text, second: Text) -> Round {
  require first.size <= 1 << 48, second.size <= 1 << 48

  Round {
    groups: @groups.map(group => swapped_names(group, first, second)),
    sitting_out: swapped_names(@sitting_out, first, second),
  }
}

pub spec fn swapped_names(names: [Text], first: Text, second: Text) -> [Text] {
  names.map(name => if name == first { second } else if name == second { first } else { name })
}

// The oldest round comes first. The field has no default, so that JSON of some other kind isn't
// read as an empty history.
pub data History { rounds: List<Round> }

pub History is Json

pub fn History.new() -> History { History { rounds: [] } }

// The rounds that count when the last one is amended.
pub spec fn History.before_last(self) -> History {
  History { rounds: @rounds[..max(@rounds.size - 1, 0)] }
}

// Each round that has this person on the bench is one turn, however long ago it was. The rule about
// fair turns is stated with this, and not with the code that the draw itself counts by.
pub spec fn History.turns_of(self, name: Text) -> Int {
  @rounds.sum(round => Int(round.sitting_out.has(name)))
}

// Each round that has both people in one group is one meeting, however long ago it was.
pub spec fn History.meetings_of(self, first: Text, second: Text) -> Int {
  @rounds.sum(round => Int(round.joins(first, second)))
}

// Counts the rounds that this person sat out. Being away isn't sitting out.
pub fn History.times_sat_out(self, name: Text) -> Size {
  claim result == @turns_of(name)

  @rounds.count(round => round.sitting_out.has(name))
}

// Counts the rounds in which two different people shared a group.
pub fn History.times_met(self, first: Text, second: Text) -> Size {
  claim result == @meetings_of(first, second)

  @rounds.count(round => round.groups.any(group => group.has(first) and group.has(second)))
}
