// The record of past rounds. It keeps the rounds themselves and not totals, so a host can correct
// one, or add one that was arranged by hand, and nothing gets out of step.

import json { Json }

pub data Round { groups: List<List<Text>>, sitting_out: List<Text> }

// Counts every place where a round lists this name.
pub spec fn Round.places_of(self, name: Text) -> Int {
  @sitting_out.count_of(name) + @groups.sum(group => group.count_of(name))
}

// The oldest round comes first. The field has no default, so that JSON of some other kind isn't
// read as an empty history.
pub data History { rounds: List<Round> }

pub History is Json

pub fn History.new() -> History { History { rounds: [] } }

// Counts the rounds that this person sat out. Being away isn't sitting out.
pub fn History.times_sat_out(self, name: Text) -> Size {
  @rounds.count(round => round.sitting_out.has(name))
}

// Counts the rounds in which two different people shared a group.
pub fn History.times_met(self, first: Text, second: Text) -> Size {
  @rounds.count(round => round.groups.any(group => group.has(first) and group.has(second)))
}
