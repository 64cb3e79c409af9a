// Draws people into small random groups round after round, steering away from repeat meetings and
// sharing out fairly the turns at sitting out.
//
// People are known by their names, which are compared exactly.
//
// This file and amend.stet have the public calls, and promises.stet has the terms that their claims
// use. The steps that they take are in steps/, and build on the modules in core/.

pub module

part amend, promises
part steps/offers, steps/request, steps/revise, steps/stages
part proofs/amend, proofs/links, proofs/offers, proofs/rounds

import random
import ./core/apart
import ./core/camps
import ./core/changes { Revision, place_in }
import ./core/duty
import ./core/exhaustive
import ./core/history as records
import ./core/layout { GroupSize, Layout, plan }
import ./core/meetings { Acquaintance }
import ./core/mending
import ./core/offers as offering
import ./core/seating { Person, Seating }
import ./core/small
import ./core/swaps { Anchor, Link }
import ./core/tables { Tables }
import ./core/task { Plan, Task }

pub type History = records.History
pub type Round = records.Round
pub type Pair = apart.Pair
pub type Repeat = meetings.Repeat
pub type Leftovers = layout.Leftovers

// `history` is the one that was passed in, with `round` added at its end.
pub data Draw { round: Round, repeats: List<Repeat>, history: History }

// `offers_not_taken` has those who offered to sit out and are in a group, in the roster's order.
// It isn't a field of Draw, since a caller's pattern that takes one apart would stop compiling.
pub data DrawWithOffers {
  round: Round,
  repeats: List<Repeat>,
  history: History,
  offers_not_taken: List<Text>,
}

// `impossible` means that no fair round keeps every pair apart. `gave_up` means that the search ran
// out of steps first, so another seed or a larger `max_steps` may find one, if there is one.
pub type Problem =
  | group_size_below_two
  | listed_twice(Text)
  | apart_from_self(Text)
  | too_few_people
  | impossible
  | gave_up

pub Problem is Shown {
  fn text(self) -> Text {
    match self {
      :group_size_below_two => "the group size has to be at least 2"
      :listed_twice(name) => "{name} is on the roster twice"
      :apart_from_self(name) => "a pair to keep apart names {name} twice"
      :too_few_people => "there are too few people to make a group"
      :impossible => "no fair round with groups of this size keeps every pair apart"
      :gave_up => "no way to keep every pair apart was found within max_steps"
    }
  }
}

// Draws the next round. The same arguments always give the same draw, so pass a new random seed to
// get another. `max_steps` sets how hard it searches.
pub fn draw(
  roster: [Text],
  group_size: Int,
  keep_apart: [Pair],
  history: History,
  seed: Int,
  leftovers: Leftovers = :sit_out,
  max_steps: Size = 20_000_000,
) -> Draw fails Problem {
  claim terminates
  claim if succeeds {
    is_valid(result.round, roster, group_size, keep_apart, history, leftovers)
  }

  claim if succeeds { lists_repeats(result.repeats, result.round, roster, history) }
  claim if succeeds { result.history.rounds == history.rounds + [result.round] }

  // Nobody's turns are forgotten, even if they're away, and sitting out is always credited.
  claim if succeeds {
    every name: Text {
      result.history.turns_of(name)
        == history.turns_of(name) + Int(result.round.sitting_out.has(name))
    }
  }

  // No swap of two people that keeps the rules would have made the round fresher.
  claim if succeeds {
    every first in roster {
      every second in roster {
        swapped = result.round.with_swap(first, second)
        if keeps_rules(swapped, roster, keep_apart, history) {
          meetings.staleness(swapped, roster, history)
            >= meetings.staleness(result.round, roster, history)
        }
      }
    }
  }

  // A request that makes sense is only ever refused because of forbidden pairs who are both here.
  spec is_sensible = makes_sense(roster, group_size, keep_apart, leftovers)

  claim is_sensible == (succeeds or fails :impossible or fails :gave_up)
  claim if is_sensible and has_no_pair_here(roster, keep_apart) { succeeds }
  claim if fails problem {
    is_true_reason(problem, roster, group_size, keep_apart, history, leftovers)
  }

  drawn = draw_with_offers(roster, group_size, keep_apart, history, seed, [], leftovers, max_steps)
  Draw { round: take drawn.round, repeats: take drawn.repeats, history: take drawn.history }
}

// Draws the next round as `draw` does, and takes up the `offers` to sit out wherever the rules
// allow. Nobody sits out ahead of their turn, even if they offered.
pub fn draw_with_offers(
  roster: [Text],
  group_size: Int,
  keep_apart: [Pair],
  history: History,
  seed: Int,
  offers: [Text],
  leftovers: Leftovers = :sit_out,
  max_steps: Size = 20_000_000,
) -> DrawWithOffers fails Problem {
  claim terminates
  claim if succeeds {
    is_valid(result.round, roster, group_size, keep_apart, history, leftovers)
  }

  claim if succeeds { lists_repeats(result.repeats, result.round, roster, history) }

  // Each group's size comes from a plan that knows nothing of the offers.
  claim if succeeds {
    plan(roster.size, group_size, leftovers) is some(planned)
      and result.round.groups.size == planned.group_count
      and every at, group in result.round.groups { group.size == planned.size_of(at) }
  }

  // The history gains the round, and nothing about the offers.
  claim if succeeds { result.history.rounds == history.rounds + [result.round] }

  claim if succeeds {
    result.offers_not_taken == roster.filter(
      name => offers.has(name) and any group in result.round.groups { group.has(name) }
    )
  }

  // Unless a pair has to be kept apart, an offer only gives way to another offer, or to a turn.
  claim if succeeds and has_no_pair_here(roster, keep_apart) {
    offers_go_first(result.round, offers, roster, history)
  }

  // No swap that keeps the rules would take more offers, or as many and be fresher.
  claim if succeeds {
    every first in roster {
      every second in roster {
        swapped = result.round.with_swap(first, second)
        if keeps_rules(swapped, roster, keep_apart, history) {
          serves_no_better(swapped, result.round, offers, roster, history)
        }
      }
    }
  }

  // The failures mean what they do for `draw`, whatever the offers.
  spec is_sensible = makes_sense(roster, group_size, keep_apart, leftovers)

  claim is_sensible == (succeeds or fails :impossible or fails :gave_up)
  claim if is_sensible and has_no_pair_here(roster, keep_apart) { succeeds }
  claim if fails problem {
    is_true_reason(problem, roster, group_size, keep_apart, history, leftovers)
  }

  request = Request.new(roster, group_size, keep_apart, history, leftovers)
  proof impossible_by_name(request)
  offered = offering.by_person(offers, roster)
  seats = take_offers(request, offered, seed, max_steps)
  round = seats.round(roster)
  proof seated_keeps_rules(round, seats, request)
  apart.confirm(round, keep_apart)

  proof best_for_offers_by_name(round, seats.groups(), offered, offers, request)
  proof offers_go_first_by_name(round, seats.groups(), offered, offers, request)
  repeats = meetings.repeats(seats.group_of_each(), request.crowd.known, roster)
  proof meetings.repeats_by_name(
    repeats,
    seats.groups(),
    request.crowd.known,
    round,
    roster,
    history,
  )
  DrawWithOffers {
    round,
    repeats,
    history: History { rounds: history.rounds + [round] },
    offers_not_taken: offering.not_taken(offers, round, roster),
  }
}
