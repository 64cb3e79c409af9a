// The rule on turns, as it falls on each person: those with the lowest ranks sit out, and any who
// tie at the edge of the bench may.

import ./seating { Seating, count_by_seat }

// What fairness allows a person this round.
pub type Duty = must_sit_out | may_sit_out | must_play

pub spec fn allows(duty: Duty, sits_out: Bool) -> Bool {
  if sits_out { duty is not :must_play } else { duty is not :must_sit_out }
}

// Returns what fairness allows each person, given any one fair seating.
pub fn duties(seating: Seating) -> List<Duty> {
  claim never panics
  claim are_duties(result, seating.ranks, seating.layout.sitting_out)

  cutoff = seating.order[..seating.layout.sitting_out].map(person => seating.ranks[person]).max()
  proof cutoff_is_right(seating, cutoff)
  seating.ranks.map(rank => match cutoff {
    some(most) if rank < most => Duty.must_sit_out
    some(most) if rank == most => Duty.may_sit_out
    else => Duty.must_play
  })
}

// True if these duties fill a bench of this size with those who have the lowest ranks.
pub spec fn are_duties(duties: [Duty], ranks: [Size], sitting_out: Int) -> Bool {
  duties.size == ranks.size
    and duties.count(duty => duty is :must_sit_out) <= sitting_out
    and sitting_out <= duties.count(duty => duty is not :must_play)
    and every first, duty in duties {
      every second, other in duties {
        (if allows(duty, true) and allows(other, false) { ranks[first] <= ranks[second] })
          and (if ranks[first] == ranks[second] { duty == other })
      }
    }
}

proof fn cutoff_is_right(seating: Seating, cutoff: Size?) {
  require (cutoff is none) == (seating.layout.sitting_out == 0)
  require if cutoff is some(most) {
    (every seat in 0..seating.layout.sitting_out { seating.ranks[seating.order[seat]] <= most })
      and any seat in 0..seating.layout.sitting_out { seating.ranks[seating.order[seat]] == most }
  }

  claim if cutoff is some(most) {
    seating.ranks.count(rank => rank < most) < seating.layout.sitting_out
      and seating.layout.sitting_out <= seating.ranks.count(rank => rank <= most)
  }

  if cutoff is some(most) {
    count_by_seat(seating, seating.ranks, rank => rank < most)
    count_by_seat(seating, seating.ranks, rank => rank <= most)
    seated = seating.order.map(person => seating.ranks[person])
    benched = seating.layout.sitting_out
    prove seated[benched..].count(rank => rank < most) == 0
    prove seated[..benched].count(rank => rank <= most) == benched
  }
}
