// Tests that need the module's private names. Those of the public calls are in tests/, by subject.

import random
import ./tests/helpers { only_groups, people, random_pairs }

fn scaled(known: [List<Acquaintance>], factor: Int) -> List<List<Acquaintance>> {
  known.map(own => own.map(met => Acquaintance { ..met, penalty: met.penalty * factor }))
}

test "costs as large as a vast crowd's get the answers that small ones do" (seed: Int) {
  var rng = random.new(seed)
  roster = people(rng.between(20, 40))
  size = rng.between(4, roster.size / 2)
  pairs = random_pairs(roster.size, each(0.05, 1.0), size, edit rng)
  past = List.filled_by(3, _ => only_groups([rng.sample(roster, roster.size / 2)]))
  history = History { rounds: past }
  crowd = Request.new(roster, size, pairs, history, :sit_out).crowd
  offered = roster.map(_ => rng.chance(0.9))
  homes = roster.map(_ => if rng.chance(0.3) { Place.bench } else { Place.group(rng.below(2)) })
  tables = Tables.new(2, crowd.shape.group_count)

  // At this scale, what a single forbidden pair costs only just fits in an Int.
  largest = Int.max_value() / (roster.size + 1) / swaps.cost_of_all(links_of(crowd.known))
  var answers = List<(List<Person>, List<Person>)>()
  for factor in [1_000_000, largest] {
    costly = Crowd { ..crowd, known: scaled(crowd.known, factor) }
    rng = random.new(seed)
    drawn = weigh_offers(costly, offered, 50_000, edit rng)
    mended = mend(costly, tables, homes, 50_000, edit rng)
    answers.push((copy drawn.order, copy mended.seating.order))
  }

  expect answers[0] == answers[1]
}
