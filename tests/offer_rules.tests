// Compares draws with offers, on generated requests, with the model.

import freshgroups { History, Pair }
import random
import ./helpers { people }
import ./model { Request, count_taken, random_request }

// Some of these are given twice, or are from people who are away.
fn random_offers(request: Request, edit rng: random.Rng) -> List<Text> {
  List.filled_by(rng.below(request.roster.size + 2), _ => "{rng.below(request.roster.size + 4)}")
}

test "offers bend no rule and get no draw refused, and no swap is better, however short the search" (
  seed: Int,
) {
  var rng = random.new(seed)
  for _ in 0..5 {
    request = random_request(rng.between(2, 18), 6, rng.float() * 0.4, edit rng)
    offers = random_offers(request, edit rng)
    max_steps = if rng.chance(0.5) { 0 } else { 20_000 }
    drawn = request.draw(offers, seed, max_steps) catch problem {
      expect request.draw([], seed, max_steps) fails problem
      continue
    }

    round = drawn.round
    expect request.keeps_rules(round)
    expect not request.has_better_swap(round, other => request.draw_score(other, offers))
    expect drawn.repeats == request.repeats(round)
    expect drawn.history.rounds == request.earlier + [round]
    expect drawn.offers_not_taken == request.roster.filter(
      name => offers.has(name) and round.groups.any(group => group.has(name))
    )
    expect request.draw(offers.reversed() + offers, seed, max_steps) == drawn
  }
}

test "as many offers are taken as any round could take, in these cases" {
  set_time_limit(120s)
  (count, size) = each((8, 3), (10, 4), (11, 3), (11, 4))
  for seed in 0..60 {
    var rng = random.new(seed)
    var request = random_request(count, size, 0.2 + rng.float() * 0.35, edit rng)
    request.size = size
    request.leftovers = :sit_out

    // With level turns, there's the widest choice of a bench.
    if seed % 3 > 0 {
      for edit round in request.earlier { round.sitting_out.clear() }
    }

    offers = random_offers(request, edit rng)
    drawn = request.draw(offers, seed, 20_000_000) catch :impossible {
      expect request.most_taken(offers) is none
      continue
    }

    expect count_taken(drawn.round, offers) == request.most_taken(offers)
  }
}

test "a crowded list of pairs only costs the one offer that it has to" {
  // Each of ten groups can take one of eleven rivals. The first 40 people fit in their own order.
  seed = each(0..5)
  var rng = random.new(seed), pairs = List<Pair>()
  for first in 0..43 {
    for second in 0..first {
      are_rivals = first % 4 == 0 and second % 4 == 0
      if are_rivals or (first / 4 != second / 4 and rng.chance(0.3)) {
        pairs.push(("{first}", "{second}"))
      }
    }
  }

  drawn = freshgroups.draw_with_offers(
    people(43),
    4,
    pairs,
    History.new(),
    seed,
    ["1", "41", "42"],
    max_steps: 500_000,
  )
  expect drawn.offers_not_taken.size == 1
}
