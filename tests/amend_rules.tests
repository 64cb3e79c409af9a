// Compares amendments of generated requests with the model.

import freshgroups { Amendment, History, Round }
import random
import ./helpers { people }
import ./model { Request, count_moves, random_request }

fn expect_rules(request: Request, amended: Amendment) {
  round = amended.round
  closed = amended.closed
  announced_count = request.announced.groups.size
  expect request.keeps_rules(round)
  expect closed.size == max(announced_count - round.groups.size, 0)
  expect closed == List.filled_by(announced_count, at => Size(at)).filter(at => closed.has(at))
  expect amended.changes == request.changes(round, closed)
  expect amended.repeats == request.repeats(round)
  expect amended.history.rounds == request.earlier + [round]
}

test "an amendment keeps the rules, and no swap would better it, however short the search" (
  seed: Int,
) {
  var rng = random.new(seed)
  for _ in 0..5 {
    request = random_request(rng.between(2, 18), 6, rng.float() * 0.3, edit rng)
    max_steps = if rng.chance(0.5) { 0 } else { 20_000 }
    amended = request.amend(seed, max_steps) catch e {
      // The draw's exhaustive search says whether there's any round at all.
      earlier = History { rounds: request.earlier }
      if e is not :gave_up {
        expect e is :impossible
        expect freshgroups.draw(
          request.roster,
          request.size,
          request.pairs,
          earlier,
          0,
          request.leftovers,
          20_000,
        ) fails :impossible
      }

      expect e is :impossible or request.roster.size > 10 or max_steps == 0
      continue
    }

    expect_rules(request, amended)
    expect not request.has_better_swap(
      amended.round,
      other => request.amend_score(other, amended.closed),
    )
    expect request.amend(seed, max_steps) == amended
  }
}

test "a round that still keeps the rules comes back as it is, less those who left" (seed: Int) {
  var rng = random.new(seed), request = random_request(rng.between(4, 40), 6, 0.03, edit rng)
  earlier = History { rounds: request.earlier }
  drawn = freshgroups.draw(
    request.roster,
    request.size,
    request.pairs,
    History {
      rounds: earlier.rounds.map(round => Round { groups: [], sitting_out: round.sitting_out }),
    },
    seed,
    request.leftovers,
    10_000,
  ) catch _ {
    return
  }

  // It takes no notice of repeats, and any of its groups may be a larger one.
  var kept = drawn.round
  rng.shuffle(edit kept.groups)
  request.announced = kept
  request.announced.groups[0].insert(1, "Zoe")
  request.announced.sitting_out.push("Yan")
  emptied = rng.between(0, kept.groups.size)
  request.announced.groups.insert(emptied, ["Wes", "Val"])

  amended = request.amend(seed, each(0, 10_000))
  expect amended.round == kept and amended.closed == [emptied]
  expect_rules(request, amended)
}

test "a lone arrival who needs no moves gets the freshest place that she may have" (seed: Int) {
  var rng = random.new(seed), request = random_request(rng.between(11, 40), 5, 0.05, edit rng)
  earlier = History { rounds: request.earlier }
  drawn = freshgroups.draw(
    request.roster,
    request.size,
    request.pairs,
    earlier,
    seed,
    request.leftovers,
    10_000,
  ) catch _ {
    return
  }

  late = request.roster[0]
  request.announced = Round {
    groups: drawn.round.groups.map(group => group.filter(name => name != late)),
    sitting_out: drawn.round.sitting_out.filter(name => name != late),
  }

  // The announced round was drawn against other repeats, so her old place needn't be the best.
  request.earlier += List.filled_by(3, _ => Round {
    groups: model.random_round(request.roster, 8, edit rng).groups,
    sitting_out: [],
  })

  var options = List.filled(request.announced.groups.size + 1, request.announced)
  for at, edit option in options {
    if at < option.groups.size {
      option.groups[at].push(late)
    } else {
      option.sitting_out.push(late)
    }
  }

  best = options
    .filter(option => request.keeps_rules(option))
    .map(option => request.amend_score(option, []))
    .min()
  amended = request.amend(seed, each(0, 10_000))
  expect request.amend_score(amended.round, amended.closed) == best
}

test "with no forbidden pairs, up to 200 people get the fewest moves there are" (seed: Int) {
  var rng = random.new(seed)
  count = if rng.chance(0.8) { rng.between(11, 60) } else { 200 }
  request = random_request(count, count / 3, 0.0, edit rng)

  // The model would take too long to try so many sets of groups.
  announced_count = request.announced.groups.size
  if announced_count > 14 and announced_count - request.drawn().groups.size > 2 { return }
  amended = request.amend(seed, 50_000)
  expect count_moves(amended.changes) == request.fewest_moves()
}

test "the best groups close when several have to, and the bench has to be filled" (seed: Int) {
  var rng = random.new(seed)
  for _ in 0..5 {
    size = rng.between(3, 9)
    groups = people(8 * size).chunks(size).map(group => copy group)
    spared = groups.flat_map(
      group => rng.sample(group, if rng.chance(0.7) { size } else { rng.below(size) })
    )
    request = Request {
      roster: rng.sample(spared, max(spared.size - rng.below(3 * size), 0))
        + people(8 * size).filter(name => not spared.has(name)),
      size,
      leftovers: :sit_out,
      pairs: [],
      earlier: [Round { groups: [], sitting_out: spared }],
      announced: Round { groups, sitting_out: [] },
    }

    expect count_moves(request.amend(seed, 5_000).changes) == request.fewest_moves()
  }
}

test "up to ten people get the fewest moves, and then the freshest round, with any pairs" (
  seed: Int,
) {
  set_time_limit(120s)
  var rng = random.new(seed)
  request = random_request(rng.between(4, 10), 5, rng.float() * 0.4, edit rng)
  amended = request.amend(seed, 10_000) catch e {
    expect e is :impossible and request.best_score() is none
    return
  }

  expect_rules(request, amended)
  expect request.amend_score(amended.round, amended.closed) == request.best_score()
}

test "a few more than ten people get the fewest moves too, in these cases" {
  set_time_limit(120s)
  seed = each(0..30)
  var rng = random.new(seed)
  request = random_request(rng.between(11, 12), 5, 0.2, edit rng)
  if request.announced.groups.size > 5 or request.size == 2 { return }
  amended = request.amend(seed, 2_000_000) catch :impossible { return }
  expect request.amend_score(amended.round, amended.closed) == request.best_score()
}
