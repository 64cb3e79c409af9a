// What a plain draw returns, and the requests that it refuses.

import freshgroups { History, Leftovers, Pair, Problem, amend, draw, draw_with_offers }
import json
import random
import ./helpers { history_of, named, people, random_pairs, round_of, sizes }
import ./model { Request, splits_all }

test "everyone gets one place" {
  round = draw(people(11), 4, [], History.new(), each(0..5)).round
  expect sizes(round) == [4, 4]
  expect (round.groups.flat_map(group => copy group) + round.sitting_out).sorted()
    == people(11).sorted()
}

test "the host chooses what happens to the leftovers" {
  expect sizes(draw(people(14), 4, [], History.new(), 1, :join_groups).round) == [5, 5, 4]
  expect sizes(draw(people(14), 4, [], History.new(), 1, :smaller_groups).round) == [4, 4, 3, 3]
}

test "a seed repeats its draw, even from a history that was saved" (seed: Int) {
  history = draw(people(9), 2, [], History.new(), seed).history
  saved = json.decode<History>(json.encode(history))
  expect draw(people(9), 2, [], saved, seed) == draw(people(9), 2, [], history, seed)
}

test "a request that makes no sense is refused" {
  expect draw(
    people(4),
    each(Int.min_value(), 0, 1),
    [],
    History.new(),
    0,
  ) fails :group_size_below_two
  expect draw(["Ann", "Bo", "Ann"], 2, [], History.new(), 0) fails :listed_twice("Ann")
  expect draw(people(4), 2, [("1", "1")], History.new(), 0) fails :apart_from_self("1")
  expect draw(
    people(each(0..4)),
    each(4, Int.max_value()),
    [],
    History.new(),
    0,
  ) fails :too_few_people
}

test "all three calls report the first of a request's mistakes" (seed: Int) {
  history = history_of([round_of("Ann Bo")])
  slip: List<Pair> = [("Bo", "Bo")]
  (roster, size, pairs, message) = each(
    (named("Ann Ann"), 1, slip, "the group size has to be at least 2"),
    (named("Ann Ann"), 3, slip, "Ann is on the roster twice"),
    (named("Ann Cy"), 3, slip, "a pair to keep apart names Bo twice"),
    (named("Ann Cy"), 3, List<Pair>(), "there are too few people to make a group"),
  )

  expect draw(roster, size, pairs, history, seed) fails problem and "{problem}" == message
  expect draw_with_offers(roster, size, pairs, history, seed, ["Ann"]) fails problem
    and "{problem}" == message
  expect amend(roster, size, pairs, history, seed) fails Problem(problem) and "{problem}" == message
}

test "a pair that names one person twice is a mistake, even if they're away" {
  expect draw(people(4), 2, [("Zoe", "Zoe")], History.new(), 0) fails :apart_from_self("Zoe")
}

test "a problem's message names the person that it's about" {
  expect "{Problem.listed_twice("Ann")}" == "Ann is on the roster twice"
  expect "{Problem.apart_from_self("Bo")}" == "a pair to keep apart names Bo twice"
}

test "the rules hold through a workshop whose attendance changes" {
  leftovers = each(Leftovers.all)
  size = each(2, 3, 4)

  // A short search often leaves the forbidden pairs to the exhaustive one, or gives up.
  max_steps = each(40, 20_000)
  var rng = random.new(size), history = History.new()
  pairs = random_pairs(14, 0.15, 1, edit rng)
  for seed in 0..25 {
    roster = rng.sample(people(14), rng.between(8, 14))
    drawn = draw(roster, size, pairs, history, seed, leftovers, max_steps) catch e {
      expect e is :impossible or (e is :gave_up and max_steps == 40)
      continue
    }

    round = drawn.round
    playing = round.groups.flat_map(group => copy group)
    expect (playing + round.sitting_out).sorted() == roster.sorted()
    expect splits_all(round, pairs)
    request = Request { roster, size, leftovers, pairs, earlier: history.rounds }
    expect not request.has_better_swap(round, other => request.draw_score(other))
    for benched in round.sitting_out {
      expect playing.all(name => history.times_sat_out(benched) <= history.times_sat_out(name))
      expect drawn.history.times_sat_out(benched) == history.times_sat_out(benched) + 1
    }

    history = drawn.history
  }

  expect history.rounds.size >= 15
}
