// Tries generated requests for camps who mustn't mix.

import freshgroups { History, Round }
import random
import ./camp_model
import ./helpers { across }
import ./model { Request, count_moves, count_taken, random_request }

// Most rosters are small, so that many are tried.
fn random_count(edit rng: random.Rng) -> Size {
  if rng.chance(0.9) { rng.between(11, 70) } else { 200 }
}

// Makes up camps, and up to two forbidden pairs within each, that `round` keeps apart. Any request
// for camps that has a round could be made in this way.
fn Request.plant_camps(edit self, round: Round, edit rng: random.Rng) {
  var camps = List.filled(rng.between(2, 3), List<Text>())
  for group in round.groups { camps[rng.below(camps.size)].extend(group) }
  for name in round.sitting_out { camps[rng.below(camps.size)].push(name) }

  @pairs = across(camps)
  for camp in camps {
    for _ in 0..rng.below(3) {
      [first, second] = rng.sample(camp, min(camp.size, 2)) else continue
      if not round.groups.any(group => group.has(first) and group.has(second)) {
        @pairs.push((copy first, copy second))
      }
    }
  }
}

test "camps get a round whenever there is one, however short the search" (seed: Int) {
  set_time_limit(120s)
  var rng = random.new(seed)
  count = random_count(edit rng)
  var request = random_request(count, if rng.chance(0.7) { 9 } else { count / 2 }, 0.0, edit rng)
  history = History { rounds: request.earlier }
  planted = freshgroups.draw(
    request.roster,
    request.size,
    [],
    history,
    rng.below(1_000),
    request.leftovers,
    0,
  ).round
  request.plant_camps(planted, edit rng)

  max_steps = if rng.chance(0.5) { 0 } else { 20_000 }
  expect request.keeps_rules(request.draw([], seed, max_steps).round)
  expect request.keeps_rules(request.amend(seed, max_steps).round)

  offers = rng.sample(request.roster, rng.below(count))
  expect request.keeps_rules(request.draw(offers, seed, max_steps).round)

  // The planted round shows that these offers can fill the bench.
  enough = offers + planted.sitting_out
  expect count_taken(request.draw(enough, seed, max_steps).round, enough)
    == planted.sitting_out.size
}

// Makes up camps that the announced round kept apart, and that have a round now. Returns none if it
// doesn't come upon any.
fn Request.find_camps(edit self, edit rng: random.Rng) -> List<List<Text>>? {
  goal = camp_model.goal_of(self)
  seated = @announced.groups.map(group => group.filter(name => @roster.has(name)))
  others = @roster.filter(name => not seated.any(group => group.has(name)))
  for _ in 0..100 {
    var camps = List.filled(rng.between(2, 3), List<Text>())
    for group in seated { camps[rng.below(camps.size)].extend(group) }
    for name in others { camps[rng.below(camps.size)].push(name) }
    if camps.any(camp => camp.is_empty()) or goal.ways(camps).is_empty() { continue }
    @pairs = across(camps)
    return camps
  }

  none
}

test "up to 200 people in camps that were kept apart get the fewest moves there are" (seed: Int) {
  set_time_limit(120s)
  var rng = random.new(seed)
  for _ in 0..3 {
    count = random_count(edit rng)
    var request = random_request(count, if rng.chance(0.7) { 9 } else { count / 3 }, 0.0, edit rng)
    camps = request.find_camps(edit rng) else continue
    amended = request.amend(seed, 50_000)
    expect request.keeps_rules(amended.round)
    expect count_moves(amended.changes) == camp_model.fewest_moves(request, camps)
  }
}

test "the model for camps agrees with trying every round" (seed: Int) {
  set_time_limit(120s)
  var rng = random.new(seed), request = random_request(rng.between(5, 10), 4, 0.0, edit rng)
  camps = request.find_camps(edit rng) else return
  expect camp_model.fewest_moves(request, camps) == request.best_score()?.0
}
