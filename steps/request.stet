// Checks a request, and works out what the searches need to know about it.

part of freshgroups

// All that a search needs to know about those who are here. Each list goes by position in the
// roster, and has how often that person has sat out, whom she avoids, or whom she has met.
type Crowd {
  shape: Layout,
  turns: List<Size>,
  avoids: List<List<Person>>,
  known: List<List<Acquaintance>>,
}
  claim @shape.people() == @turns.size
    and @avoids.size == @turns.size
    and @known.size == @turns.size
  claim apart.are_mutual(@avoids) and swaps.are_balanced(penalties(@known))

spec fn Crowd.has_no_pairs(self) -> Bool { @avoids.all(others => others.is_empty()) }

spec fn Crowd.is_impossible(self) -> Bool { exhaustive.is_impossible(@shape, @turns, @avoids) }

// A request that has no mistake in it. `history` has just the rounds that count for turns and
// costs.
type Request { roster: [Text], keep_apart: [Pair], history: read History, crowd: Crowd }
  claim is_by_position(@crowd.turns, @crowd.avoids, @roster, @keep_apart, @history)
  claim are_penalties(penalties(@crowd.known), @roster, @history)

spec fn Request.allows(self, round: Round) -> Bool {
  keeps_rules(round, @roster, @keep_apart, @history)
}

fn Request.new(
  roster: [Text],
  group_size: Int,
  keep_apart: [Pair],
  history: History,
  leftovers: Leftovers,
) -> Request fails Problem {
  size = GroupSize.of(group_size) else fail :group_size_below_two
  people = positions(roster)

  // This is likely a slip for someone else's name, and that pair would then go unprotected.
  if keep_apart.first_where(pair => pair.0 == pair.1) is some(pair) {
    fail :apart_from_self(pair.0)
  }

  shape = plan(roster.size, size, leftovers) else fail :too_few_people
  avoids = apart.avoided(people, keep_apart)
  proof apart.avoided_is_right(avoids, people, roster, keep_apart)
  known = meetings.acquaintances(people, history)
  proof penalties_are_right(known, roster, history)
  turns: List<Size> = roster.map(name => history.times_sat_out(name))
  Request { roster, keep_apart, history, crowd: Crowd { shape, turns, avoids, known } }
}

// Each round has its own stream, so a host who keeps to one seed still gets a new shuffle.
fn Request.stream(self, seed: Int) -> random.Rng { random.stream(seed, @history.rounds.size) }

// Returns each name's position in the roster.
fn positions(roster: [Text]) -> Map<Text, Person> fails Problem {
  claim succeeds == every name: Text { roster.count_of(name) <= 1 }
  claim succeeds or (fails :listed_twice(name) and roster.count_of(name) > 1)
  claim if succeeds { seating.is_index(result, roster) and result.keys() == roster }

  var people = Map<Text, Person>()
  for at, name in roster {
    invariant seating.is_index(people, roster[..at]) and people.keys() == roster[..at]

    if people.has(name) { fail :listed_twice(name) }
    people[name] = at
  }

  people
}
