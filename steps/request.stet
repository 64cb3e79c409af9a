// Checks a request, and works out what the searches need to know about it.

part of freshgroups

// Refuses a request that has a mistake in it. Returns each name's position, and the round's layout.
fn read_request(
  roster: [Text],
  group_size: Int,
  keep_apart: [Pair],
  leftovers: Leftovers,
) -> (Map<Text, Person>, Layout) fails Problem {
  size = GroupSize.of(group_size) else fail :group_size_below_two
  people = positions(roster)

  // This is likely a slip for someone else's name, and that pair would then go unprotected.
  if keep_apart.first_where(pair => pair.0 == pair.1) is some(pair) {
    fail :apart_from_self(pair.0)
  }

  shape = plan(roster.size, size, leftovers) else fail :too_few_people
  (people, shape)
}

// Returns each name's position in the roster.
fn positions(roster: [Text]) -> Map<Text, Person> fails Problem {
  claim succeeds == every name: Text { roster.count_of(name) <= 1 }
  claim succeeds or (fails :listed_twice(name) and roster.count_of(name) > 1)
  claim if succeeds { seating.is_index(result, roster) and result.keys() == roster }

  var people = Map<Text, Person>()
  for at, name in roster {
    invariant seating.is_index(people, roster[..at]) and people.keys() == roster[..at]

    if people.has(name) { fail :listed_twice(name) }
    people[name] = at
  }

  people
}
