# freshgroups
Draws people into small random groups round after round. It steers away from repeat meetings, keeps chosen pairs apart, and shares out the turns at sitting out, while attendance changes from one round to the next.

Add it to a Stet program with `stet add PATH/TO/THIS/FOLDER workshop/freshgroups`.

```stet
import workshop/freshgroups { History }

fn main() {
  roster: List<Text> = ["Ann", "Bo", "Cy", "Di", "Ed", "Flo", "Gus"]
  var history = History.new()
  for _ in 0..3 {
    seed = Random.below(1_000_000_000)
    drawn = freshgroups.draw(roster, 3, [("Ann", "Bo")], history, seed)
    for group in drawn.round.groups { Console.print(group.join(", ")) }
    Console.print("Sitting out: {drawn.round.sitting_out.join(", ")}")
    Console.print("Repeats: {drawn.repeats.size}")
    history = drawn.history
  }
}
```

demo/main.stet runs a longer workshop, with absences and a saved history. Build it with `stet build demo/main.stet -o tmp/demo`, and run `tmp/demo 7`.

## Drawing a round
`draw` reads no files, clock or randomness of its own, so the same arguments give the same round.

| Argument | What it is |
|-|-|
| `roster` | The names or ids of those who are here. They're compared exactly, so "Ann" and "ann" are two people. |
| `group_size` | 2 or more. |
| `keep_apart` | Pairs who must never share a group, spelled as in the roster. A pair is ignored unless both are here. One that has the same name twice is always refused. |
| `history` | `History.new()`, or the history from the last draw that you used. |
| `seed` | A random number, from which all of the draw's choices come. |
| `leftovers` | Optional. What to do when the size doesn't divide the roster, as below. |
| `max_steps` | Optional. How hard each stage of the search tries. The default of 20 million is about a tenth of a second's work. It isn't a time limit: it leaves out reading the history, and the swaps go on for as long as one gains. |

| `leftovers` | The groups | 11 people in fours |
|-|-|-|
| `:sit_out`, the default | are exactly the size asked for | 4 and 4, and three sit out |
| `:join_groups` | take up to one extra person each | 5 and 5, and one sits out |
| `:smaller_groups` | are never larger than asked for, and nobody is alone, so an odd one out among pairs sits out | 4, 4 and 3 |

The result has:
- `round`, with its `groups` and those who are `sitting_out`.
- `repeats`, each pair in a group who have met before, with `times_met` and `rounds_ago`.
- `history`, which is yours with this round added. It's a plain list of `rounds` that you can save with `json.encode`, correct, or ask for `times_met(a, b)` and `times_sat_out(name)`. To draw again, pass the old history and a new seed.

It fails with a `Problem`:

| Problem | When |
|-|-|
| `:group_size_below_two`, `:listed_twice(name)`, `:apart_from_self(name)` | The request has a mistake in it. |
| `:too_few_people` | There aren't enough for one group. `:smaller_groups` needs only two. |
| `:impossible` | No round with the group sizes that `leftovers` gives keeps every pair apart, unless someone sits out ahead of their turn. Another `group_size` may work. |
| `:gave_up` | The search neither found such a round nor ruled one out. Try another seed, or a larger `max_steps`, though there may be no such round. |

## How it chooses
Those who have sat out least sit out next. A newcomer never has, and so is first in line. In a tie, someone in a forbidden pair is likelier to go first, but then waits for the others to catch up.

The draw starts from a shuffle, and swaps people to split up the forbidden pairs and then to lower the cost of repeats. Each past meeting of two people in a group costs 1,000 + 4,000 / *n*, where it was *n* rounds ago. So a meeting in the last round counts about five times as much as one long ago.

It plans one round at a time, and doesn't promise the best round there is. A schedule that's designed in advance for a fixed roster can go longer without a repeat. Ten thousand people in fours take some 30 to 60 ms a round over their first 20 rounds. Time and memory grow with the number of pairs who have met, so in groups of 200 they take seconds.

## What's proved
The claims are at the top of `draw` in freshgroups.stet, and hold for a roster and a history of any size. Their lemmas are in proofs/ and core/proofs/.

For every round that `draw` returns:
- Everyone on the roster is in exactly one group or sits out, and nobody else is listed.
- Group sizes differ by at most one, and are within what `leftovers` allows.
- No forbidden pair shares a group. The search is proved to see to that by itself. A check of the finished round still runs on every call, and is proved never to fail.
- Nobody who sits out has done so more often than someone in a group, counting the whole history. Only those for whom the chosen `leftovers` has no room sit out.
- The new history is the old one with this round at its end.
- `repeats` has every pair in a group who have met before, and no others, with the right `times_met` and `rounds_ago`. Each pair is listed once, in the roster's order.
- No swap of two people that keeps these rules would lower the round's cost, as "How it chooses" gives it.

For every request:
- One with a mistake or too few people is refused, with a `Problem` that's true of it. Any other is only refused as `:impossible` or `:gave_up`, and not at all unless both people in some forbidden pair are here.
- If it's refused as `:impossible`, no round with that many groups and that many sitting out keeps the pairs apart, with even groups and a fair bench.
- The draw comes to an end.

`times_sat_out` and `times_met` are proved to count every round of the history.

**Where the proofs stop:**
- They're about calls that end without a panic. The exhaustive search and the final check are proved never to panic, if memory doesn't run out. In the rest, indexes and sums are checked at run time.
- They would allow `:gave_up` for any request in which a forbidden pair is here, and they don't say how long a draw takes.
- They say nothing about chance, or about a fresher round that's more than one swap away.
- They take Stet's own libraries to work as documented.

**Only tested:**
- Draws don't panic, for up to 10,000 people.
- A past group that lists the same people a million times is quickly read.
- The search finds a round on a few crowded lists of forbidden pairs. It can give up on others that have one, as it does on some for 60 people with over half of all pairs forbidden.
- Ties go by an even lottery when there are no forbidden pairs, in the first round and in later ones, and one seed gives a new shuffle each round.
- Small rosters get the freshest round there is, in a few cases where that's known.
- A history reads back from JSON.

A program that imports the package proves these claims again, under stricter conditions. After you change a proof, run slow/importer.sh, which tries that with the example above. It takes about a minute.
