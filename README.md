# freshgroups
Draws people into small random groups round after round. It steers away from repeat meetings, keeps chosen pairs apart, and shares out the turns at sitting out, while attendance changes from one round to the next. People can offer to sit out. If someone arrives late or leaves, it amends the round with as few moves as it can.

Add it to a Stet program with `stet add PATH/TO/THIS/FOLDER workshop/freshgroups`.

```stet
import workshop/freshgroups { History }

fn main() {
  roster: List<Text> = ["Ann", "Bo", "Cy", "Di", "Ed", "Flo", "Gus"]
  var history = History.new()
  for _ in 0..3 {
    seed = Random.below(1_000_000_000)
    drawn = freshgroups.draw(roster, 3, [("Ann", "Bo")], history, seed)
    for group in drawn.round.groups { Console.print(group.join(", ")) }
    Console.print("Sitting out: {drawn.round.sitting_out.join(", ")}")
    Console.print("Repeats: {drawn.repeats.size}")
    history = drawn.history
  }
}
```

demo/main.stet runs a longer workshop, with absences, a saved history and an amendment. Build it with `stet build demo/main.stet -o tmp/demo`, and run `tmp/demo 7`.

## Drawing a round
`draw` reads no files, clock or randomness of its own, so the same arguments give the same round.

| Argument | What it is |
|-|-|
| `roster` | The names or ids of those who are here. They're compared exactly, so "Ann" and "ann" are two people. |
| `group_size` | 2 or more. |
| `keep_apart` | Pairs who must never share a group, spelled as in the roster. A pair is ignored unless both are here. One that has the same name twice is always refused. |
| `history` | `History.new()`, or the history from the last draw that you used. |
| `seed` | A random number, from which all of the draw's choices come. |
| `leftovers` | Optional. What to do when the size doesn't divide the roster, as below. |
| `max_steps` | Optional. How hard each stage of the search tries. The default of 20 million is about a tenth of a second's work. It isn't a time limit: it leaves out reading the history, and the swaps go on for as long as one gains. |

| `leftovers` | The groups | 11 people in fours |
|-|-|-|
| `:sit_out`, the default | are exactly the size asked for | 4 and 4, and three sit out |
| `:join_groups` | take up to one extra person each | 5 and 5, and one sits out |
| `:smaller_groups` | are never larger than asked for, and nobody is alone, so an odd one out among pairs sits out | 4, 4 and 3 |

The result has:
- `round`, with its `groups` and those who are `sitting_out`.
- `repeats`, each pair in a group who have met before, with `times_met` and `rounds_ago`.
- `history`, which is yours with this round added. It's a plain list of `rounds` that you can save with `json.encode`, correct, or ask for `times_met(a, b)` and `times_sat_out(name)`. To draw again, pass the old history and a new seed.

It fails with a `Problem`:

| Problem | When |
|-|-|
| `:group_size_below_two`, `:listed_twice(name)`, `:apart_from_self(name)` | The request has a mistake in it. |
| `:too_few_people` | There aren't enough for one group. `:smaller_groups` needs only two. |
| `:impossible` | No round with the group sizes that `leftovers` gives keeps every pair apart, unless someone sits out ahead of their turn. Another `group_size` may work. |
| `:gave_up` | The search neither found such a round nor ruled one out. Try another seed, or a larger `max_steps`, though there may be no such round. |

## How it chooses
Those who have sat out least sit out next. A newcomer never has, and so is first in line. In a tie, someone in a forbidden pair is likelier to go first, but then waits for the others to catch up.

The draw starts from a shuffle, and swaps people to split up the forbidden pairs and then to lower the cost of repeats. Each past meeting of two people in a group costs 1,000 + 4,000 / *n*, where it was *n* rounds ago. So a meeting in the last round counts about five times as much as one long ago.

It plans one round at a time, and doesn't promise the best round there is. A schedule that's designed in advance for a fixed roster can go longer without a repeat. Ten thousand people in fours take some 30 to 60 ms a round over their first 20 rounds. Time and memory grow with the number of pairs who have met, so in groups of 200 they take seconds.

**Pairing off two sides of unequal size only works for a few rounds.** Take four mentors and three learners in twos, with every pair within a side forbidden. Rounds 1 to 4 each bench a different mentor. It's then a learner's turn, which would leave two mentors together, so every further draw is `:impossible`, even if all the mentors offer to sit out. To go on, do one of these:
- Leave a mentor off the roster, so that the sides are equal. Being away isn't a turn, so share that out yourself.
- Allow two mentors to pair up, by taking them off `keep_apart`.
- Empty `sitting_out` in each of the history's rounds. The turns start again for everyone, and the meetings are still remembered.

## Camps who mustn't mix
To keep camps apart, such as minors and adults, forbid every pair across them. There's nothing else to pass. For up to 200 people in two or three camps, with the default `max_steps` and any seed:
- **You get a round whenever one keeps the rules,** from `draw`, `draw_with_offers` or `amend`. That holds with up to two forbidden pairs within each camp, too.
- **An amendment moves as few people as any could,** if the announced round kept the camps apart and no other pair is forbidden.

**Those are the limits of what it promises.**
- The groups' sizes and the bench still come from the whole roster, so camps may not fit them. Camps of 10 and 10 have no round in fours. Such a request gets `:impossible` or `:gave_up`, and another `group_size` or `leftovers` may work.
- More people or more camps are seated in the same way, but that's barely tested. With more pairs within a camp, it searches, and may give up.
- If the announced round mixed the camps, or a pair within one is forbidden, an amendment may move more people than it has to.
- Someone who may sit with two camps, such as an interpreter, makes them one. They're then just a long list of pairs, on which the search may give up.

A call for 200 people in camps takes well under a second.

## Offering to sit out
`draw_with_offers` takes the arguments of `draw`, and after `seed`, the names of those who offer to sit out this round.

```stet
import workshop/freshgroups { History }

fn main() {
  roster: List<Text> = ["Ann", "Bo", "Cy", "Di", "Ed", "Flo", "Gus"]
  offers: List<Text> = ["Flo", "Cy"]
  seed = Random.below(1_000_000_000)
  drawn = freshgroups.draw_with_offers(roster, 3, [], History.new(), seed, offers)

  // The bench has one seat, so either Cy or Flo sits out, and the other is told that she's playing.
  Console.print("Sitting out: {drawn.round.sitting_out.join(", ")}")
  for name in drawn.offers_not_taken { Console.print("Thanks, {name}, but you're playing") }
}
```

The result has `round`, `repeats` and `history`, as from `draw`, and `offers_not_taken`, which lists those who offered and are in a group, in the roster's order.

**An offer isn't a demand, and never goes ahead of a turn.** Among people who have sat out equally often, those who offered go to the bench first, even if that makes for more repeats. The draw then chooses among the offers, or fills the other seats, as usual. Someone who offers still plays if:
- nobody has to sit out, or other offers fill the bench
- the seats go to people who have sat out less often than she has
- her seat is needed to keep a pair apart. The draw then searches for the most offers that it can take, and may miss a round with more that's over one swap away.

Someone who offers and sits out has had a turn like any other. The offer itself isn't remembered, and `amend` takes none. A name that isn't on the roster is ignored, one that's given twice counts once, and their order means nothing. With no offers, the round is the one that `draw` gives.

Offers add no time to speak of, unless forbidden pairs get in their way. Ten thousand people in fours then take about 0.25 s, or 1.3 s if nearly all of them offer.

## Amending a round
`amend` takes the same arguments as `draw`, with the roster of those who are here now. The history's last round is the announced one, whether it was drawn, amended or written by hand. The size, `leftovers` and the pairs may have changed too.

```stet
import workshop/freshgroups { History, Place, Round }

fn describe(place: Place) -> Text {
  match place {
    :group(at) => "group {at + 1}"
    :bench => "the bench"
    :away => "outside"
  }
}

fn main() {
  announced = Round { groups: [["Ann", "Bo", "Cy"], ["Di", "Ed", "Flo"]], sitting_out: ["Gus"] }
  here: List<Text> = ["Ann", "Cy", "Di", "Ed", "Flo", "Gus"]
  amended = freshgroups.amend(here, 3, [], History { rounds: [announced] }, 7)

  // This prints "Gus: the bench to group 1", and then "Bo: group 1 to outside".
  for change in amended.changes {
    Console.print("{change.name}: {describe(change.from)} to {describe(change.to)}")
  }
}
```

The result has:
- `round` and `repeats`, as from a draw. Only the rounds before the announced one count for turns, costs and repeats.
- `history`, which is yours with this round in place of the announced one.
- `closed`, the announced groups that closed. Any may close if fewer are needed, and the others keep their order. If more are needed, new ones come last.
- `changes`, the list to read out. It has each person who moved or arrived, in the roster's order, and then those who left, in the announced order. Each has a `name`, and a `from` and a `to` that are `:group(at)`, `:bench` or `:away`.

**A group goes by its position in `groups`, so the first is 0.** `closed` and `from` go by the announced round's positions, and `to` by the amended round's.

It fails with a `Problem`, as a draw does, or with a `HistoryProblem`:

| HistoryProblem | When |
|-|-|
| `:nothing_to_amend` | The history is empty. |
| `:announced_twice(name)` | Its last round lists someone twice. |

The rules come first, then the fewest moves, then the freshest round, then chance. Someone who is still here has moved if she changes group, goes to the bench or comes off it. Staying in a group whose number drops isn't a move. With the default `max_steps`:

| Who is here | What they get |
|-|-|
| Up to ten people, with any pairs | The fewest moves possible, and the freshest such round |
| Up to 200, with no forbidden pair wholly here | The fewest moves possible |
| Up to 200 in two or three camps that the announced round kept apart, with no other forbidden pair | The fewest moves possible |
| Any number, with a lone arrival who needs no moves | The freshest such place for her |

**Those are the limits of what it promises.** Beyond them it searches, and may miss a better round that's more than one swap away:
- With no forbidden pair here, a larger roster still gets the fewest moves, unless a great many groups close at once. It then takes no more extra moves than there are people sitting out.
- With other forbidden pairs there's no bound. In 278 trials of 12 to 200 people, with up to a third of all pairs forbidden, a far longer search never found fewer moves. With nearly half forbidden among 30 or 40 people, it did in 9 of 142, by up to six moves.

When one of ten thousand people in fours leaves after 20 rounds, amending takes about 0.15 s. Time grows with the number who move, so turning those fours into twos takes some 5 s.

## What's proved
The claims are at the top of `draw` and `draw_with_offers` in freshgroups.stet and of `amend` in amend.stet, and hold for a roster and a history of any size. Their lemmas are in proofs/ and core/proofs/.

Below, a forbidden pair is "here" if both of its names are on the roster, spelled exactly the same. A pair with a misspelled name isn't refused, and keeps nobody apart.

Every round, whether drawn or amended, keeps these rules:
- Everyone on the roster is in exactly one group or sits out, and nobody else is listed.
- There are as many groups, and as many sitting out, as `group_size` and `leftovers` call for.
- Group sizes differ by at most one, and are within what `leftovers` allows.
- No forbidden pair shares a group. A check of the finished round also runs on every call, and is proved never to fail.
- Nobody who sits out has done so more often than someone in a group.

Its `repeats` has every pair in a group who have met before, and no others, with the right `times_met` and `rounds_ago`. Each pair is listed once, in the roster's order. Turns and meetings are counted over the whole history, less the announced round when amending.

For `draw`:
- The new history is the old one with this round at its end.
- No swap of two people that keeps the rules would lower the round's cost, as "How it chooses" gives it.

For `draw_with_offers`:
- The new history is the old one with this round at its end.
- Offers don't change how many sit out, or the size of any group.
- `offers_not_taken` has exactly those who offered and are in a group, once each and in the roster's order.
- If no forbidden pair is here, an offer is only passed over for another offer, or for someone who has sat out less often.
- No swap of two people that keeps the rules would take more offers, or as many at a lower cost.

For `amend`:
- The new history is the old one with this round in place of its last.
- `closed` has just as many of the announced groups as have to close, in order.
- `changes` has exactly those who moved, arrived or left, in the order given above and with the right places.
- Take the announced round, less those who left and any group that's then empty. If that keeps all five rules, it comes back as it is, at any `max_steps`.
- No swap of two people that keeps the rules would move fewer people, or as few at a lower cost.

For every request, to draw or to amend:
- One with too few people, or with a mistake from the tables of problems above, is refused, and the reason that's given is true.
- Any other gets a round if no forbidden pair is here. If one is, it gets a round, `:impossible` or `:gave_up`.
- It's only refused as `:impossible` if no round could keep all five rules.
- The call comes to an end.

`times_sat_out` and `times_met` are proved to count every round of the history.

**Where the proofs stop:**
- They're about calls that end without a panic. Only the search that can answer `:impossible` and the check of the finished round are proved never to panic, if memory doesn't run out. In the rest, indexes and sums are checked at run time.
- They don't promise a round when a forbidden pair is here, since they allow `:gave_up` even if there is one. So the promises for camps are only tested.
- They don't rule out a better round that's more than one swap away: a fresher one, one with fewer moves, or, with a forbidden pair here, one that takes more offers. So the table of promises for amending is only tested.
- They say nothing about chance, or about how long a call takes.
- They take Stet's own libraries to work as documented.

**Only tested:**
- Draws and amendments don't panic, for up to 10,000 people, even with offers and forbidden pairs in groups of thousands. slow/huge_groups.stet tries that, in about half a minute and 3 GB. The costs have room for a history of 400 billion meetings, which is 8,000 rounds with everyone in one group.
- A past group that lists the same people a million times is quickly read.
- The search finds a round on a few crowded lists of forbidden pairs. It can give up on others that have one.
- Camps get a round, on generated requests for up to 200 people that have one planted in them.
- Ties go by an even lottery when there are no forbidden pairs, in the first round and in later ones, and one seed gives a new shuffle each round.
- Small rosters get the freshest round there is, in a few cases where that's known.
- With forbidden pairs, a draw takes as many offers as any round could, on generated requests for up to eleven people that are compared with a slow search of every bench.
- Offers never turn a draw that would succeed into `:gave_up`. Their order, a name given twice and one that isn't on the roster change nothing. Ties among offers, and for the seats that they leave, go by an even lottery when there are no forbidden pairs.
- Amendments get what the table of promises says, on generated requests that are compared with a slow search of every choice.
- In an amended group, those who stayed keep their order. A tie in an amendment can go either way, depending on the seed.
- A history reads back from JSON.

A program that imports the package proves these claims again, under stricter conditions. After you change a proof, run slow/importer.sh, which tries that with the examples above, from an empty cache. It takes a few minutes.
