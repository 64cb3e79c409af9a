# freshgroups
This Stet package is for the host of a workshop, who wants everyone to meet new people. It draws them into small random groups, round after round, even though attendance changes. It steers away from repeat meetings, keeps chosen pairs apart, and shares out the turns at sitting out. People can offer to sit out, and if someone arrives late or leaves, you can amend the round.

Add it to your program with `stet add PATH/TO/THIS/FOLDER workshop/freshgroups`. This example draws three rounds in threes, and keeps Ann away from Bo.

```stet
import workshop/freshgroups { History }

fn main() {
  roster: List<Text> = ["Ann", "Bo", "Cy", "Di", "Ed", "Flo", "Gus"]
  seed = 7  // For other groups on each run, use Random.below(1_000_000_000).
  var history = History.new()
  for number in 1..=3 {
    drawn = freshgroups.draw(roster, 3, [("Ann", "Bo")], history, seed)
    groups = drawn.round.groups.map(group => group.join(" ")).join(" / ")
    bench = drawn.round.sitting_out.join(" ")
    Console.print("Round {number}: {groups}. Sitting out: {bench}. Repeats: {drawn.repeats.size}.")
    history = drawn.history
  }
}
```
```text
Round 1: Di Gus Bo / Cy Ed Flo. Sitting out: Ann. Repeats: 0.
Round 2: Cy Ann Gus / Di Ed Flo. Sitting out: Bo. Repeats: 1.
Round 3: Bo Flo Cy / Di Ed Ann. Sitting out: Gus. Repeats: 2.
```

For a longer workshop, with absences, a saved history and an amendment, run `stet build demo/main.stet -o tmp/demo` and then `tmp/demo 7`.

## Drawing a round
Call `draw` for each round, and pass it the history from the round before. It reads no files, clock or randomness of its own, so the same arguments give the same round.

| Argument | What it is |
|-|-|
| `roster` | The names or ids of those who are here. They're compared exactly, so "Ann" and "ann" are two people. |
| `group_size` | 2 or more. |
| `keep_apart` | The forbidden pairs, who must never share a group. A pair is ignored unless both are on the roster, so **a misspelled name isn't refused, and keeps nobody apart.** |
| `history` | `History.new()`, or the history from the last draw that you used. |
| `seed` | A random number, from which all of the choices come. One seed gives a new shuffle each round. |
| `leftovers` | Optional. What to do when the size doesn't divide the roster. |
| `max_steps` | Optional. How hard each stage of the search tries. The default is 20 million. |

| `leftovers` | The groups | 11 people in fours |
|-|-|-|
| `:sit_out`, the default | are exactly the size asked for | 4 and 4, and three sit out |
| `:join_groups` | take up to one extra person each | 5 and 5, and one sits out |
| `:smaller_groups` | are never larger than asked for, and nobody is alone, so an odd one out among pairs sits out | 4, 4 and 3 |

The result has three fields:
- `round` has the `groups`, and those who are `sitting_out`. This page calls that being on the bench.
- `repeats` has each pair in a group who have met before, with `times_met` and `rounds_ago`. Each is listed once, in the roster's order.
- `history` is yours with this round added at its end. It's a plain list of `rounds` that you can save with `json.encode`, correct, or ask for `times_met(a, b)` and `times_sat_out(name)`. To draw the same round again, pass the old history and a new seed.

No rule is ever bent to make a round. The call fails with a `Problem` instead:

| Problem | When |
|-|-|
| `:group_size_below_two`, `:listed_twice(name)` | The size or the roster has that mistake in it. |
| `:apart_from_self(name)` | A pair has the same name twice, even if that person is away. |
| `:too_few_people` | There aren't enough for one group. `:smaller_groups` needs only two. |
| `:impossible` | No round with these group sizes keeps every pair apart, unless someone sits out ahead of their turn. Another `group_size` may work. |
| `:gave_up` | The search neither found such a round nor ruled one out. Try another seed, or a larger `max_steps`, though there may be no such round. |

**Those who have sat out least sit out next.** Being away isn't a turn, and a newcomer has had none, so she's first in line. In a tie, someone in a forbidden pair is likelier to go first, but then waits for the others to catch up.

**The fresher round is the one whose repeats cost less.** Each past meeting of two people in a group costs 1,000 + 4,000 / *n*, where it was *n* rounds ago. So a meeting in the last round counts about five times as much as one long ago. A draw starts from a shuffle, and swaps people to split up the forbidden pairs and then to lower that cost. It plans one round at a time, so a schedule that's designed in advance for a fixed roster can go longer without a repeat.

## Offering to sit out
`draw_with_offers` takes the arguments of `draw`, and after `seed`, the names of those who offer to sit out this round.

```stet
import workshop/freshgroups { History }

fn main() {
  roster: List<Text> = ["Ann", "Bo", "Cy", "Di", "Ed", "Flo", "Gus"]
  drawn = freshgroups.draw_with_offers(roster, 3, [], History.new(), 7, ["Flo", "Cy"])
  Console.print("Sitting out: {drawn.round.sitting_out.join(", ")}")
  for name in drawn.offers_not_taken { Console.print("Thanks, {name}, but you're playing") }
}
```
```text
Sitting out: Flo
Thanks, Cy, but you're playing
```

The result has one more field, `offers_not_taken`, which lists those who offered and are in a group, once each and in the roster's order.

**An offer isn't a demand, and never goes ahead of a turn.** Among people who have sat out equally often, the bench goes first to those who offered, even if that makes for more repeats. Then it goes to whoever leaves the freshest groups, and then by chance. Someone who offers still plays if the bench has no seat left, or if her seat is needed to keep a pair apart.

Someone who offers and sits out has had a turn like any other. The offer itself isn't remembered, and `amend` takes none, so an amendment may give her a place. A name that isn't on the roster is ignored, one that's given twice counts once, and their order means nothing. With no offers, you get the round that `draw` gives.

## Amending a round
`amend` takes the same arguments as `draw`, with the roster of those who are here now. It replaces the history's last round, which is the announced one, whether that was drawn, amended or written by hand. The size, `leftovers` and the pairs may have changed too.

```stet
import workshop/freshgroups { History, Place, Round }

fn describe(place: Place) -> Text {
  match place {
    :group(at) => "group {at + 1}"
    :bench => "the bench"
    :away => "outside"
  }
}

fn main() {
  announced = Round { groups: [["Ann", "Bo", "Cy"], ["Di", "Ed", "Flo"]], sitting_out: ["Gus"] }
  here: List<Text> = ["Ann", "Cy", "Di", "Ed", "Flo", "Gus"]
  amended = freshgroups.amend(here, 3, [], History { rounds: [announced] }, 7)
  for change in amended.changes {
    Console.print("{change.name}: {describe(change.from)} to {describe(change.to)}")
  }
}
```
```text
Gus: the bench to group 1
Bo: group 1 to outside
```

The rules come first, then the fewest moves, then the freshest round, then chance. Someone who is still here has moved if she changes group, goes to the bench or comes off it. Staying in a group whose number drops isn't a move.

The result has five fields:
- `round` and `repeats` are as from a draw. Only the rounds before the announced one count for turns, costs and repeats.
- `history` is yours with this round in place of the announced one.
- `closed` lists the announced groups that closed, in order. No more close than have to, but any may be among them. The others keep their order, and any new ones come last.
- `changes` is the list to read out. It has each person who moved or arrived, in the roster's order, and then those who left, in the announced order. Each has a `name`, and a `from` and a `to` that are `:group(at)`, `:bench` or `:away`.

**A group goes by its position in `groups`, so the first is 0.** `closed` and `from` go by the announced round's positions, and `to` by the amended round's.

It fails with a `Problem`, as a draw does, or with a `HistoryProblem`. That's `:nothing_to_amend` if the history is empty, and `:announced_twice(name)` if its last round lists someone twice.

## Keeping whole sets of people apart
To keep camps apart, such as minors and adults, forbid every pair across them. The groups' sizes and the bench still come from the whole roster, so camps may not fit them until you change `group_size` or `leftovers`. Camps of 10 and 10 have no round in fours, and get `:impossible` or `:gave_up`.

**Pairing off two sides of unequal size only works for a few rounds.** Take four mentors and three learners in twos, with every pair within a side forbidden. Rounds 1 to 4 each bench a different mentor. It's then a learner's turn, which would leave two mentors together, so every further draw is `:impossible`, even if all the mentors offer to sit out. To go on, do one of these:
- Leave a mentor off the roster, so that the sides are equal. You have to share out those absences yourself.
- Allow two mentors to pair up, by taking them off `keep_apart`.
- Empty `sitting_out` in each of the history's rounds. The turns start again for everyone, and the meetings are still remembered.

## How long it takes
The default `max_steps` is about a tenth of a second's work for each stage. It isn't a time limit, since it leaves out reading the history, and the swaps go on for as long as one gains. A call for 200 people in camps takes well under a second.

| For 10,000 people in fours | It takes about |
|-|-|
| A draw, over the first 20 rounds, with or without offers | 30 to 60 ms |
| A draw in which forbidden pairs get in the way of offers | 0.25 s, or 1.3 s if nearly everyone offers |
| An amendment when one person leaves, after 20 rounds | 0.15 s |
| An amendment that turns the fours into twos, and so moves thousands | 5 s |

Time and memory grow with the number of pairs who have met, so in groups of 200 a draw takes seconds.

## What's proved
These hold for a roster and a history of any size, and at any `max_steps`. Every round, whether drawn or amended, keeps five rules:
1. Everyone on the roster is in exactly one group or sits out, and nobody else is listed.
2. There are as many groups, and as many sitting out, as `group_size` and `leftovers` call for. Offers don't change any group's size.
3. Group sizes differ by at most one, and are within what `leftovers` allows.
4. No forbidden pair shares a group. A check of the finished round also runs on every call.
5. Nobody who sits out has done so more often than someone in a group.

These are proved too:
- `repeats`, `offers_not_taken` and `changes` are complete and correct, with nothing extra and in the order given above. `closed` has just as many groups as have to close, in order.
- The history gains the round, and loses only one that's amended. Turns and meetings are counted over all the rest of it, and `times_sat_out` and `times_met` count every round.
- No swap of two people that keeps the rules would give a better round. A draw is better if it takes more offers, and an amendment if it moves fewer people. Where those are level, the fresher round is better.
- If no forbidden pair is on the roster, an offer is only passed over for another offer, or for someone who has sat out less often.
- If the announced round keeps the five rules, once those who left and any group that's then empty are taken out, it comes back as it is.
- Every call comes to an end. A request with a mistake or with too few people is refused. Any other gets a round if no forbidden pair is on the roster, and otherwise a round, `:impossible` or `:gave_up`.
- The reason for a refusal is true, so `:impossible` means that no round could keep the five rules.

The proofs are about calls that don't panic, and they take Stet's own libraries to work as documented. Only the search that can answer `:impossible` and the check of the finished round are proved never to panic, if memory doesn't run out. Elsewhere, indexes and sums are checked at run time. The proofs say nothing about chance, or about how long a call takes.

## What's only tested
These promises are for the default `max_steps` and any seed. They're tested on generated requests, which have a round planted in them or are compared with a slow search of every choice.

| Who is here | What they get |
|-|-|
| Up to 200 in two or three camps, with up to two forbidden pairs within each | A round from any of the three calls, whenever one keeps the rules |
| Up to 200 in two or three camps that the announced round kept apart, with no other forbidden pair | An amendment with the fewest moves possible |
| Up to 200, with no forbidden pair on the roster | An amendment with the fewest moves possible |
| Up to ten, with any pairs | An amendment with the fewest moves possible, and the freshest such round |
| Any number, with a lone arrival who needs no moves | The freshest such place for her |

The tests also show these things:
- Draws and amendments don't panic for up to 10,000 people, even with offers and forbidden pairs in groups of thousands. The costs have room for a history of 400 billion meetings, which is 8,000 rounds with everyone in one group.
- With no forbidden pairs, ties for the groups and the bench go by an even lottery, in the first round and in later ones, and among offers too. A tie in an amendment can go either way, depending on the seed.
- Offers never turn a draw that would succeed into `:gave_up`.
- In an amended group, those who stayed keep their order.
- A history reads back from JSON, and a past group that lists the same people a million times is quickly read.

What this page says about a seed's new shuffles, and about the names in a list of offers, is only tested too.

## What isn't promised
Beyond those promises the package searches. It may give up though there is a round, or miss a better one that's more than one swap away.
- **The freshest round.** Small rosters get it in the few cases that are tested.
- **A round on a crowded list of pairs.** A few such lists are tested. More than 200 people or three camps are seated as other camps are, but that's barely tested. With more pairs within a camp, it may give up. It also may if someone, such as an interpreter, can sit with two camps, since that makes them one.
- **The most offers, if forbidden pairs are on the roster.** It took as many as any round could on generated requests for up to eleven people.
- **The fewest moves for over 200 people.** With no forbidden pair on the roster they still get it, unless a great many groups close at once. It then takes no more extra moves than there are people sitting out.
- **The fewest moves with other forbidden pairs,** as when the announced round mixed the camps, or a pair within one is forbidden. There's no bound on the extra moves. In 278 trials of 12 to 200 people, with up to a third of all pairs forbidden, a far longer search never found fewer. With nearly half forbidden among 30 or 40 people, it did in 9 of 142, by up to six moves.

## Changing the package
The claims are at the top of the three calls, in freshgroups.stet and amend.stet, and promises.stet defines their terms. Their lemmas are in proofs/ and core/proofs/. `stet test --scripts` leaves out two slow checks:
- After you change a proof, run slow/importer.sh, since a program that imports the package proves the claims again under stricter conditions. It also checks that the examples above print what's shown. It takes a few minutes.
- After you change how costs are weighed or added up, build and run slow/huge_groups.stet. It takes about half a minute and 3 GB.
