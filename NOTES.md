# Notes

## Rules that must always hold
1. Everyone who is here is in exactly one group or sits out, and nobody else is listed.
2. No group is more than one person larger than another.
3. Two people whom I asked to keep apart are never in the same group.
4. Nobody sits out while someone who has sat out less often gets a place, even if she offers to.
5. The history gains this round and forgets nothing, even about people who are away. An amendment takes out only the round that it replaces.
6. I'm told of every pair who meet again, and no single swap that the rules allow would have made a drawn round fresher, unless it would take fewer offers to sit out.
7. I'm only told that a round is impossible when it is, for the size and `leftovers` that I asked for.
8. An amended round keeps all of these rules, with the group sizes and the bench that a draw would give. Only the rounds before the announced one count for turns, costs and repeats.
9. An amendment moves nobody needlessly. If the announced round, less those who left, keeps the rules, it comes back as it is, at any effort. Otherwise no single swap that the rules allow would move fewer people, or as few and be fresher.
10. The list to read out has exactly those who moved, arrived or left, with the right places.
11. Offers to sit out never change how many sit out, or the sizes of the groups.
12. The list of offers not taken has exactly those who offered and are in a group.
13. Offers never turn a draw that would succeed into a refusal or a crash.
14. Up to 200 people in two or three camps get a round whenever one keeps the rules, even with a forbidden pair or two within a camp.
15. If the announced round kept such camps apart, and no other pair is forbidden, an amendment moves as few people as any could.

## Other rules
- Newcomers sit out first, since they never have. Someone who joins late sits out every round until they've caught up.
- Leftovers sit out, unless the host chooses otherwise.
- No rule is bent to keep pairs apart: nobody extra sits out, nobody sits out ahead of their turn, and no group is added, even under `:smaller_groups`. The request fails instead.
- Forbidden pairs may tilt a tie for the bench. Turns still come level.
- A misspelled name in a forbidden pair counts as someone who is away, so that pair is ignored.
- A hopeless request may get `:gave_up`, and not `:impossible`.
- Among people who have sat out equally often, the bench goes to those who offered, then to whoever leaves the freshest groups, and then by chance. So someone can sit out twice running when one cycle of turns ends and the next begins.
- Being away isn't a turn sitting out, and people who sit out together haven't met.
- Being in a larger or a smaller group isn't counted as a turn.
- `times_met` is for two different people. Given one name twice, it counts the rounds in which that person was in a group.
- A meeting's age counts every round since, including those that the pair missed.
- One seed can be used for every round, and gives a different shuffle each time the history grows.
- A history that was edited by hand is taken as it is. If a round lists someone twice, it's still at most one turn, and one meeting with each other person.

## Other rules for offers
- The rules come first, then the most offers taken, then the freshest round, then chance.
- An offer isn't taken if her seat on the bench is needed to keep a pair apart.
- Someone who offers and sits out has had a turn like any other. The offer itself isn't remembered, so an amendment may give her a place.
- An offer from someone who isn't on the roster is ignored. A name given twice counts once, and the order of the offers means nothing.
- With no offers, a seed gives the round that a plain draw does.

## Other rules for amending
- The rules come first, then the fewest moves, then the freshest round, then chance. Nobody is moved just for freshness.
- Someone who is still here has moved if she changes group, goes to the bench or comes off it. Arriving and leaving aren't moves, nor is staying in a group whose number drops.
- Groups stay at their tables. Any may close if fewer are needed, new ones come last if more are, and any may be one of the larger ones.
- A group only closes if fewer are needed. One that everyone has left is otherwise filled again, under its old number.
- In a group or on the bench, those who stayed keep their announced order, and the others follow in the roster's order.
- The announced order, in which those who left are listed, is each group in turn and then the bench.
- A last round that lists someone twice is refused even if she has left, or if one of the two places is the bench. A fault in the history is reported ahead of any other.
