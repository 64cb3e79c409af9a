# Notes

## Open questions
- **Should newcomers sit out first?** The spec draws those who sit out from the people who have done so least, and a newcomer never has. So someone who joins late sits out every round until they've caught up. With 11 people in fours, someone who joined after 30 rounds sat out the next 10. The package follows the spec. Counting turns per round attended would be kinder, but is another rule.
- **When do leftovers sit out, and when do groups differ in size?** The spec allows both. The host chooses, and by default they sit out.
- **What if the forbidden pairs can't all be kept apart?** The draw fails. It doesn't make extra people sit out, or anyone sit out ahead of their turn.
- **Should `:smaller_groups` add a group to keep pairs apart?** Seven people in fours are always 4 and 3, so three rivals make that round `:impossible`, though 3, 2 and 2 would do. The number of groups comes from the roster, the size and `leftovers` alone, and the host can ask again with a smaller size.
- **Should a tie for the bench ignore the forbidden pairs?** The search splits a pair by any fair swap, including one with the bench. With seven people in threes and one pair, each of the two sits out 18% of first rounds, and each of the others 13%. Turns still come level, but a short workshop may end first. The bench could be drawn evenly, and only changed when there's no other way, which would leave more repeats.
- **Should a misspelled name in a forbidden pair be noticed?** `("Ann", "bo")` looks just like a pair with someone away, so it's ignored, and Ann may be seated with Bo. The draw could take a list of everyone who is enrolled, and refuse any other name.
- **Should more hopeless requests be called `:impossible`?** With 111 people in eights, 21 rivals can't fit 13 groups and a bench of 7, but the draw says `:gave_up`, and no seed will help. Counting rivals before the search would catch that kind, though not every kind.

## Rules that must always hold
1. Everyone who is here is in exactly one group or sits out, and nobody else is listed.
2. No group is more than one person larger than another.
3. Two people whom I asked to keep apart are never in the same group.
4. Nobody sits out while someone who has sat out less often gets a place.
5. The history gains this round and forgets nothing, even about people who are away.
6. I'm told of every pair who meet again, and no single swap that the rules allow would have made the round fresher.
7. I'm only told that a round is impossible when it is, for the size and `leftovers` that I asked for.

## Other rules
- Among people who have sat out equally often, the bench goes to whoever leaves the freshest groups, and then by chance. So someone can sit out twice running when one cycle of turns ends and the next begins.
- Being away isn't a turn sitting out, and people who sit out together haven't met.
- Being in a larger or a smaller group isn't counted as a turn.
- `times_met` is for two different people. Given one name twice, it counts the rounds in which that person was in a group.
- A meeting's age counts every round since, including those that the pair missed.
- One seed can be used for every round, and gives a different shuffle each time the history grows.
- A history that was edited by hand is taken as it is. If a round lists someone twice, it's still at most one turn, and one meeting with each other person.
