# Notes

## Rules that must always hold
These hold for every round, whether it's drawn, drawn with offers or amended.

1. Everyone who is here is in exactly one group or sits out, and nobody else is listed.
2. No group is more than one person larger than another. Offers, amendments and forbidden pairs never change the sizes of the groups, or how many sit out.
3. Two people whom I asked to keep apart are never in the same group.
4. Nobody sits out while someone who has sat out less often gets a place, even if she offers to.
5. The history gains this round and forgets nothing, even about people who are away. An amendment takes out only the round that it replaces, and that round doesn't count for turns, costs or repeats.
6. I'm told of every pair who meet again.
7. No single swap that the rules allow would give a better round. A draw is better if it takes more offers, and an amendment if it moves fewer people. Where those are level, the fresher round is better.
8. I'm only told that a round is impossible when it is, for the size and `leftovers` that I asked for.
9. Offers never turn a draw that would succeed into a refusal or a crash.
10. The list of offers not taken has exactly those who offered and are in a group.
11. An amendment moves nobody needlessly. If the announced round, less those who left, keeps the rules, it comes back as it is, at any effort.
12. The list to read out has exactly those who moved, arrived or left, with the right places.
13. Up to 200 people in two or three camps get a round whenever one keeps the rules, even with a forbidden pair or two within a camp.
14. If the announced round kept such camps apart, and no other pair is forbidden, an amendment moves as few people as any could.

## Other rules
- Someone who joins late sits out every round until she has caught up, and anyone can sit out twice running when one cycle of turns ends and the next begins.
- Being in a larger or a smaller group isn't a turn, and people who sit out together haven't met.
- A meeting's age counts every round since, including those that the pair missed.
- `times_met` is for two different people. Given one name twice, it counts the rounds in which that person was in a group.
- A history that was edited by hand is taken as it is. If a round lists someone twice, it's still at most one turn, and one meeting with each other person.
- A round to amend that lists someone twice is refused even if she has left, or if one of the two places is the bench. A fault in the history is reported ahead of any other.
- In an amendment, any group may be one of the larger ones. One that everyone has left is filled again, under its old number, unless fewer groups are needed.
- The announced order is each group in turn and then the bench. In an amended group or on its bench, those who stayed keep that order, and the others follow in the roster's.
