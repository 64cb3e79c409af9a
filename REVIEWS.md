# Reviews

## 2027-01-07, of c19f4f2 (offers to sit out)
**No bug found.**

I called the package from a program that isn't committed, and compared it with models written for this review. It matched them in every case:
- 2,500 amendments for up to ten people, with pairs and lopsided announced rounds: fewest moves, then freshest.
- 2,400 amendments for up to about 300 people with no pairs, and 674 lone arrivals who need no moves.
- About 3,000 draws with offers for up to 300 people, with random pairs, teams, or two camps who can't mix: the most offers taken.

I also tried rounds planted among crowded pairs, extreme sizes and seeds, odd names, a history of 10,000 rounds, and the lotteries among offers and in amending, with the draw's own seed too. Nothing panicked. The slowest call took 22 s, for 10,199 people in groups of 200 after ten rounds.

### For the owner to decide
README.md or NOTES.md allows each of these, but they could hurt a user.
1. **A misspelled forbidden pair is silently ignored.** With Ann, Bo and five others in threes, and the pair ("Ann", "bo"), Ann and Bo shared a group for 24 of 100 seeds. Nothing in the result says that the pair matched nobody.
2. **A newcomer sits out round after round, even if everyone else offers.** Eleven people played 22 rounds in fours, and then a newcomer replaced one. She sat out her first seven rounds, though all ten others offered each time. Likewise, if Cy alone of seven in threes has sat out, her offer is never taken, and someone who wanted to play is benched. This is the open question in NOTES.md.
3. **An amendment can seat someone who offered, and leave on the bench someone who didn't.** With Ann Bo Ed / Flo Gus Hal, Cy and Di on the bench, and Ann leaving, Cy got the place for 53 of 100 seeds. `amend` can't know that she offered, and may be on her call.
4. **A draw can give up on two camps that are easy to seat by hand.** Take 32 and 36 people, with every pair across the camps forbidden, in eights with `:join_groups`. Four groups of 8 and four of 9 would do. It was `:gave_up` for seeds 0 to 19, and for all four that I tried with 20 times the steps. Camps of 17 and 45 gave up for 16 of 20 seeds, with only 40% of pairs forbidden.
5. **With two camps, an amendment can move far more people than it has to.** Take a0 to a56 and b0 to b58, in that order, with every a kept from every b. The announced round has a0 to a55 and then b0 to b55 in eights, in order, and the other four on the bench. a16, b1 and b37 leave, and it's amended in eights with `:smaller_groups`. Most seeds move 8 people, but seeds 2 and 13 move 22. With the people in another order I saw 38. The worst that README.md reports is six extra moves.
