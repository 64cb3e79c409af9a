# Reviews

## 2027-01-07, of c19f4f2 (offers to sit out)
**No bug found.**

I called the package from a program that isn't committed, and compared it with models written for this review. It matched them in every case:
- 2,500 amendments for up to ten people, with pairs and lopsided announced rounds: fewest moves, then freshest.
- 2,400 amendments for up to about 300 people with no pairs, and 674 lone arrivals who need no moves.
- About 3,000 draws with offers for up to 300 people, with random pairs, teams, or two camps who can't mix: the most offers taken.

I also tried rounds planted among crowded pairs, extreme sizes and seeds, odd names, a history of 10,000 rounds, and the lotteries among offers and in amending, with the draw's own seed too. Nothing panicked. The slowest call took 22 s, for 10,199 people in groups of 200 after ten rounds.

### For the owner to decide
README.md or NOTES.md allows each of these, but they could hurt a user.
1. **A misspelled forbidden pair is silently ignored.** With Ann, Bo and five others in threes, and the pair ("Ann", "bo"), Ann and Bo shared a group for 24 of 100 seeds. Nothing in the result says that the pair matched nobody.
2. **A newcomer sits out round after round, even if everyone else offers.** Eleven people played 22 rounds in fours, and then a newcomer replaced one. She sat out her first seven rounds, though all ten others offered each time. Likewise, if Cy alone of seven in threes has sat out, her offer is never taken, and someone who wanted to play is benched. This is the open question in NOTES.md.
3. **An amendment can seat someone who offered, and leave on the bench someone who didn't.** With Ann Bo Ed / Flo Gus Hal, Cy and Di on the bench, and Ann leaving, Cy got the place for 53 of 100 seeds. `amend` can't know that she offered, and may be on her call.
4. **A draw can give up on two camps that are easy to seat by hand.** Take 32 and 36 people, with every pair across the camps forbidden, in eights with `:join_groups`. Four groups of 8 and four of 9 would do. It was `:gave_up` for seeds 0 to 19, and for all four that I tried with 20 times the steps. Camps of 17 and 45 gave up for 16 of 20 seeds, with only 40% of pairs forbidden.
5. **With two camps, an amendment can move far more people than it has to.** Take a0 to a56 and b0 to b58, in that order, with every a kept from every b. The announced round has a0 to a55 and then b0 to b55 in eights, in order, and the other four on the bench. a16, b1 and b37 leave, and it's amended in eights with `:smaller_groups`. Most seeds move 8 people, but seeds 2 and 13 move 22. With the people in another order I saw 38. The worst that README.md reports is six extra moves.

## 2027-01-07, of 77e7d64 (a second look)
**One bug found, on input that few users would have.**

I looked where the first review didn't, from a caller that isn't committed. These all held:
- The ticket's promises about what stays the same. 1,500 draws and amendments got the same groups, changes and refusals as at e807199, before offers. slow/importer.sh passes from an empty cache, in about three minutes.
- 90 workshops of 12 rounds, with changing attendance, pairs and offers, some at `max_steps` 0, and three amendments in a row to each round. Offers never got a draw refused, and their order, repeats and unknown names changed nothing. Stayers kept their order, and amending twice moved nobody.
- Planted rounds were found: one person from each department, a class split in halves along a chain of pairs, twos with only three or four allowed partners, and the last round of a round robin for 100.
- A saved history is refused if it's cut short at any byte, written twice over, or has a field that's missing or given twice.
- Up to 10,000 people, with a change of size, half the roster replaced, teams kept apart, or 500 earlier rounds. No call took over about 8 s.

### Bug: a draw with offers panics on very large groups
- **Input.** The roster is p0 to p9999, in groups of 4,999 with `:sit_out`, so two sit out. The history has one round, p0 to p4999 / p5000 to p9999, with nobody on the bench. p0 is kept apart from each of the others, and all of those offer. The seed is 1 or 2, and `max_steps` is the default.
- **The right answer** is a round in which p0 and one other sit out, with 9,998 offers not taken. README.md says, as tested, that draws don't panic for up to 10,000 people, and NOTES.md says that offers never get a request refused. A plain `draw` of this request gives a round in 7 s.
- **What it did.** `draw_with_offers` panicked with "Overflow at core/swaps.stet:305", which ended the calling program.

The same request gets a round with only three offers, with no pairs, or in groups of 1,111. I saw no panic at a workshop's size.

### For the owner to decide
README.md and NOTES.md allow this, but it could hurt a user.
1. **Pairing two sides of unequal size works for a few rounds, and is then refused for good.** Take four mentors and three learners in twos, with every pair within a side forbidden. Rounds 1 to 4 each bench a mentor. Round 5 is `:impossible` under every `leftovers`, since it's now a learner's turn, and even if all the mentors offer to sit out. A refusal adds nothing to the history, so it stays that way until the host changes the roster, the pairs or the history. Sides of 6 and 5 stop at round 7, and 16 and 15 at round 17. This bears on the open question in NOTES.md, since letting an offer go ahead of a turn would be a way out.
