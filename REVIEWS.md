# Reviews

## 2027-01-09, of f1011fc
**No bug found.**

### What I tried
- 30,000 random games against a separate plain search in Python, with 1 to 6 players, cycles, many ties, the largest and smallest Ints, and every kind of assumption and tie rule. All 240,000 fixed-depth answers matched. So did 540,000 requests under a budget, with rounds up to the largest Int, which were also checked for the depth reached, the reason for stopping, refusals, and whether final advice stays the same.
- 40,000 requests with a round of 1, about half of them with wrong limits or players, on this code and on the code from before rounds. The answers, failures and moves tried were the same, and nothing panicked.
- README.md's three examples, from a new project after `stet add`. Moves that are optionals, NaNs, Texts or repeats. Searches inside tasks.
- A million tied moves, 100,000 players, and 50,000 kingmakers on one line, each in under a second. Budgets of 100 million took about 3 s.

### For the owner to decide
README.md or NOTES.md names each of these, so none counts as a bug, but each could hurt a user. The worst is first. Unless it says otherwise, three selfish players break ties by the first listed.

1. **Under a budget, a long round can panic where a round of 1 answers.** In a game that never ends, with two moves a turn, a budget of 200,000 reaches depth 15. With a round of 200,000 too, the stack overflows, and the caller gets no move and no `Problem`. So does a game with one choice and then only forced moves, on a budget of 30 million with a round of 1,000. A greatest depth avoids it. Should the search stop by itself, and answer from the last depth that it finished?
2. **Wrong limits can give wrong advice that's called final.** Scores are limited to 0 through 9. Player 0 can end the game at [3, 3, 3], or let player 1 choose between [0, 9, 0] and [8, 10, 0]. The advice is [3, 3, 3], final, with no failure, though play would end at [8, 10, 0]. Only `prune: false` notices.
3. **A tie off the line can decide the move, with no kingmaker reported.** Player 0 can end the game at [3, 3, 3], or let player 1 choose between [0, 5, 9] and [9, 5, 0]. The advice is [3, 3, 3] with no kingmakers, yet under `:last_listed` it's the other move, for a score of 9. Does SPEC.md's "places where an indifferent player decides someone else's fate" include that one?
4. **A round that the budget can't finish spends it all, and answers from depth 1** (the open question in NOTES.md). Ten sticks, as in the ticket, with a budget of 300 reach depth 5 with no round, and depth 1 with a round of 1,000. Depth 1 is paid for first, too: a round of 3 takes 21 moves, but needs a budget of 24. Such an answer has the bias that rounds were meant to remove, and only its `depth` shows that.
5. **On one budget, the ganged-up score can be above the selfish one,** since it may be from another depth. Player 0's first move has an estimate of [1, 0, 0], and player 1's only reply ends at [9, 0, 0]. The second has an estimate of [0, 0, 0], and five replies by player 1 that all end at that. With a budget of 10, player 0 expects 1 among selfish players, and 9 against a gang.
6. **A round can hide a bad estimate.** In a game of three forced moves, with scores limited to 0 through 9, an estimate of [99, 0, 0] after the second is a failure with no round, and isn't noticed with a round of 3.

Also, README.md says that a gang is pruned "as in alpha-beta", but ties cost more, since they're searched for kingmakers. With four players, eight moves a turn, all scores 0 and a depth of 9, it scored 2.4 million positions where alpha-beta scores 263,000. Under `:hurt(1)` it pruned nothing, and scored 151 million.
