# Reviews

The owner has since settled all ten questions below. A budget now has a greatest depth of 240 unless it's given one (1 and 7), README.md gives the two costs (8), hostility to oneself is refused (the first part of 9), and any whole number is a depth (10). The rest stay as the program behaves.

## 2027-01-09, of f1011fc
**No bug found.**

### What I tried
- 30,000 random games against a separate plain search in Python, with 1 to 6 players, cycles, many ties, the largest and smallest Ints, and every kind of assumption and tie rule. All 240,000 fixed-depth answers matched. So did 540,000 requests under a budget, with rounds up to the largest Int, which were also checked for the depth reached, the reason for stopping, refusals, and whether final advice stays the same.
- 40,000 requests with a round of 1, about half of them with wrong limits or players, on this code and on the code from before rounds. The answers, failures and moves tried were the same, and nothing panicked.
- README.md's three examples, from a new project after `stet add`. Moves that are optionals, NaNs, Texts or repeats. Searches inside tasks.
- A million tied moves, 100,000 players, and 50,000 kingmakers on one line, each in under a second. Budgets of 100 million took about 3 s.

### For the owner to decide
README.md or NOTES.md names each of these, so none counts as a bug, but each could hurt a user. The worst is first. Unless it says otherwise, three selfish players break ties by the first listed.

1. **Under a budget, a long round can panic where a round of 1 answers.** In a game that never ends, with two moves a turn, a budget of 200,000 reaches depth 15. With a round of 200,000 too, the stack overflows, and the caller gets no move and no `Problem`. So does a game with one choice and then only forced moves, on a budget of 30 million with a round of 1,000. A greatest depth avoids it. Should the search stop by itself, and answer from the last depth that it finished?
2. **Wrong limits can give wrong advice that's called final.** Scores are limited to 0 through 9. Player 0 can end the game at [3, 3, 3], or let player 1 choose between [0, 9, 0] and [8, 10, 0]. The advice is [3, 3, 3], final, with no failure, though play would end at [8, 10, 0]. Only `prune: false` notices.
3. **A tie off the line can decide the move, with no kingmaker reported.** Player 0 can end the game at [3, 3, 3], or let player 1 choose between [0, 5, 9] and [9, 5, 0]. The advice is [3, 3, 3] with no kingmakers, yet under `:last_listed` it's the other move, for a score of 9. Does SPEC.md's "places where an indifferent player decides someone else's fate" include that one?
4. **A round that the budget can't finish spends it all, and answers from depth 1** (the open question in NOTES.md). Ten sticks, as in the ticket, with a budget of 300 reach depth 5 with no round, and depth 1 with a round of 1,000. Depth 1 is paid for first, too: a round of 3 takes 21 moves, but needs a budget of 24. Such an answer has the bias that rounds were meant to remove, and only its `depth` shows that.
5. **On one budget, the ganged-up score can be above the selfish one,** since it may be from another depth. Player 0's first move has an estimate of [1, 0, 0], and player 1's only reply ends at [9, 0, 0]. The second has an estimate of [0, 0, 0], and five replies by player 1 that all end at that. With a budget of 10, player 0 expects 1 among selfish players, and 9 against a gang.
6. **A round can hide a bad estimate.** In a game of three forced moves, with scores limited to 0 through 9, an estimate of [99, 0, 0] after the second is a failure with no round, and isn't noticed with a round of 3.

Also, README.md says that a gang is pruned "as in alpha-beta", but ties cost more, since they're searched for kingmakers. With four players, eight moves a turn, all scores 0 and a depth of 9, it scored 2.4 million positions where alpha-beta scores 263,000. Under `:hurt(1)` it pruned nothing, and scored 151 million.

## 2027-01-09, of 4f3c724
**No bug found.** The code is the same as in the review above, so I looked where that one didn't. Its six questions are still open.

### What I tried
- 24 whole games of Reversi for three and four players, with passes, under every kind of assumption and tie rule. On each of 1,311 turns I replayed the line and each kingmaker's alternatives, compared a round with no round and with a fixed depth, and tried the exact budget for that depth and one move less.
- 3,000 random games in 18 forms each, with the scores stretched and shifted to both ends of Int and across 2^53, and with three kinds of limits. The form never changed a fixed depth's advice. Builds for JavaScript, Wasm and Python gave the same answers and counts as the native one.
- `stet release` of the package and of a caller, `stet prove deps`, and a caller's own claims about its own game. All passed.
- An estimate that's itself a search, even one that runs out of budget, and a search that's stopped by a CPU limit. 100,000 requests that ran out of budget or failed midway, with Maps in the positions and Texts in the moves, took no more memory than 1,000.
- Long lines under teams, other tie rules and a budget, in tasks, and with large arrays as moves. README.md's figures for a small position and for 361 Ints in an array hold, and the time stays under a second.

### For the owner to decide
None of these breaks a stated rule, but each could hurt a user. The worst is first, and the numbers go on from the list above.

7. **In Wasm, the stack holds a line of only about 700 moves.** README.md says "far less" than native, with no figure. Take a game in which each player in turn can walk on, for one more point each, or end it at [0, 0, 0], and whose position is just an Int and a Bool. Built as Wasm and run in node, a budget of 2 million with no round aborts with no move, and so does 500,000 with a round of 3. The same game reaches about 1,700 moves in JavaScript, 12,500 from Python and 106,000 natively, so a caller's native tests won't show it. This is question 1 again, on ordinary rounds.
8. **A position that's reached in two ways is searched twice,** and README.md doesn't say so. Its own Sticks, with ties that hurt player 1 and a depth of the number of sticks, takes 0.1 s for 30 sticks, 13 s for 40, and 135 s for 45. That last game has at most 138 different positions, and 2 billion were scored. I don't count it as a bug, since SPEC.md asks only for pruning and a `Game` needn't be comparable. Should a game be able to give a key, or README.md warn of it?
9. **A player can be advised against themselves.** NOTES.md allows both of these:
   - Player 0 can end the game at [9, 0, 0] or [0, 5, 5]. Writing "everyone is hostile to player 0" as `:mixed(List.filled(3, Stance.hostile_to(0)))` advises [0, 5, 5], with no failure and no kingmaker. Should hostility to oneself be a `Problem`?
   - Player 0 can end it at [9, 0, 0] or [0, 0, 9]. With `:teams([[0, 2]])` and `:hurt(0)`, which a cautious player 0 might declare about the others, the advice is [0, 0, 9]. That step is at least reported as a kingmaker.
10. **The largest Int is a panic as a depth,** though it's a fine budget or round. Five sticks with a `depth` or `greatest_depth` of 2^63 - 1, read at run time to mean "to the end", stops the caller with "not a valid Size". 2^56 answers. The signatures and NOTES.md give that limit, but README.md doesn't.

Also, a round steadies the expected score only a little in Reversi. Over 20 three-player games of random moves, on a budget of 100,000, player 0's expected share of the discs moved by 6.2 points a turn with no round, and by 5.2 with a round of 3. The mean depth fell from 4.7 to 3.9.
