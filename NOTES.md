# Notes

## Open questions about the spec
None.

## Rules that must always hold
### The advice
1. At the same depth, pruning never changes the move, the line, the scores or the kingmakers that I'm given.
2. Each player on the expected line makes the move that's best for what I said they want. When they're indifferent, the tie goes the way that I declared.
3. My score when everyone gangs up on me is never above my score when everyone is selfish, for the same evaluation and depth.
4. I'm told of every place on the line where an indifferent player decides someone else's score, and of no other.
5. However long the line is, the search at one depth scores at most twice as many positions as a plain one would.

### Refusals
6. If a search meets a score that breaks my limits, or a player who doesn't exist, I get a failure and not advice. Under a budget that goes for every depth tried, even the unfinished one.
7. I never get advice for a request in which a player is hostile to themselves, at any depth or budget, even if the game is over.
8. If my game keeps to its limits and my request makes sense, I'm never refused, unless I give a budget that can't finish depth 1. Twice the number of legal moves always can, whatever the round.

### A budget
9. It never tries more moves than my budget, and reports truly how many it tried.
10. Whatever the round, my move, line, scores and kingmakers are exactly those that I'd get by asking for the reported depth.
11. It stops and says that the advice is final once a finished search covers the longest way that my game could go, if not sooner. If my game keeps its limits, every greater depth then gives that same advice.
12. When it's out of budget, it answers from the deepest whole round that it finished, or from depth 1 if it finished none. Up to the greatest depth, that's at least as deep as asking for depths 1, 2, 3 and so on would get with that many moves tried in all, rounded down to whole rounds. A larger budget never gives a smaller depth.
13. Unless I give a greatest depth, no budget or round makes it look more than 240 moves ahead, and the answer is just what I'd get by giving 240. A greatest depth or a fixed depth that I do give is honored just as I gave it, however large it is, and even inside a round.

## Other rules
- Games of one or two players are accepted too. The number of players is the number of scores at the starting position.
- There can be any number of players, but setting up a request takes time that grows with its square: under 0.1 s for 10,000 players, and 2 to 7 s for 100,000.
- A player who's listed twice in the same team counts once, and an empty team is ignored.
- `:help(p)` and `:hurt(p)` bind player p too, which only shows when p's aim isn't their own score.
- "Someone else's fate" is any other player's own score, even a teammate's or a fellow ganger's.
- A kingmaker is reported even if the tie rule settles the choice firmly, since it's their aim that's indifferent.
- If depth 1 meets a bad score or player before the budget runs out, that's the failure, and not that the budget is too small.
