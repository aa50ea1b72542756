# Notes

## Open questions about the spec
- **Which indifferent players are reported?** Those on the expected line. A tie in a branch that isn't played can also sway the advice, but listing those would rule out pruning. Say that I can take a safe 3, or let a player choose between giving me 0 and 9, which is all the same to them. If the tie rule says 0, I'm advised to take the 3, and no kingmaker is reported.
- **What is "someone else's fate"?** Any other player's own score, even a teammate's or a fellow ganger's.
- **What does a team want?** The highest sum of its members' scores, even if one member pays for it.
- **What does a gang want?** Only the lowest score for its victim, whatever that costs its members.
- **Are the user's limits trusted?** Yes, so wrong ones can give wrong advice with no failure, if the scores that break them are pruned. Only `prune: false` is sure to notice. The alternative is to prune only on request, which is far slower for a gang or two teams.
- **How long can a line be?** As long as the stack allows (README.md has figures), and a longer one is a panic and not a `Problem`. The alternative is a search that doesn't recurse, which would need new proofs.
- **How many players can there be?** Any number, but setting up a search takes time that grows with its square: under 0.1 s for 10,000 players, and 2 to 7 s for 100,000.

## Rules that must always hold
1. Pruning never changes the move, the line, the scores or the kingmakers that I'm given.
2. Each player on the expected line makes the move that's best for what I said they want.
3. When a player is indifferent, the tie goes the way that I declared.
4. My score when everyone gangs up on me is never above my score when everyone is selfish, for the same evaluation and depth.
5. I'm told of every place on the line where an indifferent player decides someone else's score, and of no other.
6. If the search meets a score that breaks my limits, or a player who doesn't exist, I get a failure and not advice.
7. If my game keeps to its limits and my request makes sense, I'm never refused.
8. However long the line is, the search scores at most twice as many positions as a plain one would.

## Other rules
- Games of one or two players are accepted too. The number of players is the number of scores at the starting position.
- The starting position's scores needn't be within the limits, unless the search stops there.
- A player may be hostile to themselves or to their own team, and then plays to lose.
- A player who's listed twice in the same team counts once, and an empty team is ignored.
- `:help(p)` and `:hurt(p)` bind player p too, which only shows when p's aim isn't their own score.
- A kingmaker is reported even if the tie rule settles the choice firmly, since it's their aim that's indifferent.
