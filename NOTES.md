# Notes

## Open questions about the spec
- **Which indifferent players are reported?** Those on the expected line. A tie in a branch that isn't played can also sway the advice, but listing those would rule out pruning.
- **What is "someone else's fate"?** Any other player's own score, even a teammate's or a fellow ganger's.
- **What does a team want?** The highest sum of its members' scores, even if one member pays for it.
- **What does a gang want?** Only the lowest score for its victim, whatever that costs its members.

## Rules that must always hold
1. Pruning never changes the move, the line, the scores or the kingmakers that I'm given.
2. Each player on the expected line makes the move that's best for what I said they want.
3. When a player is indifferent, the tie goes the way that I declared.
4. My score when everyone gangs up on me is never above my score when everyone is selfish, for the same evaluation and depth.
5. I'm told of every place on the line where an indifferent player decides someone else's score, and of no other.
6. If the search meets a score that breaks my limits, or a player who doesn't exist, I get a failure and not advice.
7. If my game keeps to its limits and my request makes sense, I'm never refused.

## Other rules
- Games of one or two players are accepted too. The number of players is the number of scores at the starting position.
- The starting position's scores needn't be within the limits, unless the search stops there.
- A player may be hostile to themselves or to their own team, and then plays to lose.
- A player who's listed twice in the same team counts once, and an empty team is ignored.
- `:help(p)` and `:hurt(p)` bind player p too, which only shows when p's aim isn't their own score.
- A kingmaker is reported even if the tie rule settles the choice firmly, since it's their aim that's indifferent.
