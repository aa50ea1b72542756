# lookahead

This Stet package advises on moves in turn-taking games that have three or more players, each with their own score.

With three players, one's loss is no longer another's gain, so the best move depends on what the others want. You say whether they're selfish, ganged up or in teams, and how they break ties. You get a move, the line of play that's expected, and the *kingmakers*: the places on that line where an indifferent player decides someone else's score.

## Getting started
Add the package to your project with `stet add PATH/TO/THIS/FOLDER games/lookahead`. Describe a position by giving its type a line for `Game`. Then call `advise` to look a fixed number of moves ahead, or `advise_within` to look as far as a budget allows. This program does both.

```stet
import games/lookahead { Game, Limits, Player }

// Three players take turns to remove one or two sticks, and whoever takes the last one wins.
data Sticks { left: Int, player: Player }

Sticks is Game {
  fn moves(self) -> List<Int> { [1, 2].filter(count => count <= @left) }
  fn turn(self) -> Player { @player }

  fn after(self, count: Int) -> Sticks {
    Sticks { left: @left - count, player: (@player + 1) % 3 }
  }

  fn scores(self) -> List<Int> {
    var scores = List.filled(3, 0)
    if @left == 0 { scores[(@player + 2) % 3] = 1 }
    scores
  }

  // This is optional, and lets the search skip more.
  fn limits(self) -> Limits { Limits { lowest: 0, highest_total: 1 } }
}

fn main() {
  game = Sticks { left: 5, player: 0 }

  advice = lookahead.advise(game, depth: 5, assumption: :selfish, ties: :hurt(1))
  if advice.move() is some(count) { Console.print("Take {count}, and expect {advice.scores}") }
  for kingmaker in advice.kingmakers {
    Console.print("Player {kingmaker.player} decides the fate of {kingmaker.affected}")
  }

  for budget in [20, 10_000] {
    answer = lookahead.advise_within(game, budget, assumption: :selfish, ties: :hurt(1))
    Console.print("Depth {answer.depth}, {answer.moves_tried} moves tried: {answer.stop.name}")
    Console.print("  Expect {answer.advice.scores}")
  }
}
```
```text
Take 1, and expect [1, 0, 0]
Player 1 decides the fate of [0, 2]
Depth 2, 20 moves tried: out_of_budget
  Expect [0, 0, 0]
Depth 5, 92 moves tried: final
  Expect [1, 0, 0]
```

For a larger example, demo/main.stet searches one game under three assumptions. You can run it with `stet build demo/main.stet -o tmp/demo && tmp/demo`.

## What you declare
### The game
Players are numbered from 0, scores are Ints, and more is better. Until the game is over, the scores are your estimates. A position with no moves is the end of the game, so a player who has to pass needs a move for that. Turns can come in any order.

`Limits` are optional, and let the search prune more. They can give the `lowest` and `highest` score of any one player, and the `lowest_total` and `highest_total` of all of them. They have to hold wherever a search may stop, so they cover your estimates too, and under a budget they have to hold at every depth. The starting position's scores are exempt, unless the search stops there, as it does at depth 0.

### What the players want
| `assumption` | What the players want |
|-|-|
| `:selfish` | Each wants the highest score for themselves (max^n). |
| `:ganged_up(0)` | Player 0 is selfish, and the others want only to lower that player's score (paranoid search). |
| `:teams([[0, 2], [1, 3]])` | Each team wants the highest sum of its scores. Anyone who's left out is selfish. |
| `:mixed([:team(1), :team(1), :hostile_to(0), :selfish])` | Each has their own stance. Hostility to a player in a team is hostility to the team. |

Nobody may be hostile to themselves. To say that everyone else is hostile to player 0, write `:ganged_up(0)`.

### How they break ties
| `ties` | Of the moves that are equally good for them, every player picks |
|-|-|
| `:first_listed`, `:last_listed` | The first or the last in `moves()`. |
| `:help(2)`, `:hurt(2)` | The one that ends in the highest or the lowest score for player 2. |
| `:ranked_by(f)` | The one with the highest `f(mover, scores)`, where `f` is a named function that returns an Int. |

If the rule leaves a tie, the first of those moves is played.

## Advice at a depth
`advise` looks `depth` moves ahead, counting every player's moves. A depth is any Int from 0 up, and one that's past the end of the game, such as `Int.max_value()`, gets the advice for the whole game.

| `Advice` | What it holds |
|-|-|
| `move()` | This is the move to make, or none if the game is over or the depth is 0. |
| `line` | Each expected step has its `player` and `move`. |
| `scores` | These are everyone's scores at the end of the line. |
| `kingmakers` | Each has its `step` in the line, the indifferent `player`, the `affected` players, and the `alternatives`, with the scores that they'd end in. |
| `positions_scored` | This measures how much work the search did. |

## Advice within a budget
`advise_within` looks one move ahead, then two, and so on, and answers from the deepest search that it finished. Its budget counts *moves tried*: every call of your `after`, including forced moves, the hunt for kingmakers and the search that it didn't finish. No clock is read, so the same request always gets the same answer.

A budget is any Int from 0 up, and so is the optional `greatest_depth`. If you give no greatest depth, it's 240 on every build, since no search can tell how much stack you have. The answer is then just what you'd get by giving 240. To go deeper, give your own, as in `greatest_depth: 5_000`. That's honored however large it is, so check that [a line that long](#how-long-a-line-can-be) fits your stack.

| `DeepestAdvice` | What it holds |
|-|-|
| `advice` | This is just what `advise` gives for that depth, so its `positions_scored` leaves out the other depths. |
| `depth` | This is the depth of the deepest search that it finished. |
| `moves_tried` | This counts the moves tried at all depths. |
| `stop` | This is the first of the reasons below that applies. |

| `stop` | Why it stopped |
|-|-|
| `:final` | No greater depth could change the move, line, scores or kingmakers. You're told so once a finished search covers the longest way that the game could go, or sooner if all the longer ways are pruned. |
| `:greatest_depth` | It finished the greatest depth, which is 240 unless you gave another. |
| `:out_of_budget` | It couldn't finish the next search. |

### Whole rounds
Whoever moved last in a search tends to look best. So when a budget reaches a different depth on each turn, your expected score can jump about, and you can't tell whether you're gaining or losing. If you compare scores from turn to turn, give a `round`, which is usually the number of players. It then looks one round ahead, then two, and so on, and answers from the deepest whole round that it finished. To see this, use the following `main` in the program above.

```stet
fn main() {
  game = Sticks { left: 10, player: 0 }
  for budget in [100, 300] {
    by_move = lookahead.advise_within(game, budget, :selfish, :hurt(1))
    by_round = lookahead.advise_within(game, budget, :selfish, :hurt(1), round: 3)
    Console.print("Budget {budget}: depth {by_move.depth}, or {by_round.depth} in rounds of 3")
  }
}
```
```text
Budget 100: depth 4, or 3 in rounds of 3
Budget 300: depth 5, or 6 in rounds of 3
```

You get at least the depth that you would with no round, rounded down to whole rounds. It's often deeper, since the depths in between are skipped.

A round is any Int from 1 up, and is 1 if you give none. It's just a count of moves, so it gives everyone equally many only if they move in rotation. `depth` and `greatest_depth` still count moves, and there are three ways to get a depth that isn't whole rounds:
- A budget that can't finish one round gets the advice for depth 1, as `:out_of_budget`, so that you still have a move. That depth is always searched first, and counts toward the budget. So choose a round that your budget can finish.
- A greatest depth inside a round cuts that round short, and is searched just as you gave it.
- Final advice may come at any depth from which no greater one changes it. It's reported at the depth that was searched, which a long round can put far past the end of the game.

## When a request fails
Both calls fail with a `Problem` if they meet a mistake. Under a budget, that goes for every depth that's tried, even the unfinished one.

| `Problem` | What's wrong |
|-|-|
| `:no_such_player` | A turn, the assumption or the tie rule names a player who doesn't exist. |
| `:in_two_teams` | A player is in two teams. |
| `:hostile_to_self` | A player is hostile to themselves. It names the lowest-numbered such player. |
| `:wrong_stance_count`, `:wrong_score_count` | There isn't one stance, or one score, for each player. |
| `:outside_limits` | Some scores are outside your limits. |
| `:impossible_limits` | No scores could be within your limits. |
| `:budget_too_small` | The budget can't finish depth 1. |

Twice the number of legal moves is always enough of a budget. A game that's over, or a greatest depth of 0, gets the advice for depth 0 on any budget.

## What to watch for
### Where the advice can mislead
- **Wrong limits can give wrong advice, with no failure.** Every position that's scored is checked against them, but one that's pruned is never seen. To check them all, pass `prune: false` to either call. Even then, a bad estimate isn't noticed at a depth that a round skips.
- **Kingmakers are only looked for on the line.** A tie in a branch that isn't played can sway the advice too, so an empty list doesn't mean that the tie rule made no difference. To see whether it does, try another rule.
- **One budget reaches different depths** under different assumptions or tie rules, or without pruning. The promises that compare searches hold only at equal depths. On the same budget, turning pruning off can change the advice, and a ganged-up score can be above the selfish one.

### What a search costs
Apart from ties, a gang is pruned as in alpha-beta, with no limits needed, and so are two teams that share a fixed total. Selfish players can be pruned much less, and only with limits. List likely moves first (or last, under `:last_listed`) to prune more. The other three tie rules prune less, since they have to see each tie.

The search finds the line once, and then goes back over the moves beside it to look for kingmakers. So however long the line is, the search at one depth scores at most twice as many positions as a plain search would.

The game in bench/main.stet has four players and eight moves a turn. At a depth of 8, an unpruned search scores 19 million positions in about 1.5 seconds. A pruned one scores 15 million for selfish players, 471,000 for two teams and 13,000 for a gang.

Two costs limit how deep you can go:
- **A position that's reached in two ways is searched twice,** since the search remembers none. For 40 sticks, the game above has at most 123 different positions, but a search to its end scores 171 million.
- **Ties make a gang's search dearer than plain alpha-beta,** since they're searched for kingmakers and for the tie rule. Take `:ganged_up(0)` with four players, eight moves a turn, all scores 0, no limits and a depth of 9. Alpha-beta would score 263,000 positions. This scores 2.4 million under `:first_listed`, and 151 million under `:hurt(1)`.

### How long a line can be
The search recurses once for each move, and a line that overflows the stack is a panic. Each move takes about 600 bytes, plus at least one copy of the position. An array counts in full, and a List hardly at all, so keep a large board in a List.

These are about the longest lines that fit, in moves. The figures in brackets say how far the tests go.

| The position holds | Native | WebAssembly | JavaScript |
|-|-:|-:|-:|
| A List of 361 Ints | 110,000 (50,000) | 730 (500) | 1,580 (1,000) |
| An array of 361 Ints | 19,000 (10,000) | 740 (500) | 1,580 (1,000) |
| An array of 3,610 Ints | 2,200 (1,000) | 265 (240) | 1,580 (1,000) |

A native Stet program has 64 MiB of stack, and code that's called from another language has far less. WebAssembly and JavaScript were measured in node 22 with its default stack, and a browser or a worker may have less still. Leave a margin, since the figures vary with the game: a position of just a few Ints reached 670 in WebAssembly. An array much larger than the last one overflows there even within 240 moves.

Under a budget, only the greatest depth protects the stack. In a game of forced moves, a budget can pay for a depth of about the square root of twice the budget times the round. In any game, the first round's search can go as deep as the round.

## What's proved
The claims are on `advise` and `advise_within` in lookahead.stet, and in src/laws.stet. They compare the advice with that of a plain, unpruned search (src/definition.stet), under the same assumption and tie rule.

A game *keeps its word* if every turn within the depth is a real player's, and every position where the search could stop has one score for each player, within the limits. A request is *valid* if it names only real players, puts nobody in two teams, and under `:mixed` has one stance for each player and makes nobody hostile to themselves. In a valid request, no player's aim counts it as worse to score more while the others score the same.

At a fixed depth, for any game that keeps its word:
- A valid request is never refused.
- At the same depth, pruning never changes the move, the line, the scores or the kingmakers.
- Each player on the line makes a move that's best for what you said they want, and a tie goes by the rule that you declared.
- The kingmakers are exactly the steps on the line where an indifferent player decides someone else's score, with the right players and alternatives.
- A player's score when the others gang up is never above their score when everyone is selfish, for the same game and depth, whatever tie rule each search has.

At a fixed depth, for any game at all:
- A request that isn't valid is refused.
- With `prune: false`, a game that doesn't keep its word is refused.
- Advice never has a turn that's nobody's in its `line`, or final `scores` outside the limits.
- `advise` ends, if your functions do.

Under a budget, whatever the round, and with 240 as your greatest depth if you gave none:
- If the game keeps its word at the reported depth, the move, line, scores and kingmakers are those that `advise` gives for that depth.
- If the advice is final, they're also what `advise` gives at every greater depth at which the game keeps its word.
- The reported `moves_tried` is never above the budget, nor the depth above your greatest.
- If a greatest depth of 240 gets an answer, giving none gets that very same one.
- It says `:greatest_depth` only at that depth.
- It says `:out_of_budget` only short of your greatest depth, with `moves_tried` equal to the budget. The depth is then a whole number of rounds, or 1.
- Unless the game is over or your greatest depth is 0, an answer's depth is at least 1. If the game keeps its word at that depth, the advice has a move.
- A request that isn't valid is refused, and never with `:budget_too_small`.
- If the game keeps its word at every depth from 1 to your greatest, a valid request can fail only with `:budget_too_small`. Where the game is over or your greatest depth is 0, only depth 0 matters.
- `advise_within` ends, if your functions do.

### Where the proofs stop
- They don't rule out a panic, whether from your functions, a full stack or a lack of memory. Indexes and sums that aren't proved are checked at run time.
- They take it that your game's functions return, and give the same answer whenever they're asked.
- Stet checked them with a stand-in for your game and your `:ranked_by` function, and with the games in demo/, bench/ and tests/walk.stet. It doesn't vouch for them on your own types and functions, unless you claim them in your own code and prove that.

## What's only tested
How far a budget gets you isn't proved, and nor is the amount of work or stack that a search takes. These rules are checked by the tests in tests/ and the scripts in test/:
- `moves_tried` is the true number of calls of your `after` (test/moves_tried.sh).
- Twice the number of legal moves is enough for an answer, whatever the round, and depth 0 needs no budget.
- The answer is from the deepest round that the budget can pay for, and the depths in between are skipped. A round of 1 skips none.
- That's at least as deep as asking for depths 1, 2, 3 and so on would get with as many moves tried, rounded down to whole rounds. A larger budget never gives a smaller depth.
- The advice is final once a finished search covers the longest way that the game could go.
- With no greatest depth, even a search that isn't finished tries no move past 240.
- A pruned search refuses every bad turn or score that it meets off the line. That's checked at run time, and tests/mistakes.tests plants such mistakes in random games.
- Under a budget, a game that breaks its word gets the failure or the advice that fixed depths give.
- Each mistake gets the right `Problem`, which names the right player and says what's wrong.
- Pruning saves work, and `positions_scored` measures it. That work is compared with a plain search's, with that of alpha-beta run at each step of the line to find its ties, and with recorded counts for each kind of assumption and tie rule (tests/work.tests). The ranges that pruning goes by are compared with the true ones in a small world (lookahead.tests).
- A line can be as long as the figures in brackets above, and a long one is quick (test/long_lines.sh, and test/small_stacks.sh, which needs node).

Random games are also compared with a second plain search (tests/model.tests), under every kind of assumption and tie rule. Some have long lines, or the largest and smallest Ints as scores.
