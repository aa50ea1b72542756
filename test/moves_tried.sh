#!/bin/sh
# Counts the moves that are tried from the game's side. A game has no effects, so only `trace` can
# show its calls. A release refuses that, which is why the program is written here.
set -e
mkdir -p tmp
cat > tmp/moves_tried.stet <<'END'
import lookahead { Assumption, Game, Limits, Player }

// A game that never ends, with ties and forced moves.
data Maze { room: Int }

Maze is Game {
  fn moves(self) -> List<Int> { List.filled_by(1 + @room % 4, move => move) }
  fn turn(self) -> Player { @room % 3 }
  fn scores(self) -> List<Int> { [@room % 5, @room % 2, 5 - @room % 5 - @room % 2] }
  fn limits(self) -> Limits { Limits { lowest: 0, highest_total: 5 } }

  fn after(self, move: Int) -> Maze {
    trace("tried")
    Maze { room: (@room * 31 + move + 7) % 1009 }
  }
}

fn main() {
  game = Maze { room: 2 }
  for assumption in [Assumption.selfish, Assumption.ganged_up(0)] {
    for prune in [true, false] {
      for budget in [6, 50, 500, 1_000_000] {
        for round in [1, 2, 3] {
          answer = lookahead.advise_within(game, budget, assumption, :first_listed, prune, 7, round)
          Log.line("budget {budget} {answer.moves_tried} {answer.depth} {round}")
          for depth in 1..=7 {
            _ = lookahead.advise(game, depth, assumption, :first_listed, prune)
            Log.line("fixed {depth}")
          }

          Log.line("compare")
        }
      }
    }
  }
}
END

stet run tmp/moves_tried.stet 2> tmp/moves_tried.log || { tail -n 30 tmp/moves_tried.log; exit 1; }
awk '
  /tried/ { count++ }
  $1 == "budget" { budget = $2; reported = $3; depth = $4; round = $5; tried = count; count = 0 }
  $1 == "fixed" && count <= budget { by_hand = $2 }
  $1 == "compare" {
    if (tried <= budget && tried == reported && depth >= by_hand - by_hand % round) passed++
    else print "budget", budget, "round", round, "tried", tried, "reported", reported, "depth", depth, "by hand", by_hand
    count = by_hand = 0
  }
  END { exit passed != 48 }
' tmp/moves_tried.log
