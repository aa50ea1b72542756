#!/bin/sh
# Wasm and JavaScript have far less stack than a native test, so only their builds can show that a
# search fits there.
set -e
mkdir -p tmp
cat > tmp/small_stacks.stet <<'END_STET'
import lookahead { Budget, Game, Player, Round }

// Each player in turn can walk on, for one more point each, or end the game with nothing.
data Walk { steps: Int = 0, has_left: Bool = false }

Walk is Game {
  fn moves(self) -> List<Int> { if @has_left { [] } else { [0, 1] } }
  fn after(self, move: Int) -> Walk { Walk { steps: @steps + 1, has_left: move == 1 } }
  fn turn(self) -> Player { @steps % 3 }
  fn scores(self) -> List<Int> { List.filled(3, if @has_left { 0 } else { @steps }) }
}

export fn spend(budget: Budget, round: Round) -> Text fails lookahead.Problem {
  answer = lookahead.advise_within(Walk {}, budget, :selfish, :first_listed, round: round)
  "{answer.stop.name} {answer.depth} {answer.advice.scores} {answer.moves_tried}"
}
END_STET

for target in wasm js; do
  stet build tmp/small_stacks.stet --lib $target -o tmp/small_stacks_$target
  node --input-type=module <<END_JS
import { equal } from "node:assert/strict";
import { spend } from "./tmp/small_stacks_$target/index.js";

equal(spend(2_000_000, 1), "greatest_depth 240 [240, 240, 240] 115440");
equal(spend(500_000, 3), "greatest_depth 240 [240, 240, 240] 38803");
equal(spend(500_000, 7), "greatest_depth 240 [240, 240, 240] 17588");
END_JS
done
