#!/bin/sh
# Wasm and JavaScript have far less stack than a native test, so only their builds can show that a
# search fits there.
set -e
mkdir -p tmp
cat > tmp/small_stacks.stet <<'END_STET'
import lookahead { Budget, Depth, Problem, Round }
import /tests/walk { Walk, walk }

export fn spend(budget: Budget, round: Round) -> Text fails Problem {
  answer = lookahead.advise_within(walk(), budget, :selfish, :first_listed, round: round)
  "{answer.stop.name} {answer.depth} {answer.advice.scores} {answer.moves_tried}"
}

fn line_length<Board: Owned + Copy>(board: Board, depth: Depth) -> Int fails Problem {
  lookahead.advise(Walk { board }, depth, :selfish, :first_listed).line.size
}

export fn with_list(depth: Depth) -> Int fails Problem { line_length(List.filled(361, 0), depth) }
export fn with_array(depth: Depth) -> Int fails Problem { line_length([0; 361], depth) }
export fn with_large_array(depth: Depth) -> Int fails Problem { line_length([0; 3610], depth) }
END_STET

# Takes the target, and the lines that README.md promises there: most, and with the large array.
try() {
  stet build tmp/small_stacks.stet --lib "$1" -o "tmp/small_stacks_$1"
  node --input-type=module <<END_JS
import { equal } from "node:assert/strict";
import { spend, withArray, withLargeArray, withList } from "./tmp/small_stacks_$1/index.js";

equal(withList($2), $2);
equal(withArray($2), $2);
equal(withLargeArray($3), $3);

equal(spend(2_000_000, 1), "greatest_depth 240 [240, 240, 240] 115440");
equal(spend(500_000, 3), "greatest_depth 240 [240, 240, 240] 38803");
equal(spend(500_000, 7), "greatest_depth 240 [240, 240, 240] 17588");
END_JS
}

try wasm 500 240
try js 1000 1000
