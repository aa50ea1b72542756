// Compares deepening by rounds with deepening one move at a time, on random trees.
import lookahead { Depth, Round, Stop }
import random { Rng }
import ./model { forecast, forecast_of }
import ./trees { height }
import ./trials { Trial, ample, expect_its_depths_advice, random_long_trial, random_trial }

// Rounds, and greatest depths, that fall short of the end of the game, on it and past it.
fn random_round(edit rng: Rng, trial: Trial) -> Round { 1 + rng.below(height(trial.tree) + 2) }

fn random_greatest_depth(edit rng: Rng, trial: Trial) -> Depth? {
  if rng.below(2) == 0 { none } else { 1 + rng.below(height(trial.tree) + 2) }
}

test "a round never loses a whole round of depth, or the move, that the same budget gets without" (
  seed: u64,
  prune: Bool,
) {
  var rng = random.new(seed)
  trial = random_trial(edit rng)
  (round, greatest_depth) = (random_round(edit rng, trial), random_greatest_depth(edit rng, trial))

  // These are the least budgets for each depth without a round, and the ones just short of them.
  for depth in 1..=height(trial.tree) {
    cost = trial.within(prune, ample, depth).moves_tried
    for budget in [cost - 1, cost] {
      without = trial.within(prune, budget, greatest_depth) catch problem {
        expect trial.within(prune, budget, greatest_depth, round) fails problem
        continue
      }

      answer = trial.within(prune, budget, greatest_depth, round)
      expect answer.depth >= without.depth / round * round and answer.advice.move() is not none
      expect without.stop == :out_of_budget or answer.stop == without.stop
      expect_its_depths_advice(trial, prune, answer)
    }
  }
}

// What an ample budget does at one of the depths that it searches. `cost` includes the earlier
// ones.
data Stage { depth: Int, cost: Int, stop: Stop }

// Goes through the depths one at a time with no round, and pays only for those that aren't skipped.
fn stages(trial: Trial, prune: Bool, greatest_depth: Depth?, round: Round) -> List<Stage> {
  var found = List<Stage>(), depth = 0, cost = 0
  loop {
    depth += 1
    if depth != 1 and depth % round != 0 and depth != greatest_depth { continue }

    // Past the depth at which advice is final, a search costs what it does there.
    reached = trial.within(prune, ample, depth)
    cost += reached.moves_tried - trial.within(prune, ample, reached.depth - 1).moves_tried
    if reached.stop == :final or depth == greatest_depth {
      found.push(Stage { depth, cost, stop: reached.stop })
      return found
    }

    found.push(Stage { depth, cost, stop: :out_of_budget })
  }
}

test "a budget gets the last round that it can pay for, and pays nothing for the depths between" (
  seed: u64,
  prune: Bool,
) {
  var rng = random.new(seed)
  trial = random_trial(edit rng)
  if trial.tree.branches.is_empty() { return }
  (round, greatest_depth) = (random_round(edit rng, trial), random_greatest_depth(edit rng, trial))
  all = stages(trial, prune, greatest_depth, round)
  for index, stage in all {
    most = if all.get(index + 1) is some(next) { next.cost - 1 } else { ample }
    for budget in [stage.cost, most] {
      answer = trial.within(prune, budget, greatest_depth, round)
      expect answer.depth == stage.depth and answer.stop == stage.stop
      expect answer.moves_tried == if stage.stop == :out_of_budget { budget } else { stage.cost }
      expect_its_depths_advice(trial, prune, answer)
    }
  }
}

test "final advice comes by the round that covers the game, and is the advice for its end" (
  seed: u64,
  prune: Bool,
) {
  var rng = random.new(seed)
  for trial in [random_trial(edit rng), random_long_trial(edit rng)] {
    (round, longest) = (random_round(edit rng, trial), height(trial.tree))
    answer = trial.within(prune, ample, round: round)
    expect answer.stop == :final and answer.depth < longest + round
    expect forecast_of(answer.advice) == forecast(trial.tree, longest, trial.assumption, trial.ties)
    expect_its_depths_advice(trial, prune, answer)
  }
}
