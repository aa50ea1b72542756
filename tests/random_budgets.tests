// Compares advice under a budget with advice at fixed depths, on random trees.
import lookahead { advise }
import random
import ./model { forecast, forecast_of }
import ./trees { height, limited }
import ./trials {
  ample, expect_its_depths_advice, games_per_seed, random_limits, random_long_trial, random_trial,
}

test "final advice comes by the end of the game, and no greater depth changes it" (
  seed: u64,
  prune: Bool,
) {
  var rng = random.new(seed)
  for trial in [random_trial(edit rng), random_long_trial(edit rng)] {
    answer = trial.within(prune, ample)
    expect answer.stop == :final and answer.depth <= height(trial.tree)
    for depth in answer.depth..=height(trial.tree) {
      expect forecast_of(answer.advice) == forecast(trial.tree, depth, trial.assumption, trial.ties)
    }
  }
}

test "a budget gets the advice of the last depth that it can pay for" (seed: u64, prune: Bool) {
  var rng = random.new(seed)
  trial = random_trial(edit rng)
  for depth in 1..trial.within(prune, ample).depth {
    cost = trial.within(prune, ample, depth).moves_tried
    next = trial.within(prune, ample, depth + 1)
    expect trial.within(prune, next.moves_tried, depth + 1) == next
    for budget in [cost, cost + rng.below(next.moves_tried - cost), next.moves_tried - 1] {
      answer = trial.within(prune, budget)
      expect answer.stop == :out_of_budget and answer.depth == depth
      expect answer.moves_tried == budget
      expect_its_depths_advice(trial, prune, answer)
    }
  }
}

test "depth 1 takes at most twice the legal moves, and less than it takes is refused" (
  seed: u64,
  prune: Bool,
) {
  var rng = random.new(seed)
  trial = random_trial(edit rng)
  answer = trial.within(prune, 2 * trial.tree.branches.size, greatest_depth: 1)
  expect answer.depth == min(1, height(trial.tree))
  for budget in 0..answer.moves_tried {
    expect trial.within(prune, budget) fails :budget_too_small(budget)
  }
}

test "wrong limits give the first failure of any depth, or else that depth's advice" (
  seed: u64,
  prune: Bool,
) {
  var rng = random.new(seed)
  for _ in 0..games_per_seed {
    var trial = random_trial(edit rng)
    trial.tree = limited(trial.tree, random_limits(edit rng, trial.players))
    for depth in 1..=trial.depth {
      advice = advise(trial.tree, depth, trial.assumption, trial.ties, prune) catch problem {
        expect trial.within(prune, ample) fails problem
        break
      }

      expect trial.within(prune, ample, depth).advice == advice
    }
  }
}
