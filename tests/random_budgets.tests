// Compares advice under a budget with advice at fixed depths, on random trees.
import lookahead { DeepestAdvice, Round, Stop, advise, advise_within }
import random { Rng }
import ./model { forecast, forecast_of }
import ./trees { Tree, limited }
import ./trials { Trial, games_per_seed, random_limits, random_long_trial, random_trial }

const ample = Int.max_value()

// The longest way that the game could go.
fn height(tree: Tree) -> Int { tree.branches.map(branch => 1 + height(branch)).max() else 0 }

fn expect_its_depths_advice(trial: Trial, prune: Bool, answer: DeepestAdvice<Int>) {
  expect answer.advice == advise(trial.tree, answer.depth, trial.assumption, trial.ties, prune)
}

test "final advice comes by the end of the game, and no greater depth changes it" (
  seed: u64,
  prune: Bool,
) {
  var rng = random.new(seed)
  for trial in [random_trial(edit rng), random_long_trial(edit rng)] {
    answer = trial.within(prune, ample)
    expect answer.stop == :final and answer.depth <= height(trial.tree)
    for depth in answer.depth..=height(trial.tree) {
      expect forecast_of(answer.advice) == forecast(trial.tree, depth, trial.assumption, trial.ties)
    }
  }
}

test "a budget gets the advice of the last depth that it can pay for" (seed: u64, prune: Bool) {
  var rng = random.new(seed)
  trial = random_trial(edit rng)
  for depth in 1..trial.within(prune, ample).depth {
    cost = trial.within(prune, ample, depth).moves_tried
    next = trial.within(prune, ample, depth + 1)
    expect trial.within(prune, next.moves_tried, depth + 1) == next
    for budget in [cost, cost + rng.below(next.moves_tried - cost), next.moves_tried - 1] {
      answer = trial.within(prune, budget)
      expect answer.stop == :out_of_budget and answer.depth == depth
      expect answer.moves_tried == budget
      expect_its_depths_advice(trial, prune, answer)
    }
  }
}

test "depth 1 takes at most twice the legal moves, and less than it takes is refused" (
  seed: u64,
  prune: Bool,
) {
  var rng = random.new(seed)
  trial = random_trial(edit rng)
  answer = trial.within(prune, 2 * trial.tree.branches.size, greatest_depth: 1)
  expect answer.depth == min(1, height(trial.tree))
  for budget in 0..answer.moves_tried {
    expect trial.within(prune, budget) fails :budget_too_small(budget)
  }
}

test "wrong limits give the first failure of any depth, or else that depth's advice" (
  seed: u64,
  prune: Bool,
) {
  var rng = random.new(seed)
  for _ in 0..games_per_seed {
    var trial = random_trial(edit rng)
    trial.tree = limited(trial.tree, random_limits(edit rng, trial.players))
    for depth in 1..=trial.depth {
      advice = advise(trial.tree, depth, trial.assumption, trial.ties, prune) catch problem {
        expect trial.within(prune, ample) fails problem
        break
      }

      expect trial.within(prune, ample, depth).advice == advice
    }
  }
}

// Rounds, and greatest depths, that fall short of the end of the game, on it and past it.
fn random_round(edit rng: Rng, trial: Trial) -> Round { 1 + rng.below(height(trial.tree) + 2) }

fn random_greatest_depth(edit rng: Rng, trial: Trial) -> Size? {
  if rng.below(2) == 0 { none } else { 1 + rng.below(height(trial.tree) + 2) }
}

test "a round never loses a whole round of depth, or the move, that the same budget gets without" (
  seed: u64,
  prune: Bool,
) {
  var rng = random.new(seed)
  trial = random_trial(edit rng)
  (round, greatest_depth) = (random_round(edit rng, trial), random_greatest_depth(edit rng, trial))

  // These are the least budgets for each depth without a round, and the ones just short of them.
  for depth in 1..=height(trial.tree) {
    cost = trial.within(prune, ample, depth).moves_tried
    for budget in [cost - 1, cost] {
      without = trial.within(prune, budget, greatest_depth) catch problem {
        expect trial.within(prune, budget, greatest_depth, round) fails problem
        continue
      }

      answer = trial.within(prune, budget, greatest_depth, round)
      expect answer.depth >= without.depth / round * round and answer.advice.move() is not none
      expect without.stop == :out_of_budget or answer.stop == without.stop
      expect_its_depths_advice(trial, prune, answer)
    }
  }
}

// What an ample budget does at one of the depths that it searches. `cost` includes the earlier
// ones.
data Stage { depth: Int, cost: Int, stop: Stop }

// Goes through the depths one at a time with no round, and pays only for those that aren't skipped.
fn stages(trial: Trial, prune: Bool, greatest_depth: Size?, round: Round) -> List<Stage> {
  var found = List<Stage>(), depth = 0, cost = 0
  loop {
    depth += 1
    if depth != 1 and depth % round != 0 and depth != greatest_depth { continue }

    // Past the depth at which advice is final, a search costs what it does there.
    reached = trial.within(prune, ample, depth)
    cost += reached.moves_tried - trial.within(prune, ample, reached.depth - 1).moves_tried
    if reached.stop == :final or depth == greatest_depth {
      found.push(Stage { depth, cost, stop: reached.stop })
      return found
    }

    found.push(Stage { depth, cost, stop: :out_of_budget })
  }
}

test "a budget gets the last round that it can pay for, and pays nothing for the depths between" (
  seed: u64,
  prune: Bool,
) {
  var rng = random.new(seed)
  trial = random_trial(edit rng)
  if trial.tree.branches.is_empty() { return }
  (round, greatest_depth) = (random_round(edit rng, trial), random_greatest_depth(edit rng, trial))
  all = stages(trial, prune, greatest_depth, round)
  for index, stage in all {
    most = if all.get(index + 1) is some(next) { next.cost - 1 } else { ample }
    for budget in [stage.cost, most] {
      answer = trial.within(prune, budget, greatest_depth, round)
      expect answer.depth == stage.depth and answer.stop == stage.stop
      expect answer.moves_tried == if stage.stop == :out_of_budget { budget } else { stage.cost }
      expect_its_depths_advice(trial, prune, answer)
    }
  }
}

test "final advice comes by the round that covers the game, and is the advice for its end" (
  seed: u64,
  prune: Bool,
) {
  var rng = random.new(seed)
  for trial in [random_trial(edit rng), random_long_trial(edit rng)] {
    (round, longest) = (random_round(edit rng, trial), height(trial.tree))
    answer = trial.within(prune, ample, round: round)
    expect answer.stop == :final and answer.depth < longest + round
    expect forecast_of(answer.advice) == forecast(trial.tree, longest, trial.assumption, trial.ties)
    expect_its_depths_advice(trial, prune, answer)
  }
}

// This is the caller's idea of a depth, so it doesn't come from the package's types.
type WholeNumber = Int where it >= 0

test "every whole number is a depth or a greatest depth, and gets the advice for that far" (
  seed: u64,
  depth: WholeNumber,
  round: Round,
) {
  var rng = random.new(seed)
  Trial { tree, assumption, ties, .. } = random_trial(edit rng)
  expected = forecast(tree, min(depth, height(tree)), assumption, ties)
  expect forecast_of(advise(tree, depth, assumption, ties)) == expected
  answer = advise_within(tree, ample, assumption, ties, greatest_depth: depth, round: round)
  expect forecast_of(answer.advice) == expected and answer.depth <= depth
}
