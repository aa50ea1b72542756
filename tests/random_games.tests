// Compares the package with the model on random trees.
import lookahead { Round, advise, advise_within }
import random { Rng }
import ./model { forecast, forecast_of }
import ./trees { Tree, height }
import ./trials { Trial, ample, games_per_seed, random_long_trial, random_ties, random_trial }

fn expect_the_models_advice(trial: Trial) {
  Trial { tree, depth, assumption, ties, .. } = trial
  expected = forecast(tree, depth, assumption, ties)
  pruned = advise(tree, depth, assumption, ties)
  unpruned = advise(tree, depth, assumption, ties, prune: false)
  expect forecast_of(pruned) == expected and forecast_of(unpruned) == expected
  expect pruned.positions_scored <= unpruned.positions_scored
}

test "the line, the scores and the kingmakers are the model's, pruned or not" (seed: u64) {
  var rng = random.new(seed)
  for _ in 0..games_per_seed { expect_the_models_advice(random_trial(edit rng)) }
}

test "they're the model's on a long line too" (seed: u64) {
  var rng = random.new(seed)
  expect_the_models_advice(random_long_trial(edit rng))
}

// The same game with no limits, and with scores at the ends of an Int's range and around 0.
fn with_extreme_scores(edit rng: Rng, tree: Tree) -> Tree {
  values = [Int.min_value(), Int.min_value() + 1, -1, 0, 1, Int.max_value() - 1, Int.max_value()]
  Tree {
    player: tree.player,
    estimate: tree.estimate.map(_ => values[rng.below(values.size)]),
    branches: tree.branches.map(branch => with_extreme_scores(edit rng, branch)),
  }
}

// The proofs say nothing of a call that panics, as one would if a sum or a window overflowed.
test "they're the model's with the largest and smallest scores too" (seed: u64) {
  var rng = random.new(seed)
  trial = random_trial(edit rng)
  expect_the_models_advice(Trial { ..trial, tree: with_extreme_scores(edit rng, trial.tree) })
}

// This is the caller's idea of a depth, so it doesn't come from the package's types.
type WholeNumber = Int where it >= 0

test "every whole number is a depth or a greatest depth, and gets the advice for that far" (
  seed: u64,
  depth: WholeNumber,
  round: Round,
) {
  var rng = random.new(seed)
  Trial { tree, assumption, ties, .. } = random_trial(edit rng)
  expected = forecast(tree, min(depth, height(tree)), assumption, ties)
  expect forecast_of(advise(tree, depth, assumption, ties)) == expected
  answer = advise_within(tree, ample, assumption, ties, greatest_depth: depth, round: round)
  expect forecast_of(answer.advice) == expected and answer.depth <= depth
}

test "nobody does better against a gang than among selfish players" (seed: u64) {
  var rng = random.new(seed)
  for _ in 0..games_per_seed {
    Trial { tree, players, depth, ties, .. } = random_trial(edit rng)
    selfish = advise(tree, depth, :selfish, random_ties(edit rng, players))
    for victim in 0..players {
      expect advise(tree, depth, :ganged_up(victim), ties).scores[victim] <= selfish.scores[victim]
    }
  }
}
