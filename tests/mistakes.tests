// Plants mistakes in random games, and checks that the search refuses each one that it meets.
import lookahead { Limits, Problem, advise }
import random { Rng }
import ./trees { Tree, final_scores, limited }
import ./trials { Trial, games_per_seed, random_limits, random_trial }

// The moves from the start to a random position at which the search could stop.
fn random_path(edit rng: Rng, tree: Tree, depth: Int) -> List<Int> {
  if depth == 0 or tree.branches.is_empty() { return [] }
  move = rng.below(tree.branches.size)
  [move].list() + random_path(edit rng, tree.branches[move], depth - 1)
}

fn changed_at(tree: Tree, path: [Int], change: fn(edit Tree)) -> Tree {
  var changed = copy tree
  if path.first() is some(move) {
    changed.branches[move] = changed_at(tree.branches[move], path[1..], change)
  } else {
    change(edit changed)
  }

  changed
}

fn refusal(trial: Trial, tree: Tree, prune: Bool) -> Problem? {
  _ = advise(tree, trial.depth, trial.assumption, trial.ties, prune) catch problem {
    return problem
  }

  none
}

fn is_within(limits: Limits, scores: [Int]) -> Bool {
  scores.all(score => limits.lowest <= score <= limits.highest)
    and scores.sum() >= (limits.lowest_total else Int.min_value())
    and scores.sum() <= (limits.highest_total else Int.max_value())
}

// A pruned search may miss a mistake, but only if it's off the line and makes no difference at all.
fn expect_refused_or_unseen(trial: Trial, path: [Int], flawed: Tree, problem: Problem) {
  expect refusal(trial, flawed, prune: false) == problem
  if refusal(trial, flawed, prune: true) is some(found) {
    expect found == problem
    return
  }

  advice = advise(flawed, trial.depth, trial.assumption, trial.ties)
  expect advice == advise(trial.tree, trial.depth, trial.assumption, trial.ties)
  expect advice.line.first_items(path.size).map(step => step.move) != path
}

test "a turn that's nobody's is refused wherever it's met" (seed: u64) {
  var rng = random.new(seed)
  for _ in 0..games_per_seed {
    trial = random_trial(edit rng)
    to_the_end = random_path(edit rng, trial.tree, trial.depth)
    if to_the_end.is_empty() { continue }
    path = to_the_end[..rng.below(to_the_end.size)]
    for nobody in [-1, trial.players] {
      flawed = changed_at(trial.tree, path, position => position.player = nobody)
      expect_refused_or_unseen(trial, path, flawed, :no_such_player(nobody))
    }
  }
}

test "wrong scores are refused wherever they're met" (seed: u64) {
  var rng = random.new(seed)
  for _ in 0..games_per_seed {
    trial = random_trial(edit rng)
    path = random_path(edit rng, trial.tree, trial.depth)

    // The starting position's scores are what sets the number of players.
    if path.is_empty() { continue }

    // No search could make use of an empty list of scores, so this shows whether it looks there.
    blanked = changed_at(trial.tree, path, position => position.estimate = [])
    is_met = refusal(trial, blanked, prune: true) is not none
    for count in [trial.players - 1, trial.players, trial.players + 1] {
      scores = List.filled_by(count, _ => rng.below(17) - 4)
      if count == trial.players and is_within(trial.tree.promise, scores) { continue }
      problem: Problem = if count == trial.players {
        :outside_limits(scores)
      } else {
        :wrong_score_count(scores)
      }

      flawed = changed_at(trial.tree, path, position => position.estimate = scores)
      expect_refused_or_unseen(trial, path, flawed, problem)
      expect (refusal(trial, flawed, prune: true) is not none) == is_met
    }
  }
}

// Pruned advice means little then, but the caller mustn't get a panic.
test "wrong limits give advice, or a failure that shows scores outside them" (seed: u64) {
  var rng = random.new(seed)
  for _ in 0..games_per_seed {
    Trial { tree, players, depth, assumption, ties } = random_trial(edit rng)
    limits = random_limits(edit rng, players)
    outside = final_scores(tree, depth).filter(scores => not is_within(limits, scores))
    for prune in [true, false] {
      advice = advise(limited(tree, limits), depth, assumption, ties, prune) catch problem {
        expect problem is :outside_limits(scores) and outside.has(scores)
        continue
      }

      expect is_within(limits, advice.scores) and (prune or outside.is_empty())
    }
  }
}

test "each problem says what's wrong" {
  expect "{Problem.no_such_player(3)}" == "the game has no player 3"
  expect "{Problem.in_two_teams(1)}" == "player 1 is in two teams"
  expect "{Problem.hostile_to_self(1)}" == "player 1 is hostile to themselves"
  expect "{Problem.wrong_stance_count(2)}" == "2 stances aren't one for each player"
  expect "{Problem.wrong_score_count([1, 2])}" == "the scores [1, 2] aren't one for each player"
  expect "{Problem.outside_limits([9, 0])}" == "the scores [9, 0] are outside the game's limits"
  expect "{Problem.impossible_limits}" == "no scores could be within the game's limits"
  expect "{Problem.budget_too_small(1)}" == "a budget of 1 is too small to look one move ahead"
}
