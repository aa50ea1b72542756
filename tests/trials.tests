// Makes up random games and valid requests. Scores have few values, so ties are common.
import lookahead {
  Assumption, Budget, DeepestAdvice, Depth, Limits, Player, Round, Stance, Ties, advise,
  advise_within,
}
import random { Rng }
import ./model { forecast }
import ./trees { Tree, limited }

pub const games_per_seed = 20

// A budget that never runs out.
pub const ample = Int.max_value()

pub data Trial { tree: Tree, players: Int, depth: Int, assumption: Assumption, ties: Ties }

// The trial's request under a budget, in place of its depth.
pub fn Trial.within(
  self,
  prune: Bool,
  budget: Budget,
  greatest_depth: Depth? = none,
  round: Round = 1,
) -> DeepestAdvice<Int> {
  advise_within(@tree, budget, @assumption, @ties, prune, greatest_depth, round)
}

pub fn expect_its_depths_advice(trial: Trial, prune: Bool, answer: DeepestAdvice<Int>) {
  expect answer.advice == advise(trial.tree, answer.depth, trial.assumption, trial.ties, prune)
}

// Shares out points one at a time, often to the same player, so that scores reach the limits.
fn random_scores(edit rng: Rng, players: Int, limits: Limits) -> List<Int> {
  (low, high) =
    (limits.lowest_total else panic("no total"), limits.highest_total else panic("no total"))
  var scores = List.filled(players, limits.lowest), player = rng.below(players)
  total = low + rng.below(high - low + 1)
  while scores.sum() < total {
    if rng.below(2) == 0 { player = rng.below(players) }
    if scores[player] < limits.highest { scores[player] += 1 }
  }

  scores
}

pub fn random_tree(edit rng: Rng, players: Int, limits: Limits, height: Int) -> Tree {
  width = if height == 0 or rng.below(8) == 0 { 0 } else { 1 + rng.below(4) }
  Tree {
    player: rng.below(players),
    estimate: random_scores(edit rng, players, limits),
    branches: List.filled_by(width, _ => random_tree(edit rng, players, limits, height - 1)),
  }
}

// Half of these have a fixed total, which allows the most pruning.
pub fn random_limits(edit rng: Rng, players: Int) -> Limits {
  lowest = rng.below(7) - 3
  spread = 1 + rng.below(8)
  (first, second) = (rng.below(spread * players + 1), rng.below(spread * players + 1))
  fewest = min(first, second)
  most = if rng.below(2) == 0 { fewest } else { max(first, second) }
  Limits {
    lowest,
    highest: lowest + spread,
    lowest_total: lowest * players + fewest,
    highest_total: lowest * players + most,
  }
}

fn with_some_left_out(edit rng: Rng, limits: Limits) -> Limits {
  var declared = limits
  if rng.below(5) == 0 { declared.lowest = Int.min_value() }
  if rng.below(5) == 0 { declared.highest = Int.max_value() }
  if rng.below(5) == 0 { declared.lowest_total = none }
  if rng.below(5) == 0 { declared.highest_total = none }
  declared
}

fn random_stance(edit rng: Rng, player: Player, players: Int) -> Stance {
  match rng.below(3) {
    0 => :selfish
    1 => :team(rng.below(2))
    else => {
      victim = rng.below(players)
      if victim == player { :selfish } else { :hostile_to(victim) }
    }
  }
}

fn random_assumption(edit rng: Rng, players: Int) -> Assumption {
  match rng.below(4) {
    0 => :selfish
    1 => :ganged_up(rng.below(players))
    2 => {
      var teams = List.filled(2 + rng.below(2), List<Player>())
      for player in 0..players { teams[rng.below(teams.size)].push(player) }
      if rng.below(3) == 0 { _ = teams.pop() }
      :teams(teams)
    }
    else => :mixed(List.filled_by(players, player => random_stance(edit rng, player, players)))
  }
}

pub fn own_score(mover: Player, scores: [Int]) -> Int { scores[mover] }

pub fn random_ties(edit rng: Rng, players: Int) -> Ties {
  match rng.below(5) {
    0 => :first_listed
    1 => :last_listed
    2 => :help(rng.below(players))
    3 => :hurt(rng.below(players))
    else => :ranked_by(own_score)
  }
}

pub fn random_trial(edit rng: Rng) -> Trial {
  players = 1 + rng.below(5)
  limits = random_limits(edit rng, players)
  tree = random_tree(edit rng, players, limits, 5)
  Trial {
    tree: limited(tree, with_some_left_out(edit rng, limits)),
    players,
    depth: 1 + rng.below(6),
    assumption: random_assumption(edit rng, players),
    ties: random_ties(edit rng, players),
  }
}

// A narrow game whose expected line is long. It's grown backward from its end, and a new start is
// kept only if play from there would lead on to the old one.
pub fn random_long_trial(edit rng: Rng) -> Trial {
  players = 1 + rng.below(5)
  limits = random_limits(edit rng, players)
  (assumption, ties) = (random_assumption(edit rng, players), random_ties(edit rng, players))
  depth = 40
  var tree = random_tree(edit rng, players, limits, 2)
  for _ in 0..30 {
    var start = random_tree(edit rng, players, limits, 1 + rng.below(2))
    start.branches.truncate(rng.below(3))
    onward = rng.below(start.branches.size + 1)
    start.branches.insert(onward, tree)
    if forecast(start, depth, assumption, ties).line[0].move == onward { tree = start }
  }

  declared = with_some_left_out(edit rng, limits)
  Trial { tree: limited(tree, declared), players, depth, assumption, ties }
}
