// Compares the package with the model on random trees. Scores have few values, so ties are common.
import lookahead { Assumption, Player, Stance, Ties, advise }
import random { Rng }
import ./model { forecast, forecast_of }
import ./trees { Tree }

const games_per_seed = 20

data Trial { tree: Tree, players: Int, depth: Int, assumption: Assumption, ties: Ties }

fn random_tree(edit rng: Rng, players: Int, spread: Int, height: Int) -> Tree {
  width = if height == 0 or rng.below(8) == 0 { 0 } else { 1 + rng.below(4) }
  Tree {
    player: rng.below(players),
    estimate: List.filled_by(players, _ => rng.below(spread) - 1),
    branches: List.filled_by(width, _ => random_tree(edit rng, players, spread, height - 1)),
  }
}

fn random_stance(edit rng: Rng, players: Int) -> Stance {
  match rng.below(3) {
    0 => :selfish
    1 => :team(rng.below(2))
    else => :hostile_to(rng.below(players))
  }
}

fn random_assumption(edit rng: Rng, players: Int) -> Assumption {
  match rng.below(4) {
    0 => :selfish
    1 => :ganged_up(rng.below(players))
    2 => {
      var teams = List.filled(2 + rng.below(2), List<Player>())
      for player in 0..players { teams[rng.below(teams.size)].push(player) }
      if rng.below(3) == 0 { _ = teams.pop() }
      :teams(teams)
    }
    else => :mixed(List.filled_by(players, _ => random_stance(edit rng, players)))
  }
}

fn own_score(mover: Player, scores: [Int]) -> Int { scores[mover] }

fn random_ties(edit rng: Rng, players: Int) -> Ties {
  match rng.below(5) {
    0 => :first_listed
    1 => :last_listed
    2 => :help(rng.below(players))
    3 => :hurt(rng.below(players))
    else => :ranked_by(own_score)
  }
}

fn random_trial(edit rng: Rng) -> Trial {
  players = 1 + rng.below(5)
  spread = 2 + rng.below(8)
  Trial {
    tree: random_tree(edit rng, players, spread, 5),
    players,
    depth: 1 + rng.below(6),
    assumption: random_assumption(edit rng, players),
    ties: random_ties(edit rng, players),
  }
}

test "the line, the scores and the kingmakers are the model's" (seed: u64) {
  var rng = random.new(seed)
  for _ in 0..games_per_seed {
    Trial { tree, depth, assumption, ties, .. } = random_trial(edit rng)
    expected = forecast(tree, depth, assumption, ties)
    expect forecast_of(advise(tree, depth, assumption, ties)) == expected
  }
}

test "nobody does better against a gang than among selfish players" (seed: u64) {
  var rng = random.new(seed)
  for _ in 0..games_per_seed {
    Trial { tree, players, depth, ties, .. } = random_trial(edit rng)
    selfish = advise(tree, depth, :selfish, random_ties(edit rng, players))
    for victim in 0..players {
      expect advise(tree, depth, :ganged_up(victim), ties).scores[victim] <= selfish.scores[victim]
    }
  }
}
