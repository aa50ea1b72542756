// Lost pruning leaves the advice right, so only the amount of work can show it.
import lookahead { Assumption, Limits, Ties, advise }
import random
import ./trees { Tree, final_scores, limited }
import ./trials { Trial, games_per_seed, own_score, random_long_trial, random_tree, random_trial }
import ./walk { walk }

const six_points = Limits { lowest: 0, highest: 6, lowest_total: 6, highest_total: 6 }

// A plain search scores each position that it could stop at once. Here one pass finds the line, and
// a second is allowed for the ties along it.
test "no game takes more than twice the work of a plain search" (seed: u64) {
  var rng = random.new(seed)
  for trial in [random_trial(edit rng), random_long_trial(edit rng)] {
    Trial { tree, depth, assumption, ties, .. } = trial
    for prune in [true, false] {
      advice = advise(tree, depth, assumption, ties, prune)
      expect advice.positions_scored <= 2 * final_scores(tree, depth).size
    }
  }
}

test "a long line isn't searched all over again at each of its moves" {
  // This game can end in 1,001 ways.
  advice = advise(walk(length: 1000), 1000, :selfish, :first_listed)
  expect advice.positions_scored <= 2 * 1001
}

// The textbook search, in which player 0 raises their own score and everyone else lowers it.
fn alpha_beta(tree: Tree, alpha: Int, beta: Int, edit scored: Int) -> Int {
  if tree.branches.is_empty() {
    scored += 1
    return tree.estimate[0]
  }

  var low = alpha, high = beta
  for branch in tree.branches {
    value = alpha_beta(branch, low, high, edit scored)
    if tree.player == 0 { low = max(low, value) } else { high = min(high, value) }
    if low >= high { break }
  }

  if tree.player == 0 { low } else { high }
}

// What alpha-beta scores if it's run on each move that a player on the line has to choose from.
// They need to know of ties, so their bound is one short of the best that they've found.
fn alpha_beta_work(tree: Tree, line: [Int]) -> Int {
  move = line.first() else return 1
  var scored = 0, low = -99, high = 99
  if tree.branches.size > 1 {
    for branch in tree.branches {
      value = alpha_beta(branch, low, high, edit scored)
      if tree.player == 0 { low = max(low, value - 1) } else { high = min(high, value + 1) }
    }
  }

  scored + alpha_beta_work(tree.branches[move], line[1..])
}

test "a gang, or two teams with a fixed total, take no more work than alpha-beta" (seed: u64) {
  var rng = random.new(seed)
  for _ in 0..games_per_seed {
    tree = random_tree(edit rng, 3, six_points, 6)
    gang = advise(tree, 6, :ganged_up(0), :first_listed)
    teams = advise(limited(tree, six_points), 6, :teams([[1, 2]]), :first_listed)
    most = alpha_beta_work(tree, gang.line.map(step => step.move))
    expect gang.positions_scored <= most and teams.positions_scored <= most
  }
}

// The work on a fixed set of games, under each kind of tie rule.
fn work(assumption: Assumption) -> List<Int> {
  var rng = random.new(1)
  games = List.filled_by(20, _ => limited(random_tree(edit rng, 4, six_points, 6), six_points))
  rules: List<Ties> = [:first_listed, :last_listed, :help(0), :hurt(1), :ranked_by(own_score)]
  rules.map(ties => games.sum(game => advise(game, 6, assumption, ties).positions_scored))
}

// These were measured. If a change lowers one, record that. If it raises one, pruning was lost.
test work {
  :selfish                 => [2568, 2816, 2568, 2918, 2845]
  :ganged_up(0)            => [668, 604, 668, 2782, 2816]
  :teams([[0, 2], [1, 3]]) => [1057, 844, 1548, 1541, 1548]
  :teams([[0, 2]])         => [1670, 1465, 2262, 2142, 2215]
  :mixed([:selfish, :hostile_to(2), :hostile_to(3), :hostile_to(1)]) => [1118, 1017, 3963, 2540, 4008]
}
