// Games that are written out as trees. A move is the number of a branch.
import lookahead { Advice, Game, Limits, Player }

pub data Tree {
  player: Player,
  estimate: List<Int>,
  branches: List<Tree>,
  promise: Limits = Limits {},
}

pub Tree is Game {
  fn moves(self) -> List<Int> { List.filled_by(@branches.size, index => index) }
  fn after(self, move: Int) -> Tree { @branches[move] }
  fn turn(self) -> Player { @player }
  fn scores(self) -> List<Int> { @estimate }
  fn limits(self) -> Limits { @promise }
}

// Nobody has the turn in a finished game, so a search that asks whose it is will fail.
pub fn end(scores: [Int]) -> Tree { Tree { player: -1, estimate: scores, branches: [] } }

// The estimate is 0 for everyone.
pub fn fork(player: Player, branches: [Tree]) -> Tree {
  Tree { player, estimate: branches[0].estimate.map(_ => 0), branches }
}

pub fn limited(tree: Tree, limits: Limits) -> Tree { Tree { ..tree, promise: limits } }

pub fn moves_of(advice: Advice<Int>) -> List<Int> { advice.line.map(step => step.move) }

// The scores of every position at which the search could stop.
pub fn final_scores(tree: Tree, depth: Int) -> List<List<Int>> {
  if depth == 0 or tree.branches.is_empty() { return [tree.estimate] }
  tree.branches.flat_map(branch => final_scores(branch, depth - 1))
}

// The longest way that the game could go.
pub fn height(tree: Tree) -> Int { tree.branches.map(branch => 1 + height(branch)).max() else 0 }
