// The games, and the short ways to ask about them, that several files of tests share.
import lookahead { Budget, DeepestAdvice, Depth, Game, Limits, Player, Round, advise_within }
import ./trees { Tree, end, fork, limited }

// Advice within a budget for selfish players, whose ties go to the first listed.
pub fn within<G: Game>(
  game: G,
  budget: Budget,
  greatest_depth: Depth? = none,
  round: Round = 1,
) -> DeepestAdvice<G.Move> {
  advise_within(game, budget, :selfish, :first_listed, prune: true, greatest_depth, round)
}

// The game in README.md.
pub data Sticks { left: Int, player: Player = 0 }

pub Sticks is Game {
  fn moves(self) -> List<Int> { [1, 2].filter(count => count <= @left) }
  fn turn(self) -> Player { @player }

  fn after(self, count: Int) -> Sticks { Sticks { left: @left - count, player: (@player + 1) % 3 } }

  fn scores(self) -> List<Int> {
    var scores = List.filled(3, 0)
    if @left == 0 { scores[(@player + 2) % 3] = 1 }
    scores
  }

  fn limits(self) -> Limits { Limits { lowest: 0, highest_total: 1 } }
}

// Advice within a budget for the request in README.md.
pub fn sticks(
  left: Int,
  budget: Budget,
  greatest_depth: Depth? = none,
  round: Round = 1,
) -> DeepestAdvice<Int> {
  advise_within(Sticks { left }, budget, :selfish, :hurt(1), prune: true, greatest_depth, round)
}

pub const safe = 0
pub const bold = 1

// Player 0 can end the game with 3 for everyone, or be bold. Two forced moves follow that, and the
// scores are `first`, `second` and `last` along the way.
pub fn gamble(first: [Int], second: [Int], last: [Int]) -> Tree {
  later = Tree { player: 2, estimate: second, branches: [end(last)] }
  game = fork(0, [end([3, 3, 3]), Tree { player: 1, estimate: first, branches: [later] }])
  limited(game, Limits { lowest: 0, highest: 9 })
}

// It never ends, and nobody scores. Every turn has just one move, unless you give it more.
pub data Treadmill { first_moves: Size = 1, later_moves: Size = 1, steps: Int = 0 }

pub Treadmill is Game {
  fn moves(self) -> List<Int> {
    List.filled_by(if @steps == 0 { @first_moves } else { @later_moves }, move => move)
  }

  fn after(self, _move: Int) -> Treadmill { Treadmill { ..self, steps: @steps + 1 } }
  fn turn(self) -> Player { @steps % 3 }
  fn scores(self) -> List<Int> { [0, 0, 0] }
}

// The compiler would refuse a constant that didn't fit, so this is read at run time.
pub fn largest_whole_number() -> Int { "9223372036854775807".to_int() else panic("it's an Int") }
