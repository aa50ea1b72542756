// Games that go on for longer than a budget should look, unless it's told to.
import lookahead { Budget, DeepestAdvice, Depth, Game, Player, Round, advise, advise_within }
import ./games { Treadmill, within }
import ./walk { Walk, walk }

test "with no greatest depth, a budget stops at 240" {
  (budget, round, moves_tried) =
    each((2_000_000, 1, 115_440), (500_000, 3, 38_803), (500_000, 7, 17_588))
  answer = within(walk(), budget, round: round)
  expect answer.stop == :greatest_depth and answer.depth == 240
  expect answer.advice.scores == [240, 240, 240] and answer.moves_tried == moves_tried
}

test "a round that's too long for the stack still leaves a move" {
  answer = within(Treadmill { first_moves: 2, later_moves: 2 }, 200_000, round: 200_000)
  expect answer.stop == :out_of_budget and answer.depth == 1
  expect answer.advice.move() == 0 and answer.moves_tried == 200_000
}

test "forced moves don't carry a large budget past 240" {
  answer = within(Treadmill { first_moves: 2 }, 30_000_000, round: 1000)
  expect answer.stop == :greatest_depth and answer.depth == 240
  expect answer.advice.line.size == 240 and answer.moves_tried == 723
}

test "a greatest depth or a fixed depth that's given can be past 240" {
  answer = within(walk(), 2_000_000, greatest_depth: each(5000, Int.max_value()))
  expect answer.stop == :out_of_budget and answer.depth == 999
  expect answer.advice.scores == [999, 999, 999]
  expect advise(walk(), 1000, :selfish, :first_listed).scores == [1000, 1000, 1000]
}

test "a game of 240 moves is seen to its end, and a longer one only with a greatest depth" {
  inside = within(walk(length: 240), 2_000_000)
  expect inside.stop == :final and inside.depth == 240
  beyond = within(walk(length: 241), 2_000_000)
  expect beyond.stop == :greatest_depth and beyond.depth == 240
  allowed = within(walk(length: 241), 2_000_000, greatest_depth: 5000)
  expect allowed.stop == :final and allowed.depth == 241
}

// A walk that panics if it's taken past 240 steps.
data Cliff { path: Walk<Int> }

Cliff is Game {
  fn moves(self) -> List<Int> { @path.moves() }
  fn turn(self) -> Player { @path.turn() }
  fn scores(self) -> List<Int> { @path.scores() }

  fn after(self, move: Int) -> Cliff {
    if @path.steps == 240 { panic("it looked more than 240 moves ahead") }
    Cliff { path: @path.after(move) }
  }
}

// Twice the legal moves are always enough for an answer.
type EnoughBudget = Int where it >= 4

test "no budget or round tries a move past 240, even in a search that it doesn't finish" (
  exits: u64,
  budget: EnoughBudget,
  round: Round,
  prune: Bool,
) {
  game = Cliff { path: Walk { ..walk(), exits } }
  answer = advise_within(game, budget, :selfish, :first_listed, prune, round: round)
  expect answer == advise_within(game, budget, :selfish, :first_listed, prune, 240, round)
}
