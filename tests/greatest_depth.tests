// Where a budget stops when it could go on: at the greatest depth, which is 240 unless it's given.
import lookahead { DeepestAdvice, Game, Player, Round, advise, advise_within }
import ./games { Sticks, Treadmill, largest_whole_number, sticks, within }
import ./trees { moves_of }
import ./walk { Walk, walk }

test "it stops at the greatest depth" {
  DeepestAdvice { advice, depth, stop, .. } = sticks(5, 10_000, greatest_depth: 3)
  expect stop == :greatest_depth and depth == 3
  expect moves_of(advice) == [1, 1, 1] and advice.scores == [0, 0, 0]
  expect advice.kingmakers.map(found => (found.player, found.step)) == [(0, 0), (1, 1)]
  expect advice.kingmakers.all(found => found.affected == [2])
}

test "a greatest depth of 0 needs no budget" {
  answer = sticks(5, 0, greatest_depth: 0)
  expect answer.stop == :greatest_depth and answer.depth == 0 and answer.moves_tried == 0
  expect answer.advice.move() is none and answer.advice.scores == [0, 0, 0]
}

test "the largest whole number, as a greatest depth, means to the end, even with such a round" {
  largest = largest_whole_number()
  advice = advise(Sticks { left: 5 }, 5, :selfish, :hurt(1))
  by_move = sticks(5, 10_000, greatest_depth: largest)
  expect by_move == DeepestAdvice { advice, depth: 5, moves_tried: 92, stop: :final }
  at_once = sticks(5, 10_000, greatest_depth: largest, round: largest)
  expect at_once.advice == advice and at_once.stop == :final and at_once.depth == largest
}

test "with no greatest depth, a budget stops at 240" {
  (budget, round, moves_tried) =
    each((2_000_000, 1, 115_440), (500_000, 3, 38_803), (500_000, 7, 17_588))
  answer = within(walk(), budget, round: round)
  expect answer.stop == :greatest_depth and answer.depth == 240
  expect answer.advice.scores == [240, 240, 240] and answer.moves_tried == moves_tried
}

test "a game of 240 moves is seen to its end, and a longer one only with a greatest depth" {
  inside = within(walk(length: 240), 2_000_000)
  expect inside.stop == :final and inside.depth == 240
  beyond = within(walk(length: 241), 2_000_000)
  expect beyond.stop == :greatest_depth and beyond.depth == 240
  allowed = within(walk(length: 241), 2_000_000, greatest_depth: 5000)
  expect allowed.stop == :final and allowed.depth == 241
}

test "a greatest depth that's given can be past 240" {
  answer = within(walk(), 2_000_000, greatest_depth: each(5000, Int.max_value()))
  expect answer.stop == :out_of_budget and answer.depth == 999
  expect answer.advice.scores == [999, 999, 999]
}

test "forced moves don't carry a large budget past 240" {
  answer = within(Treadmill { first_moves: 2 }, 30_000_000, round: 1000)
  expect answer.stop == :greatest_depth and answer.depth == 240
  expect answer.advice.line.size == 240 and answer.moves_tried == 723
}

test "a round that's too long for the stack still leaves a move" {
  answer = within(Treadmill { first_moves: 2, later_moves: 2 }, 200_000, round: 200_000)
  expect answer.stop == :out_of_budget and answer.depth == 1
  expect answer.advice.move() == 0 and answer.moves_tried == 200_000
}

// A walk that panics if it's taken past 240 steps.
data Cliff { path: Walk<Int> }

Cliff is Game {
  fn moves(self) -> List<Int> { @path.moves() }
  fn turn(self) -> Player { @path.turn() }
  fn scores(self) -> List<Int> { @path.scores() }

  fn after(self, move: Int) -> Cliff {
    if @path.steps == 240 { panic("it looked more than 240 moves ahead") }
    Cliff { path: @path.after(move) }
  }
}

// Twice the legal moves are always enough for an answer.
type EnoughBudget = Int where it >= 4

test "no budget or round tries a move past 240, even in a search that it doesn't finish" (
  exits: u64,
  budget: EnoughBudget,
  round: Round,
  prune: Bool,
) {
  game = Cliff { path: Walk { ..walk(), exits } }
  answer = advise_within(game, budget, :selfish, :first_listed, prune, round: round)
  expect answer == advise_within(game, budget, :selfish, :first_listed, prune, 240, round)
}
