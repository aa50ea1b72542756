// How far a budget gets, and when it's too small.
import lookahead { advise_within }
import ./games { Treadmill, sticks, within }
import ./trees { Tree, end, fork, moves_of }

test "a budget can be used exactly, and one move fewer loses a depth" {
  ample = sticks(5, 10_000, greatest_depth: 3)
  expect sticks(5, ample.moves_tried, greatest_depth: 3) == ample
  short = sticks(5, ample.moves_tried - 1, greatest_depth: 3)
  expect short.stop == :out_of_budget and short.depth == 2
  expect moves_of(short.advice) == [1, 1] and short.advice.kingmakers.is_empty()
}

test "twice the legal moves are enough for depth 1" {
  answer = sticks(5, 4)
  expect answer.stop == :out_of_budget and answer.depth == 1 and answer.moves_tried == 4
  expect answer.advice.move() == 1 and answer.advice.scores == [0, 0, 0]
}

test "a budget that can't finish depth 1 is refused" {
  budget = each(0, 1)
  expect sticks(5, budget) fails :budget_too_small(budget)
}

test "forced moves count, so a game that never ends runs out of budget" {
  answer = within(Treadmill {}, 1_000_000, greatest_depth: 1_000_000)
  expect answer.stop == :out_of_budget and answer.moves_tried == 1_000_000
  expect answer.depth >= 1413 and answer.advice.line.size == answer.depth
}

test "on one budget, a gang's search can go deeper than a selfish one, and expect more" {
  promising = Tree { ..fork(1, [end([9, 0, 0])]), estimate: [1, 0, 0] }
  game = fork(0, [promising, fork(1, List.filled(5, end([0, 0, 0])))])
  selfish = within(game, 10)
  expect selfish.stop == :out_of_budget and selfish.depth == 1 and selfish.moves_tried == 10
  expect selfish.advice.scores == [1, 0, 0]
  ganged_up = advise_within(game, 10, :ganged_up(0), :first_listed)
  expect ganged_up.stop == :final and ganged_up.depth == 2 and ganged_up.moves_tried == 9
  expect ganged_up.advice.scores == [9, 0, 0]
}
