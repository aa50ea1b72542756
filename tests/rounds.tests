// Deepening by whole rounds.
import lookahead { DeepestAdvice, Depth, Round, Stop, advise, advise_within }
import ./games { Sticks, Treadmill, bold, gamble, safe, sticks, within }
import ./trees { end, fork, moves_of }

test "it answers from the deepest whole round, which may be shallower or deeper than without" {
  (budget, depth, without) = each((100, 3, 4), (300, 6, 5))
  answer = sticks(10, budget, round: 3)
  expect answer.stop == :out_of_budget and answer.depth == depth
  expect moves_of(answer.advice) == List.filled(depth, 1) and answer.advice.scores == [0, 0, 0]
  expect answer.advice.kingmakers.is_empty()
  expect sticks(10, budget).depth == without
}

test "a round of 1 is the same as none" {
  (budget, stop, depth, moves_tried) =
    each((20, Stop.out_of_budget, 2, 20), (10_000, Stop.final, 5, 92))
  answer = sticks(5, budget, round: 1)
  expect answer.stop == stop and answer.depth == depth and answer.moves_tried == moves_tried
  expect answer == advise_within(Sticks { left: 5 }, budget, :selfish, :hurt(1))
}

test "rounds get further in a game that never ends" {
  answer = within(Treadmill {}, 1_000_000, greatest_depth: 1_000_000, round: 3)
  expect answer.stop == :out_of_budget and answer.moves_tried == 1_000_000
  expect answer.depth >= 2445 and answer.depth % 3 == 0 and answer.advice.line.size == answer.depth
}

test "a budget that can't finish a round gets depth 1, and is refused only if it can't finish that" {
  (round, greatest_depth): (Round, Depth?) = (each(2, 3, Int.max_value()), each(none, 2))
  answer = sticks(10, 4, greatest_depth, round)
  expect answer.stop == :out_of_budget and answer.depth == 1 and answer.moves_tried == 4
  expect answer.advice.move() == 1 and answer.advice.scores == [0, 0, 0]
  expect sticks(10, 1, greatest_depth, round) fails :budget_too_small(1)
}

test "depth 1 is paid for before the first round is" {
  (budget, depth) = each((23, 1), (24, 3))
  answer = sticks(10, budget, round: 3)
  expect answer.stop == :out_of_budget and answer.depth == depth and answer.moves_tried == budget
  expect answer.advice.scores == [0, 0, 0]
}

test "depth 0 needs no budget, whatever the round" {
  over = sticks(0, 0, round: 3)
  expect over.stop == :final and over.depth == 0 and over.moves_tried == 0
  expect over.advice.move() is none and over.advice.scores == [0, 0, 1]
  held = sticks(5, 0, greatest_depth: 0, round: 3)
  expect held.stop == :greatest_depth and held.depth == 0
  expect held.advice.move() is none and held.advice.scores == [0, 0, 0]
}

test "a greatest depth cuts a round short" {
  DeepestAdvice { advice, depth, stop, .. } = sticks(10, 10_000, greatest_depth: 7, round: 3)
  expect stop == :greatest_depth and depth == 7
  expect moves_of(advice) == [2, 1, 1, 2, 1, 1, 2] and advice.scores == [1, 0, 0]
  expect advice.kingmakers.map(found => (found.player, found.step)) == [(1, 1), (1, 4)]
  expect advice.kingmakers.all(found => found.affected == [0, 2])
  expect sticks(10, 300, greatest_depth: 7, round: 3) == sticks(10, 300, round: 3)
}

test "a gamble is seen to fail in whole rounds, unless the greatest depth stops short of it" {
  game = gamble([5, 2, 2], [5, 2, 2], [0, 4, 5])
  far = within(game, 1000, round: 2)
  expect far.stop == :final and far.advice.move() == safe and far.advice.scores == [3, 3, 3]
  near = within(game, 1000, greatest_depth: 2, round: 3)
  expect near.stop == :greatest_depth and near.depth == 2
  expect near.advice.move() == bold and near.advice.scores == [5, 2, 2]
}

test "a round can be longer than the game" {
  // The first round can end before the greatest depth, on it or after it, even at the top of an
  // Int.
  round = each(3, 1000, Int.max_value() - 1, Int.max_value())
  greatest_depth: Depth? = each(none, Int.max_value() - 1)
  DeepestAdvice { advice, depth, stop, .. } = sticks(5, 10_000, greatest_depth, round)
  expect stop == :final and advice == advise(Sticks { left: 5 }, depth, :selfish, :hurt(1))
  expect moves_of(advice) == [1, 1, 1, 2] and advice.scores == [1, 0, 0]
  expect advice.kingmakers.map(found => (found.player, found.step)) == [(1, 1)]
}

test "final advice is reported at the depth that was searched, even far past the game's end" {
  (greatest_depth, depth): (Depth?, Depth) = each((none, 240), (5000, 1000))
  game = fork(0, [fork(1, [fork(2, [end([1, 2, 3])])])])
  answer = within(game, 100, greatest_depth, round: 1000)
  expect answer.stop == :final and answer.depth == depth and answer.moves_tried == 4
  expect answer.advice.scores == [1, 2, 3]
}

test "a bad estimate is a failure at depth 1 or the end of a round, and isn't seen in between" {
  early = gamble([50, 2, 2], [5, 2, 2], [0, 4, 5])
  expect within(early, 1000, round: 3) fails :outside_limits([50, 2, 2])
  late = gamble([5, 2, 2], [50, 2, 2], [0, 4, 5])
  expect within(late, 1000, round: 2) fails :outside_limits([50, 2, 2])
  expect within(late, 1000, round: 3).advice.move() == safe
}
