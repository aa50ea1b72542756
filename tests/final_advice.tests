// When a budget stops because no greater depth could change its advice.
import lookahead { Alternative, DeepestAdvice, Depth, Limits, advise_within }
import ./games { bold, gamble, safe, sticks, within }
import ./trees { Tree, end, fork, limited, moves_of }

test "the advice is final once the whole game is in view" {
  greatest_depth: Depth? = each(none, 5, Int.max_value())
  budget = each(10_000, Int.max_value())
  DeepestAdvice { advice, depth, stop, .. } = sticks(5, budget, greatest_depth)
  expect stop == :final and 4 <= depth <= 5
  expect moves_of(advice) == [1, 1, 1, 2] and advice.scores == [1, 0, 0]
  expect advice.kingmakers.map(found => (found.player, found.step)) == [(1, 1)]
  expect advice.kingmakers[0].affected == [0, 2]
  expect advice.kingmakers[0].alternatives == [Alternative { move: 2, scores: [0, 0, 1] }]
}

test "a game that's over is final at depth 0, with no budget" {
  greatest_depth: Depth? = each(none, 0, 3)
  answer = sticks(0, 0, greatest_depth)
  expect answer.stop == :final and answer.depth == 0 and answer.moves_tried == 0
  expect answer.advice.move() is none and answer.advice.scores == [0, 0, 1]
}

test "a gamble is seen to fail only from far enough ahead, whatever the starting scores" {
  game = Tree { ..gamble([5, 2, 2], [5, 2, 2], [0, 4, 5]), estimate: each([0, 0, 0], [50, 2, 2]) }
  far = within(game, 1000)
  expect far.stop == :final and far.depth == 3
  expect far.advice.move() == safe and far.advice.scores == [3, 3, 3]
  near = within(game, 1000, greatest_depth: 2)
  expect near.stop == :greatest_depth and near.depth == 2
  expect near.advice.move() == bold and near.advice.scores == [5, 2, 2]
}

test "a line that ends the game isn't enough to be final" {
  game = gamble([1, 2, 2], [1, 2, 2], [9, 0, 0])
  near = within(game, 1000, greatest_depth: 2)
  expect near.stop == :greatest_depth
  expect near.advice.move() == safe and near.advice.scores == [3, 3, 3]
  far = within(game, 1000)
  expect far.stop == :final and far.depth == 3
  expect far.advice.move() == bold and far.advice.scores == [9, 0, 0]
}

test "it isn't final if the depth cut short only the hunt for kingmakers" {
  // Player 1 can't do better than 9, so the line is found with no look at their second move.
  reply = fork(1, [end([5, 9, 0]), fork(2, [end([0, 9, 5])])])
  game = limited(fork(0, [end([3, 3, 3]), reply]), Limits { lowest: 0, highest: 9 })
  near = within(game, 1000, greatest_depth: 2)
  expect near.stop == :greatest_depth and near.advice.kingmakers.is_empty()
  far = within(game, 1000)
  expect far.stop == :final and far.advice.kingmakers.size == 1
}

test "wrong limits can give final advice, if the scores that break them are pruned" {
  reply = fork(1, [end([0, 9, 0]), end([8, 10, 0])])
  game = limited(fork(0, [end([3, 3, 3]), reply]), Limits { lowest: 0, highest: 9 })
  answer = within(game, 1000)
  expect answer.stop == :final and answer.depth == 2 and answer.moves_tried == 7
  expect answer.advice.scores == [3, 3, 3]
  expect advise_within(game, 1000, :selfish, :first_listed, prune: false) fails :outside_limits([
    8, 10, 0,
  ])
}
