import lookahead { Step, advise }
import ./games { Sticks, largest_whole_number }
import ./trees { Tree, end, fork, moves_of }
import ./walk { walk }

fn three_turns() -> Tree {
  fork(0, [
    fork(1, [end([9, 1, 0]), end([2, 3, 5])]),
    fork(1, [end([0, 2, 8]), fork(2, [end([1, 9, 0]), end([4, 4, 2])])]),
  ])
}

test "each player picks what's best for their own score" {
  advice = advise(three_turns(), 3, :selfish, :first_listed)
  expect advice.move() == 1 and advice.scores == [4, 4, 2]
  expect advice.line
    == [Step { player: 0, move: 1 }, Step { player: 1, move: 1 }, Step { player: 2, move: 1 }]
}

test "estimates are used where the depth runs out" {
  advice = advise(three_turns(), 2, :selfish, :first_listed)
  expect moves_of(advice) == [0, 1] and advice.scores == [2, 3, 5]
}

test "a depth past the end of the game costs nothing" {
  expect advise(three_turns(), Int.max_value(), :selfish, :first_listed).scores == [4, 4, 2]
}

test "the largest whole number, as a depth, means to the end" {
  advice = advise(Sticks { left: 5 }, largest_whole_number(), :selfish, :hurt(1))
  expect moves_of(advice) == [1, 1, 1, 2] and advice.scores == [1, 0, 0]
  expect advice.kingmakers.map(found => (found.player, found.step)) == [(1, 1)]
}

test "a line can be a thousand moves long, whether or not the game ends there" {
  advice = advise(each(walk(length: 1000), walk()), 1000, :selfish, :first_listed)
  expect advice.line.size == 1000 and advice.scores == [1000, 1000, 1000]
}

test "a player may move twice in a row" {
  game = fork(2, [end([5, 5, 1]), fork(2, [end([9, 9, 0]), end([0, 0, 2])])])
  expect moves_of(advise(game, 2, :selfish, :first_listed)) == [1, 1]
}

test "there's no move in a finished game, or at depth 0" {
  over = advise(end([1, 2, 3]), 5, :selfish, :first_listed)
  expect over.move() is none and over.scores == [1, 2, 3]
  shallow = advise(three_turns(), 0, :selfish, :first_listed)
  expect shallow.move() is none and shallow.scores == [0, 0, 0]
}

test "a turn that's nobody's is refused" {
  player = each(-1, 3)
  game = fork(0, [end([0, 0, 0]), fork(player, [end([1, 2, 3])])])
  expect advise(game, 2, :selfish, :first_listed) fails :no_such_player(player)
}

test "a turn that's nobody's is refused at the start, and where the move is forced" {
  player = each(-1, 3)
  leaf = end([1, 2, 3])
  game = each(fork(player, [leaf, leaf]), fork(player, [leaf]), fork(0, [fork(player, [leaf])]))
  prune = each(true, false)
  expect advise(game, 2, :selfish, :first_listed, prune) fails :no_such_player(player)
}

test "whose turn it is doesn't matter where the search stops" {
  game = fork(0, [end([0, 0, 0]), fork(7, [end([1, 2, 3])])])
  expect advise(game, 1, :selfish, :first_listed).move() == 0
}

test "a position with too few or too many scores is refused" {
  expect advise(
    fork(0, [end([0, 0, 0]), end([1, 2])]),
    1,
    :selfish,
    :first_listed,
  ) fails :wrong_score_count([1, 2])
  expect advise(
    fork(0, [end([0, 0, 0]), end([1, 2, 3, 4])]),
    1,
    :selfish,
    :first_listed,
  ) fails :wrong_score_count(_)
}
