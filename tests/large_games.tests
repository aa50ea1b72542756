import lookahead { advise }
import ./trees { end, fork }
import ./walk { Walk, walk }

test "a line can be a thousand moves long" {
  advice = advise(walk(length: 1000), 1000, :selfish, :first_listed)
  expect advice.line.size == 1000 and advice.scores == [1000, 1000, 1000]
}

test "a long line isn't searched all over again at each of its moves" {
  // This game can end in 1,001 ways.
  advice = advise(walk(length: 1000), 1000, :selfish, :first_listed)
  expect advice.positions_scored <= 2 * 1001
}

test "a game can have a thousand players" {
  game = Walk { ..walk(length: 20), players: 1000 }
  expect advise(game, 20, :selfish, :first_listed).scores == List.filled(1000, 20)
  expect advise(game, 20, :ganged_up(999), :first_listed).scores == List.filled(1000, 0)
}

test "a game can have just one player" {
  game = fork(0, [end([3]), end([7]), end([7])])
  selfish = advise(game, 1, :selfish, :first_listed)
  expect selfish.move() == 1 and selfish.scores == [7] and selfish.kingmakers.is_empty()
  ganged_up = advise(game, 1, :ganged_up(0), :last_listed)
  expect ganged_up.move() == 2 and ganged_up.scores == [7] and ganged_up.kingmakers.is_empty()
}
