// Games with very few players, or very many.
import lookahead { advise }
import ./trees { end, fork }
import ./walk { Walk, walk }

test "a game can have just one player" {
  game = fork(0, [end([3]), end([7]), end([7])])
  selfish = advise(game, 1, :selfish, :first_listed)
  expect selfish.move() == 1 and selfish.scores == [7] and selfish.kingmakers.is_empty()
  ganged_up = advise(game, 1, :ganged_up(0), :last_listed)
  expect ganged_up.move() == 2 and ganged_up.scores == [7] and ganged_up.kingmakers.is_empty()
}

test "a game can have a thousand players" {
  game = Walk { ..walk(length: 20), players: 1000 }
  expect advise(game, 20, :selfish, :first_listed).scores == List.filled(1000, 20)
  expect advise(game, 20, :ganged_up(999), :first_listed).scores == List.filled(1000, 0)
}
