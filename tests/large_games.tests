import lookahead { Game, Player, advise }
import ./trees { end, fork }

// Players take turns to carry a pot one step further, or to stop and leave everyone with nothing.
data Relay { players: Int, steps: Int, length: Int, is_stopped: Bool = false }

Relay is Game {
  fn moves(self) -> List<Bool> {
    if @is_stopped or @steps == @length { [] } else { [true, false] }
  }

  fn after(self, move: Bool) -> Relay { Relay { ..self, steps: @steps + 1, is_stopped: not move } }
  fn turn(self) -> Player { @steps % @players }
  fn scores(self) -> List<Int> {
    List.filled(@players, if @is_stopped { 0 } else { @steps })
  }
}

test "a line can be a thousand moves long" {
  advice = advise(Relay { players: 3, steps: 0, length: 1000 }, 1000, :selfish, :first_listed)
  expect advice.line.size == 1000 and advice.scores == [1000, 1000, 1000]
}

test "a long line isn't searched all over again at each of its moves" {
  // This game can end in 1,001 ways.
  advice = advise(Relay { players: 3, steps: 0, length: 1000 }, 1000, :selfish, :first_listed)
  expect advice.positions_scored <= 2 * 1001
}

test "a game can have a thousand players" {
  game = Relay { players: 1000, steps: 0, length: 20 }
  expect advise(game, 20, :selfish, :first_listed).scores == List.filled(1000, 20)
  expect advise(game, 20, :ganged_up(999), :first_listed).scores == List.filled(1000, 0)
}

test "a game can have just one player" {
  game = fork(0, [end([3]), end([7]), end([7])])
  selfish = advise(game, 1, :selfish, :first_listed)
  expect selfish.move() == 1 and selfish.scores == [7] and selfish.kingmakers.is_empty()
  ganged_up = advise(game, 1, :ganged_up(0), :last_listed)
  expect ganged_up.move() == 2 and ganged_up.scores == [7] and ganged_up.kingmakers.is_empty()
}
