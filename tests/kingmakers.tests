import lookahead { Alternative, Kingmaker, Ties, advise }
import ./trees { end, fork }

test "a player who loses either way decides who wins" {
  game = fork(0, [end([1, 1, 1]), fork(2, [end([9, 0, 1]), end([5, 5, 0]), end([0, 9, 1])])])
  expect advise(game, 2, :selfish, :first_listed).kingmakers == [
    Kingmaker {
      step: 1,
      player: 2,
      affected: [0, 1],
      alternatives: [Alternative { move: 2, scores: [0, 9, 1] }],
    },
  ]
}

test "only the players and the moves that differ are named, in the game's order" {
  game = fork(0, [end([5, 1, 3]), end([5, 2, 3]), end([5, 1, 3]), end([5, 4, 3]), end([5, 1, 3])])
  ties = each(Ties.first_listed, Ties.last_listed)
  [found] = advise(game, 1, :selfish, ties).kingmakers else panic("there should be one")
  expect found.affected == [1] and found.alternatives.map(other => other.move) == [1, 3]
}

test "a tie that changes nobody's score isn't reported" {
  game = fork(0, [end([5, 1, 3]), end([5, 1, 3])])
  expect advise(game, 1, :selfish, :first_listed).kingmakers == []
}

test "a tie among moves that the player wouldn't make isn't reported" {
  game = fork(0, [end([1, 9, 0]), end([1, 0, 9]), end([2, 4, 4])])
  expect advise(game, 1, :selfish, :first_listed).kingmakers == []
}

test "a tie off the line isn't reported" {
  game = fork(0, [end([5, 0, 0]), fork(1, [end([0, 5, 9]), end([9, 5, 0])])])
  expect advise(game, 2, :selfish, :first_listed).kingmakers == []
}

test "a player is indifferent by their aim, and their own score isn't someone else's" {
  costly = fork(1, [end([2, 0, 7]), end([2, 9, 7])])
  expect advise(costly, 1, :ganged_up(0), :first_listed).kingmakers == []

  split = fork(0, [end([6, 0, 1]), end([2, 4, 1])])
  advice = advise(split, 1, :teams([[0, 1]]), :first_listed)
  expect advice.kingmakers.map(found => found.affected) == [[1]]
}

test "a player is a kingmaker even where the tie rule settles their choice, at their own expense" {
  game = fork(0, [end([9, 0, 0]), end([0, 0, 9])])
  advice = advise(game, 1, :teams([[0, 2]]), :hurt(0))
  expect advice.move() == 1 and advice.scores == [0, 0, 9]
  alternative = Alternative { move: 0, scores: [9, 0, 0] }
  expect advice.kingmakers
    == [Kingmaker { step: 0, player: 0, affected: [2], alternatives: [alternative] }]
}

test "a fellow ganger's score is someone else's" {
  game = fork(0, [fork(1, [end([2, 0, 7]), end([2, 0, 1]), end([3, 9, 9])])])
  advice = advise(game, 2, :ganged_up(0), :first_listed)
  expect advice.scores == [2, 0, 7]
  alternative = Alternative { move: 1, scores: [2, 0, 1] }
  expect advice.kingmakers
    == [Kingmaker { step: 1, player: 1, affected: [2], alternatives: [alternative] }]
}
