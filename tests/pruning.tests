import lookahead { Assumption, Limits, Ties, advise }
import ./trees { Tree, end, fork, limited, moves_of }

const ten_points = Limits { lowest: 0, lowest_total: 10, highest_total: 10 }

// The search fails if it scores this, so advice shows that it was pruned.
fn trap() -> Tree { end([]) }

fn expect_trap_is_pruned(game: Tree, assumption: Assumption, ties: Ties) {
  _ = advise(game, 9, assumption, ties)
  expect advise(game, 9, assumption, ties, prune: false) fails :wrong_score_count([])
}

test "a selfish reply that leaves too little is enough to drop a move" {
  game = fork(0, [end([4, 3, 3]), fork(1, [end([1, 7, 2]), trap()])])
  expect_trap_is_pruned(limited(game, ten_points), :selfish, :first_listed)
  expect advise(game, 9, :selfish, :first_listed) fails :wrong_score_count([])
}

test "a player who has the highest possible score looks no further" {
  game = fork(0, [end([4, 3, 3]), fork(1, [end([0, 5, 0]), trap()])])
  expect_trap_is_pruned(limited(game, Limits { highest: 5 }), :selfish, :first_listed)
}

test "players with different victims are pruned by what those victims must share" {
  // Players 2 and 3 have at least 10 between them. Player 0 can hold player 2 to 5, which is out of
  // reach once player 1 can hold player 3 to 4.
  game = fork(0, [end([6, 6, 5, 7]), fork(1, [end([7, 7, 6, 4]), trap()])])
  limits = Limits { lowest: 0, highest: 7, lowest_total: 24, highest_total: 24 }
  feuds = Assumption.mixed([:hostile_to(2), :hostile_to(3), :selfish, :selfish])
  expect_trap_is_pruned(limited(game, limits), feuds, :first_listed)
}

// Player 0 is sure of 4, and three moves down, player 1 can hold them to 1.
fn deep_refutation() -> Tree {
  refuted = fork(1, [end([1, 5, 4]), trap()])
  fork(0, [end([4, 3, 3]), fork(2, [fork(0, [refuted, end([2, 4, 4])])])])
}

test "a gang is pruned at any depth, with no limits" {
  expect_trap_is_pruned(deep_refutation(), :ganged_up(0), :first_listed)
}

test "two teams that share a fixed total are pruned at any depth" {
  expect_trap_is_pruned(limited(deep_refutation(), ten_points), :teams([[1, 2]]), :first_listed)
}

test "a selfish player's bound isn't carried past a third player" {
  // Once player 2 has 7, player 0 can't get 4 from that branch. But its last move is worse for
  // player 1, who then turns to a branch that gives player 0 a 6.
  third = fork(2, [end([0, 3, 7]), end([1, 1, 8])])
  game = fork(0, [end([4, 3, 3]), fork(1, [end([6, 2, 2]), third])])
  expect advise(limited(game, ten_points), 3, :selfish, :first_listed).scores == [6, 2, 2]
}

test "a tie isn't pruned if the rule might prefer it" {
  tie = fork(1, [end([4, 6, 0]), fork(2, [end([0, 6, 4]), end([0, 7, 3])])])
  game = limited(fork(0, [end([2, 4, 4]), tie]), ten_points)
  expect moves_of(advise(game, 3, :selfish, :first_listed)) == [1, 0]
  expect moves_of(advise(game, 3, :selfish, :help(2))) == [0]
}

test "a rule about a gang's victim doesn't hold back pruning" {
  tie = fork(1, [end([2, 0, 0]), fork(0, [end([2, 1, 1]), trap()])])
  game = fork(0, [tie, end([5, 0, 0])])
  expect_trap_is_pruned(game, :ganged_up(0), each(Ties.help(0), Ties.hurt(0)))
}
