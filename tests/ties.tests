import lookahead { Player, Ties, advise }
import ./trees { Tree, end, fork, moves_of }

// Player 0 gets 5 from all but the first move and the last.
fn five_way_tie() -> Tree {
  fork(0, [
    end([4, 9, 9]),
    end([5, 3, 3]),
    end([5, 8, 1]),
    end([5, 1, 7]),
    end([5, 8, 2]),
    end([5, 4, 4]),
    end([4, 0, 0]),
  ])
}

fn chosen(ties: Ties) -> Int? { advise(five_way_tie(), 1, :selfish, ties).move() }

test "a tie goes to the first or the last of the best moves" {
  expect chosen(:first_listed) == 1 and chosen(:last_listed) == 5
}

test "a tie can help or hurt a player, but never at the mover's expense" {
  expect chosen(:help(2)) == 3 and chosen(:hurt(2)) == 2 and chosen(:hurt(1)) == 3
}

test "a tie that the rule leaves goes to the first move" {
  expect chosen(:help(1)) == 2 and chosen(:hurt(0)) == 1
}

fn next_players_score(mover: Player, scores: [Int]) -> Int { scores[(mover + 1) % scores.size] }

test "the user's own rule is told who's moving" {
  game = fork(1, [end([9, 5, 0]), fork(2, [end([0, 5, 3]), end([1, 5, 3])])])
  expect moves_of(advise(game, 2, :selfish, :ranked_by(next_players_score))) == [1, 1]
}

test "how a later tie will go changes the move that's advised now" {
  game = fork(0, [end([3, 3, 3]), fork(1, [end([0, 5, 9]), end([9, 5, 0])])])
  expect moves_of(advise(game, 2, :selfish, :help(0))) == [1, 1]
  expect moves_of(advise(game, 2, :selfish, :hurt(0))) == [0]
}

test "a rule about a player who doesn't exist is refused, even if there's no tie" {
  nobody = each(-1, 3)
  ties = each(Ties.help(nobody), Ties.hurt(nobody))
  expect advise(end([1, 2, 3]), 1, :selfish, ties) fails :no_such_player(nobody)
}
