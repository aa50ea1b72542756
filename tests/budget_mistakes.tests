// What's refused under a budget, other than the budget itself.
import lookahead { Limits, advise, advise_within }
import ./games { Sticks, bold, gamble, safe, within }
import ./trees { Tree, end, fork, limited }

test "a request that makes no sense gets its own failure, whatever the budget" {
  (game, budget) = (Sticks { left: each(0, 5) }, each(0, 10_000))
  expect advise_within(game, budget, :selfish, :hurt(7)) fails :no_such_player(7)
  expect advise_within(game, budget, :teams([[0], [0]]), :hurt(1)) fails :in_two_teams(0)
  expect advise_within(game, budget, :mixed([]), :hurt(1)) fails :wrong_stance_count(0)
  impossible = limited(fork(0, [end([0, 0, 0])]), Limits { lowest: 1, highest: 0 })
  expect within(impossible, budget) fails :impossible_limits
}

test "the limits have to hold at every depth that's tried" {
  game = gamble([5, 2, 2], [50, 2, 2], [0, 4, 5])
  expect within(game, 1000) fails :outside_limits([50, 2, 2])
  expect advise(game, 1, :selfish, :first_listed).move() == bold
  expect advise(game, 3, :selfish, :first_listed).move() == safe
}

test "an answer for depth 0 holds the starting scores to the limits" {
  game = Tree { ..gamble([5, 2, 2], [5, 2, 2], [0, 4, 5]), estimate: [50, 2, 2] }
  expect within(game, 1000, greatest_depth: 0) fails :outside_limits([50, 2, 2])
  expect within(Tree { ..game, branches: [] }, 1000) fails :outside_limits([50, 2, 2])
}

test "a mistake that the unfinished search meets is a failure" {
  // Depth 1 takes three moves, and depth 2 would take five more.
  bad_score = fork(0, [Tree { ..fork(1, [end([1])]), estimate: [5, 0, 0] }, end([3, 3, 3])])
  expect within(bad_score, 4).depth == 1
  expect within(bad_score, 5) fails :wrong_score_count([1])
  bad_turn = fork(0, [fork(7, [end([5, 0, 0])]), end([3, 3, 3])])
  expect within(bad_turn, 3).depth == 1
  expect within(bad_turn, 4) fails :no_such_player(7)
  expect within(bad_turn.branches[0], 0) fails :no_such_player(7)
}

test "a bad score that's met before the budget runs out is the failure, even at depth 1" {
  endings = fork(0, [end([3, 3, 3]), end([50, 0, 0]), end([1, 1, 1])])
  game = limited(endings, Limits { lowest: 0, highest: 9 })
  expect within(game, 1) fails :budget_too_small(1)
  expect within(game, 2) fails :outside_limits([50, 0, 0])
}
