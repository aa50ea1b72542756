import lookahead {
  Alternative, Budget, DeepestAdvice, Depth, Game, Limits, Player, Round, Stop, advise,
  advise_within,
}
import ./games { Sticks, Treadmill, bold, gamble, safe, sticks, within }
import ./trees { Tree, end, fork, limited, moves_of }

test "the advice is final once the whole game is in view" {
  greatest_depth: Size? = each(none, 5, 1 << 56)
  budget = each(10_000, Int.max_value())
  DeepestAdvice { advice, depth, stop, .. } = sticks(5, budget, greatest_depth)
  expect stop == :final and 4 <= depth <= 5
  expect moves_of(advice) == [1, 1, 1, 2] and advice.scores == [1, 0, 0]
  expect advice.kingmakers.map(found => (found.player, found.step)) == [(1, 1)]
  expect advice.kingmakers[0].affected == [0, 2]
  expect advice.kingmakers[0].alternatives == [Alternative { move: 2, scores: [0, 0, 1] }]
}

// The compiler would refuse a constant that didn't fit, so this is read at run time.
fn largest_whole_number() -> Int { "9223372036854775807".to_int() else panic("it's an Int") }

test "the largest whole number, as a depth, means to the end" {
  advice = advise(Sticks { left: 5 }, largest_whole_number(), :selfish, :hurt(1))
  expect moves_of(advice) == [1, 1, 1, 2] and advice.scores == [1, 0, 0]
  expect advice.kingmakers.map(found => (found.player, found.step)) == [(1, 1)]
}

test "so it does as a greatest depth, even if the round is that large too" {
  largest = largest_whole_number()
  advice = advise(Sticks { left: 5 }, 5, :selfish, :hurt(1))
  by_move = sticks(5, 10_000, greatest_depth: largest)
  expect by_move == DeepestAdvice { advice, depth: 5, moves_tried: 92, stop: :final }
  at_once = sticks(5, 10_000, greatest_depth: largest, round: largest)
  expect at_once.advice == advice and at_once.stop == :final and at_once.depth == largest
}

test "a trap is seen only from far enough ahead, whatever the starting scores" {
  game = Tree { ..gamble([5, 2, 2], [5, 2, 2], [0, 4, 5]), estimate: each([0, 0, 0], [50, 2, 2]) }
  far = within(game, 1000)
  expect far.stop == :final and far.depth == 3
  expect far.advice.move() == safe and far.advice.scores == [3, 3, 3]
  near = within(game, 1000, greatest_depth: 2)
  expect near.stop == :greatest_depth and near.depth == 2
  expect near.advice.move() == bold and near.advice.scores == [5, 2, 2]
}

test "a line that ends the game isn't enough to be final" {
  game = gamble([1, 2, 2], [1, 2, 2], [9, 0, 0])
  near = within(game, 1000, greatest_depth: 2)
  expect near.stop == :greatest_depth
  expect near.advice.move() == safe and near.advice.scores == [3, 3, 3]
  far = within(game, 1000)
  expect far.stop == :final and far.depth == 3
  expect far.advice.move() == bold and far.advice.scores == [9, 0, 0]
}

test "it isn't final if the depth cut short only the hunt for kingmakers" {
  // Player 1 can't do better than 9, so the line is found with no look at their second move.
  reply = fork(1, [end([5, 9, 0]), fork(2, [end([0, 9, 5])])])
  game = limited(fork(0, [end([3, 3, 3]), reply]), Limits { lowest: 0, highest: 9 })
  near = within(game, 1000, greatest_depth: 2)
  expect near.stop == :greatest_depth and near.advice.kingmakers.is_empty()
  far = within(game, 1000)
  expect far.stop == :final and far.advice.kingmakers.size == 1
}

test "a game that's over is final at depth 0, with no budget" {
  greatest_depth: Size? = each(none, 0, 3)
  answer = sticks(0, 0, greatest_depth)
  expect answer.stop == :final and answer.depth == 0 and answer.moves_tried == 0
  expect answer.advice.move() is none and answer.advice.scores == [0, 0, 1]
}

test "an answer for depth 0 holds the starting scores to the limits" {
  game = Tree { ..gamble([5, 2, 2], [5, 2, 2], [0, 4, 5]), estimate: [50, 2, 2] }
  expect within(game, 1000, greatest_depth: 0) fails :outside_limits([50, 2, 2])
  expect within(Tree { ..game, branches: [] }, 1000) fails :outside_limits([50, 2, 2])
}

test "it stops at the greatest depth" {
  DeepestAdvice { advice, depth, stop, .. } = sticks(5, 10_000, greatest_depth: 3)
  expect stop == :greatest_depth and depth == 3
  expect moves_of(advice) == [1, 1, 1] and advice.scores == [0, 0, 0]
  expect advice.kingmakers.map(found => (found.player, found.step)) == [(0, 0), (1, 1)]
  expect advice.kingmakers.all(found => found.affected == [2])
}

test "a budget can be used exactly, and one move fewer loses a depth" {
  ample = sticks(5, 10_000, greatest_depth: 3)
  expect sticks(5, ample.moves_tried, greatest_depth: 3) == ample
  short = sticks(5, ample.moves_tried - 1, greatest_depth: 3)
  expect short.stop == :out_of_budget and short.depth == 2
  expect moves_of(short.advice) == [1, 1] and short.advice.kingmakers.is_empty()
}

test "twice the legal moves are enough for depth 1" {
  answer = sticks(5, 4)
  expect answer.stop == :out_of_budget and answer.depth == 1 and answer.moves_tried == 4
  expect answer.advice.move() == 1 and answer.advice.scores == [0, 0, 0]
}

test "a budget that can't finish depth 1 is refused" {
  budget = each(0, 1)
  expect sticks(5, budget) fails :budget_too_small(budget)
}

test "a request that makes no sense gets its own failure, whatever the budget" {
  (game, budget) = (Sticks { left: each(0, 5) }, each(0, 10_000))
  expect advise_within(game, budget, :selfish, :hurt(7)) fails :no_such_player(7)
  expect advise_within(game, budget, :teams([[0], [0]]), :hurt(1)) fails :in_two_teams(0)
  expect advise_within(game, budget, :mixed([]), :hurt(1)) fails :wrong_stance_count(0)
  impossible = limited(fork(0, [end([0, 0, 0])]), Limits { lowest: 1, highest: 0 })
  expect within(impossible, budget) fails :impossible_limits
}

test "a greatest depth of 0 needs no budget" {
  answer = sticks(5, 0, greatest_depth: 0)
  expect answer.stop == :greatest_depth and answer.depth == 0 and answer.moves_tried == 0
  expect answer.advice.move() is none and answer.advice.scores == [0, 0, 0]
}

test "the limits have to hold at every depth that's tried" {
  game = gamble([5, 2, 2], [50, 2, 2], [0, 4, 5])
  expect within(game, 1000) fails :outside_limits([50, 2, 2])
  expect advise(game, 1, :selfish, :first_listed).move() == bold
  expect advise(game, 3, :selfish, :first_listed).move() == safe
}

test "a mistake that the unfinished search meets is a failure" {
  // Depth 1 takes three moves, and depth 2 would take five more.
  bad_score = fork(0, [Tree { ..fork(1, [end([1])]), estimate: [5, 0, 0] }, end([3, 3, 3])])
  expect within(bad_score, 4).depth == 1
  expect within(bad_score, 5) fails :wrong_score_count([1])
  bad_turn = fork(0, [fork(7, [end([5, 0, 0])]), end([3, 3, 3])])
  expect within(bad_turn, 3).depth == 1
  expect within(bad_turn, 4) fails :no_such_player(7)
  expect within(bad_turn.branches[0], 0) fails :no_such_player(7)
}

test "forced moves count, so a game that never ends runs out of budget" {
  answer = within(Treadmill {}, 1_000_000, greatest_depth: 1_000_000)
  expect answer.stop == :out_of_budget and answer.moves_tried == 1_000_000
  expect answer.depth >= 1413 and answer.advice.line.size == answer.depth
}

test "it answers from the deepest whole round, which may be shallower or deeper than without" {
  (budget, depth, without) = each((100, 3, 4), (300, 6, 5))
  answer = sticks(10, budget, round: 3)
  expect answer.stop == :out_of_budget and answer.depth == depth
  expect moves_of(answer.advice) == List.filled(depth, 1) and answer.advice.scores == [0, 0, 0]
  expect answer.advice.kingmakers.is_empty()
  expect sticks(10, budget).depth == without
}

test "a greatest depth cuts a round short" {
  DeepestAdvice { advice, depth, stop, .. } = sticks(10, 10_000, greatest_depth: 7, round: 3)
  expect stop == :greatest_depth and depth == 7
  expect moves_of(advice) == [2, 1, 1, 2, 1, 1, 2] and advice.scores == [1, 0, 0]
  expect advice.kingmakers.map(found => (found.player, found.step)) == [(1, 1), (1, 4)]
  expect advice.kingmakers.all(found => found.affected == [0, 2])
  expect sticks(10, 300, greatest_depth: 7, round: 3) == sticks(10, 300, round: 3)
}

test "a round can be longer than the game" {
  round = each(3, 1000, 1 << 56, Int.max_value())
  greatest_depth: Size? = each(none, 1 << 56)
  DeepestAdvice { advice, depth, stop, .. } = sticks(5, 10_000, greatest_depth, round)
  expect stop == :final and advice == advise(Sticks { left: 5 }, depth, :selfish, :hurt(1))
  expect moves_of(advice) == [1, 1, 1, 2] and advice.scores == [1, 0, 0]
  expect advice.kingmakers.map(found => (found.player, found.step)) == [(1, 1)]
}

test "a trap is seen in whole rounds, unless the greatest depth stops short of it" {
  game = gamble([5, 2, 2], [5, 2, 2], [0, 4, 5])
  far = within(game, 1000, round: 2)
  expect far.stop == :final and far.advice.move() == safe and far.advice.scores == [3, 3, 3]
  near = within(game, 1000, greatest_depth: 2, round: 3)
  expect near.stop == :greatest_depth and near.depth == 2
  expect near.advice.move() == bold and near.advice.scores == [5, 2, 2]
}

test "depth 0 needs no budget, whatever the round" {
  over = sticks(0, 0, round: 3)
  expect over.stop == :final and over.depth == 0 and over.moves_tried == 0
  expect over.advice.move() is none and over.advice.scores == [0, 0, 1]
  held = sticks(5, 0, greatest_depth: 0, round: 3)
  expect held.stop == :greatest_depth and held.depth == 0
  expect held.advice.move() is none and held.advice.scores == [0, 0, 0]
}

test "rounds get further in a game that never ends" {
  answer = within(Treadmill {}, 1_000_000, greatest_depth: 1_000_000, round: 3)
  expect answer.stop == :out_of_budget and answer.moves_tried == 1_000_000
  expect answer.depth >= 2445 and answer.depth % 3 == 0 and answer.advice.line.size == answer.depth
}

test "a round of 1 is the same as none" {
  (budget, stop, depth, moves_tried) =
    each((20, Stop.out_of_budget, 2, 20), (10_000, Stop.final, 5, 92))
  answer = sticks(5, budget, round: 1)
  expect answer.stop == stop and answer.depth == depth and answer.moves_tried == moves_tried
  expect answer == advise_within(Sticks { left: 5 }, budget, :selfish, :hurt(1))
}

test "a budget that can't finish a round gets depth 1, and is refused only if it can't finish that" {
  (round, greatest_depth): (Round, Size?) = (each(2, 3, Int.max_value()), each(none, 2))
  answer = sticks(10, 4, greatest_depth, round)
  expect answer.stop == :out_of_budget and answer.depth == 1 and answer.moves_tried == 4
  expect answer.advice.move() == 1 and answer.advice.scores == [0, 0, 0]
  expect sticks(10, 1, greatest_depth, round) fails :budget_too_small(1)
}

test "a bad estimate is a failure at depth 1 or the end of a round, and isn't seen in between" {
  early = gamble([50, 2, 2], [5, 2, 2], [0, 4, 5])
  expect within(early, 1000, round: 3) fails :outside_limits([50, 2, 2])
  late = gamble([5, 2, 2], [50, 2, 2], [0, 4, 5])
  expect within(late, 1000, round: 2) fails :outside_limits([50, 2, 2])
  expect within(late, 1000, round: 3).advice.move() == safe
}

test "a bad score that's met before the budget runs out is the failure, even at depth 1" {
  endings = fork(0, [end([3, 3, 3]), end([50, 0, 0]), end([1, 1, 1])])
  game = limited(endings, Limits { lowest: 0, highest: 9 })
  expect within(game, 1) fails :budget_too_small(1)
  expect within(game, 2) fails :outside_limits([50, 0, 0])
}

test "wrong limits can give final advice, if the scores that break them are pruned" {
  reply = fork(1, [end([0, 9, 0]), end([8, 10, 0])])
  game = limited(fork(0, [end([3, 3, 3]), reply]), Limits { lowest: 0, highest: 9 })
  answer = within(game, 1000)
  expect answer.stop == :final and answer.depth == 2 and answer.moves_tried == 7
  expect answer.advice.scores == [3, 3, 3]
  expect advise_within(game, 1000, :selfish, :first_listed, prune: false) fails :outside_limits([
    8, 10, 0,
  ])
}

test "on one budget, a gang's search can go deeper than a selfish one, and expect more" {
  promising = Tree { ..fork(1, [end([9, 0, 0])]), estimate: [1, 0, 0] }
  game = fork(0, [promising, fork(1, List.filled(5, end([0, 0, 0])))])
  selfish = within(game, 10)
  expect selfish.stop == :out_of_budget and selfish.depth == 1 and selfish.moves_tried == 10
  expect selfish.advice.scores == [1, 0, 0]
  ganged_up = advise_within(game, 10, :ganged_up(0), :first_listed)
  expect ganged_up.stop == :final and ganged_up.depth == 2 and ganged_up.moves_tried == 9
  expect ganged_up.advice.scores == [9, 0, 0]
}

test "depth 1 is paid for before the first round is" {
  (budget, depth) = each((23, 1), (24, 3))
  answer = sticks(10, budget, round: 3)
  expect answer.stop == :out_of_budget and answer.depth == depth and answer.moves_tried == budget
  expect answer.advice.scores == [0, 0, 0]
}

test "final advice is reported at the depth that was searched, even far past the game's end" {
  (greatest_depth, depth): (Depth?, Depth) = each((none, 240), (5000, 1000))
  game = fork(0, [fork(1, [fork(2, [end([1, 2, 3])])])])
  answer = within(game, 100, greatest_depth, round: 1000)
  expect answer.stop == :final and answer.depth == depth and answer.moves_tried == 4
  expect answer.advice.scores == [1, 2, 3]
}
