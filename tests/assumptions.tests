import lookahead { Assumption, Limits, Problem, Stance, advise, advise_within }
import ./trees { Tree, end, fork, limited, moves_of }

// Player 0 can take a safe 3, or offer player 1 a deal that's good for both of them.
fn deal() -> Tree {
  fork(0, [end([3, 3, 3]), fork(1, [end([5, 5, 0]), end([0, 2, 9])])])
}

// Player 0 ends the game, and the others never move.
fn choice() -> Tree { fork(0, [end([9, 0, 0]), end([0, 5, 5])]) }

test "a selfish player trusts a deal, and one who fears a gang doesn't" {
  expect advise(deal(), 2, :selfish, :first_listed).scores == [5, 5, 0]
  expect advise(deal(), 2, :ganged_up(0), :first_listed).scores == [3, 3, 3]
}

test "the victim needn't be the player who moves first" {
  expect moves_of(advise(deal(), 2, :ganged_up(2), :first_listed)) == [1, 0]
}

test "a player gives up points for their team" {
  expect moves_of(advise(deal(), 2, :teams([[1, 2]]), :first_listed)) == [0]
  expect moves_of(advise(deal(), 2, :teams([[0], [2, 1]]), :first_listed)) == [0]
  expect advise(deal(), 2, :teams([[0, 1, 2]]), :first_listed).scores == [0, 2, 9]
}

test "a repeated member counts once, and an empty team is ignored" {
  game = fork(0, [end([3, 0, 0]), end([0, 4, 0])])
  expect advise(game, 1, :teams([[], [0, 0, 1]]), :first_listed).move() == 1
}

test "stances can be mixed" {
  expect moves_of(advise(deal(), 2, :mixed([:selfish, :hostile_to(0), :selfish]), :first_listed))
    == [0]
  expect moves_of(advise(deal(), 2, :mixed([:selfish, :hostile_to(2), :selfish]), :first_listed))
    == [1, 0]
}

test "hostility to a player in a team is hostility to the team" {
  game = fork(0, [end([0, 1, 9]), end([0, 4, 4])])
  expect advise(game, 1, :mixed([:hostile_to(1), :selfish, :selfish]), :first_listed).move() == 0
  expect advise(game, 1, :mixed([:hostile_to(1), :team(-7), :team(-7)]), :first_listed).move() == 1
}

test "players may be hostile to anyone else, even to each other" {
  stances: List<Stance> = each(
    [Stance.selfish, Stance.hostile_to(0), Stance.hostile_to(0)].list(),
    [Stance.hostile_to(1), Stance.hostile_to(0), Stance.selfish].list(),
  )

  expect advise(choice(), 1, :mixed(stances), :first_listed).scores == [9, 0, 0]
}

test "the largest and smallest scores can be added and negated" {
  (top, bottom) = (Int.max_value(), Int.min_value())
  game = fork(0, [end([top, top - 1, 0]), end([top, top, 0]), end([bottom, bottom, bottom])])
  expect advise(game, 1, :teams([[0, 1]]), :first_listed).move() == 1
  expect advise(game, 1, :ganged_up(2), :first_listed).move() == 2
}

test "an assumption about a player who doesn't exist is refused" {
  nobody = each(-1, 3)
  assumption: Assumption = each(
    Assumption.ganged_up(nobody),
    Assumption.teams([[0, nobody]]),
    Assumption.mixed([:selfish, :selfish, :hostile_to(nobody)]),
  )

  expect advise(deal(), 2, assumption, :first_listed) fails :no_such_player(nobody)
}

test "each player has exactly one stance" {
  expect advise(deal(), 2, :teams([[0, 1], [1, 2]]), :first_listed) fails :in_two_teams(1)
  expect advise(deal(), 2, :mixed([:selfish, :selfish]), :first_listed) fails :wrong_stance_count(2)
}

test "a player who's hostile to themselves is refused, at any depth or budget" {
  (stances, named) = each(
    (List.filled(3, Stance.hostile_to(0)), 0),
    ([Stance.selfish, Stance.hostile_to(1), Stance.hostile_to(2)].list(), 1),
  )

  game = each(choice(), end([9, 0, 0]))
  (depth, budget) = each((1, 1000), (0, 0))
  expect advise(game, depth, :mixed(stances), :first_listed) fails :hostile_to_self(named)
  expect advise_within(game, budget, :mixed(stances), :first_listed) fails :hostile_to_self(named)
}

test "the failure names the first such player, whatever the others' stances" {
  stances =
    List.filled_by(3, _ => each(Stance.selfish, Stance.team(0), Stance.hostile_to(each(0..3))))
  first = [0, 1, 2].find_where(player => stances[player] == :hostile_to(player))
  if first is some(named) {
    expect advise(choice(), 1, :mixed(stances), :first_listed) fails :hostile_to_self(named)
  } else {
    expect advise(choice(), 1, :mixed(stances), :first_listed).move() is not none
  }
}

test "a request with several mistakes is refused for the first, and its tie rule comes first" {
  game = limited(choice(), Limits { lowest: 1, highest: 0 })
  (assumption, problem): (Assumption, Problem) = each(
    (:mixed([:hostile_to(0), :hostile_to(7)]), :wrong_stance_count(2)),
    (:mixed([:hostile_to(0), :hostile_to(7), :selfish]), :hostile_to_self(0)),
    (:mixed([:hostile_to(7), :hostile_to(1), :selfish]), :no_such_player(7)),
    (:teams([[0], [0, 7]]), :in_two_teams(0)),
    (:teams([[0], [7, 0]]), :no_such_player(7)),
    (:selfish, :impossible_limits),
  )

  expect advise(game, 1, assumption, :first_listed) fails problem
  expect advise(game, 1, assumption, :hurt(9)) fails :no_such_player(9)
}
