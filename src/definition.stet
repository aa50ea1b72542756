// The search with no pruning, which the claims are written in terms of. It uses only what the
// caller declared, and none of the real search's code. None of this is compiled.

part of lookahead

// Whether two players are the same one, or in the same team.
spec fn Assumption.are_allies(self, one: Player, other: Player) -> Bool {
  one == other or match self {
    :selfish | :ganged_up(_) => false
    :teams(teams) => any members in teams { members.has(one) and members.has(other) }
    :mixed(stances) => share_a_team(stances, one, other)
  }
}

spec fn share_a_team(stances: [Stance], one: Player, other: Player) -> Bool {
  stances.get(one) is some(:team(_)) and stances.get(one) == stances.get(other)
}

// Who a player is hostile to, if anyone.
spec fn Assumption.victim_of(self, player: Player) -> Player? {
  match self {
    :selfish | :teams(_) => none
    :ganged_up(victim) => if player == victim { none } else { victim }
    :mixed(stances) => if stances.get(player) is some(:hostile_to(victim)) { victim } else { none }
  }
}

// The sum of the scores of a player and their allies, among the first `count` players.
spec fn Assumption.team_sum(self, player: Player, scores: [Int], count: Int) -> Int {
  if not 0 < count <= scores.size { return 0 }
  last = if @are_allies(player, count - 1) { scores[count - 1] } else { 0 }
  @team_sum(player, scores, count - 1) + last
}

// What a player is assumed to want as much of as they can get.
spec fn Assumption.worth(self, player: Player, scores: [Int]) -> Int {
  victim = @victim_of(player) else return @team_sum(player, scores, scores.size)
  -@team_sum(victim, scores, scores.size)
}

spec fn stops_at<G: Game>(position: G, depth: Int) -> Bool {
  depth <= 0 or position.moves().is_empty()
}

spec fn Ties.rank(self, mover: Player, scores: [Int]) -> Int {
  match self {
    :first_listed | :last_listed => 0
    :help(player) => scores.get(player) else 0
    :hurt(player) => -(scores.get(player) else 0)
    :ranked_by(rank) => rank(mover, scores)
  }
}

spec fn Ties.in_order<G: Game>(self, position: G) -> [G.Move] {
  if self is :last_listed { position.moves().reversed() } else { position.moves() }
}

// A player goes by their aim first, and then by the tie rule.
spec fn beats(
  assumption: Assumption,
  ties: Ties,
  player: Player,
  one: [Int],
  other: [Int],
) -> Bool {
  gain = assumption.worth(player, one) - assumption.worth(player, other)
  gain > 0 or (gain == 0 and ties.rank(player, one) > ties.rank(player, other))
}

// The position that play ends in.
spec fn ending<G: Game>(assumption: Assumption, ties: Ties, position: G, depth: Int) -> G {
  decreases (depth, 2, 0)

  if stops_at(position, depth) { return position }
  best = best_index(assumption, ties, position, depth, position.moves().size)
  ending_after(assumption, ties, position, depth, best)
}

// The position that play ends in if it starts with a given move.
spec fn ending_after<G: Game>(
  assumption: Assumption,
  ties: Ties,
  position: G,
  depth: Int,
  index: Int,
) -> G {
  decreases (depth, 0, 0)

  moves = ties.in_order(position)
  if depth <= 0 or not 0 <= index < moves.size { return position }
  ending(assumption, ties, position.after(moves[index]), depth - 1)
}

// The best of the first `count` moves. A later one has to beat it outright to take its place.
spec fn best_index<G: Game>(
  assumption: Assumption,
  ties: Ties,
  position: G,
  depth: Int,
  count: Int,
) -> Int {
  decreases (depth, 1, count)
  claim 0 <= result < max(count, 1)

  if depth <= 0 or count <= 1 { return 0 }
  best = best_index(assumption, ties, position, depth, count - 1)
  so_far = ending_after(assumption, ties, position, depth, best).scores()
  last = ending_after(assumption, ties, position, depth, count - 1).scores()
  if beats(assumption, ties, position.turn(), last, so_far) { count - 1 } else { best }
}

// The moves that lead to that ending.
spec fn line_to_ending<G: Game>(
  assumption: Assumption,
  ties: Ties,
  position: G,
  depth: Int,
) -> [Step<G.Move>] {
  decreases depth

  if stops_at(position, depth) { return [] }
  move =
    ties.in_order(position)[best_index(assumption, ties, position, depth, position.moves().size)]
  [Step { player: position.turn(), move }]
    + line_to_ending(assumption, ties, position.after(move), depth - 1)
}

// Each of some moves, with the scores that it would end in.
spec fn options<G: Game>(
  assumption: Assumption,
  ties: Ties,
  position: G,
  depth: Int,
  moves: [G.Move],
) -> [Alternative<G.Move>] {
  moves.map(move => Alternative {
    move,
    scores: ending(assumption, ties, position.after(move), depth - 1).scores(),
  })
}

// The options that are exactly as good for a player as some scores are.
spec fn as_good_as<Move: Owned + Copy>(
  assumption: Assumption,
  player: Player,
  scores: [Int],
  choices: [Alternative<Move>],
) -> [Alternative<Move>] {
  choices.filter(each => assumption.worth(player, each.scores) == assumption.worth(player, scores))
}

// Whether a player would change someone else's score by picking one outcome over the expected one.
spec fn affects(player: Player, other: Player, expected: [Int], scores: [Int]) -> Bool {
  other != player and scores.get(other) != expected.get(other)
}

spec fn affects_anyone(player: Player, expected: [Int], scores: [Int]) -> Bool {
  any other in 0..expected.size { affects(player, other, expected, scores) }
}

spec fn affected_players<Move: Owned + Copy>(
  player: Player,
  expected: [Int],
  tied: [Alternative<Move>],
) -> [Int] {
  range_list(0, expected.size)
    .filter(other => tied.any(each => affects(player, other, expected, each.scores)))
}

// The report on a player who has some equally good options. It's empty if they affect nobody else.
spec fn report<Move: Owned + Copy>(
  step: Size,
  player: Player,
  expected: List<Int>,
  tied: [Alternative<Move>],
) -> [Kingmaker<Move>] {
  affected = affected_players(player, expected, tied)
  alternatives = tied.filter(each => affects_anyone(player, expected, each.scores))
  if affected.is_empty() { [] } else { [Kingmaker { step, player, affected, alternatives }] }
}

// The report on the player whose turn it is, in a position that's `step` moves from the start.
spec fn kingmaker_at<G: Game>(
  assumption: Assumption,
  ties: Ties,
  position: G,
  depth: Int,
  step: Size,
) -> [Kingmaker<G.Move>] {
  opaque

  expected = ending(assumption, ties, position, depth).scores()
  all = options(assumption, ties, position, depth, position.moves())
  report(step, position.turn(), expected, as_good_as(assumption, position.turn(), expected, all))
}

// Those reports for each step of the line.
spec fn kingmakers_to_ending<G: Game>(
  assumption: Assumption,
  ties: Ties,
  position: G,
  depth: Int,
  step: Int,
) -> [Kingmaker<G.Move>] {
  decreases depth

  if stops_at(position, depth) { return [] }
  here = Size.of(step) else return []
  move =
    ties.in_order(position)[best_index(assumption, ties, position, depth, position.moves().size)]
  kingmaker_at(assumption, ties, position, depth, here)
    + kingmakers_to_ending(assumption, ties, position.after(move), depth - 1, step + 1)
}

// Whether this is the advice for a depth.
spec fn is_advice_for<G: Game>(
  advice: Advice<G.Move>,
  assumption: Assumption,
  ties: Ties,
  game: G,
  depth: Int,
) -> Bool {
  identical(advice.line, line_to_ending(assumption, ties, game, depth))
    and advice.scores == ending(assumption, ties, game, depth).scores()
    and identical(advice.kingmakers, kingmakers_to_ending(assumption, ties, game, depth, 0))
}
