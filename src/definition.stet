// The search with no pruning, which the claims are written in terms of. None of this is compiled.

part of lookahead

// The sum of a side's scores, among the first `count` players.
spec fn side_sum(side_of: [Player], side: Player, scores: [Int], count: Int) -> Int {
  if not 0 < count <= min(side_of.size, scores.size) { return 0 }
  last = if side_of[count - 1] == side { scores[count - 1] } else { 0 }
  side_sum(side_of, side, scores, count - 1) + last
}

spec fn Aims.value(self, aim: Aim, scores: [Int]) -> Int {
  sum = side_sum(@side_of, aim.side, scores, @side_of.size)
  if aim.is_hostile { -sum } else { sum }
}

spec fn Aims.has(self, aim: Aim) -> Bool {
  0 <= aim.side < @side_of.size
    and @side_of[aim.side] == aim.side
    and aim.side_size == @side_of.count_of(aim.side)
}

spec fn Bounds.allows(self, scores: [Int]) -> Bool {
  scores.size == @player_count
    and (every score in scores { @each.low <= score <= @each.high })
    and @total.low <= scores.sum() <= @total.high
}

spec fn stops_at<G: Game>(position: G, depth: Int) -> Bool {
  depth <= 0 or position.moves().is_empty()
}

// Whether every turn within the depth is a real player's, and every position that the search could
// stop at is within the limits.
spec fn Bounds.hold_for<G: Game>(self, position: G, depth: Int) -> Bool {
  decreases depth

  if stops_at(position, depth) { return @allows(position.scores()) }
  0 <= position.turn() < @player_count
    and every move in position.moves() { @hold_for(position.after(move), depth - 1) }
}

spec fn Ties.rank(self, mover: Player, scores: [Int]) -> Int {
  match self {
    :first_listed | :last_listed => 0
    :help(player) => scores.get(player) else 0
    :hurt(player) => -(scores.get(player) else 0)
    :ranked_by(rank) => rank(mover, scores)
  }
}

spec fn Ties.in_order<G: Game>(self, position: G) -> [G.Move] {
  if self is :last_listed { position.moves().reversed() } else { position.moves() }
}

// A player goes by their aim first, and then by the tie rule.
spec fn beats(aims: Aims, ties: Ties, player: Player, one: [Int], other: [Int]) -> Bool {
  aim = aims.aim_of.get(player) else return false
  gain = aims.value(aim, one) - aims.value(aim, other)
  gain > 0 or (gain == 0 and ties.rank(player, one) > ties.rank(player, other))
}

// The position that play ends in.
spec fn ending<G: Game>(aims: Aims, ties: Ties, position: G, depth: Int) -> G {
  decreases (depth, 2, 0)

  if stops_at(position, depth) { return position }
  best = best_index(aims, ties, position, depth, position.moves().size)
  ending_after(aims, ties, position, depth, best)
}

// The position that play ends in if it starts with a given move.
spec fn ending_after<G: Game>(aims: Aims, ties: Ties, position: G, depth: Int, index: Int) -> G {
  decreases (depth, 0, 0)

  moves = ties.in_order(position)
  if depth <= 0 or not 0 <= index < moves.size { return position }
  ending(aims, ties, position.after(moves[index]), depth - 1)
}

// The best of the first `count` moves. A later one has to beat it outright to take its place.
spec fn best_index<G: Game>(aims: Aims, ties: Ties, position: G, depth: Int, count: Int) -> Int {
  decreases (depth, 1, count)
  claim 0 <= result < max(count, 1)

  if depth <= 0 or count <= 1 { return 0 }
  best = best_index(aims, ties, position, depth, count - 1)
  so_far = ending_after(aims, ties, position, depth, best).scores()
  last = ending_after(aims, ties, position, depth, count - 1).scores()
  if beats(aims, ties, position.turn(), last, so_far) { count - 1 } else { best }
}

// The moves that lead to that ending.
spec fn line_to_ending<G: Game>(aims: Aims, ties: Ties, position: G, depth: Int) -> [Step<G.Move>] {
  decreases depth

  if stops_at(position, depth) { return [] }
  move = ties.in_order(position)[best_index(aims, ties, position, depth, position.moves().size)]
  [Step { player: position.turn(), move }]
    + line_to_ending(aims, ties, position.after(move), depth - 1)
}

// Whether a verdict tells the truth about an outcome.
spec fn Verdict.is_true_of(self, scores: [Int], value: Int, window: Range) -> Bool {
  match self {
    :exact(found) => found == scores
    :below => value < window.low
    :above => value > window.high
  }
}
