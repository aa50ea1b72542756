// What the search's own types stand for, in the claims of its helpers. None of this is compiled.

part of lookahead

// The sum of a side's scores, among the first `count` players.
spec fn side_sum(side_of: [Player], side: Player, scores: [Int], count: Int) -> Int {
  if not 0 < count <= min(side_of.size, scores.size) { return 0 }
  last = if side_of[count - 1] == side { scores[count - 1] } else { 0 }
  side_sum(side_of, side, scores, count - 1) + last
}

spec fn Aims.value(self, aim: Aim, scores: [Int]) -> Int {
  sum = side_sum(@side_of, aim.side, scores, @side_of.size)
  if aim.is_hostile { -sum } else { sum }
}

spec fn Aims.has(self, aim: Aim) -> Bool {
  0 <= aim.side < @side_of.size
    and @side_of[aim.side] == aim.side
    and aim.side_size == @side_of.count_of(aim.side)
}

// The lowest and the highest total that all four limits leave.
spec fn Limits.least_total(self, player_count: Int) -> Int {
  if @lowest_total is some(low) { max(@lowest * player_count, low) } else { @lowest * player_count }
}

spec fn Limits.greatest_total(self, player_count: Int) -> Int {
  if @highest_total is some(high) {
    min(@highest * player_count, high)
  } else {
    @highest * player_count
  }
}

spec fn Limits.can_be_met(self, player_count: Int) -> Bool {
  @least_total(player_count) <= @greatest_total(player_count)
}

spec fn Bounds.express(self, limits: Limits) -> Bool {
  @each.low == limits.lowest
    and @each.high == limits.highest
    and @total.low == limits.least_total(@player_count)
    and @total.high == limits.greatest_total(@player_count)
}

spec fn Bounds.contain(self, scores: [Int]) -> Bool {
  scores.size == @player_count
    and (every score in scores { @each.low <= score <= @each.high })
    and @total.low <= scores.sum() <= @total.high
}

// Whether the stances put each player in just the team that lists them. `partial` is the members
// that have been seen of the team that comes after `teams`.
spec fn are_in_teams(stances: [Stance], teams: [List<Player>], partial: [Player]) -> Bool {
  every player, stance in stances {
    (stance is :selfish or stance is :team(number) and 0 <= number <= teams.size)
      and (stance is :team(number) and number == teams.size) == partial.has(player)
      and every number, members in teams { (stance == :team(number)) == members.has(player) }
  }
}

// Whether each player's aim is about the very players that the assumption says, in the same way.
spec fn Aims.express(self, assumption: Assumption) -> Bool {
  opaque

  every player, aim in @aim_of {
    aim.is_hostile == (assumption.victim_of(player) is not none) and every other, side in @side_of {
      (side == aim.side) == assumption.are_allies(assumption.victim_of(player) else player, other)
    }
  }
}

// Whether every turn within the depth is a real player's, and every position that the search could
// stop at is within the limits.
spec fn Bounds.hold_for<G: Game>(self, position: G, depth: Int) -> Bool {
  decreases depth

  if stops_at(position, depth) { return @contain(position.scores()) }
  0 <= position.turn() < @player_count
    and every move in position.moves() { @hold_for(position.after(move), depth - 1) }
}

// The index of each move on the way to the ending, from the last move back to the first.
spec fn path_to_ending<G: Game>(
  assumption: Assumption,
  ties: Ties,
  position: G,
  depth: Int,
) -> [Int] {
  decreases depth

  if stops_at(position, depth) { return [] }
  best = best_index(assumption, ties, position, depth, position.moves().size)
  path_to_ending(assumption, ties, position.after(ties.in_order(position)[best]), depth - 1)
    + [best]
}

// Whether the bounds hold after each of the first `count` moves.
spec fn Bounds.hold_after_moves<G: Game>(
  self,
  position: G,
  depth: Int,
  moves: [G.Move],
  count: Int,
) -> Bool {
  every index, move in moves { index >= count or @hold_for(position.after(move), depth - 1) }
}

// Whether a search could have made this tally from an earlier one. It only runs out of budget once
// it has tried all the moves that it may.
spec fn Work.follows(self, earlier: Work, ran_out: Bool) -> Bool {
  @budget == earlier.budget
    and (@coverage == earlier.coverage
      or (earlier.coverage is :only_endings and @coverage is :cut_short))
    and if ran_out { @budget is some(budget) and @moves_tried == budget }
}

// Whether what the search has found so far would stand if it looked `further` moves deeper.
spec fn Search.can_vouch(self, work: Work) -> Bool {
  @further == 0 or work.coverage is :only_endings
}

// Whether the game keeps its word from a position, as deep as the plain search looks.
spec fn Search.can_trust<G: Game>(self, position: G, depth: Int) -> Bool {
  @bounds.hold_for(position, depth + @further)
}

// Whether a search from a position has to agree with the plain one, given its work so far.
spec fn Search.must_agree<G: Game>(self, position: G, depth: Int, work: Work) -> Bool {
  @can_trust(position, depth) and @can_vouch(work)
}

// Whether a real player is to move in a position, and these are their moves in the rule's order.
spec fn Search.is_turn<G: Game>(self, position: G, player: Player, moves: [G.Move]) -> Bool {
  player == position.turn()
    and 0 <= player < @bounds.player_count
    and moves.size > 0
    and identical(moves, @ties.in_order(position))
}

// The scores that the plain search ends in.
spec fn Search.plain_scores<G: Game>(self, position: G, depth: Int) -> [Int] {
  ending(@assumption, @ties, position, depth + @further).scores()
}

// Whether the plain search ends in this outcome, by the same path.
spec fn Search.leads_to<G: Game>(self, position: G, depth: Int, outcome: Outcome) -> Bool {
  outcome.scores == @plain_scores(position, depth)
    and outcome.path == path_to_ending(@assumption, @ties, position, depth + @further)
}

// Whether a verdict tells the truth about where the plain search ends.
spec fn Search.is_true_verdict<G: Game>(
  self,
  position: G,
  depth: Int,
  aim: Aim,
  window: Range,
  verdict: Verdict,
) -> Bool {
  match verdict {
    :exact(outcome) => @leads_to(position, depth, outcome)
    :below => @aims.value(aim, @plain_scores(position, depth)) < window.low
    :above => @aims.value(aim, @plain_scores(position, depth)) > window.high
  }
}

// Whether an aim's window leaves nothing to be pruned.
spec fn Search.sees_all(self, aim: Aim, window: Range) -> Bool {
  not @prune and window.low <= @bounds.of_aim(aim).low and @bounds.of_aim(aim).high <= window.high
}

// What a verdict shows even of a game that breaks its word. It could be true of some scores within
// the limits, and if nothing was pruned, the game has kept its word after all.
spec fn Search.is_checked_verdict<G: Game>(
  self,
  position: G,
  depth: Int,
  aim: Aim,
  window: Range,
  verdict: Verdict,
) -> Bool {
  (if @sees_all(aim, window) { @bounds.hold_for(position, depth) }) and match verdict {
    :exact(outcome) => @bounds.contain(outcome.scores)
    :below => @bounds.of_aim(aim).low < window.low
    :above => @bounds.of_aim(aim).high > window.high
  }
}

// The mover's options, in the rule's order.
spec fn Search.plain_options<G: Game>(self, position: G, depth: Int) -> [Alternative<G.Move>] {
  options(@assumption, @ties, position, depth + @further, @ties.in_order(position))
}

// Whether a choice has the plain search's outcome, and just the moves that are as good as that.
spec fn Search.is_true_choice<G: Game>(
  self,
  position: G,
  depth: Int,
  choice: Choice<G.Move>,
) -> Bool {
  scores = @plain_scores(position, depth)
  all = @plain_options(position, depth)
  @leads_to(position, depth, choice.outcome)
    and identical(choice.tied, as_good_as(@assumption, position.turn(), scores, all))
    and every each in choice.tied { each.scores.size == scores.size }
}
