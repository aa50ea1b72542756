// What the search's loops keep true, and the lemmas that carry that from one move to the next. A
// reader who trusts the prover can skip them.

part of lookahead

// The scores that the plain search ends in if it starts with a given move.
spec fn Search.scores_after<G: Game>(self, position: G, depth: Int, index: Int) -> [Int] {
  ending_after(@assumption, @ties, position, depth + @further, index).scores()
}

// The plain search's choice among the first `count` moves.
spec fn Search.leader<G: Game>(self, position: G, depth: Int, count: Int) -> Int {
  best_index(@assumption, @ties, position, depth + @further, count)
}

spec fn Search.leading_scores<G: Game>(self, position: G, depth: Int, count: Int) -> [Int] {
  @scores_after(position, depth, @leader(position, depth, count))
}

// Whether `best_at` is that choice, and `best` is where it leads.
spec fn Search.is_leader<G: Game>(
  self,
  position: G,
  depth: Int,
  count: Int,
  best: Outcome,
  best_at: Int,
) -> Bool {
  moves = @ties.in_order(position)
  0 < count <= moves.size
    and best_at == @leader(position, depth, count)
    and best.scores == @leading_scores(position, depth, count)
    and @leads_to(position.after(moves[best_at]), depth - 1, best)
}

// What `best_outcome` knows after `count` moves, even of a game that breaks its word.
spec fn Search.has_checked<G: Game>(
  self,
  position: G,
  depth: Int,
  count: Int,
  best: Outcome?,
  window: Range,
  wanted: Range,
) -> Bool {
  aim = @aims.aim_of.get(position.turn()) else return false
  is_possible = if best is some(found) {
    @bounds.contain(found.scores)
  } else {
    wanted.low == window.low and (count == 0 or @bounds.of_aim(aim).low < window.low)
  }

  is_possible
    and wanted.high == window.high
    and wanted.low >= window.low
    and if @sees_all(aim, window) {
      wanted.low == window.low
        and @bounds.hold_after_moves(position, depth, @ties.in_order(position), count)
    }
}

// Whether `best_outcome` holds the plain search's choice among `count` moves, unless that's below
// the window, and still wants every outcome that could replace it.
spec fn Search.has_best_in_window<G: Game>(
  self,
  position: G,
  depth: Int,
  count: Int,
  best: Outcome?,
  best_at: Int,
  window: Range,
  wanted: Range,
) -> Bool {
  aim = @aims.aim_of.get(position.turn()) else return false
  top = @aims.value(aim, @leading_scores(position, depth, count))
  found = best else return count == 0 or top < window.low
  @is_leader(position, depth, count, found, best_at)
    and top >= window.low
    and wanted.low <= top + if @ties.can_overturn(aim) { 0 } else { 1 }
}

// Those of the first `count` moves that are as good for the mover as the best of them.
spec fn Search.leading_ties<G: Game>(
  self,
  position: G,
  depth: Int,
  count: Int,
) -> [Alternative<G.Move>] {
  require 0 <= count <= position.moves().size

  seen = @plain_options(position, depth)[..count]
  as_good_as(@assumption, position.turn(), @leading_scores(position, depth, count), seen)
}

// Whether `choose` holds the plain search's choice among `count` moves, and all that tie with it,
// and still wants every outcome that's as good.
spec fn Search.has_best_and_ties<G: Game>(
  self,
  position: G,
  depth: Int,
  count: Int,
  best: Outcome?,
  best_at: Int,
  tied: [Alternative<G.Move>],
  wanted: Range,
) -> Bool {
  aim = @aims.aim_of.get(position.turn()) else return false
  found = best else return count == 0 and tied.is_empty() and wanted.low == @bounds.of_aim(aim).low
  @is_leader(position, depth, count, found, best_at)
    and wanted.low <= @aims.value(aim, found.scores)
    and found.scores.size == @bounds.player_count
    and identical(tied, @leading_ties(position, depth, count))
    and every each in tied { each.scores.size == @bounds.player_count }
}

// Whether `advice` has followed the plain search for `step` moves, so that what it has found and
// what's left to find from `position` make up that search's answer.
spec fn Search.has_played<G: Game>(
  self,
  game: G,
  depth: Int,
  step: Int,
  position: G,
  line: [Step<G.Move>],
  kingmakers: [Kingmaker<G.Move>],
  foreseen: Outcome?,
) -> Bool {
  (whole, left) = (depth + @further, depth + @further - step)
  @can_trust(position, depth - step)
    and identical(
      ending(@assumption, @ties, position, left),
      ending(@assumption, @ties, game, whole),
    )
    and identical(
      line + line_to_ending(@assumption, @ties, position, left),
      line_to_ending(@assumption, @ties, game, whole),
    )
    and identical(
      kingmakers + kingmakers_to_ending(@assumption, @ties, position, left, step),
      kingmakers_to_ending(@assumption, @ties, game, whole, 0),
    )
    and if foreseen is some(outcome) { @leads_to(position, depth - step, outcome) }
}

// The search can weigh the move at `index` against the best of the earlier ones, and will rank them
// as the plain search does.
proof fn Search.next_move_is_comparable<G: Game>(self, position: G, depth: Int, index: Int) {
  require depth > 0, 0 <= index < position.moves().size
  require 0 <= position.turn() < @bounds.player_count

  spec (player, reach) = (position.turn(), depth + @further)
  spec aim = @aims.aim_of[player]
  spec after = position.after(@ties.in_order(position)[index])
  spec next = @scores_after(position, depth, index)
  spec leading = @leading_scores(position, depth, index)
  spec truth = @plain_scores(position, depth)

  claim if @can_trust(position, depth) {
    @can_trust(after, depth - 1)
      and next == @plain_scores(after, depth - 1)
      and @bounds.contain(next)
      and @bounds.contain(leading)
      and @bounds.contain(truth)
      and @aims.value(aim, next) == @assumption.worth(player, next)
      and @aims.value(aim, leading) == @assumption.worth(player, leading)
      and @bounds.of_aim(aim).low <= @aims.value(aim, next) <= @bounds.of_aim(aim).high
      and @aims.value(aim, truth) == @assumption.worth(player, truth)
      and @aims.value(aim, next) <= @aims.value(aim, truth)
      and if not @ties.can_overturn(aim) and @aims.value(aim, next) == @aims.value(aim, leading) {
        @ties.rank(player, next) == @ties.rank(player, leading)
      }
  }

  if @can_trust(position, depth) {
    bounds_reach_each_move(@bounds, @ties, position, reach, index)
    outcome_is_allowed(@bounds, @assumption, @ties, after, reach - 1)
    outcome_is_allowed(@bounds, @assumption, @ties, position, reach)
    leader_is_allowed(@bounds, @assumption, @ties, position, reach, index)
    value_is_limited(@bounds, @aims, aim, next)
    value_is_worth(@aims, @assumption, player, next)
    value_is_worth(@aims, @assumption, player, leading)
    value_is_worth(@aims, @assumption, player, truth)
    ties_follow_the_rule(@assumption, @ties, position, reach, index, position.moves().size)
    tie_stands(@aims, @ties, player, next, leading)
  }
}

// No outcome is worth more than the limits allow. So if one of the first `count` moves is worth
// that much, and the tie rule can't overturn it, it's the plain search's choice.
proof fn Search.nothing_beats_the_ceiling<G: Game>(self, position: G, depth: Int, count: Int) {
  require depth > 0, 0 <= count < position.moves().size
  require 0 <= position.turn() < @bounds.player_count

  spec (reach, move_count) = (depth + @further, position.moves().size)
  spec aim = @aims.aim_of[position.turn()]
  spec ceiling = @bounds.of_aim(aim).high
  spec leading = @leading_scores(position, depth, count)
  spec is_settled =
    count > 0 and not @ties.can_overturn(aim) and @aims.value(aim, leading) >= ceiling

  claim if @can_trust(position, depth) {
    @aims.value(aim, @plain_scores(position, depth)) <= ceiling
      and @aims.value(aim, leading) <= ceiling
      and if is_settled {
        @leader(position, depth, move_count) == @leader(position, depth, count)
      }
  }

  if @can_trust(position, depth) {
    outcome_is_allowed(@bounds, @assumption, @ties, position, reach)
    leader_is_allowed(@bounds, @assumption, @ties, position, reach, count)
    value_is_limited(@bounds, @aims, aim, @plain_scores(position, depth))
    if is_settled {
      ceiling_stands(@bounds, @aims, @assumption, @ties, position, reach, count, move_count)
    }
  }
}

// The move at `index` replaces the ties if it's better than they are, and joins them if it's as
// good.
proof fn Search.next_move_joins_the_ties<G: Game>(self, position: G, depth: Int, index: Int) {
  require depth > 0, 0 <= index < position.moves().size

  spec (player, all) = (position.turn(), @plain_options(position, depth))
  spec next = @scores_after(position, depth, index)
  spec leading = @leading_scores(position, depth, index)
  spec gain = @assumption.worth(player, next) - @assumption.worth(player, leading)
  spec wins = index == 0 or beats(@assumption, @ties, player, next, leading)
  spec earlier = @leading_ties(position, depth, index)

  claim @leader(position, depth, index + 1)
    == if wins { index } else { @leader(position, depth, index) }
  claim identical(all[index], Alternative { move: @ties.in_order(position)[index], scores: next })
  claim identical(
    @leading_ties(position, depth, index + 1),
    if gain > 0 { [all[index]] } else if gain == 0 { earlier + [all[index]] } else { earlier },
  )

  prove every at in 0..index {
    @assumption.worth(player, all[at].scores) <= @assumption.worth(player, leading)
  } by {
    ties_follow_the_rule(@assumption, @ties, position, depth + @further, at, index)
  }

  one_more_option(
    @assumption,
    player,
    leading,
    @leading_scores(position, depth, index + 1),
    all,
    index,
  )
}
