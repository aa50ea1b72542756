// Searches deeper and deeper, for as long as a budget allows.

part of lookahead

// Searches to the end of each round in turn, and answers from the last search that it finished.
fn Search.deepen<G: Game>(
  self,
  game: G,
  budget: Budget,
  greatest_depth: Depth,
  round: Round,
) -> DeepestAdvice<G.Move> fails Problem {
  claim if succeeds {
    result.moves_tried <= budget and result.stops_for_a_reason(budget, greatest_depth)
  }

  claim if succeeds and result.stop is :out_of_budget {
    result.depth % round == 0 or result.depth == 1
  }

  claim if succeeds { may_try(game, greatest_depth, result.depth) }

  // The advice is that of the reported depth, and if it's final, that of any greater depth too.
  claim if succeeds and (@further == 0 or result.stop is :final) {
    if @can_trust(game, result.depth) {
      is_advice_for(result.advice, @assumption, @ties, game, result.depth + @further)
    }
  }

  spec keeps_word = every depth: Depth {
    if may_try(game, greatest_depth, depth) { @bounds.hold_for(game, depth) }
  }

  claim if keeps_word and @further == 0 { succeeds or fails :budget_too_small(_) }

  // Depth 0 is nothing to fall back on. It has no move, and would check the starting scores.
  // So depth 1 comes first whatever the round, in case the budget can't finish a whole one.
  var depth: Depth = if greatest_depth == 0 or game.moves().is_empty() { 0 } else { 1 }
  var work = Work.within(budget)
  var advice = @advice(game, depth, edit work) catch OutOfBudget(_) {
    fail :budget_too_small(budget)
  }

  while work.coverage is :cut_short and depth < greatest_depth {
    decreases greatest_depth - depth

    // A game that's over stays at depth 0, since its advice is final there.
    invariant may_try(game, greatest_depth, depth)
    invariant if game.moves().is_empty() { work.coverage is :only_endings }
    invariant depth % round == 0 or depth == 1 or depth == greatest_depth

    // The advice in hand is always that of the last search that was finished.
    invariant if @must_agree(game, depth, work) {
      is_advice_for(advice, @assumption, @ties, game, depth + @further)
    }

    next = next_depth(depth, round, greatest_depth)
    work.start_next_search()
    advice = @advice(game, next, edit work) catch OutOfBudget(_) {
      return DeepestAdvice { advice, depth, moves_tried: work.moves_tried, stop: :out_of_budget }
    }

    depth = next
  }

  stop: Stop = if work.coverage is :only_endings { :final } else { :greatest_depth }
  DeepestAdvice { advice, depth, moves_tried: work.moves_tried, stop }
}

// The end of the round that the next move is in, unless the greatest depth cuts that round short.
fn next_depth(depth: Depth, round: Round, greatest_depth: Depth) -> Depth {
  require depth < greatest_depth
  claim never panics

  // The end of a round may be too large for an Int, so this compares the distances.
  depth + min(round - depth % round, greatest_depth - depth)
}
