// Advice from as far ahead as a budget allows.

part of lookahead

// How many moves further each search looks than the one before.
pub type Round = Int where it >= 1

// A budget goes no deeper than this by itself, since no search can tell how much stack it has.
const default_greatest_depth = 240

// Why no greater depth was searched. If several apply, it's the first of them.
pub type Stop =
  // No greater depth could change the move, the line, the scores or the kingmakers.
  | final
  // It finished the greatest depth, which is 240 unless you gave another.
  | greatest_depth
  // It couldn't finish the next search.
  | out_of_budget

pub data DeepestAdvice<Move: Owned> {
  // Just what `advise` gives for `depth`, so its `positions_scored` leaves out the other depths.
  advice: Advice<Move>,
  depth: Depth,
  // The moves tried at all depths, including one that wasn't finished.
  moves_tried: Int,
  stop: Stop,
}

// Whether it kept to the greatest depth, and gave up only on reaching that or spending the budget.
spec fn DeepestAdvice.stops_for_a_reason(self, budget: Int, greatest_depth: Int) -> Bool {
  @depth <= greatest_depth and match @stop {
    :final => true
    :greatest_depth => @depth == greatest_depth
    :out_of_budget => @depth != greatest_depth and @moves_tried == budget
  }
}

// Whether a large enough budget, with a round of 1, could have this depth searched.
spec fn may_try<G: Game>(game: G, greatest_depth: Int, depth: Int) -> Bool {
  if stops_at(game, greatest_depth) { depth == 0 } else { 1 <= depth <= greatest_depth }
}

// Looks one round ahead, then two, and so on, and answers from the deepest search that it finished.
// It tries at most `budget` moves in all. If that's too few to finish a round, it answers from
// depth 1, and if it's too few even for that, it fails.
//
// If you give no `greatest_depth`, it's 240. Give a larger one if your stack has room for it.
pub fn advise_within<G: Game>(
  game: G,
  budget: Budget,
  assumption: Assumption,
  ties: Ties,
  prune: Bool = true,
  greatest_depth: Depth? = none,
  round: Round = 1,
) -> DeepestAdvice<G.Move> fails Problem {
  spec is_valid = is_valid_request(game, assumption, ties)
  spec allowed = greatest_depth else 240

  // The count stays within the budget, and it never gives up while any of that is left. The depth
  // stays within the greatest, which is 240 if none is given.
  claim if succeeds {
    result.moves_tried <= budget and result.stops_for_a_reason(budget, allowed)
  }

  // Running out of budget never leaves a round half searched, unless it finished none at all.
  claim if succeeds and result.stop is :out_of_budget {
    result.depth % round == 0 or result.depth == 1
  }

  // Neither the budget nor the round ever leaves a player who has a move to make without one.
  claim if succeeds and not game.moves().is_empty() and greatest_depth != 0 {
    result.depth >= 1
      and if keeps_its_word(game, result.depth) { not result.advice.line.is_empty() }
  }

  // This is the same answer that `advise` claims to give for that depth.
  claim if succeeds and keeps_its_word(game, result.depth) {
    is_advice_for(result.advice, assumption, ties, game, result.depth)
  }

  // Final advice is that of every greater depth too.
  claim if succeeds and result.stop is :final {
    every further: Depth {
      if keeps_its_word(game, result.depth + further) {
        is_advice_for(result.advice, assumption, ties, game, result.depth + further)
      }
    }
  }

  // A valid request is refused only for want of budget.
  spec keeps_word = every depth: Depth {
    if may_try(game, allowed, depth) { keeps_its_word(game, depth) }
  }

  claim if is_valid and keeps_word { succeeds or fails :budget_too_small(_) }
  claim if not is_valid { fails and not fails :budget_too_small(_) }
  claim terminates

  proof if keeps_word {
    first: Depth = if may_try(game, allowed, 0) { 0 } else { 1 }
    kept_limits_can_be_met(game, first, game.limits(), game.scores().size)
  }

  search = Search(game, assumption, ties, prune)
  prove every depth: Depth {
    search.bounds.hold_for(game, depth) == keeps_its_word(game, depth)
  }

  greatest = greatest_depth else default_greatest_depth
  answer = search.deepen(game, budget, greatest, round)

  // No code reads `further`, so each value of it gives this same answer.
  prove every further: Depth {
    if answer.stop is :final and keeps_its_word(game, answer.depth + further) {
      is_advice_for(answer.advice, assumption, ties, game, answer.depth + further)
    }
  } by {
    bounds_hold(search.bounds, game.limits(), game, answer.depth + further)
    deeper = Search { ..search, further }
    prove deeper.deepen(game, budget, greatest, round) returns same and identical(same, answer)
  }

  answer
}

fn Search.deepen<G: Game>(
  self,
  game: G,
  budget: Budget,
  greatest_depth: Depth,
  round: Round,
) -> DeepestAdvice<G.Move> fails Problem {
  claim if succeeds {
    result.moves_tried <= budget and result.stops_for_a_reason(budget, greatest_depth)
  }

  claim if succeeds and result.stop is :out_of_budget {
    result.depth % round == 0 or result.depth == 1
  }

  claim if succeeds { may_try(game, greatest_depth, result.depth) }

  // The advice is that of the reported depth, and if it's final, that of any greater depth too.
  claim if succeeds and (@further == 0 or result.stop is :final) {
    if @bounds.hold_for(game, result.depth + @further) {
      is_advice_for(result.advice, @assumption, @ties, game, result.depth + @further)
    }
  }

  spec is_sound = every depth: Depth {
    if may_try(game, greatest_depth, depth) { @bounds.hold_for(game, depth) }
  }

  claim if is_sound and @further == 0 { succeeds or fails :budget_too_small(_) }

  // Depth 0 is nothing to fall back on. It has no move, and would check the starting scores.
  // So depth 1 comes first whatever the round, in case the budget can't finish a whole one.
  var depth: Depth = if greatest_depth == 0 or game.moves().is_empty() { 0 } else { 1 }
  var work = Work { budget, saw_only_endings: true }
  var advice = @advice(game, depth, edit work)
  while not work.saw_only_endings and depth != greatest_depth {
    decreases Int.max_value() - depth
    invariant work.budget == budget, may_try(game, greatest_depth, depth)
    invariant work.saw_only_endings or depth == greatest_depth or depth > 0
    invariant depth % round == 0 or depth == 1 or depth == greatest_depth

    // The advice in hand is always that of the last search that was finished.
    invariant if @can_vouch(work) and @bounds.hold_for(game, depth + @further) {
      is_advice_for(advice, @assumption, @ties, game, depth + @further)
    }

    next = next_depth(depth, round, greatest_depth)
    work = Work { budget, moves_tried: work.moves_tried, saw_only_endings: true }
    advice = @advice(game, next, edit work) catch :budget_too_small(_) {
      return DeepestAdvice { advice, depth, moves_tried: work.moves_tried, stop: :out_of_budget }
    }

    depth = next
  }

  stop: Stop = if work.saw_only_endings { :final } else { :greatest_depth }
  DeepestAdvice { advice, depth, moves_tried: work.moves_tried, stop }
}

// The end of the round that the next move is in, unless the greatest depth cuts that round short.
fn next_depth(depth: Depth, round: Round, greatest_depth: Depth) -> Depth {
  require depth < greatest_depth
  claim never panics

  // The end of a round may be too large for an Int, so this compares the distances.
  depth + min(round - depth % round, greatest_depth - depth)
}
