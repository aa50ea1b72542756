// Advice from as far ahead as a budget allows.

part of lookahead

// Why no greater depth was searched. If several apply, it's the first of them.
pub type Stop =
  // No greater depth could change the move, the line, the scores or the kingmakers.
  | final
  // It finished the greatest depth that you gave.
  | greatest_depth
  // It couldn't finish the next depth.
  | out_of_budget

pub data DeepestAdvice<Move: Owned> {
  // Just what `advise` gives for `depth`, so its `positions_scored` leaves out the other depths.
  advice: Advice<Move>,
  depth: Size,
  // The moves tried at all depths, including one that wasn't finished.
  moves_tried: Int,
  stop: Stop,
}

// Looks one move ahead, then two, and so on, and answers from the deepest search that it finished.
// It tries at most `budget` moves in all, and fails if that's too few to finish depth 1.
pub fn advise_within<G: Game>(
  game: G,
  budget: Budget,
  assumption: Assumption,
  ties: Ties,
  prune: Bool = true,
  greatest_depth: Size? = none,
) -> DeepestAdvice<G.Move> fails Problem {
  search = Search(game, assumption, ties, prune)

  // Depth 0 is nothing to fall back on. It has no move, and holds the starting scores to the
  // limits.
  var depth: Size = if greatest_depth == 0 or game.moves().is_empty() { 0 } else { 1 }
  var work = Work { budget, saw_only_endings: true }
  var advice = search.advice(game, depth, edit work)
  while not work.saw_only_endings and depth != greatest_depth {
    work = Work { budget, moves_tried: work.moves_tried, saw_only_endings: true }
    advice = search.advice(game, depth + 1, edit work) catch :budget_too_small(_) {
      return DeepestAdvice { advice, depth, moves_tried: work.moves_tried, stop: :out_of_budget }
    }

    depth += 1
  }

  stop: Stop = if work.saw_only_endings { :final } else { :greatest_depth }
  DeepestAdvice { advice, depth, moves_tried: work.moves_tried, stop }
}
