// The tally that a request keeps as it searches.

part of lookahead

// The most times that the game may be asked for the position after a move.
pub type Budget = Int where it >= 0

type Work {
  // A request for a fixed depth has no budget.
  budget: Budget? = none,
  // This counts every search that the request has made.
  moves_tried: Int = 0,
  // This counts only the latest one.
  positions_scored: Int = 0,
}

// Every move that's tried goes through here, so that none escapes the budget.
fn Work.try_move<G: Game>(edit self, position: G, move: G.Move) -> G fails Problem {
  if @budget is some(budget) and @moves_tried >= budget { fail :budget_too_small(budget) }
  @moves_tried += 1
  position.after(move)
}
