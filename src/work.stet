// The tally that a request keeps as it searches.

part of lookahead

type Work {
  // A request for a fixed depth has no budget.
  budget: Budget? = none,
  // This counts every search that the request has made.
  moves_tried: Int = 0,
  // The rest are about only the latest one.
  positions_scored: Int = 0,
  // Whether the game is over at each position that's been scored. If so, the depth has cut nothing
  // short, and a deeper search would go just the same way. A request for a fixed depth starts with
  // false, so that it never pays for finding out.
  saw_only_endings: Bool = false,
}
  claim if @budget is some(budget) { @moves_tried <= budget }

// Ends a search that the budget can't finish. No caller sees it, since `Search.deepen` answers from
// an earlier search, or fails with `:budget_too_small` if there was none.
type OutOfBudget {}

// Every move that's tried goes through here, so that none escapes the budget.
fn Work.try_move<G: Game>(edit self, position: G, move: G.Move) -> G fails OutOfBudget {
  if @budget is some(budget) and @moves_tried >= budget { fail OutOfBudget {} }
  @moves_tried += 1
  position.after(move)
}
