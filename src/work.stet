// The tally that a request keeps as it searches.

part of lookahead

// What's known about the positions that a search has scored.
type Coverage =
  // The game is over at all of them, so a deeper search would go just the same way.
  | only_endings
  // The depth stopped the search somewhere that the game goes on.
  | cut_short
  // Finding out takes a call of `moves` at each one, so a request for a fixed depth doesn't ask.
  | unasked

type Work {
  // A request for a fixed depth has no budget.
  budget: Budget?,
  // This counts every search that the request has made.
  moves_tried: Int = 0,
  // The rest are about only the latest one.
  positions_scored: Int = 0,
  coverage: Coverage,
}
  claim if @budget is some(budget) { @moves_tried <= budget }

fn Work.at_fixed_depth() -> Work { Work { budget: none, coverage: :unasked } }

fn Work.within(budget: Budget) -> Work { Work { budget, coverage: :only_endings } }

// Only the moves that were tried carry over from one search to the next.
fn Work.start_next_search(edit self) {
  @positions_scored = 0
  if @coverage is :cut_short { @coverage = :only_endings }
}

// Ends a search that the budget can't finish. No caller sees it, since `Search.deepen` answers from
// an earlier search, or fails with `:budget_too_small` if there was none.
type OutOfBudget {}

// Every move that's tried goes through here, so that none escapes the budget.
fn Work.try_move<G: Game>(edit self, position: G, move: G.Move) -> G fails OutOfBudget {
  if @budget is some(budget) and @moves_tried >= budget { fail OutOfBudget {} }
  @moves_tried += 1
  position.after(move)
}

// Without `inline`, a search runs 1% more instructions, and JavaScript fits a shorter line.
inline fn Work.note_scored<G: Game>(edit self, position: G) {
  @positions_scored += 1
  if @coverage is :only_endings and not position.moves().is_empty() { @coverage = :cut_short }
}
