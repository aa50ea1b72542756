// How a player chooses among moves that are equally good for their aim.

part of lookahead

// Every player follows the same rule. If it leaves a tie, the first of those moves is played.
pub type Ties =
  | first_listed
  | last_listed
  // The move that ends in the highest score for this player.
  | help(Player)
  // The move that ends in the lowest score for this player.
  | hurt(Player)
  // The move that your function ranks highest, given who's moving and the scores that it ends in.
  | ranked_by(fn(Player, [Int]) -> Int)

// Whether the rule prefers one outcome to an equally good one that was found earlier.
fn Ties.prefers(self, mover: Player, later: [Int], earlier: [Int]) -> Bool {
  claim result == (@rank(mover, later) > @rank(mover, earlier))

  match self {
    :first_listed | :last_listed => false
    :help(player) => later[player] > earlier[player]
    :hurt(player) => later[player] < earlier[player]
    :ranked_by(rank) => rank(mover, later) > rank(mover, earlier)
  }
}

// Whether the rule could prefer a later move that's exactly as good for an aim. If it could, such a
// move mustn't be pruned.
fn Ties.can_overturn(self, aim: Aim) -> Bool {
  match self {
    :first_listed | :last_listed => false
    // If the aim is about that player alone, tied moves all give them the same score.
    :help(player) | :hurt(player) => aim.side != player or aim.side_size != 1
    :ranked_by(_) => true
  }
}

// A position's moves, with each one ahead of those that it beats in a dead heat.
fn Ties.ordered_moves<G: Game>(self, position: G) -> List<G.Move> {
  claim identical(result, @in_order(position))

  var moves = position.moves()
  if self is :last_listed { moves.reverse() }
  moves
}
