// The walk over the game's tree.

part of lookahead

type Search { bounds: Bounds, aims: Aims, ties: Ties }

// A move, by its place in the list, and the scores that it's expected to end in.
type Candidate { index: Size, scores: List<Int> }

fn Search.mover<G: Game>(self, position: G) -> Player fails Problem {
  player = position.turn()
  check_player(player, @bounds.player_count)
  player
}

fn Search.score<G: Game>(self, position: G) -> List<Int> fails Problem {
  scores = position.scores()
  @bounds.check(scores)
  scores
}

// Whether a player would rather have one outcome than another that was found earlier.
fn Search.prefers(self, player: Player, later: [Int], earlier: [Int]) -> Bool {
  aim = @aims.aim_of[player]
  gain = @aims.worth(aim, later) - @aims.worth(aim, earlier)
  gain > 0 or (gain == 0 and @ties.prefers(player, later, earlier))
}

// The scores that play from a position is expected to end in.
fn Search.outcome<G: Game>(self, position: G, depth: Size) -> List<Int> fails Problem {
  claim terminates

  if depth == 0 { return @score(position) }
  moves = @ties.ordered_moves(position)
  if moves.is_empty() { return @score(position) }

  player = @mover(position)
  var best = @outcome(position.after(moves[0]), depth - 1)
  for move in moves[1..] {
    scores = @outcome(position.after(move), depth - 1)
    if @prefers(player, scores, best) { best = scores }
  }

  best
}

// All the moves that are best for a player's aim, before the tie rule picks one.
fn Search.best_moves<G: Game>(
  self,
  position: G,
  player: Player,
  moves: [G.Move],
  depth: Size,
) -> List<Candidate> fails Problem {
  require depth > 0

  aim = @aims.aim_of[player]
  var best = List<Candidate>()
  for index, move in moves {
    scores = @outcome(position.after(move), depth - 1)
    if best.first() is some(rival) {
      gain = @aims.worth(aim, scores) - @aims.worth(aim, rival.scores)
      if gain < 0 { continue }
      if gain > 0 { best.clear() }
    }

    best.push(Candidate { index, scores })
  }

  best
}
