// The places where an indifferent player decides someone else's fate.

part of lookahead

// A step of the line at which only the tie rule settles some other player's score.
pub data Kingmaker<Move: Owned> {
  // The step's index in the line.
  step: Size,
  player: Player,
  // The other players whose scores hang on the choice, in order.
  affected: List<Player>,
  // Each move that's just as good for `player` as the expected one, but changes another's score.
  // They're in the order that the game lists them.
  alternatives: List<Alternative<Move>>,
}

// A move, and the scores that it would be expected to end in.
pub data Alternative<Move: Owned> { move: Move, scores: List<Int> }

// Returns none if the choice among the tied moves makes no difference to anyone else.
fn find_kingmaker<Move: Owned + Copy>(
  step: Size,
  player: Player,
  expected: [Int],
  tied: [Alternative<Move>],
) -> Kingmaker<Move>? {
  var others = List.filled_by(expected.size, other => other)
  others.retain(other => other != player)
  affected = others.filter(other => tied.any(each => each.scores[other] != expected[other]))
  if affected.is_empty() { return none }

  alternatives = tied.filter(each => affected.any(other => each.scores[other] != expected[other]))
  Kingmaker { step, player, affected, alternatives }
}
