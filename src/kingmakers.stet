// The places where an indifferent player decides someone else's fate.

part of lookahead

// A step of the line at which only the tie rule settles some other player's score.
pub data Kingmaker<Move: Owned> {
  // The step's index in the line.
  step: Size,
  player: Player,
  // The other players whose scores hang on the choice, in order.
  affected: List<Player>,
  // Each move that's just as good for `player` as the expected one, but changes another's score.
  // They're in the order that the game lists them.
  alternatives: List<Alternative<Move>>,
}

// A move, and the scores that it would be expected to end in.
pub data Alternative<Move: Owned> { move: Move, scores: List<Int> }

// Returns none if the choice among the tied moves makes no difference to anyone else.
fn find_kingmaker<Move: Owned + Copy>(
  step: Size,
  player: Player,
  expected: [Int],
  tied: [Alternative<Move>],
) -> Kingmaker<Move>? {
  spec sizes_match = every each in tied { each.scores.size == expected.size }

  claim if sizes_match {
    identical(
      if result is some(found) { [found] } else { [] },
      report(step, player, expected, tied),
    )
  }

  players = List.filled_by(expected.size, other => other)
  affected = players.filter(
    other => other != player and tied.any(each => each.scores[other] != expected[other])
  )
  prove players == range_list(0, expected.size)
  prove if sizes_match { affected == affected_players(player, expected, tied) }
  if affected.is_empty() { return none }

  alternatives = tied.filter(each => affected.any(other => each.scores[other] != expected[other]))
  prove if sizes_match {
    every each in tied {
      affected.any(other => each.scores[other] != expected[other])
        == affects_anyone(player, expected, each.scores)
    }
  }

  Kingmaker { step, player, affected, alternatives }
}
