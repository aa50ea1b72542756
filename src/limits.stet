// What the user promises about scores, and what follows from that.

part of lookahead

// Limits on the scores of every position at which the search may stop, whether the game is over
// there or not. All four are inclusive.
pub data Limits {
  // These apply to each player's score.
  lowest: Int = Int.min_value(),
  highest: Int = Int.max_value(),
  // These apply to the sum of all the players' scores.
  lowest_total: Int? = none,
  highest_total: Int? = none,
}

// Both ends are included. They're i128s so that any Ints can be added and negated.
data Range { low: i128, high: i128 }

fn Range.has(self, value: i128) -> Bool { @low <= value <= @high }

fn Range.negated(self) -> Range { Range { low: -@high, high: -@low } }

fn Range.plus(self, other: Range) -> Range {
  Range { low: @low + other.low, high: @high + other.high }
}

// The limits of a game with a known number of players, with any that were left out filled in.
type Bounds { player_count: Size, each: Range, total: Range }
  claim Int.min_value() <= @each.low <= Int.max_value(),
    Int.min_value() <= @each.high <= Int.max_value()
  claim @each.low * @player_count <= @total.low <= @total.high <= @each.high * @player_count

fn Bounds.new(limits: Limits, player_count: Size) -> Bounds fails Problem {
  claim succeeds == limits.can_be_met(player_count)
  claim if succeeds {
    result.player_count == player_count and result.express(limits)
  }

  each = Range { low: limits.lowest, high: limits.highest }
  var total = Range { low: each.low * player_count, high: each.high * player_count }
  if limits.lowest_total is some(low) { total.low = max(total.low, low) }
  if limits.highest_total is some(high) { total.high = min(total.high, high) }
  if total.low > total.high { fail :impossible_limits }
  Bounds { player_count, each, total }
}

fn Bounds.check(self, scores: [Int]) fails Problem {
  claim succeeds == @contain(scores)
  claim never fails :budget_too_small(_)

  if scores.size != @player_count { fail :wrong_score_count(scores) }
  var total: i128 = 0
  for score in scores {
    if not @each.has(score) { fail :outside_limits(scores) }
    total += score
  }

  if not @total.has(total) { fail :outside_limits(scores) }
}

// What the scores of any `size` players can add up to.
fn Bounds.of_group(self, size: Int) -> Range {
  rest = @player_count - size
  Range {
    low: max(@each.low * size, @total.low - @each.high * rest),
    high: min(@each.high * size, @total.high - @each.low * rest),
  }
}

// What an outcome can be worth to an aim.
fn Bounds.of_aim(self, aim: Aim) -> Range {
  sum = @of_group(aim.side_size)
  if aim.is_hostile { sum.negated() } else { sum }
}

// What one outcome's worth to two different aims can add up to. The narrower this is, the more one
// aim's gain must be the other's loss.
fn Bounds.of_both(self, first: Aim, second: Aim) -> Range {
  if first.side == second.side { return Range { low: 0, high: 0 } }
  if first.is_hostile != second.is_hostile { return @of_aim(first).plus(@of_aim(second)) }
  sum = @of_group(first.side_size + second.side_size)
  if first.is_hostile { sum.negated() } else { sum }
}
