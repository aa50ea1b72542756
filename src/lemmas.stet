// Steps towards the claims. A reader who trusts the prover can skip them.

part of lookahead

// Two sides' scores are limited by how many players they have, and so are everyone else's.
proof fn sides_are_limited(
  side_of: [Player],
  first: Player,
  second: Player,
  scores: [Int],
  each: Range,
  count: Int,
) {
  require first != second, 0 <= count <= scores.size, scores.size == side_of.size
  require every score in scores { each.low <= score <= each.high }

  spec size = side_of[..count].count_of(first) + side_of[..count].count_of(second)
  spec sum = side_sum(side_of, first, scores, count) + side_sum(side_of, second, scores, count)

  claim each.low * size <= sum <= each.high * size
  claim each.low * (count - size) <= scores[..count].sum() - sum <= each.high * (count - size)

  if count > 0 {
    sides_are_limited(side_of, first, second, scores, each, count - 1)
  }
}

proof fn side_is_limited(side_of: [Player], side: Player, scores: [Int], each: Range, count: Int) {
  require 0 <= count <= scores.size, scores.size == side_of.size
  require every score in scores { each.low <= score <= each.high }

  spec size = side_of[..count].count_of(side)
  spec sum = side_sum(side_of, side, scores, count)

  claim each.low * size <= sum <= each.high * size
  claim each.low * (count - size) <= scores[..count].sum() - sum <= each.high * (count - size)

  if count > 0 { side_is_limited(side_of, side, scores, each, count - 1) }
}

proof fn value_is_limited(bounds: Bounds, aims: Aims, aim: Aim, scores: [Int]) {
  require aims.side_of.size == bounds.player_count, aims.has(aim), bounds.allows(scores)

  claim bounds.of_aim(aim).low <= aims.value(aim, scores) <= bounds.of_aim(aim).high

  side_is_limited(aims.side_of, aim.side, scores, bounds.each, scores.size)
}

proof fn values_are_limited(bounds: Bounds, aims: Aims, first: Aim, second: Aim, scores: [Int]) {
  require aims.side_of.size == bounds.player_count, bounds.allows(scores)
  require aims.has(first), aims.has(second), first != second

  spec sum = aims.value(first, scores) + aims.value(second, scores)

  claim bounds.of_both(first, second).low <= sum <= bounds.of_both(first, second).high

  side_is_limited(aims.side_of, first.side, scores, bounds.each, scores.size)
  side_is_limited(aims.side_of, second.side, scores, bounds.each, scores.size)
  if first.side != second.side {
    sides_are_limited(aims.side_of, first.side, second.side, scores, bounds.each, scores.size)
  }
}

// A side of one player has just that player's score.
proof fn lone_side(side_of: [Player], side: Player, scores: [Int], count: Int) {
  require 0 <= side < side_of.size, side_of[side] == side
  require 0 <= count <= scores.size, scores.size == side_of.size
  require every other in 0..side_of.size { other == side or side_of[other] != side }

  claim side_sum(side_of, side, scores, count) == if side < count { scores[side] } else { 0 }

  if count > 0 { lone_side(side_of, side, scores, count - 1) }
}

proof fn holds_after<G: Game>(bounds: Bounds, ties: Ties, position: G, depth: Int, index: Int) {
  require bounds.hold_for(position, depth), depth > 0, 0 <= index < position.moves().size

  claim bounds.hold_for(position.after(ties.in_order(position)[index]), depth - 1)
}

proof fn outcome_is_allowed<G: Game>(
  bounds: Bounds,
  aims: Aims,
  ties: Ties,
  position: G,
  depth: Int,
) {
  require bounds.hold_for(position, depth)
  decreases depth

  claim bounds.allows(ending(aims, ties, position, depth).scores())

  if not stops_at(position, depth) {
    best = best_index(aims, ties, position, depth, position.moves().size)
    holds_after(bounds, ties, position, depth, best)
    outcome_is_allowed(bounds, aims, ties, position.after(ties.in_order(position)[best]), depth - 1)
  }
}

// No move is better for the mover's aim than the best one.
proof fn best_is_highest<G: Game>(
  aims: Aims,
  ties: Ties,
  position: G,
  depth: Int,
  index: Int,
  count: Int,
) {
  require depth > 0, 0 <= index < count, 0 <= position.turn() < aims.aim_of.size

  spec aim = aims.aim_of[position.turn()]
  spec best = best_index(aims, ties, position, depth, count)

  claim aims.value(aim, ending_after(aims, ties, position, depth, index).scores())
    <= aims.value(aim, ending_after(aims, ties, position, depth, best).scores())

  if index < count - 1 {
    best_is_highest(aims, ties, position, depth, index, count - 1)
  }
}

proof fn tie_stands(aims: Aims, ties: Ties, player: Player, one: List<Int>, other: List<Int>) {
  require 0 <= player < aims.aim_of.size
  require one.size == aims.side_of.size, other.size == aims.side_of.size

  spec aim = aims.aim_of[player]

  claim if not ties.can_overturn(aim) and aims.value(aim, one) == aims.value(aim, other) {
    ties.rank(player, one) == ties.rank(player, other)
  }

  if aim.side_size == 1 {
    prove every each in 0..aims.side_of.size {
      each == aim.side or aims.side_of[each] != aim.side
    } by {
      counted_twice(aims.side_of, aim.side, each, aims.side_of.size)
    }
  }
}

proof fn counted_twice(side_of: [Player], first: Int, second: Int, count: Int) {
  require 0 <= first < side_of.size, 0 <= second < side_of.size, 0 <= count <= side_of.size

  spec is_second_member = second != first and side_of[second] == side_of[first]

  claim side_of[..count].count_of(side_of[first])
    >= Int(first < count) + Int(second < count and is_second_member)

  if count > 0 { counted_twice(side_of, first, second, count - 1) }
}

// Once a player has the most that the limits allow, no later move takes its place.
proof fn ceiling_stands<G: Game>(
  bounds: Bounds,
  aims: Aims,
  ties: Ties,
  position: G,
  depth: Int,
  seen: Int,
  count: Int,
) {
  spec aim = aims.aim_of[position.turn()]
  spec best = best_index(aims, ties, position, depth, seen)
  spec leader = ending_after(aims, ties, position, depth, best).scores()

  require aims.side_of.size == bounds.player_count, bounds.hold_for(position, depth)
  require depth > 0, 0 < seen <= count <= position.moves().size
  require not ties.can_overturn(aim), bounds.allows(leader)
  require aims.value(aim, leader) >= bounds.of_aim(aim).high

  claim best_index(aims, ties, position, depth, count) == best

  if count > seen {
    ceiling_stands(bounds, aims, ties, position, depth, seen, count - 1)
    holds_after(bounds, ties, position, depth, count - 1)
    outcome_is_allowed(
      bounds,
      aims,
      ties,
      position.after(ties.in_order(position)[count - 1]),
      depth - 1,
    )
    last = ending_after(aims, ties, position, depth, count - 1).scores()
    value_is_limited(bounds, aims, aim, last)
    tie_stands(aims, ties, position.turn(), last, leader)
  }
}

proof fn bounds_hold<G: Game>(position: G, depth: Int, limits: Limits, player_count: Size) {
  require keeps_to(position, depth, limits, player_count)
  decreases depth

  claim if Bounds(limits, player_count) returns bounds { bounds.hold_for(position, depth) }

  if not stops_at(position, depth) {
    prove every move in position.moves() {
      if Bounds(limits, player_count) returns bounds {
        bounds.hold_for(position.after(move), depth - 1)
      }
    } by {
      bounds_hold(position.after(move), depth - 1, limits, player_count)
    }
  }
}

// Whether a player's aim is about the victim's score alone.
spec fn Aims.is_about(self, player: Player, victim: Player, is_hostile: Bool) -> Bool {
  0 <= player < @aim_of.size
    and @aim_of[player].side == victim
    and @aim_of[player].is_hostile == is_hostile
    and every other in 0..@side_of.size { other == victim or @side_of[other] != victim }
}

// Where a move stands in one rule's order, given where it stands in another's.
spec fn reordered(from: Ties, to: Ties, index: Int, count: Int) -> Int {
  if (from is :last_listed) == (to is :last_listed) { index } else { count - 1 - index }
}

// On the victim's turn, the other search could make the ganged-up search's move. On anyone else's,
// the gang could make the other search's move.
proof fn gang_is_worst<G: Game>(
  bounds: Bounds,
  gang: Aims,
  gang_ties: Ties,
  free: Aims,
  free_ties: Ties,
  victim: Player,
  position: G,
  depth: Int,
) {
  require bounds.hold_for(position, depth)
  require gang.side_of.size == bounds.player_count, free.side_of.size == bounds.player_count
  require free.is_about(victim, victim, false)
  require every player in 0..bounds.player_count { gang.is_about(player, victim, player != victim) }
  decreases depth

  spec ganged_up = ending(gang, gang_ties, position, depth).scores()
  spec selfish = ending(free, free_ties, position, depth).scores()

  claim ganged_up.size == bounds.player_count, selfish.size == bounds.player_count
  claim ganged_up[victim] <= selfish[victim]

  outcome_is_allowed(bounds, gang, gang_ties, position, depth)
  outcome_is_allowed(bounds, free, free_ties, position, depth)
  if stops_at(position, depth) { return }

  count = position.moves().size
  in_gang = if position.turn() == victim {
    best_index(gang, gang_ties, position, depth, count)
  } else {
    reordered(free_ties, gang_ties, best_index(free, free_ties, position, depth, count), count)
  }

  in_free = reordered(gang_ties, free_ties, in_gang, count)
  next = position.after(gang_ties.in_order(position)[in_gang])
  prove identical(next, position.after(free_ties.in_order(position)[in_free]))
  gang_is_worst(bounds, gang, gang_ties, free, free_ties, victim, next, depth - 1)
  if position.turn() == victim {
    best_is_highest(free, free_ties, position, depth, in_free, count)
    lone_side(free.side_of, victim, selfish, selfish.size)
    lone_side(free.side_of, victim, ending(free, free_ties, next, depth - 1).scores(), selfish.size)
  } else {
    best_is_highest(gang, gang_ties, position, depth, in_gang, count)
    lone_side(gang.side_of, victim, ending(gang, gang_ties, next, depth - 1).scores(), selfish.size)
  }
}
