// Steps towards the claims. A reader who trusts the prover can skip them.

part of lookahead

// The scores of one or two sides are limited by how many players they have, and so are everyone
// else's. For one side, give it twice.
proof fn sides_are_limited(
  side_of: [Player],
  first: Player,
  second: Player,
  scores: [Int],
  each: Range,
  count: Int,
) {
  require 0 <= count <= scores.size, scores.size == side_of.size
  require every score in scores { each.low <= score <= each.high }

  spec size = side_of[..count].count_of(first)
    + if first == second { 0 } else { side_of[..count].count_of(second) }
  spec sum = side_sum(side_of, first, scores, count)
    + if first == second { 0 } else { side_sum(side_of, second, scores, count) }

  claim each.low * size <= sum <= each.high * size
  claim each.low * (count - size) <= scores[..count].sum() - sum <= each.high * (count - size)

  if count > 0 {
    sides_are_limited(side_of, first, second, scores, each, count - 1)
  }
}

proof fn value_is_limited(bounds: Bounds, aims: Aims, aim: Aim, scores: [Int]) {
  require aims.side_of.size == bounds.player_count, aims.has(aim), bounds.contain(scores)

  claim bounds.of_aim(aim).low <= aims.value(aim, scores) <= bounds.of_aim(aim).high

  sides_are_limited(aims.side_of, aim.side, aim.side, scores, bounds.each, scores.size)
}

proof fn sum_of_values_is_limited(
  bounds: Bounds,
  aims: Aims,
  first: Aim,
  second: Aim,
  scores: [Int],
) {
  require aims.side_of.size == bounds.player_count, bounds.contain(scores)
  require aims.has(first), aims.has(second), first != second

  spec sum = aims.value(first, scores) + aims.value(second, scores)

  claim bounds.of_both(first, second).low <= sum <= bounds.of_both(first, second).high

  // Each value is limited by itself, and the two sides are limited together.
  value_is_limited(bounds, aims, first, scores)
  value_is_limited(bounds, aims, second, scores)
  sides_are_limited(aims.side_of, first.side, second.side, scores, bounds.each, scores.size)
}

proof fn aim_has_a_range(bounds: Bounds, aims: Aims, aim: Aim) {
  require aims.side_of.size == bounds.player_count, aims.has(aim)

  claim bounds.of_aim(aim).low <= bounds.of_aim(aim).high

  groups_fit(bounds, aim.side_size, 0)
}

// A window that has all of one aim's range is restated as one that has all of the other's.
proof fn restating_loses_nothing(bounds: Bounds, aims: Aims, first: Aim, second: Aim) {
  require aims.side_of.size == bounds.player_count,
    aims.has(first),
    aims.has(second),
    first != second

  claim bounds.of_both(first, second).low <= bounds.of_aim(first).high + bounds.of_aim(second).low
  claim bounds.of_both(first, second).high >= bounds.of_aim(first).low + bounds.of_aim(second).high

  if first.side != second.side { groups_fit(bounds, first.side_size, second.side_size) }
}

proof fn groups_fit(bounds: Bounds, first: Size, second: Size) {
  require bounds.player_count > 0, first + second <= bounds.player_count

  spec (one, other, both) =
    (bounds.of_group(first), bounds.of_group(second), bounds.of_group(first + second))

  claim one.low <= one.high, both.low <= one.high + other.low, both.high >= one.low + other.high
}

proof fn teams_are_shared(stances: [Stance], teams: [List<Player>], one: Player, other: Player) {
  require are_in_teams(stances, teams, []), 0 <= one < stances.size, 0 <= other < stances.size

  claim share_a_team(stances, one, other)
    == any members in teams { members.has(one) and members.has(other) }

  if stances[one] is :team(number) { prove teams[number].has(one) }
}

// What the search adds up for a player is what they were assumed to want.
proof fn value_is_worth(aims: Aims, assumption: Assumption, player: Player, scores: [Int]) {
  require aims.express(assumption), 0 <= player < aims.aim_of.size, scores.size == aims.side_of.size

  claim aims.value(aims.aim_of[player], scores) == assumption.worth(player, scores)
}

// If the bounds hold for a position, they hold after any of its moves.
proof fn bounds_reach_each_move<G: Game>(
  bounds: Bounds,
  ties: Ties,
  position: G,
  depth: Int,
  index: Int,
) {
  require bounds.hold_for(position, depth), depth > 0, 0 <= index < position.moves().size

  claim bounds.hold_for(position.after(ties.in_order(position)[index]), depth - 1)
}

// If they hold after all of a real player's moves, they hold for the position.
proof fn bounds_cover_the_position<G: Game>(bounds: Bounds, ties: Ties, position: G, depth: Int) {
  require not stops_at(position, depth), 0 <= position.turn() < bounds.player_count
  require bounds.hold_after_moves(position, depth, ties.in_order(position), position.moves().size)

  claim bounds.hold_for(position, depth)
}

proof fn outcome_is_allowed<G: Game>(
  bounds: Bounds,
  assumption: Assumption,
  ties: Ties,
  position: G,
  depth: Int,
) {
  require bounds.hold_for(position, depth)
  decreases depth

  claim bounds.contain(ending(assumption, ties, position, depth).scores())

  if not stops_at(position, depth) {
    best = best_index(assumption, ties, position, depth, position.moves().size)
    outcome_is_allowed(
      bounds,
      assumption,
      ties,
      position.after(ties.in_order(position)[best]),
      depth - 1,
    )
  }
}

// The best of the first `count` moves ends within the limits too.
proof fn leader_is_allowed<G: Game>(
  bounds: Bounds,
  assumption: Assumption,
  ties: Ties,
  position: G,
  depth: Int,
  count: Int,
) {
  require bounds.hold_for(position, depth), depth > 0, count < position.moves().size, 0 <= count

  spec best = best_index(assumption, ties, position, depth, count)

  claim bounds.contain(ending_after(assumption, ties, position, depth, best).scores())

  outcome_is_allowed(
    bounds,
    assumption,
    ties,
    position.after(ties.in_order(position)[best]),
    depth - 1,
  )
}

proof fn one_more_option<Move: Owned + Copy>(
  assumption: Assumption,
  player: Player,
  leader: [Int],
  new_leader: [Int],
  all: [Alternative<Move>],
  index: Int,
) {
  require 0 <= index < all.size

  spec top = assumption.worth(player, leader)
  spec gain = assumption.worth(player, all[index].scores) - top
  spec earlier = as_good_as(assumption, player, leader, all[..index])

  require every at in 0..index { assumption.worth(player, all[at].scores) <= top }
  require assumption.worth(player, new_leader) == top + max(gain, 0)

  claim identical(
    as_good_as(assumption, player, new_leader, all[..index + 1]),
    if gain > 0 { [all[index]] } else if gain == 0 { earlier + [all[index]] } else { earlier },
  )
}

// The ties that are found in the rule's order are the game's, once that order is undone.
proof fn ties_in_the_games_order<G: Game>(
  assumption: Assumption,
  ties: Ties,
  position: G,
  depth: Int,
  scores: [Int],
) {
  spec listed = options(assumption, ties, position, depth, position.moves())
  spec weighed = options(assumption, ties, position, depth, ties.in_order(position))
  spec found = as_good_as(assumption, position.turn(), scores, weighed)

  claim identical(
    as_good_as(assumption, position.turn(), scores, listed),
    if ties is :last_listed { found.reversed() } else { found },
  )

  if ties is :last_listed {
    reversed_options(assumption, position.turn(), scores, listed)
  }
}

proof fn reversed_options<Move: Owned + Copy>(
  assumption: Assumption,
  player: Player,
  scores: [Int],
  all: [Alternative<Move>],
) {
  decreases all.size

  claim identical(
    as_good_as(assumption, player, scores, all.reversed()).reversed(),
    as_good_as(assumption, player, scores, all),
  )

  if all.size > 0 {
    reversed_options(assumption, player, scores, all[..all.size - 1])
    prove identical(all.reversed(), [all[all.size - 1]] + all[..all.size - 1].reversed())
  }
}

proof fn report_has<Move: Owned + Copy>(
  assumption: Assumption,
  step: Size,
  player: Player,
  expected: List<Int>,
  all: [Alternative<Move>],
  index: Int,
  other: Player,
) {
  require 0 <= index < all.size,
    0 <= other < expected.size,
    affects(player, other, expected, all[index].scores)
  require assumption.worth(player, all[index].scores) == assumption.worth(player, expected)

  spec tied = as_good_as(assumption, player, expected, all)
  spec found = report(step, player, expected, tied)

  claim found.size == 1,
    found[0].affected.has(other),
    any each in found[0].alternatives { identical(each, all[index]) }

  prove range_list(0, expected.size)[other] == other
}

proof fn forced_move_affects_nobody<G: Game>(
  assumption: Assumption,
  ties: Ties,
  position: G,
  depth: Int,
  step: Size,
) {
  require depth > 0, position.moves().size == 1

  spec expected = ending(assumption, ties, position, depth).scores()
  spec tied = as_good_as(
    assumption,
    position.turn(),
    expected,
    options(assumption, ties, position, depth, position.moves()),
  )

  claim report(step, position.turn(), expected, tied).is_empty()

  prove every each in tied { each.scores == expected }
}

proof fn tie_stands(aims: Aims, ties: Ties, player: Player, one: List<Int>, other: List<Int>) {
  require 0 <= player < aims.aim_of.size
  require one.size == aims.side_of.size, other.size == aims.side_of.size

  spec aim = aims.aim_of[player]

  claim if not ties.can_overturn(aim) and aims.value(aim, one) == aims.value(aim, other) {
    ties.rank(player, one) == ties.rank(player, other)
  }

  if aim.side_size == 1 {
    prove every each in 0..aims.side_of.size {
      each == aim.side or aims.side_of[each] != aim.side
    } by {
      counted_twice(aims.side_of, aim.side, each, aims.side_of.size)
    }
  }
}

proof fn counted_twice(side_of: [Player], first: Int, second: Int, count: Int) {
  require 0 <= first < side_of.size, 0 <= second < side_of.size, 0 <= count <= side_of.size

  spec is_second_member = second != first and side_of[second] == side_of[first]

  claim side_of[..count].count_of(side_of[first])
    >= Int(first < count) + Int(second < count and is_second_member)

  if count > 0 { counted_twice(side_of, first, second, count - 1) }
}

// Once a player has the most that the limits allow, no later move takes its place.
proof fn ceiling_stands<G: Game>(
  bounds: Bounds,
  aims: Aims,
  assumption: Assumption,
  ties: Ties,
  position: G,
  depth: Int,
  seen: Int,
  count: Int,
) {
  spec aim = aims.aim_of[position.turn()]
  spec best = best_index(assumption, ties, position, depth, seen)
  spec leader = ending_after(assumption, ties, position, depth, best).scores()

  require aims.side_of.size == bounds.player_count, bounds.hold_for(position, depth)
  require aims.express(assumption)
  require depth > 0, 0 < seen <= count <= position.moves().size
  require not ties.can_overturn(aim), bounds.contain(leader)
  require aims.value(aim, leader) >= bounds.of_aim(aim).high

  claim best_index(assumption, ties, position, depth, count) == best

  if count > seen {
    ceiling_stands(bounds, aims, assumption, ties, position, depth, seen, count - 1)
    outcome_is_allowed(
      bounds,
      assumption,
      ties,
      position.after(ties.in_order(position)[count - 1]),
      depth - 1,
    )
    last = ending_after(assumption, ties, position, depth, count - 1).scores()
    value_is_limited(bounds, aims, aim, last)
    value_is_worth(aims, assumption, position.turn(), last)
    tie_stands(aims, ties, position.turn(), last, leader)
  }
}

proof fn bounds_match_limits<G: Game>(bounds: Bounds, limits: Limits, position: G, depth: Int) {
  require bounds.express(limits)
  decreases depth

  claim bounds.hold_for(position, depth) == keeps_to(position, depth, limits, bounds.player_count)

  if not stops_at(position, depth) {
    prove every move in position.moves() {
      bounds.hold_for(position.after(move), depth - 1)
        == keeps_to(position.after(move), depth - 1, limits, bounds.player_count)
    } by {
      bounds_match_limits(bounds, limits, position.after(move), depth - 1)
    }
  }
}

proof fn kept_limits_can_be_met<G: Game>(
  position: G,
  depth: Int,
  limits: Limits,
  player_count: Int,
) {
  require keeps_to(position, depth, limits, player_count)
  decreases depth

  claim limits.can_be_met(player_count)

  if not stops_at(position, depth) {
    kept_limits_can_be_met(position.after(position.moves()[0]), depth - 1, limits, player_count)
  }
}

// A player who's in no team counts just one score.
proof fn lone_player(assumption: Assumption, player: Player, scores: [Int], count: Int) {
  require assumption is :selfish | :ganged_up(_), 0 <= player, 0 <= count <= scores.size

  claim assumption.team_sum(player, scores, count)
    == if player < count { scores[player] } else { 0 }

  if count > 0 { lone_player(assumption, player, scores, count - 1) }
}

// Where a move stands in one rule's order, given where it stands in another's.
spec fn reordered(from: Ties, to: Ties, index: Int, count: Int) -> Int {
  if (from is :last_listed) == (to is :last_listed) { index } else { count - 1 - index }
}

// On the victim's turn, the other search could make the ganged-up search's move. On anyone else's,
// the gang could make the other search's move.
proof fn gang_is_worst<G: Game>(
  bounds: Bounds,
  gang_ties: Ties,
  free_ties: Ties,
  victim: Player,
  position: G,
  depth: Int,
) {
  require bounds.hold_for(position, depth), 0 <= victim < bounds.player_count
  decreases depth

  spec gang = Assumption.ganged_up(victim)
  spec free = Assumption.selfish
  spec ganged_up = ending(gang, gang_ties, position, depth).scores()
  spec selfish = ending(free, free_ties, position, depth).scores()

  claim ganged_up.size == bounds.player_count, selfish.size == bounds.player_count
  claim ganged_up[victim] <= selfish[victim]

  outcome_is_allowed(bounds, free, free_ties, position, depth)
  if stops_at(position, depth) { return }

  count = position.moves().size
  in_gang = if position.turn() == victim {
    best_index(gang, gang_ties, position, depth, count)
  } else {
    reordered(free_ties, gang_ties, best_index(free, free_ties, position, depth, count), count)
  }

  in_free = reordered(gang_ties, free_ties, in_gang, count)
  next = position.after(gang_ties.in_order(position)[in_gang])
  prove identical(next, position.after(free_ties.in_order(position)[in_free]))
  gang_is_worst(bounds, gang_ties, free_ties, victim, next, depth - 1)
  if position.turn() == victim {
    ties_follow_the_rule(free, free_ties, position, depth, in_free, count)
    lone_player(free, victim, ending(free, free_ties, next, depth - 1).scores(), selfish.size)
  } else {
    ties_follow_the_rule(gang, gang_ties, position, depth, in_gang, count)
    lone_player(gang, victim, ending(gang, gang_ties, next, depth - 1).scores(), selfish.size)
  }
}
