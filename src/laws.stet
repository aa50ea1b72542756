// The terms that the package's promises use, and its laws, which are stated for any game. The
// promises about one call are on `advise` and `advise_within`, in lookahead.stet.

part of lookahead

// Whether the assumption and the tie rule make sense for the game's number of players.
pub spec fn is_valid_request<G: Game>(game: G, assumption: Assumption, ties: Ties) -> Bool {
  assumption.fits(game.scores().size) and ties.fits(game.scores().size)
}

spec fn Assumption.fits(self, player_count: Int) -> Bool {
  match self {
    :selfish => true
    :ganged_up(victim) => 0 <= victim < player_count
    :teams(teams) => teams_fit(teams, player_count)
    :mixed(stances) => stances.size == player_count and victims_are_others(stances)
  }
}

// Whether each member is a real player, who's in no other team.
spec fn teams_fit(teams: [List<Player>], player_count: Int) -> Bool {
  every number, members in teams {
    every player in members {
      0 <= player < player_count and every earlier in 0..number { not teams[earlier].has(player) }
    }
  }
}

// Whether each victim is a real player, and not the one who's hostile to them.
spec fn victims_are_others(stances: [Stance]) -> Bool {
  every player, stance in stances {
    if stance is :hostile_to(victim) { 0 <= victim < stances.size and victim != player }
  }
}

spec fn Ties.fits(self, player_count: Int) -> Bool {
  if self is :help(player) | :hurt(player) { 0 <= player < player_count } else { true }
}

pub spec fn Limits.allow(self, scores: [Int], player_count: Int) -> Bool {
  scores.size == player_count
    and (every score in scores { @lowest <= score <= @highest })
    and (if @lowest_total is some(low) { scores.sum() >= low })
    and (if @highest_total is some(high) { scores.sum() <= high })
}

// Whether every turn within the depth is a real player's, and every position that the search could
// stop at has one score for each player, within the limits.
pub spec fn keeps_to<G: Game>(position: G, depth: Int, limits: Limits, player_count: Int) -> Bool {
  decreases depth

  if stops_at(position, depth) { return limits.allow(position.scores(), player_count) }
  0 <= position.turn() < player_count and every move in position.moves() {
    keeps_to(position.after(move), depth - 1, limits, player_count)
  }
}

pub spec fn keeps_its_word<G: Game>(game: G, depth: Int) -> Bool {
  keeps_to(game, depth, game.limits(), game.scores().size)
}

// Whether a large enough budget, with a round of 1, could have this depth searched.
spec fn may_try<G: Game>(game: G, greatest_depth: Int, depth: Int) -> Bool {
  if stops_at(game, greatest_depth) { depth == 0 } else { 1 <= depth <= greatest_depth }
}

// Whether it kept to the greatest depth, and gave up only on reaching that or spending the budget.
spec fn DeepestAdvice.stops_for_a_reason(self, budget: Int, greatest_depth: Int) -> Bool {
  @depth <= greatest_depth and match @stop {
    :final => true
    :greatest_depth => @depth == greatest_depth
    :out_of_budget => @depth != greatest_depth and @moves_tried == budget
  }
}

// This law and `a_gang_never_helps` compare calls that give advice. `advise` itself claims that a
// valid request is never refused.
pub proof fn pruning_changes_nothing<G: Game>(
  game: G,
  depth: Depth,
  assumption: Assumption,
  ties: Ties,
) {
  require keeps_its_word(game, depth)

  claim if advise(game, depth, assumption, ties, prune: false) returns unpruned {
    if advise(game, depth, assumption, ties, prune: true) returns pruned {
      identical(pruned.line, unpruned.line)
        and pruned.scores == unpruned.scores
        and identical(pruned.kingmakers, unpruned.kingmakers)
    }
  }
}

// Only a valid request gets advice, and in one, a player is never worse off for scoring more while
// everyone else scores the same.
pub proof fn nobody_wants_to_lose<G: Game>(
  game: G,
  assumption: Assumption,
  ties: Ties,
  player: Player,
  less: [Int],
  more: [Int],
) {
  require is_valid_request(game, assumption, ties)
  require 0 <= player < less.size, more.size == less.size, more[player] > less[player]
  require every other in 0..less.size { other == player or more[other] == less[other] }

  claim assumption.worth(player, more) >= assumption.worth(player, less)
}

// No move that a player passes over is better for their aim. If one is as good, the tie rule
// doesn't prefer it, and if the rule can't tell them apart either, it comes later in the rule's
// order.
pub proof fn ties_follow_the_rule<G: Game>(
  assumption: Assumption,
  ties: Ties,
  position: G,
  depth: Int,
  other: Int,
  count: Int,
) {
  require depth > 0, 0 <= other < count

  spec chosen = best_index(assumption, ties, position, depth, count)
  spec expected = ending_after(assumption, ties, position, depth, chosen).scores()
  spec passed_over = ending_after(assumption, ties, position, depth, other).scores()

  claim not beats(assumption, ties, position.turn(), passed_over, expected)
  claim other >= chosen or beats(assumption, ties, position.turn(), expected, passed_over)

  if other < count - 1 {
    ties_follow_the_rule(assumption, ties, position, depth, other, count - 1)
  }
}

// If a player could change someone else's score at no cost, the report names them and that move.
pub proof fn no_kingmaker_is_missed<G: Game>(
  assumption: Assumption,
  ties: Ties,
  position: G,
  depth: Int,
  step: Size,
  index: Int,
  other: Player,
) {
  require 0 <= index < position.moves().size

  spec (player, move) = (position.turn(), position.moves()[index])
  spec expected = ending(assumption, ties, position, depth).scores()
  spec scores = ending(assumption, ties, position.after(move), depth - 1).scores()

  require assumption.worth(player, scores) == assumption.worth(player, expected)
  require other != player,
    0 <= other < min(scores.size, expected.size),
    scores[other] != expected[other]

  claim any found in kingmaker_at(assumption, ties, position, depth, step) {
    found.step == step
      and found.player == player
      and found.affected.has(other)
      and any each in found.alternatives { identical(each.move, move) and each.scores == scores }
  }

  all = options(assumption, ties, position, depth, position.moves())
  report_has(assumption, step, player, expected, all, index, other)
}

// A report always has a legal move that costs the player nothing, and changes someone else's score.
pub proof fn no_kingmaker_is_made_up<G: Game>(
  assumption: Assumption,
  ties: Ties,
  position: G,
  depth: Int,
  step: Size,
) {
  spec player = position.turn()
  spec expected = ending(assumption, ties, position, depth).scores()

  claim every found in kingmaker_at(assumption, ties, position, depth, step) {
    not found.affected.is_empty() and every other in found.affected {
      other != player
        and any each in found.alternatives { each.scores.get(other) != expected.get(other) }
    }
  }

  claim every found in kingmaker_at(assumption, ties, position, depth, step) {
    every each in found.alternatives {
      (any move in position.moves() { identical(each.move, move) })
        and each.scores == ending(assumption, ties, position.after(each.move), depth - 1).scores()
        and assumption.worth(player, each.scores) == assumption.worth(player, expected)
    }
  }
}

// The two searches needn't share a tie rule, and either may be pruned or not.
pub proof fn a_gang_never_helps<G: Game>(
  game: G,
  depth: Depth,
  victim: Player,
  gang_ties: Ties,
  selfish_ties: Ties,
  prune_gang: Bool,
  prune_selfish: Bool,
) {
  require keeps_its_word(game, depth)

  claim if advise(game, depth, :ganged_up(victim), gang_ties, prune_gang) returns ganged_up {
    if advise(game, depth, :selfish, selfish_ties, prune_selfish) returns selfish {
      ganged_up.scores[victim] <= selfish.scores[victim]
    }
  }

  if Search(game, :ganged_up(victim), gang_ties, prune_gang) returns gang {
    bounds_match_limits(gang.bounds, game.limits(), game, depth)
    gang_is_worst(gang.bounds, gang_ties, selfish_ties, victim, game, depth)
  }
}

// Giving no greatest depth is the same as giving 240, down to the reason for stopping and the moves
// tried.
pub proof fn no_greatest_depth_means_240<G: Game>(
  game: G,
  budget: Budget,
  assumption: Assumption,
  ties: Ties,
  prune: Bool,
  round: Round,
) {
  claim if advise_within(game, budget, assumption, ties, prune, 240, round) returns given {
    advise_within(game, budget, assumption, ties, prune, none, round) returns same
      and identical(same, given)
  }
}
