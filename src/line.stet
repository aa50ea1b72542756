// Plays out the expected line, and finds the moves that are tied at each step of it.

part of lookahead

// All the moves that are best for a player's aim, and the outcome of the one that the tie rule
// picks.
type Choice<Move: Owned> { tied: List<Alternative<Move>>, outcome: Outcome }

// Plays out the expected line. The search at its first choice finds all the rest of it, so a later
// step only has to look for ties among the moves that aren't played.
fn Search.advice<G: Game>(self, game: G, depth: Depth, edit work: Work) -> Advice<G.Move>
    fails Problem | OutOfBudget {
  claim work.follows(old work, fails OutOfBudget(_))
  claim if @must_agree(game, depth, work) and not fails OutOfBudget(_) {
    succeeds and is_advice_for(result, @assumption, @ties, game, depth + @further)
  }

  claim if succeeds {
    (@prune or @bounds.hold_for(game, depth))
      and @bounds.contain(result.scores)
      and every step in result.line { 0 <= step.player < @bounds.player_count }
  }

  // There's nothing to cut short in a game that's over.
  claim if game.moves().is_empty() { work.coverage == old work.coverage }

  var position = copy game, line = List<Step<G.Move>>(), kingmakers = List<Kingmaker<G.Move>>()
  var foreseen: Outcome? = none
  for step in 0..depth {
    invariant work.follows(old work, ran_out: false)
    invariant if @must_agree(game, depth, work) {
      @has_played(game, depth, step, position, line, kingmakers, foreseen)
    }

    invariant if not @prune and (foreseen is not none or @bounds.hold_for(position, depth - step)) {
      @bounds.hold_for(game, depth)
    }

    invariant if game.moves().is_empty() {
      identical(position, game) and work.coverage == old work.coverage
    }

    invariant every earlier in line { 0 <= earlier.player < @bounds.player_count }

    moves = @ties.ordered_moves(position)
    if moves.is_empty() { break }
    player = @mover(position)
    (move, kingmaker) = @play(position, player, moves, depth - step, step, edit foreseen, edit work)
    if kingmaker is some(found) { kingmakers.push(found) }
    position = work.try_move(position, move)
    line.push(Step { player, move })
  }

  scores = @score(position, edit work)
  Advice { line, scores, kingmakers, positions_scored: work.positions_scored }
}

// Returns the move at one step of the line, and a report if that makes the player a kingmaker.
// `foreseen` is where play leads, once a search has found that, and is moved on past this step.
fn Search.play<G: Game>(
  self,
  position: G,
  player: Player,
  moves: [G.Move],
  depth: Depth,
  step: Size,
  edit foreseen: Outcome?,
  edit work: Work,
) -> (G.Move, Kingmaker<G.Move>?) fails Problem | OutOfBudget {
  require depth > 0
  proved require @is_turn(position, player, moves)

  spec reach = depth + @further
  spec foresees_truly = if old foreseen is some(outcome) { @leads_to(position, depth, outcome) }

  claim work.follows(old work, fails OutOfBudget(_))
  claim if foresees_truly and @must_agree(position, depth, work) and not fails OutOfBudget(_) {
    succeeds
      and identical(result.0, moves[best_index(@assumption, @ties, position, reach, moves.size)])
      and identical(
        if result.1 is some(found) { [found] } else { [] },
        kingmaker_at(@assumption, @ties, position, reach, step),
      )
      and if foreseen is some(outcome) { @leads_to(position.after(result.0), depth - 1, outcome) }
  }

  // What follows a forced move is left for the later steps to check.
  claim if succeeds and not @prune and old foreseen is none {
    if foreseen is not none or @bounds.hold_for(position.after(result.0), depth - 1) {
      @bounds.hold_for(position, depth)
    }
  }

  // A forced move needs no search.
  if moves.size == 1 {
    proof forced_move_affects_nobody(@assumption, @ties, position, reach, step)
    if edit foreseen is some(outcome) { _ = outcome.path.pop() }
    return (moves[0], none)
  }

  var choice = match foreseen.take() {
    some(outcome) => @recall(position, player, moves, depth, outcome, edit work)
    none => @choose(position, player, moves, depth, edit work)
  }

  if @ties is :last_listed { choice.tied.reverse() }
  proof ties_in_the_games_order(@assumption, @ties, position, reach, @plain_scores(position, depth))
  kingmaker = find_kingmaker(step, player, choice.outcome.scores, choice.tied)
  move = moves[choice.outcome.path.pop() else panic("a choice has a move")]
  foreseen = take choice.outcome
  (move, kingmaker)
}

// Makes the first choice on the expected line. No tie is pruned here, since it may make the player
// a kingmaker.
fn Search.choose<G: Game>(
  self,
  position: G,
  player: Player,
  moves: [G.Move],
  depth: Depth,
  edit work: Work,
) -> Choice<G.Move> fails Problem | OutOfBudget {
  require depth > 0
  proved require @is_turn(position, player, moves)

  claim work.follows(old work, fails OutOfBudget(_))
  claim if @must_agree(position, depth, work) and not fails OutOfBudget(_) {
    succeeds and @is_true_choice(position, depth, result)
  }

  claim if succeeds and not @prune { @bounds.hold_for(position, depth) }

  aim = @aims.aim_of[player]
  var tied = List<Alternative<G.Move>>(), wanted = @bounds.of_aim(aim)
  var best: Outcome? = none, best_at = 0
  for index, move in moves {
    invariant work.follows(old work, ran_out: false), wanted.high == @bounds.of_aim(aim).high
    invariant if not @prune {
      @sees_all(aim, wanted) and @bounds.hold_after_moves(position, depth, moves, index)
    }

    invariant if @must_agree(position, depth, work) {
      @has_best_and_ties(position, depth, index, best, best_at, tied, wanted)
    }

    proof @next_move_is_comparable(position, depth, index)
    proof @next_move_joins_the_ties(position, depth, index)

    outcome = match @probe(work.try_move(position, move), depth - 1, aim, wanted, edit work) {
      :exact(found) => found
      :below => continue
      :above => {
        // No game can get here, even with wrong limits.
        prove false
        panic("no outcome is worth more than the limits allow")
      }
    }

    worth = @aims.worth(aim, outcome.scores)
    if best is some(rival) {
      to_beat = @aims.worth(aim, rival.scores)
      if worth < to_beat { continue }
      if worth > to_beat { tied.clear() }
    }

    tied.push(Alternative { move, scores: outcome.scores })
    if @prune { wanted.low = worth }
    if best is some(rival) and not @prefers(player, outcome.scores, rival.scores) { continue }
    best = outcome
    best_at = index
  }

  proof if not @prune { bounds_cover_the_position(@bounds, @ties, position, depth) }
  var outcome = best else panic("no outcome is worth less than the limits allow")
  outcome.path.push(best_at)
  Choice { tied, outcome }
}

// Makes a later choice on the line, whose outcome is known already. The other moves are searched to
// see which of them tie, but the one that's played isn't searched again.
fn Search.recall<G: Game>(
  self,
  position: G,
  player: Player,
  moves: [G.Move],
  depth: Depth,
  take outcome: Outcome,
  edit work: Work,
) -> Choice<G.Move> fails Problem | OutOfBudget {
  require depth > 0
  proved require @is_turn(position, player, moves)

  spec foresees_truly = @leads_to(position, depth, old outcome)
  spec truth = @plain_scores(position, depth)
  spec all = @plain_options(position, depth)

  claim work.follows(old work, fails OutOfBudget(_))
  claim if foresees_truly and @must_agree(position, depth, work) and not fails OutOfBudget(_) {
    succeeds and @is_true_choice(position, depth, result)
  }

  aim = @aims.aim_of[player]
  worth = @aims.worth(aim, outcome.scores)
  wanted = if @prune { Range { low: worth, high: worth } } else { @bounds.of_aim(aim) }
  var tied = List<Alternative<G.Move>>()
  for index, move in moves {
    invariant work.follows(old work, ran_out: false)
    invariant if foresees_truly and @must_agree(position, depth, work) {
      identical(tied, as_good_as(@assumption, player, truth, all[..index]))
    }

    proof @next_move_is_comparable(position, depth, index)

    if outcome.path.last() == index {
      tied.push(Alternative { move, scores: outcome.scores })
      continue
    }

    :exact(other) =
      @probe(work.try_move(position, move), depth - 1, aim, wanted, edit work) else continue
    if @aims.worth(aim, other.scores) == worth {
      tied.push(Alternative { move, scores: other.scores })
    }
  }

  Choice { tied, outcome }
}
