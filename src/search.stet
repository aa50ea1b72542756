// The walk over the game's tree.
//
// A player who considers a move passes down a window, which is the range of worths that could still
// affect the advice. The next player restates it in terms of their own aim, and stops as soon as
// the outcome is sure to be outside it. Between two opposite aims nothing is lost in restating, so
// this is alpha-beta pruning. Otherwise the window widens by all that the limits leave open, which
// gives Korf's shallow pruning, and keeps a bound from reaching past a third player, where it isn't
// sound.

part of lookahead

type Search {
  bounds: Bounds,
  assumption: ProofOnly<Assumption>,
  aims: Aims,
  ties: Ties,
  prune: Bool,
  // The claims judge a search by the plain one that looks this many moves further. No code can read
  // it, so what's proved for any value of it is true of the one real search.
  further: ProofOnly<Depth> = proof_only(0),
}
  claim @aims.side_of.size == @bounds.player_count
  claim @aims.express(@assumption)

// The scores that play from a position ends in, and the way there. The path has each move's index
// in `ordered_moves`. It runs backward, so that the next move can be pushed or popped.
type Outcome { scores: List<Int>, path: List<Int> = [] }

// An outcome, or just the side of the window that its worth is on.
type Verdict = exact(Outcome) | below | above

fn Search.new<G: Game>(game: G, assumption: Assumption, ties: Ties, prune: Bool) -> Search
    fails Problem {
  claim succeeds
    == (is_valid_request(game, assumption, ties) and game.limits().can_be_met(game.scores().size))
  claim never fails :budget_too_small(_)
  claim if succeeds {
    result.bounds.player_count == game.scores().size
      and result.bounds.express(game.limits())
      and result.assumption == assumption
      and identical(result.ties, ties)
      and result.prune == prune
      and result.further == 0
  }

  player_count = game.scores().size
  ties.check(player_count)
  aims = Aims(assumption.checked_stances(player_count))
  bounds = Bounds(game.limits(), player_count)
  Search { bounds, assumption: proof_only(assumption), aims, ties, prune }
}

fn Search.mover<G: Game>(self, position: G) -> Player fails Problem {
  player = position.turn()
  check_player(player, @bounds.player_count)
  player
}

// Without `inline`, the benchmark runs 4% more instructions.
inline fn Search.score<G: Game>(self, position: G, edit work: Work) -> List<Int> fails Problem {
  work.note_scored(position)
  scores = position.scores()
  @bounds.check(scores)
  scores
}

// Whether a player would rather have one outcome than another that was found earlier.
fn Search.prefers(self, player: Player, later: [Int], earlier: [Int]) -> Bool {
  claim result == beats(@assumption, @ties, player, later, earlier)

  aim = @aims.aim_of[player]
  gain = @aims.worth(aim, later) - @aims.worth(aim, earlier)
  proof value_is_worth(@aims, @assumption, player, later)
  gain > 0 or (gain == 0 and @ties.prefers(player, later, earlier))
}

// Finds where play from a position leads, for the aim of the player who moved there.
fn Search.probe<G: Game>(
  self,
  position: G,
  depth: Depth,
  asker: Aim,
  window: Range,
  edit work: Work,
) -> Verdict fails Problem | OutOfBudget {
  proved require @aims.has(asker)

  claim work.follows(old work, fails OutOfBudget(_))
  claim if @must_agree(position, depth, work) and not fails OutOfBudget(_) {
    succeeds and @is_true_verdict(position, depth, asker, window, result)
  }

  claim if succeeds { @is_checked_verdict(position, depth, asker, window, result) }
  claim terminates
  decreases (depth, 1)

  if depth == 0 {
    return :exact(Outcome { scores: @score(position, edit work) })
  }

  moves = @ties.ordered_moves(position)
  if moves.is_empty() {
    return :exact(Outcome { scores: @score(position, edit work) })
  }

  player = @mover(position)
  aim = @aims.aim_of[player]
  if aim == asker {
    // allow(deep-input): it goes no deeper than the depth that the caller asked for.
    return @best_outcome(position, player, moves, depth, window, edit work)
  }

  proof if @can_trust(position, depth) {
    outcome_is_allowed(@bounds, @assumption, @ties, position, depth + @further)
    sum_of_values_is_limited(@bounds, @aims, asker, aim, @plain_scores(position, depth))
  }

  // What's too good for this player leaves too little for the asker, and the other way round.
  restated = @bounds.of_both(asker, aim).plus(window.negated())
  proof restating_loses_nothing(@bounds, @aims, asker, aim)
  match @best_outcome(position, player, moves, depth, restated, edit work) {
    :exact(outcome) => :exact(outcome)
    :below => :above
    :above => :below
  }
}

// Finds the outcome that a player would choose. The window is in terms of their own aim.
fn Search.best_outcome<G: Game>(
  self,
  position: G,
  player: Player,
  moves: [G.Move],
  depth: Depth,
  window: Range,
  edit work: Work,
) -> Verdict fails Problem | OutOfBudget {
  require depth > 0
  proved require @is_turn(position, player, moves)

  claim work.follows(old work, fails OutOfBudget(_))
  claim if @must_agree(position, depth, work) and not fails OutOfBudget(_) {
    succeeds and @is_true_verdict(position, depth, @aims.aim_of[player], window, result)
  }

  claim if succeeds {
    @is_checked_verdict(position, depth, @aims.aim_of[player], window, result)
  }

  decreases (depth, 0)

  aim = @aims.aim_of[player]
  ceiling = @bounds.of_aim(aim).high
  proof aim_has_a_range(@bounds, @aims, aim)
  var best: Outcome? = none, best_at = 0, wanted = window
  for index, move in moves {
    invariant work.follows(old work, ran_out: false)
    invariant @has_checked(position, depth, index, best, window, wanted)
    invariant if @must_agree(position, depth, work) {
      @has_best_in_window(position, depth, index, best, best_at, window, wanted)
    }

    proof @next_move_is_comparable(position, depth, index)

    // Once more is wanted than the limits allow, none of the remaining moves can provide it.
    if wanted.low > ceiling {
      proof @nothing_beats_the_ceiling(position, depth, index)
      break
    }

    // One move above the window settles it, since the player would choose nothing worse.
    match @probe(work.try_move(position, move), depth - 1, aim, wanted, edit work) {
      :below => {}
      :above => return :above
      :exact(outcome) => {
        worth = @aims.worth(aim, outcome.scores)
        proof value_is_limited(@bounds, @aims, aim, outcome.scores)
        if worth > wanted.high { return :above }
        if worth < wanted.low { continue }
        if best is some(rival) and not @prefers(player, outcome.scores, rival.scores) { continue }
        best = outcome
        best_at = index

        // A later move now matters only if it could replace this one. Unless the tie rule might
        // prefer it, it has to be worth more, and worths are whole numbers, so at least 1 more.
        if @prune {
          wanted.low = if @ties.can_overturn(aim) { worth } else { worth + 1 }
        }
      }
    }
  }

  proof if @sees_all(aim, window) { bounds_cover_the_position(@bounds, @ties, position, depth) }
  var outcome = best else return :below
  outcome.path.push(best_at)
  :exact(outcome)
}
