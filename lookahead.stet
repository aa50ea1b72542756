// Searches turn-taking games with three or more players and separate scores.
//
// Describe a position as a `Game`. Then call `advise` to look a fixed number of moves ahead, or
// `advise_within` to look as far as a budget allows.

pub module

// What a request declares, and what's reported about ties.
part src/aims, src/ties, src/limits, src/checks, src/kingmakers

// The search.
part src/search, src/line, src/deepening, src/work

// What's proved, and how. None of this is compiled.
part src/definition, src/laws, src/meanings, src/invariants, src/lemmas

// Players are numbered from 0, in the order of their scores.
pub type Player = Int

// How many moves to look ahead, counting every player's. It may be far past the end of the game.
pub type Depth = Int where it >= 0

// A position in your game. Each member must give the same answer whenever it's asked.
pub trait Game: Owned + Copy {
  type Move: Owned + Copy

  // The legal moves, or none once the game is over. A player who has to pass needs a move for that.
  moves(self) -> List<Self.Move> uses nothing

  // The position that one of those moves leads to.
  after(self, move: Self.Move) -> Self uses nothing

  // Who moves next. This is only asked of a position that has moves.
  turn(self) -> Player uses nothing

  // One score for each player, where more is better. Before the game is over, it's your estimate.
  scores(self) -> List<Int> uses nothing

  // What you can promise about those scores. This is only asked of the starting position.
  limits(self) -> Limits uses nothing { Limits {} }
}

pub data Step<Move: Owned> { player: Player, move: Move }

pub data Advice<Move: Owned> {
  // The moves that the players are expected to make, starting with the one that's advised.
  line: List<Step<Move>>,
  // Each player's score at the end of the line.
  scores: List<Int>,
  // The steps of the line at which an indifferent player decides someone else's score.
  kingmakers: List<Kingmaker<Move>>,
  // How many times the search scored a position, as a measure of its work.
  positions_scored: Int,
}

// The move to make now, or none if the game is over or the depth was 0.
pub fn Advice.move<Move: Owned + Copy>(self) -> Move? {
  claim if result is some(move) {
    @line.size > 0 and identical(move, @line[0].move)
  } else {
    @line.is_empty()
  }

  @line.first()?.move
}

pub type Problem =
  | no_such_player(Player)
  | in_two_teams(Player)
  | hostile_to_self(Player)
  | wrong_stance_count(Int)
  | wrong_score_count(List<Int>)
  | outside_limits(List<Int>)
  | impossible_limits
  | budget_too_small(Budget)

Problem is Shown {
  fn text(self) -> Text {
    match self {
      :no_such_player(player) => "the game has no player {player}"
      :in_two_teams(player) => "player {player} is in two teams"
      :hostile_to_self(player) => "player {player} is hostile to themselves"
      :wrong_stance_count(count) => "{count} stances aren't one for each player"
      :wrong_score_count(scores) => "the scores {scores} aren't one for each player"
      :outside_limits(scores) => "the scores {scores} are outside the game's limits"
      :impossible_limits => "no scores could be within the game's limits"
      :budget_too_small(budget) => "a budget of {budget} is too small to look one move ahead"
    }
  }
}

// Looks `depth` moves ahead, counting every player's moves, and says what's expected to happen.
//
// Turning `prune` off gives the same advice more slowly, but tests every position that the search
// could stop at against the game's limits.
pub fn advise<G: Game>(
  game: G,
  depth: Depth,
  assumption: Assumption,
  ties: Ties,
  prune: Bool = true,
) -> Advice<G.Move> fails Problem {
  spec is_valid = is_valid_request(game, assumption, ties)

  // A valid request is never refused, and gets the answer that src/definition.stet defines.
  claim if is_valid and keeps_its_word(game, depth) {
    succeeds and is_advice_for(result, assumption, ties, game, depth)
  }

  claim if not is_valid { fails }

  // With no pruning, a game that breaks its word anywhere within the depth is refused.
  claim if not prune and not keeps_its_word(game, depth) { fails }

  // Whatever the game does, the advice has no score outside the limits, and no made-up player.
  claim if succeeds {
    game.limits().allow(result.scores, game.scores().size)
      and every step in result.line { 0 <= step.player < game.scores().size }
  }

  claim terminates

  proof if keeps_its_word(game, depth) {
    kept_limits_can_be_met(game, depth, game.limits(), game.scores().size)
  }

  search = Search(game, assumption, ties, prune)
  proof bounds_match_limits(search.bounds, game.limits(), game, depth)
  var work = Work.at_fixed_depth()
  search.advice(game, depth, edit work) catch OutOfBudget(_) {
    // No game can get here.
    prove false
    panic("a search with no budget can't run out")
  }
}

// The most times that the game may be asked for the position after a move.
pub type Budget = Int where it >= 0

// How many moves further each search looks than the one before.
pub type Round = Int where it >= 1

// A budget goes no deeper than this by itself, since no search can tell how much stack it has.
const default_greatest_depth = 240

// Why no greater depth was searched. If several apply, it's the first of them.
pub type Stop =
  // No greater depth could change the move, the line, the scores or the kingmakers.
  | final
  // It finished the greatest depth, which is 240 unless you gave another.
  | greatest_depth
  // It couldn't finish the next search.
  | out_of_budget

pub data DeepestAdvice<Move: Owned> {
  // Just what `advise` gives for `depth`, so its `positions_scored` leaves out the other depths.
  advice: Advice<Move>,
  depth: Depth,
  // The moves tried at all depths, including one that wasn't finished.
  moves_tried: Int,
  stop: Stop,
}

// Looks one round ahead, then two, and so on, and answers from the deepest search that it finished.
// It tries at most `budget` moves in all. If that's too few to finish a round, it answers from
// depth 1, and if it's too few even for that, it fails.
//
// If you give no `greatest_depth`, it's 240. Give a larger one if your stack has room for it.
pub fn advise_within<G: Game>(
  game: G,
  budget: Budget,
  assumption: Assumption,
  ties: Ties,
  prune: Bool = true,
  greatest_depth: Depth? = none,
  round: Round = 1,
) -> DeepestAdvice<G.Move> fails Problem {
  spec is_valid = is_valid_request(game, assumption, ties)
  spec allowed = greatest_depth else 240

  // The count stays within the budget, and it never gives up while any of that is left. The depth
  // stays within the greatest, which is 240 if none is given.
  claim if succeeds {
    result.moves_tried <= budget and result.stops_for_a_reason(budget, allowed)
  }

  // Running out of budget never leaves a round half searched, unless it finished none at all.
  claim if succeeds and result.stop is :out_of_budget {
    result.depth % round == 0 or result.depth == 1
  }

  // Neither the budget nor the round ever leaves a player who has a move to make without one.
  claim if succeeds and not game.moves().is_empty() and greatest_depth != 0 {
    result.depth >= 1
      and if keeps_its_word(game, result.depth) { not result.advice.line.is_empty() }
  }

  // This is the same answer that `advise` claims to give for that depth.
  claim if succeeds and keeps_its_word(game, result.depth) {
    is_advice_for(result.advice, assumption, ties, game, result.depth)
  }

  // Final advice is that of every greater depth too.
  claim if succeeds and result.stop is :final {
    every further: Depth {
      if keeps_its_word(game, result.depth + further) {
        is_advice_for(result.advice, assumption, ties, game, result.depth + further)
      }
    }
  }

  // A valid request is refused only for want of budget.
  spec keeps_word = every depth: Depth {
    if may_try(game, allowed, depth) { keeps_its_word(game, depth) }
  }

  claim if is_valid and keeps_word { succeeds or fails :budget_too_small(_) }
  claim if not is_valid { fails and not fails :budget_too_small(_) }
  claim terminates

  proof if keeps_word {
    first: Depth = if may_try(game, allowed, 0) { 0 } else { 1 }
    kept_limits_can_be_met(game, first, game.limits(), game.scores().size)
  }

  search = Search(game, assumption, ties, prune)
  prove every depth: Depth {
    search.bounds.hold_for(game, depth) == keeps_its_word(game, depth)
  }

  greatest = greatest_depth else default_greatest_depth
  answer = search.deepen(game, budget, greatest, round)

  // No code reads `further`, so each value of it gives this same answer.
  prove every further: Depth {
    if answer.stop is :final and keeps_its_word(game, answer.depth + further) {
      is_advice_for(answer.advice, assumption, ties, game, answer.depth + further)
    }
  } by {
    bounds_match_limits(search.bounds, game.limits(), game, answer.depth + further)
    deeper = Search { ..search, further }
    prove deeper.deepen(game, budget, greatest, round) returns same and identical(same, answer)
  }

  answer
}
