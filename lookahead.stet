// Searches turn-taking games with three or more players and separate scores.

pub module

part src/aims, src/limits, src/ties, src/work, src/search, src/kingmakers, src/deepening
part src/definition, src/laws, src/meanings, src/lemmas

// Players are numbered from 0, in the order of their scores.
pub type Player = Int

// How many moves to look ahead, counting every player's. It may be far past the end of the game.
pub type Depth = Int where it >= 0

// A position in your game. Each member must give the same answer whenever it's asked.
pub trait Game: Owned + Copy {
  type Move: Owned + Copy

  // The legal moves, or none once the game is over. A player who has to pass needs a move for that.
  moves(self) -> List<Self.Move> uses nothing

  // The position that one of those moves leads to.
  after(self, move: Self.Move) -> Self uses nothing

  // Who moves next. This is only asked of a position that has moves.
  turn(self) -> Player uses nothing

  // One score for each player, where more is better. Before the game is over, it's your estimate.
  scores(self) -> List<Int> uses nothing

  // What you can promise about those scores. This is only asked of the starting position.
  limits(self) -> Limits uses nothing { Limits {} }
}

pub data Step<Move: Owned> { player: Player, move: Move }

pub data Advice<Move: Owned> {
  // The moves that the players are expected to make, starting with the one that's advised.
  line: List<Step<Move>>,
  // Each player's score at the end of the line.
  scores: List<Int>,
  // The steps of the line at which an indifferent player decides someone else's score.
  kingmakers: List<Kingmaker<Move>>,
  // How many times the search scored a position, as a measure of its work.
  positions_scored: Int,
}

// The move to make now, or none if the game is over or the depth was 0.
pub fn Advice.move<Move: Owned + Copy>(self) -> Move? {
  claim if result is some(move) {
    @line.size > 0 and identical(move, @line[0].move)
  } else {
    @line.is_empty()
  }

  @line.first()?.move
}

pub type Problem =
  | no_such_player(Player)
  | in_two_teams(Player)
  | hostile_to_self(Player)
  | wrong_stance_count(Int)
  | wrong_score_count(List<Int>)
  | outside_limits(List<Int>)
  | impossible_limits
  | budget_too_small(Budget)

Problem is Shown {
  fn text(self) -> Text {
    match self {
      :no_such_player(player) => "the game has no player {player}"
      :in_two_teams(player) => "player {player} is in two teams"
      :hostile_to_self(player) => "player {player} is hostile to themselves"
      :wrong_stance_count(count) => "{count} stances aren't one for each player"
      :wrong_score_count(scores) => "the scores {scores} aren't one for each player"
      :outside_limits(scores) => "the scores {scores} are outside the game's limits"
      :impossible_limits => "no scores could be within the game's limits"
      :budget_too_small(budget) => "a budget of {budget} is too small to look one move ahead"
    }
  }
}

// Looks `depth` moves ahead, counting every player's moves, and says what's expected to happen.
//
// Turning `prune` off gives the same advice more slowly, but tests every position that the search
// could stop at against the game's limits.
pub fn advise<G: Game>(
  game: G,
  depth: Depth,
  assumption: Assumption,
  ties: Ties,
  prune: Bool = true,
) -> Advice<G.Move> fails Problem {
  spec is_valid = is_valid_request(game, assumption, ties)

  // A valid request is never refused, and gets the answer that src/definition.stet defines.
  claim if is_valid and keeps_its_word(game, depth) {
    succeeds
      and identical(result.line, line_to_ending(assumption, ties, game, depth))
      and result.scores == ending(assumption, ties, game, depth).scores()
      and identical(result.kingmakers, kingmakers_to_ending(assumption, ties, game, depth, 0))
  }

  claim if not is_valid { fails }

  // With no pruning, a game that breaks its word anywhere within the depth is refused.
  claim if not prune and not keeps_its_word(game, depth) { fails }

  // Whatever the game does, the advice has no score outside the limits, and no made-up player.
  claim if succeeds {
    game.limits().allow(result.scores, game.scores().size)
      and every step in result.line { 0 <= step.player < game.scores().size }
  }

  claim terminates

  proof if keeps_its_word(game, depth) {
    kept_limits_can_be_met(game, depth, game.limits(), game.scores().size)
  }

  search = Search(game, assumption, ties, prune)
  proof bounds_hold(search.bounds, game.limits(), game, depth)
  var work = Work {}
  search.advice(game, depth, edit work)
}

// Plays out the expected line. The search at its first choice finds all the rest of it, so a later
// step only has to look for ties among the moves that aren't played.
fn Search.advice<G: Game>(self, game: G, depth: Depth, edit work: Work) -> Advice<G.Move>
    fails Problem {
  spec reach = depth + @further
  spec is_sound = @bounds.hold_for(game, reach)

  claim work.follows(old work, fails :budget_too_small(_))
  claim if is_sound and @can_vouch(work) and not fails :budget_too_small(_) {
    succeeds
      and identical(result.line, line_to_ending(@assumption, @ties, game, reach))
      and result.scores == ending(@assumption, @ties, game, reach).scores()
      and identical(result.kingmakers, kingmakers_to_ending(@assumption, @ties, game, reach, 0))
  }

  claim if succeeds {
    (@prune or @bounds.hold_for(game, depth))
      and @bounds.allows(result.scores)
      and every step in result.line { 0 <= step.player < @bounds.player_count }
  }

  var position = copy game, line = List<Step<G.Move>>(), kingmakers = List<Kingmaker<G.Move>>()
  var foreseen: Outcome? = none
  for step in 0..depth {
    invariant work.follows(old work, ran_out: false)
    invariant if is_sound and @can_vouch(work) {
      @bounds.hold_for(position, reach - step)
        and identical(
          ending(@assumption, @ties, position, reach - step),
          ending(@assumption, @ties, game, reach),
        )
        and identical(
          line + line_to_ending(@assumption, @ties, position, reach - step),
          line_to_ending(@assumption, @ties, game, reach),
        )
    }

    invariant if is_sound and @can_vouch(work) {
      identical(
        kingmakers + kingmakers_to_ending(@assumption, @ties, position, reach - step, step),
        kingmakers_to_ending(@assumption, @ties, game, reach, 0),
      )
    }

    invariant if is_sound and @can_vouch(work) and foreseen is some(outcome) {
      outcome.is_of(@assumption, @ties, position, reach - step)
    }

    invariant if not @prune and (foreseen is not none or @bounds.hold_for(position, depth - step)) {
      @bounds.hold_for(game, depth)
    }

    invariant every earlier in line { 0 <= earlier.player < @bounds.player_count }

    moves = @ties.ordered_moves(position)
    if moves.is_empty() { break }
    player = @mover(position)
    (move, kingmaker) = @play(position, player, moves, depth - step, step, edit foreseen, edit work)
    if kingmaker is some(found) { kingmakers.push(found) }
    position = work.try_move(position, move)
    line.push(Step { player, move })
  }

  scores = @score(position, edit work)
  Advice { line, scores, kingmakers, positions_scored: work.positions_scored }
}

// Returns the move at one step of the line, and a report if that makes the player a kingmaker.
// `foreseen` is where play leads, once a search has found that, and is moved on past this step.
fn Search.play<G: Game>(
  self,
  position: G,
  player: Player,
  moves: [G.Move],
  depth: Depth,
  step: Size,
  edit foreseen: Outcome?,
  edit work: Work,
) -> (G.Move, Kingmaker<G.Move>?) fails Problem {
  require depth > 0
  proved require player == position.turn(), 0 <= player < @bounds.player_count
  proved require moves.size > 0, identical(moves, @ties.in_order(position))

  spec reach = depth + @further
  spec truth = ending(@assumption, @ties, position, reach).scores()
  spec is_sound = @bounds.hold_for(position, reach)
    and if old foreseen is some(outcome) { outcome.is_of(@assumption, @ties, position, reach) }

  claim work.follows(old work, fails :budget_too_small(_))
  claim if is_sound and @can_vouch(work) and not fails :budget_too_small(_) {
    succeeds
      and identical(result.0, moves[best_index(@assumption, @ties, position, reach, moves.size)])
      and identical(
        if result.1 is some(found) { [found] } else { [] },
        kingmaker_at(@assumption, @ties, position, reach, step),
      )
      and if foreseen is some(outcome) {
        outcome.is_of(@assumption, @ties, position.after(result.0), reach - 1)
      }
  }

  // What follows a forced move is left for the later steps to check.
  claim if succeeds and not @prune and old foreseen is none {
    if foreseen is not none or @bounds.hold_for(position.after(result.0), depth - 1) {
      @bounds.hold_for(position, depth)
    }
  }

  // A forced move needs no search.
  if moves.size == 1 {
    proof forced_move_affects_nobody(@assumption, @ties, position, reach, step)
    if edit foreseen is some(outcome) { _ = outcome.path.pop() }
    return (moves[0], none)
  }

  var choice = match foreseen.take() {
    some(outcome) => @recall(position, player, moves, depth, outcome, edit work)
    none => @choose(position, player, moves, depth, edit work)
  }

  if @ties is :last_listed { choice.tied.reverse() }
  proof ties_in_the_games_order(@assumption, @ties, position, reach, truth)
  kingmaker = find_kingmaker(step, player, choice.outcome.scores, choice.tied)
  move = moves[choice.outcome.path.pop() else panic("a choice has a move")]
  foreseen = take choice.outcome
  (move, kingmaker)
}
