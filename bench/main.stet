// Times the search on a large made-up game, with and without pruning, and fails if the two differ.
import lookahead { Assumption, Game, Limits, Player }

const players = 4
const width = 8
const depth = 8
const budget = 10_000_000
const points = 1000

// Every position has the same number of moves, and shares out the points by a hash of its history.
data Noise { hash: u64, player: Player }

fn mix(value: u64) -> u64 {
  product = (value ^ (value >> 31)) *% 0x9e37_79b9_7f4a_7c15
  product ^ (product >> 29)
}

Noise is Game {
  fn moves(self) -> List<Int> { List.filled_by(width, move => move) }

  fn after(self, move: Int) -> Noise {
    Noise { hash: mix(@hash +% u64(move + 1)), player: (@player + 1) % players }
  }

  fn turn(self) -> Player { @player }

  fn scores(self) -> List<Int> {
    var scores = List.filled(players, 0), left = points, hash = mix(@hash)
    first = Int(hash % players)
    for offset in 1..players {
      hash = mix(hash)
      share = Int(hash >> 32) % (left + 1)
      scores[(first + offset) % players] = share
      left -= share
    }

    scores[first] = left
    scores
  }

  fn limits(self) -> Limits {
    Limits { lowest: 0, lowest_total: points, highest_total: points }
  }
}

data Mismatch {}

fn compare(title: Str, assumption: Assumption) {
  game = Noise { hash: 1, player: 0 }
  start = Clock.monotonic()
  pruned = lookahead.advise(game, depth, assumption, :first_listed)
  middle = Clock.monotonic()
  full = lookahead.advise(game, depth, assumption, :first_listed, prune: false)
  end = Clock.monotonic()

  Console.print(
    "{title}, pruned: {pruned.positions_scored.with_commas()} in {(middle - start).ms()} ms"
  )
  Console.print(
    "{title}, unpruned: {full.positions_scored.with_commas()} in {(end - middle).ms()} ms"
  )
  if (pruned.line, pruned.scores, pruned.kingmakers) != (full.line, full.scores, full.kingmakers) {
    fail Mismatch {}
  }
}

// Times a budget, and fails if its advice isn't that of the depth that it reached.
fn spend_budget(title: Str, assumption: Assumption) {
  game = Noise { hash: 1, player: 0 }
  start = Clock.monotonic()
  answer = lookahead.advise_within(game, budget, assumption, :first_listed)
  time = Clock.monotonic() - start
  Console.print("{title}, {budget.with_commas()} moves: depth {answer.depth} in {time.ms()} ms")
  if answer.advice != lookahead.advise(game, answer.depth, assumption, :first_listed) {
    fail Mismatch {}
  }
}

fn main() {
  compare("selfish", :selfish)
  compare("ganged up", :ganged_up(0))
  compare("two teams", :teams([[0, 2], [1, 3]]))
  spend_budget("selfish", :selfish)
  spend_budget("ganged up", :ganged_up(0))
}
