// Three players take turns to pick a coin from either end of a row. The same row is searched under
// three assumptions, which give Ann different advice.
import lookahead { Advice, Assumption, Game, Limits, Player }

const names: List<Text> = ["Ann", "Bo", "Cy"]

type End = left | right

data Coins { row: List<Int>, purses: List<Int>, player: Player }

Coins is Game {
  fn moves(self) -> List<End> {
    match @row.size {
      0 => []
      1 => [:left]
      else => [:left, :right]
    }
  }

  fn after(self, move: End) -> Coins {
    var row = copy @row, purses = copy @purses
    purses[@player] += row.remove(if move is :left { 0 } else { row.size - 1 })
    Coins { row, purses, player: (@player + 1) % purses.size }
  }

  fn turn(self) -> Player { @player }
  fn scores(self) -> List<Int> { @purses }

  // Nobody goes into debt, and no coins are made.
  fn limits(self) -> Limits {
    Limits { lowest: 0, highest_total: @row.sum() + @purses.sum() }
  }
}

fn describe(scores: [Int]) -> Text {
  List.filled_by(scores.size, player => "{names[player]} {scores[player]}").join(", ")
}

fn print_kingmakers(advice: Advice<End>) {
  for kingmaker in advice.kingmakers {
    for other in kingmaker.alternatives {
      choice = "{names[kingmaker.player]} would as soon go {other.move.name}"
      Console.print("  At move {kingmaker.step + 1}, {choice}: {describe(other.scores)}")
    }
  }
}

fn print_advice(title: Str, game: Coins, assumption: Assumption) {
  depth = game.row.size
  advice = lookahead.advise(game, depth, assumption, :first_listed)
  unpruned = lookahead.advise(game, depth, assumption, :first_listed, prune: false)
  line = advice.line.map(step => "{names[step.player]} {step.move.name}").join(", ")

  Console.print("\n{title}")
  Console.print("  Line: {line}")
  Console.print("  Scores: {describe(advice.scores)}")
  print_kingmakers(advice)
  Console.print(
    "  Scored {advice.positions_scored} positions, or {unpruned.positions_scored} unpruned"
  )
}

fn main() {
  game = Coins { row: [4, 1, 9, 2, 8, 4, 6], purses: [0, 0, 0], player: 0 }
  Console.print("Coins: {game.row}")
  print_advice("Everyone is selfish", game, :selfish)
  print_advice("Bo and Cy gang up on Ann", game, :ganged_up(0))
  print_advice("Ann and Cy are a team", game, :teams([[0, 2]]))
}
