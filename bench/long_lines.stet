// Searches lines as long as README.md promises, so a change that uses more stack is noticed, and so
// is one whose work grows faster than the line.
import lookahead { Game, Player }

// Everyone does best to walk on. If there are exits, each move is a choice, and if not, only the
// first is. The count of steps wraps because `stet prove` tries the claims on this game too, and
// needs its functions not to panic.
data Corridor<Board: Owned + Copy> {
  board: Board,
  has_exits: Bool,
  steps: u32 = 0,
  has_left: Bool = false,
}

Corridor<Board: Owned + Copy> is Game {
  fn moves(self) -> List<Int> {
    if @has_left { return [] }
    if @has_exits or @steps == 0 { [0, 1] } else { [0] }
  }

  fn after(self, move: Int) -> Corridor<Board> {
    Corridor { ..copy self, steps: @steps +% 1, has_left: @has_exits and move == 1 }
  }

  fn turn(self) -> Player { Int(@steps) % 3 }
  fn scores(self) -> List<Int> {
    List.filled(3, if @has_left { 0 } else { Int(@steps) })
  }
}

data WrongAdvice { depth: Int }
data TooMuchWork { depth: Int, positions_scored: Int }

fn search<Board: Owned + Copy>(board: Board, depth: Size) {
  for has_exits in [false, true] {
    advice = lookahead.advise(Corridor { board, has_exits }, depth, :selfish, :first_listed)
    if advice.line.size != depth or advice.scores != [depth, depth, depth] {
      fail WrongAdvice { depth }
    }

    // There are at most depth + 1 ways for the game to end.
    if advice.positions_scored > 2 * (depth + 1) {
      fail TooMuchWork { depth, positions_scored: advice.positions_scored }
    }
  }
}

fn main() {
  search([0; 3610], 1000)
  search([0; 361], 10_000)
  search(List.filled(361, 0), 50_000)
}
