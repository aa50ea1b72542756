// Searches lines as long as README.md promises, so a change that uses more stack is noticed.
import lookahead { Game, Player }

// Only the first move is a choice, so that a long line is quick to search. The count of steps wraps
// because `stet prove` tries the claims on this game too, and needs its functions not to panic.
data Corridor<Board: Owned + Copy> { board: Board, steps: u32 }

Corridor<Board: Owned + Copy> is Game {
  fn moves(self) -> List<Int> {
    if @steps == 0 { [0, 1] } else { [0] }
  }

  fn after(self, _move: Int) -> Corridor<Board> {
    Corridor { board: copy @board, steps: @steps +% 1 }
  }

  fn turn(self) -> Player { Int(@steps) % 3 }
  fn scores(self) -> List<Int> { List.filled(3, Int(@steps)) }
}

data WrongAdvice { depth: Int }

fn search<Board: Owned + Copy>(board: Board, depth: Size) {
  advice = lookahead.advise(Corridor { board, steps: 0 }, depth, :selfish, :first_listed)
  if advice.line.size != depth or advice.scores != [depth, depth, depth] {
    fail WrongAdvice { depth }
  }
}

fn main() {
  search(List.filled(361, 0), 50_000)
  search([0; 361], 10_000)
  search([0; 3610], 1000)
}
