// Searches lines as long as README.md promises, so a change that uses more stack is noticed, and so
// is one whose work grows faster than the line.
import lookahead { Depth }
import /tests/walk { Walk }

data WrongAdvice { depth: Int }
data TooMuchWork { depth: Int, positions_scored: Int }

fn search<Board: Owned + Copy>(board: Board, depth: Depth) {
  // With no exits, only the first move is a choice. With all of them, each move is.
  for game in [Walk { board, exits: 0, has_two_ways: true }, Walk { board }] {
    advice = lookahead.advise(game, depth, :selfish, :first_listed)
    if advice.line.size != depth or advice.scores != [depth, depth, depth] {
      fail WrongAdvice { depth }
    }

    // There are at most depth + 1 ways for the game to end.
    if advice.positions_scored > 2 * (depth + 1) {
      fail TooMuchWork { depth, positions_scored: advice.positions_scored }
    }
  }
}

fn main() {
  search([0; 3610], 1000)
  search([0; 361], 10_000)
  search(List.filled(361, 0), 50_000)
}
