// The game with long lines that the tests, test/small_stacks.sh and bench/long_lines.stet share.
//
// `stet prove` tries the package's claims on this game too, and needs its functions not to panic.
// That's why the players have a limit, and the count of steps wraps.
import lookahead { Game, Player }

pub type PlayerCount = Int where 1 <= it <= 1000

// Each player in turn can walk on, for one more point each, or leave and end the game with nothing.
pub data Walk<Board: Owned + Copy> {
  // This is only carried along, to give the position a size.
  board: Board,
  players: PlayerCount = 3,
  // The game ends after this many steps, if it's given.
  length: Int? = none,
  // Each bit says whether the walk can be left at one step, and they repeat every 64 steps.
  exits: u64 = u64.max_value(),
  // If so, and there's no exit at the start, the first player chooses between two ways to walk on.
  has_two_ways: Bool = false,
  steps: u32 = 0,
  has_left: Bool = false,
}

// A walk with no board.
pub fn walk(length: Int? = none) -> Walk<Int> { Walk { board: 0, length } }

fn Walk.is_at_exit(self) -> Bool { (@exits >> (@steps % 64)) & 1 == 1 }

pub Walk<Board: Owned + Copy> is Game {
  fn moves(self) -> List<Int> {
    if @has_left or Int(@steps) == @length { return [] }
    if @is_at_exit() or (@has_two_ways and @steps == 0) { [0, 1] } else { [0] }
  }

  fn after(self, move: Int) -> Walk<Board> {
    Walk { ..copy self, steps: @steps +% 1, has_left: move == 1 and @is_at_exit() }
  }

  fn turn(self) -> Player { Int(@steps) % @players }
  fn scores(self) -> List<Int> {
    List.filled(@players, if @has_left { 0 } else { Int(@steps) })
  }
}
