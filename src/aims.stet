// What each player is assumed to want.

part of lookahead

pub type Assumption =
  // Each player wants the highest score for themselves.
  | selfish
  // This player is selfish, and all the others want only to lower that player's score.
  | ganged_up(Player)
  // Each team wants the highest sum of its members' scores. A player in no team is selfish.
  | teams(List<List<Player>>)
  // One stance for each player.
  | mixed(List<Stance>)

pub type Stance =
  | selfish
  // Allied with every player who has the same team number.
  | team(Int)
  // Wants only to lower this other player's score, or their team's sum if they're in one.
  | hostile_to(Player)

// The players fall into sides, each of which is a team or a player who's in none. An aim is to
// raise or to lower the sum of one side's scores.
data Aim { side: Player, side_size: Size, is_hostile: Bool }

// Both lists are indexed by player. A side is named by its first member.
type Aims { side_of: List<Player>, aim_of: List<Aim> }
  claim @aim_of.size == @side_of.size
  claim every aim in @aim_of { @has(aim) }

// The first player on the same side as this one, who may be the player themselves.
fn first_ally(stances: [Stance], player: Player) -> Player {
  claim 0 <= result <= player
  claim result == player or share_a_team(stances, player, result)
  claim every earlier in 0..result { not share_a_team(stances, player, earlier) }

  if stances[player] is not :team(_) { return player }
  stances.find(stances[player]) else panic("a player is in their own team")
}

fn Aims.new(stances: [Stance]) -> Aims {
  proved require victims_are_others(stances)

  claim result.side_of.size == stances.size
  claim every player, stance in stances {
    (stance is :team(_) or result.side_of[player] == player)
      and result.aim_of[player].is_hostile == (stance is :hostile_to(_))
      and result.aim_of[player].side
        == result.side_of[if stance is :hostile_to(victim) { victim } else { player }]
  }

  // Players share a side exactly when they share a team.
  claim every one, side in result.side_of {
    every other, other_side in result.side_of {
      (side == other_side) == (one == other or share_a_team(stances, one, other))
    }
  }

  side_of = List.filled_by(stances.size, player => first_ally(stances, player))
  aim_of = List.filled_by(stances.size, player => {
    side = side_of[if stances[player] is :hostile_to(victim) { victim } else { player }]
    side_size = side_of.count(other => other == side)
    Aim { side, side_size, is_hostile: stances[player] is :hostile_to(_) }
  })

  Aims { side_of, aim_of }
}

// How good some scores are for an aim. It's an i128 so that any Ints can be added and negated.
fn Aims.worth(self, aim: Aim, scores: [Int]) -> i128 {
  require scores.size == @side_of.size
  claim result == @value(aim, scores)

  var sum: i128 = 0
  for player, side in @side_of {
    if side == aim.side { sum += scores[player] }
  }

  if aim.is_hostile { -sum } else { sum }
}
