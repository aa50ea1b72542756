// What each player is assumed to want.

part of lookahead

pub type Assumption =
  // Each player wants the highest score for themselves.
  | selfish
  // This player is selfish, and all the others want only to lower that player's score.
  | ganged_up(Player)
  // Each team wants the highest sum of its members' scores. A player in no team is selfish.
  | teams(List<List<Player>>)
  // One stance for each player.
  | mixed(List<Stance>)

pub type Stance =
  | selfish
  // Allied with every player who has the same team number.
  | team(Int)
  // Wants only to lower this other player's score, or their team's sum if they're in one.
  | hostile_to(Player)

// The players fall into sides, each of which is a team or a player who's in none. An aim is to
// raise or to lower the sum of one side's scores.
data Aim { side: Player, side_size: Size, is_hostile: Bool }

// Both lists are indexed by player. A side is named by its first member.
type Aims { side_of: List<Player>, aim_of: List<Aim> }
  claim @aim_of.size == @side_of.size
  claim every aim in @aim_of { @has(aim) }

fn check_player(player: Player, player_count: Size) fails Problem {
  if not 0 <= player < player_count { fail :no_such_player(player) }
}

fn Assumption.stances(self, player_count: Size) -> List<Stance> fails Problem {
  claim @fits(player_count) == (succeeds and victims_are_others(result))
  claim if succeeds {
    result.size == player_count and every player, stance in result {
      @victim_of(player) == if stance is :hostile_to(victim) { victim } else { none }
    }
  }

  claim if succeeds {
    every one in 0..player_count {
      every other in 0..player_count {
        @are_allies(one, other) == (one == other or share_a_team(result, one, other))
      }
    }
  }

  match self {
    :selfish => List.filled(player_count, Stance.selfish)
    :ganged_up(victim) => {
      check_player(victim, player_count)
      var stances = List.filled(player_count, Stance.hostile_to(victim))
      stances[victim] = :selfish
      stances
    }
    :teams(teams) => {
      stances = team_stances(teams, player_count)
      prove every one in 0..player_count {
        every other in 0..player_count {
          @are_allies(one, other) == (one == other or share_a_team(stances, one, other))
        }
      } by {
        teams_are_shared(stances, teams, one, other)
      }

      stances
    }
    :mixed(stances) => {
      if stances.size != player_count { fail :wrong_stance_count(stances.size) }
      stances
    }
  }
}

fn team_stances(teams: [List<Player>], player_count: Size) -> List<Stance> fails Problem {
  claim succeeds == teams_fit(teams, player_count)
  claim if succeeds {
    result.size == player_count and are_in_teams(result, teams, [])
  }

  var stances = List.filled(player_count, Stance.selfish)
  for number, members in teams {
    for at, player in members {
      invariant stances.size == player_count, are_in_teams(stances, teams[..number], members[..at])

      check_player(player, player_count)
      prove if stances[player] is :team(other) and other != number {
        0 <= other < number and teams[other].has(player)
      }

      if stances[player] is :team(other) and other != number { fail :in_two_teams(player) }
      stances[player] = :team(number)
    }
  }

  stances
}

// The first player on the same side as this one, who may be the player themselves.
fn first_ally(stances: [Stance], player: Player) -> Player {
  claim 0 <= result <= player
  claim result == player or share_a_team(stances, player, result)
  claim every earlier in 0..result { not share_a_team(stances, player, earlier) }

  if stances[player] is not :team(_) { return player }
  stances.find(stances[player]) else panic("a player is in their own team")
}

fn Aims.new(stances: [Stance]) -> Aims fails Problem {
  claim succeeds == victims_are_others(stances)
  claim if succeeds {
    result.side_of.size == stances.size and every player, stance in stances {
      (stance is :team(_) or result.side_of[player] == player)
        and result.aim_of[player].is_hostile == (stance is :hostile_to(_))
        and result.aim_of[player].side
          == result.side_of[if stance is :hostile_to(victim) { victim } else { player }]
    }
  }

  // Players share a side exactly when they share a team.
  claim if succeeds {
    every one, side in result.side_of {
      every other, other_side in result.side_of {
        (side == other_side) == (one == other or share_a_team(stances, one, other))
      }
    }
  }

  side_of = List.filled_by(stances.size, player => first_ally(stances, player))
  var aim_of = List<Aim>()
  for player, stance in stances {
    if stance == :hostile_to(player) { fail :hostile_to_self(player) }
    subject = if stance is :hostile_to(victim) { victim } else { player }
    check_player(subject, stances.size)
    side = side_of[subject]
    side_size = side_of.count(other => other == side)
    aim_of.push(Aim { side, side_size, is_hostile: stance is :hostile_to(_) })
  }

  Aims { side_of, aim_of }
}

// How good some scores are for an aim. It's an i128 so that any Ints can be added and negated.
fn Aims.worth(self, aim: Aim, scores: [Int]) -> i128 {
  require scores.size == @side_of.size
  claim result == @value(aim, scores)

  var sum: i128 = 0
  for player, side in @side_of {
    if side == aim.side { sum += scores[player] }
  }

  if aim.is_hostile { -sum } else { sum }
}
