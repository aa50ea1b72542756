// Refuses an assumption or a tie rule that makes no sense, before the players' aims are worked out.

part of lookahead

fn check_player(player: Player, player_count: Size) fails Problem {
  if not 0 <= player < player_count { fail :no_such_player(player) }
}

fn Ties.check(self, player_count: Size) fails Problem {
  if self is :help(player) | :hurt(player) { check_player(player, player_count) }
}

// Restates an assumption as one stance for each player, and fails unless it makes sense.
fn Assumption.checked_stances(self, player_count: Size) -> List<Stance> fails Problem {
  claim succeeds == @fits(player_count)
  claim if succeeds {
    result.size == player_count and victims_are_others(result) and every player, stance in result {
      @victim_of(player) == if stance is :hostile_to(victim) { victim } else { none }
    }
  }

  claim if succeeds {
    every one in 0..player_count {
      every other in 0..player_count {
        @are_allies(one, other) == (one == other or share_a_team(result, one, other))
      }
    }
  }

  match self {
    :selfish => List.filled(player_count, Stance.selfish)
    :ganged_up(victim) => {
      check_player(victim, player_count)
      var stances = List.filled(player_count, Stance.hostile_to(victim))
      stances[victim] = :selfish
      stances
    }
    :teams(teams) => {
      stances = team_stances(teams, player_count)
      prove every one in 0..player_count {
        every other in 0..player_count {
          @are_allies(one, other) == (one == other or share_a_team(stances, one, other))
        }
      } by {
        teams_are_shared(stances, teams, one, other)
      }

      stances
    }
    :mixed(stances) => {
      if stances.size != player_count { fail :wrong_stance_count(stances.size) }
      check_victims(stances)
      stances
    }
  }
}

fn team_stances(teams: [List<Player>], player_count: Size) -> List<Stance> fails Problem {
  claim succeeds == teams_fit(teams, player_count)
  claim if succeeds {
    result.size == player_count and are_in_teams(result, teams, [])
  }

  var stances = List.filled(player_count, Stance.selfish)
  for number, members in teams {
    for at, player in members {
      invariant stances.size == player_count, are_in_teams(stances, teams[..number], members[..at])

      check_player(player, player_count)
      prove if stances[player] is :team(other) and other != number {
        0 <= other < number and teams[other].has(player)
      }

      if stances[player] is :team(other) and other != number { fail :in_two_teams(player) }
      stances[player] = :team(number)
    }
  }

  stances
}

fn check_victims(stances: [Stance]) fails Problem {
  claim succeeds == victims_are_others(stances)

  for player, stance in stances {
    :hostile_to(victim) = stance else continue
    if victim == player { fail :hostile_to_self(player) }
    check_player(victim, stances.size)
  }
}
