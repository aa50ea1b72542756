// A slow search that's written from the spec's words, and shares no code with the package.
import lookahead { Advice, Alternative, Assumption, Kingmaker, Player, Step, Ties }
import ./trees { Tree }

pub data Forecast { line: List<Step<Int>>, scores: List<Int>, kingmakers: List<Kingmaker<Int>> }

pub fn forecast_of(advice: Advice<Int>) -> Forecast {
  Forecast { line: advice.line, scores: advice.scores, kingmakers: advice.kingmakers }
}

fn wants(assumption: Assumption, player: Player, scores: [Int]) -> i128 {
  match assumption {
    :selfish => scores[player]
    :ganged_up(victim) => if player == victim { scores[victim] } else { -i128(scores[victim]) }
    :teams(teams) => {
      team = teams.first_where(members => members.has(player)) else return scores[player]
      team.map(member => i128(scores[member])).sum()
    }
    :mixed(stances) => {
      subject = if stances[player] is :hostile_to(victim) { victim } else { player }
      var sum: i128 = 0
      for other, stance in stances {
        is_ally = stance is :team(_) and stance == stances[subject]
        if other == subject or is_ally { sum += scores[other] }
      }

      if stances[player] is :hostile_to(_) { -sum } else { sum }
    }
  }
}

fn favor(ties: Ties, mover: Player, option: Alternative<Int>) -> i128 {
  match ties {
    :first_listed => -option.move
    :last_listed => option.move
    :help(player) => option.scores[player]
    :hurt(player) => -i128(option.scores[player])
    :ranked_by(rank) => rank(mover, option.scores)
  }
}

pub fn forecast(tree: Tree, depth: Int, assumption: Assumption, ties: Ties) -> Forecast {
  if depth == 0 or tree.branches.is_empty() {
    return Forecast { line: [], scores: tree.estimate, kingmakers: [] }
  }

  player = tree.player
  futures = tree.branches.map(branch => forecast(branch, depth - 1, assumption, ties))
  options = List.filled_by(futures.size, move => Alternative { move, scores: futures[move].scores })
  chosen = options.sorted_by(option => {
    (-wants(assumption, player, option.scores), -favor(ties, player, option), option.move)
  })[0]

  var affected = List<Player>(), alternatives = List<Alternative<Int>>()
  for option in options {
    is_tied = wants(assumption, player, option.scores) == wants(assumption, player, chosen.scores)
    for other, score in option.scores {
      if is_tied and other != player and score != chosen.scores[other] {
        _ = affected.push_unique(other)
        _ = alternatives.push_unique(option)
      }
    }
  }

  future = futures[chosen.move]
  var kingmakers = future.kingmakers.map(later => Kingmaker { ..later, step: later.step + 1 })
  if not affected.is_empty() {
    kingmakers.insert(0, Kingmaker { step: 0, player, affected: affected.sorted(), alternatives })
  }

  line = [Step { player, move: chosen.move }].list() + future.line
  Forecast { line, scores: future.scores, kingmakers }
}
