import lookahead { Limits, advise }
import ./trees { end, fork, limited }

const limits = Limits { lowest: 0, highest: 5, lowest_total: 4, highest_total: 8 }

test "scores at the very limits are accepted, and the start needn't be within them" {
  game = limited(fork(0, [end([0, 0, 4]), end([5, 3, 0])]), limits)
  expect advise(game, 1, :selfish, :first_listed).scores == [5, 3, 0]
}

test "scores just past any limit are refused" {
  scores = each([-1, 3, 3], [0, 6, 0], [1, 1, 1], [3, 3, 3]).list()
  game = limited(fork(0, [end([4, 0, 0]), end(scores)]), limits)
  expect advise(game, 1, :selfish, :first_listed) fails :outside_limits(scores)
}

test "an estimate is held to the limits too" {
  game = limited(fork(0, [fork(1, [end([4, 0, 0])])]), limits)
  expect advise(game, 1, :selfish, :first_listed) fails :outside_limits([0, 0, 0])
}

test "limits that no scores could meet are refused" {
  impossible = each(
    Limits { lowest: 1, highest: 0 },
    Limits { lowest_total: 1, highest_total: 0 },
    Limits { lowest: 2, highest_total: 5 },
    Limits { highest: 2, lowest_total: 7 },
  )

  game = limited(end([0, 0, 0]), impossible)
  expect advise(game, 1, :selfish, :first_listed) fails :impossible_limits
}
