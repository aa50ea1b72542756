// The proofs show that the ranges are wide enough to be safe. This shows that they're no wider,
// since any slack would cost pruning without changing the advice.

// Every list of `players` scores that's within the limits.
fn allowed_scores(limits: Limits, players: Int) -> List<List<Int>> {
  values = List.filled_by(limits.highest - limits.lowest + 1, offset => limits.lowest + offset)
  var lists = List.filled(1, List<Int>())
  for _ in 0..players {
    lists = lists.flat_map(list => values.map(value => list + [value].list()))
  }

  lists.filter(list => {
    (limits.lowest_total else Int.min_value()) <= list.sum()
      and list.sum() <= (limits.highest_total else Int.max_value())
  })
}

fn range_of(values: [i128]) -> Range {
  Range { low: values.min() else panic("no values"), high: values.max() else panic("no values") }
}

test "the ranges that pruning goes by are as narrow as the limits allow" {
  (lowest_total, highest_total): (Int?, Int?) =
    each((none, none), (-3, none), (6, none), (none, -2), (none, 7), (-1, 2), (-4, -4), (3, 3))
  limits = Limits { lowest: -1, highest: 2, lowest_total, highest_total }
  outcomes = allowed_scores(limits, 5)
  bounds = Bounds(limits, 5)

  // There's an aim for and against each of a team and two lone players.
  aims = Aims([:team(0), :team(0), :selfish, :selfish, :hostile_to(0)])
  for_sides = aims.aim_of[1..4].list()
  every_aim = for_sides + for_sides.map(aim => Aim { ..aim, is_hostile: true })
  for first in every_aim {
    expect bounds.of_aim(first) == range_of(outcomes.map(scores => aims.worth(first, scores)))
    for second in every_aim.filter(other => other != first) {
      sums = outcomes.map(scores => aims.worth(first, scores) + aims.worth(second, scores))
      expect bounds.of_both(first, second) == range_of(sums)
    }
  }
}
