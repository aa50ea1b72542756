import system { FakeLog, FakeStdout }

test "the demo's advice changes with the assumption" {
  var stdout = FakeStdout.new()
  code = with Console = edit stdout, Log = FakeLog.new() { main() }
  expect code == 0
  expect stdout.out.utf8_lossy() == """
    Coins: [4, 1, 9, 2, 8, 4, 6]

    Everyone is selfish
      Line: Ann right, Bo left, Cy right, Ann right, Bo right, Cy right, Ann left
      Scores: Ann 15, Bo 6, Cy 13
      At move 2, Bo would as soon go right: Ann 11, Bo 6, Cy 17
      Scored 96 positions, or 96 unpruned

    Bo and Cy gang up on Ann
      Line: Ann left, Bo left, Cy left, Ann right, Bo right, Cy right, Ann left
      Scores: Ann 12, Bo 5, Cy 17
      Scored 68 positions, or 96 unpruned

    Ann and Cy are a team
      Line: Ann right, Bo left, Cy right, Ann right, Bo right, Cy left, Ann left
      Scores: Ann 23, Bo 6, Cy 5
      At move 6, Cy would as soon go right: Ann 15, Bo 6, Cy 13
      Scored 68 positions, or 96 unpruned

    """
}
