import system { FakeLog, FakeStdout }

test "the demo prints its reaction, its trades, its breakdown and its plan" {
  var stdout = FakeStdout.new()
  code = with Console = edit stdout, Log = FakeLog.new() { main() }
  expect code == 0
  expect stdout.out.utf8_lossy() == """
    Burning octane:
      2 C8H18 + 25 O2 -> 16 CO2 + 18 H2O
    Ways to gain 4 grain:
      6 buy-wool + 2 buy-cloth + 2 sell-cloth
    Ways to end up where you began:
      5 buy-wool + 1 buy-cloth + 2 sell-wool + 1 sell-cloth
    21 buy-wool + 5 buy-cloth + 6 sell-wool + 5 sell-cloth is:
      1 x (6 buy-wool + 2 buy-cloth + 2 sell-cloth)
      3 x (5 buy-wool + 1 buy-cloth + 2 sell-wool + 1 sell-cloth)
    Ways to make a circuit:
      1 mine-iron + 2 mine-copper + 2 draw-cable + 1 assemble, leaving 1 cable
    2 mine-iron + 3 mine-copper + 3 draw-cable + 2 assemble can drop:
      1 mine-iron + 1 mine-copper + 1 draw-cable + 1 assemble

    """
}
