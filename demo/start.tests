import system { FakeLog, FakeStdout }

test "the first example prints what README.md shows" {
  var stdout = FakeStdout.new()
  code = with Console = edit stdout, Log = FakeLog.new() { main() }
  expect code == 0
  expect stdout.out.utf8_lossy().trim_end() == """
    Copies of tree 0 at [0]:
      tree 1 at [0]
        adds * > call > [b c *]
        adds * > call > [c * *]
    Matches for call(a b c):
      tree 1 at [0]: 0.00
      tree 0 at [0]: 0.33
    """
}
