import system { FakeLog, FakeStdout }

test "the demo finds the written copy, and not the generated one" {
  var stdout = FakeStdout.new()
  code = with Console = edit stdout, Log = FakeLog.new() { main() }
  expect code == 0
  expect stdout.out.utf8_lossy().trim_end() == """
    tree 2 at [0] is like
      tree 0 at [1]: 0.33
    """
}
