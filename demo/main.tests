import system { FakeLog, FakeStdout }

test "the demo finds the cards and the menus" {
  var stdout = FakeStdout.new()
  code = with Console = edit stdout, Log = FakeLog.new() { main() }
  expect code == 0
  expect stdout.out.utf8_lossy().trim_end() == """
    Copies of shop/article:
      home/main/article at 0.13
        lacks 1 of article > footer > [* button a]
        lacks 1 of article > footer > [button a *]
        lacks 1 of article > footer > [a * *]
        lacks 1 of footer > a > [* * *]
        adds 1 of article > footer > [* button *]
        adds 1 of article > footer > [button * *]
    Copies of home/nav/ul:
      help/aside/ul at 0.00
    Nearest to a card with two buttons:
      home/main/article at 0.08
      shop/article at 0.16
    """
}
