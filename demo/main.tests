import system { FakeLog, FakeStdout }

test "the demo trims names, keeps Legal in view and lists who is hidden" {
  var stdout = FakeStdout.new()
  code = with Console = edit stdout, Log = FakeLog.new() { main() }
  expect code == 0
  printed = stdout.out.utf8_lossy()
  expect printed.contains("│[Ada Lo…] [Bo] [Maxim…]│\n│[Legal] +2 more _______│\n")
  expect printed.contains(" Hidden: Grace Hopper, Li Na\n")
}
