import system { FakeLog, FakeStdout }

test "the demo shows rule 110's orphan and its drifting background" {
  var stdout = FakeStdout.new()
  code = with Console = edit stdout, Log = FakeLog.new() { main() }
  printed = stdout.out.utf8_lossy()
  expect code == 0
  expect printed.starts_with("Rule 110 can never make:\n  ░█░█░\n\n")
  expect printed.contains("shift -4, period 14\n  ░░░█░░██░█████░")
  expect printed.contains("cast-on rows show ░██░ twice")
  expect printed.contains("rule 54:\n  ░░░░░░░░░░░░\n  ░░░░░█░░░░░█\n  ░░░░░█░░░█░█\n")
  expect printed.ends_with("no answer, since the search needs more than its budget of 100 steps\n")
}
