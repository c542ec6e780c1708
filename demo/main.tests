import system { FakeLog, FakeStdout }

test "the clean link delivers what was seen, and the jammed word is reported" {
  var stdout = FakeStdout.new()
  _ = with Console = edit stdout, Log = FakeLog.new() { main() }
  printed = stdout.out.utf8_lossy()
  lines = printed.lines()
  expect lines[2] == "Seen:" and lines[5] == "Clean link:" and lines[6] == lines[3]
  expect lines.last() == "Damage: word 2 is unassigned, which leaves a gap at observation 30"
}
