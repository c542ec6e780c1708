import system { FakeLog, FakeStdout }

fn printed() -> Text {
  var stdout = FakeStdout.new()
  _ = with Console = edit stdout, Log = FakeLog.new() { main() }
  stdout.out.utf8_lossy()
}

test "the clean link delivers what was seen, and the jammed word is reported" {
  output = printed()
  lines = output.lines()
  expect lines[2] == "Seen:" and lines[5] == "Clean link:" and lines[6] == lines[3]
  expect lines[13] == "Damage: word 2 is unassigned, which leaves a gap at observation 30"
}

test "the lossy link shows each frame's verdict, and is complete once the gaps are filled" {
  output = printed()
  lines = output.lines()
  seen = lines[3]
  expect lines[15..].join("\n") == """
    The same flight in 6 frames, on a lossy link:
    Frame 0:                   trusted at 0: {seen[..29]}
    Frame 1, two bits flipped: doubtful, perhaps .....N.............D......N....
    Frame 2, cut short:        unreadable
    Frame 5, early:            trusted at 86: {seen[86..]}
    Frame 3, one bit flipped:  repaired and trusted at 69: {seen[69..78]}
    Frame 3 again:             surplus
    The flight has 90 observations.
    Missing: 29 to 68
    Missing: 78 to 85
    It isn't complete.
    Frame 1, sent again:       trusted at 29: {seen[29..53]}
    Frame 2, sent again:       trusted at 53: {seen[53..69]}
    Frame 4, sent again:       trusted at 78: {seen[78..86]}
    The flight has 90 observations.
    It's complete.
    """
}
