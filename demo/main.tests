import system { FakeLog, FakeStdout }

test "five vines come back, one with a gap, and the loose wire doesn't" {
  var stdout = FakeStdout.new()
  code = with Console = edit stdout, Log = FakeLog.new() { main() }
  expect code == 0
  text = stdout.out.utf8_lossy()
  verdicts = text.lines().filter_map(line => line.strip_prefix("  verdict    "))
  expect verdicts.map(verdict => verdict.cut(':').0).join(" ")
    == "reliable reliable reliable reliable UNRELIABLE reliable"
  expect text.contains("lost       16 sums")
  expect text.count("missed") == 1 and text.contains("missed     120 readings from time 600")

  // Every twentieth time is drawn, so the gap is six blanks after thirty bars.
  drawn = text.lines().filter_map(line => line.strip_prefix("  recovered  "))
  expect drawn.map(line => line.count(" ")) == [0, 0, 0, 0, 0, 6]
  expect drawn[5].cut(' ').0.char_count() == 30
}
