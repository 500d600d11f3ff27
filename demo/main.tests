import system { FakeLog, FakeStdout }

test "four vines come back, and the loose wire doesn't" {
  var stdout = FakeStdout.new()
  code = with Console = edit stdout, Log = FakeLog.new() { main() }
  expect code == 0
  text = stdout.out.utf8_lossy()
  verdicts = text.lines().filter_map(line => line.strip_prefix("  verdict    "))
  expect verdicts.map(verdict => verdict.cut(':').0).join(" ")
    == "reliable reliable reliable reliable UNRELIABLE"
  expect text.contains("lost       16 sums")
}
