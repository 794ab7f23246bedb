import system { FakeLog, FakeStdout }

test "the demo offers the bridge, the ferry with a full battery, and the cheap way round" {
  var stdout = FakeStdout.new()
  code = with Console = edit stdout, Log = FakeLog.new() { main() }
  expect code == 0

  text = stdout.out.utf8_lossy()
  expect text.lines()
      .filter(line => line.starts_with("Island"))
      .map(line => line.words().list().join(" "))
    == [
      "Island 140 (+55) 64 (+35) 17 (-28)",
      "Island 190 (+40) 41 (+12) 29",
      "Island 215 (+40) 12 (+12) 9",
    ]
  expect text.contains("150 (+35, +30 waiting)") and text.contains("45 (+35 refill)")
}
