import system { FakeLog, FakeStdout }

test "each browser gets a translation in its own script, or the default" {
  var stdout = FakeStdout.new()
  code = with Console = edit stdout, Log = FakeLog.new() { main() }
  expect code == 0
  expect stdout.out.utf8_lossy().lines() == [
    "zh-HK,en;q=0.5 gets zh-Hant: 你好",
    "zh-CN,en-GB;q=0.5 gets en-US: Hello",
    "iw-IL gets he: שלום",
    "sh gets the application's default",
    "en-US-Latn,sr-RS;q=0.8 gets sr: Здраво",
  ]
}
