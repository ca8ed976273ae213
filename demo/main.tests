import system { FakeLog, FakeStdout }

test "the demo's row doesn't creep" {
  var stdout = FakeStdout.new()
  code = with Console = edit stdout, Log = FakeLog.new() { main() }
  expect code == 0
  expect stdout.out.utf8_lossy().lines() == [
    "Half black and half white is level 188.",
    "A row:              [0, 1, 10, 64, 128, 200, 255]",
    "1000 round trips:   [0, 1, 10, 64, 128, 200, 255]",
    "One stop brighter:  [0, 2, 18, 90, 176, 255, 255]",
    "Half red over blue: [188, 0, 187, 255, 10, 20, 30, 1]",
    "With a slope of 13.92, the curve doubles back where its toe ends.",
  ]
}
