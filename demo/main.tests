import system { FakeLog, FakeStdout }

test "the demo shows a refusal, a layout, and series with their gaps" {
  var stdout = FakeStdout.new()
  code = with Console = edit stdout, Log = FakeLog.new() { main() }
  expect code == 0
  expect stdout.out.utf8_lossy().lines() == [
    "Refused: a payload of 16 bytes is 1.25 short of what the sensors need per frame; use a payload of 20 bytes, or leave out gyro.",
    "",
    "frame 0  wwgggwwcc.wwgggwwbbh",
    "frame 1  wwgggwwcc.wwgggww...",
    "frame 2  wwgggwwcc.wwgggwwbb.",
    "frame 3  wwgggwwcc.wwgggww...",
    "",
    "3 of 16 frames were lost.",
    "wheel: 52 readings, missing 8 at 2s, 4 at 6s",
    "gyro: 26 readings, missing 4 at 2s, 2 at 6s",
    "current: 13 readings, missing 2 at 2s, 1 at 6s",
    "battery: 6 readings, missing 1 at 2s, 1 at 6s",
    "heat: 2 readings, missing 1 at 2s, 1 at 6s",
    "",
    "battery at 0s: 100",
    "battery at 1s: 101",
    "battery at 2s: gap of 1",
    "battery at 3s: 103",
    "battery at 4s: 104",
    "battery at 5s: 105",
    "battery at 6s: gap of 1",
    "battery at 7s: 107",
  ]
}
