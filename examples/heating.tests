import system { FakeLog, FakeStdout }

test "the room feels the boiler and the window at the step after their messages" {
  var stdout = FakeStdout.new()
  code = with Console = edit stdout, Log = FakeLog.new() { main() }
  expect code == 0
  expect stdout.out.utf8_lossy().trim_end() == """
    0: the room is at 18 degrees
    10: the room is at 17 degrees
    10: the boiler fires
    20: the room is at 16 degrees
    30: the room is at 15 degrees
    40: the room is at 16 degrees
    50: the room is at 17 degrees
    60: the room is at 18 degrees
    70: the room is at 19 degrees
    70: the boiler stops
    71: the window opens
        (the room's step to 80 is waiting for the window)
    80: the room is at 20 degrees
    90: the room is at 19 degrees
    100: the room is at 16 degrees
    100: the boiler fires
    110: the room is at 13 degrees
    120: the room is at 12 degrees
    130: the room is at 13 degrees
    140: the room is at 14 degrees
    """
}
