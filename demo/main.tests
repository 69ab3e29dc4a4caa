import system { FakeLog, FakeStdout }

test "moving has no pair, since it's only evaluated when the car is fast" {
  var stdout = FakeStdout.new()
  code = with Console = edit stdout, Log = FakeLog.new() { main() }
  expect code == 0
  expect stdout.out.utf8_lossy() == """
    case 0: pedal !obstacle !fast !moving !overridden => brake
    case 1: !pedal !obstacle !fast !moving !overridden => don't brake
    case 2: !pedal obstacle fast moving !overridden => brake
    case 3: !pedal obstacle !fast moving !overridden => don't brake
    case 4: !pedal obstacle fast moving overridden => don't brake
    pedal: cases 0 and 1
    obstacle: cases 2 and 1
    fast: cases 2 and 3
    moving: no pair exists
    overridden: cases 4 and 2
    The first three cases leave out: fast, moving, overridden

    """
}
