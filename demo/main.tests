import system { FakeLog, FakeStdout }

test "the three broad songs are listed, and the lullaby isn't" {
  var stdout = FakeStdout.new()
  code = with Console = edit stdout, Log = FakeLog.new() { main() }
  expect code == 0
  expect stdout.out.utf8_lossy() == """
    anthem: about 92,879 ± 3,795
    ballad: about 11,947 ± 478
    chorale: about 1,512 ± 50
    The lullaby has too few listeners to tell from noise.

    """
}
