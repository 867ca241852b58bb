import system { FakeLog, FakeStdout }

test "the demo shows each member's pieces, before and after a switch" {
  var stdout = FakeStdout.new()
  code = with Console = edit stdout, Log = FakeLog.new() { main() }
  expect code == 0
  expect stdout.out.utf8_lossy() == """
    Against the reference:
      0: copy 0..19, copy 1..4, copy 22..39 (6 of 39 bytes)
      1: copy 0..27, literals NNNN, copy 31..39 (10 of 39 bytes)
      2: stored plainly (8 of 8 bytes)
    Member 0 has GTG at 18..21.
    Members that copy all of 18..21: [1]
    Against member 0:
      0: copy 0..39 (2 of 39 bytes)
      1: copy 0..19, copy 22..24, copy 21..27, literals NNNN, copy 31..39 (14 of 39 bytes)
      2: stored plainly (8 of 8 bytes)

    """
}
