import system { FakeLog, FakeStdout }

test "the sensor boots" {
  var stdout = FakeStdout.new()
  code = with Console = edit stdout, Log = FakeLog.new() { main() }
  expect code == 0

  // Of 256 pages, 19 hold the kernel and the directory, 4 the samples, 5 the bad cells and 32 the
  // firmware's code. Startup took the 37 from 0xbb000 to 0xe0000.
  expect stdout.out.contains("Handed over 159 pages.\nReclaimed 37 more.\n")
}
