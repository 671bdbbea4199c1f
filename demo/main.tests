import system { FakeDisk, FakeEnv, FakeLog, FakeStdout }

with Env = FakeEnv.new(), Log = FakeLog.new(), Fs, Disk, FileInfo, FileControl = FakeDisk.new()

test "each mishap is caught on the element that it spoils" {
  set_time_limit(120s)
  var stdout = FakeStdout.new()
  code = with Console = edit stdout { main() }
  expect code == 0
  expect stdout.out.utf8_lossy().trim() == """
    clean: all pass
    harmless-overlay: all pass
    covered: S3 unknown
    stale: S1 unknown
    misplaced: S2 unknown
    flipped-bit: W1 unknown
    stale-number: number at X unknown
    recovered: all pass
    """
}
