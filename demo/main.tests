import system { FakeDisk, FakeEnv, FakeLog, FakeStdout }

with Fs, Disk, FileInfo, FileControl = FakeDisk.new()

test "after the first tick, only the notice, the clock and a status are repainted" {
  set_time_limit(120s)
  var stdout = FakeStdout.new()
  code = with Console = edit stdout, Log = FakeLog.new(), Env = FakeEnv.new() { main() }
  expect code == 0
  expect stdout.out.utf8_lossy().lines() == [
    "tick 0: 1920x1080 at (0, 0)",
    "tick 1: nothing",
    "tick 2: 1312x56 at (32, 1024), 512x56 at (1376, 1024)",
    "tick 60: 64x96 at (1824, 32), 1280x56 at (32, 1024), 544x56 at (1344, 1024)",
    "tick 120: 64x96 at (1824, 32), 448x64 at (1440, 320), 1856x56 at (32, 1024)",
  ]
}
