import system { FakeDisk, FakeEnv, FakeLog, FakeStdout }

with Fs, Disk, FileInfo, FileControl = FakeDisk.new()

test "after the first tick, only the notice, the clock and a status are repainted" {
  set_time_limit(120s)
  var stdout = FakeStdout.new()
  code = with Console = edit stdout, Log = FakeLog.new(), Env = FakeEnv.new() { main() }
  expect code == 0
  expect stdout.out.utf8_lossy().lines() == [
    "tick 0: 1920x1080 at (0, 0)",
    "tick 1: nothing",
    "tick 2: 1920x56 at (0, 1024)",
    "tick 60: 128x128 at (1792, 0), 1920x56 at (0, 1024)",
    "tick 120: 128x128 at (1792, 0), 512x64 at (1408, 320), 1920x56 at (0, 1024)",
  ]
}
