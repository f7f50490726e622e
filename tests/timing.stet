// Times work in a built program, since a test's clock is simulated.

import unix { Process }

// This counts the thread's CPU time, since a busy machine interrupts every run of a long tick. An
// unchanged or small tick uses no other thread.
pub fn median_time(work: fn()) -> Duration {
  var nanoseconds = List<Int>()
  for _ in 0..31 {
    start = Process.read_clock(:thread)
    work()
    nanoseconds.push(Process.read_clock(:thread) - start)
  }

  1us * nanoseconds.sorted()[nanoseconds.size / 2] / 1000
}
