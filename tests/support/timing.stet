// Times work in a built program, since a test's clock is simulated.

import unix { Process }

const round_count = 31

// How long some work took, and how long it was allowed.
pub data Round { time: Duration, limit: Duration }

pub fn Round.is_over(self) -> Bool { @time > @limit }

Round is Shown {
  fn text(self) -> Text { "{@time} against a limit of {@limit}" }
}

// Returns the round with the median margin, which is over its limit just if most of them are.
//
// A virtual machine can run 20 times as slowly for tens of milliseconds, even in CPU time. So if a
// limit comes from timing other work, `run` has to time that afresh, for a spell to slow both.
pub fn median_round(run: fn() -> Round) -> Round {
  rounds = List.filled_by(round_count, _ => run())
  rounds.sorted_by(round => round.limit - round.time)[round_count / 2]
}

// This counts the thread's CPU time, since a busy machine interrupts every run of a long tick. An
// unchanged or small tick uses no other thread.
pub fn time_of(work: fn()) -> Duration {
  start = Process.read_clock(:thread)
  work()
  1us * (Process.read_clock(:thread) - start) / 1000
}
