// Simulated time. A *tick* is its shortest sleep, and is what `Sim.now()` counts.
import cores
import sim
import tasks

// The usual clock reads a tick as a millisecond, which would make every batch heavy. This one reads
// it as `tick`.
pub type SlowClock { start: MonotonicTime, tick: Duration }

pub fn SlowClock.new(tick: Duration) -> SlowClock { SlowClock { start: Clock.monotonic(), tick } }

pub SlowClock is Clock {
  fn now(self) -> Moment { Moment.from_ms((@tick * Sim.now()).ms()) }

  fn monotonic(self) -> MonotonicTime { @start + @tick * Sim.now() }

  fn monotonic_micros(self) -> Int { (@tick * Sim.now()).micros() }
}

// Waits, and leaves the thread to its other tasks.
pub fn spend(ticks: Int) {
  if ticks > 0 { _ = tasks.sleep(1ms * ticks) }
}

// Keeps the thread's core busy.
pub fn compute(ticks: Int) {
  if ticks > 0 { sim.block_core(1ms * ticks) }
}

// Rests and then computes, over and over, until it's canceled.
pub fn keep_busy(rest: Int, burst: Int) {
  while tasks.sleep(1ms * rest) is :woke { compute(burst) }
}

// Only in a simulated process does each thread have a core of its own.
pub fn on_own_cores(threads: Size, work: concurrent fn(Int)) {
  sim.set_max_delay(0ms)
  expect sim.process(() => {
    cores.each(threads, work)
    0
  }) == 0
}
