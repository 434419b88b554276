import sim

// A simulation's shortest sleep is a millisecond, which would make every batch heavy. This clock
// reads that as one `tick`.
pub type SlowClock { start: MonotonicTime, tick: Duration }

pub fn SlowClock.new(tick: Duration) -> SlowClock { SlowClock { start: Clock.monotonic(), tick } }

pub SlowClock is Clock {
  fn now(self) -> Moment { Moment.from_ms((@tick * Sim.now()).ms()) }

  fn monotonic(self) -> MonotonicTime { @start + @tick * Sim.now() }

  fn monotonic_micros(self) -> Int { (@tick * Sim.now()).micros() }
}
