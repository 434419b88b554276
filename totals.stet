// How much a run has done so far, and in how long.

// `elapsed` is from the start of the first job to the end of the latest.
pub type Totals {
  pub readonly records_fed: Size = 0,
  pub readonly records_drained: Size = 0,
  pub readonly batches_drained: Size = 0,
  pub readonly elapsed: Duration = 0s,
  began: MonotonicTime = MonotonicTime.distant_future(),
}

pub fn Totals.new() -> Totals { Totals {} }

pub inline fn Totals.add_job(edit self, start: MonotonicTime, end: MonotonicTime) {
  if start < @began { @began = start }
  @elapsed = max(@elapsed, end - @began)
}

pub inline fn Totals.add_fed_batch(edit self, records: Size) { @records_fed += records }

pub inline fn Totals.add_drained_batch(edit self, records: Size) {
  @records_drained += records
  @batches_drained += 1
}
