// A value for each of a step's lanes, and the rule by which batches are dealt to them.
//
// Most steps have one lane, which is reached without a pointer or a division. Those would be much
// of the time that a job spends under the lock.

pub type Dealt<T: Owned> { first: T, others: List<T> }

pub fn Dealt.new(take values: List<T>) -> Dealt<T> {
  require values.size >= 1

  first = values.remove(0)
  Dealt { first, others: values }
}

pub inline fn Dealt.count(self) -> Size { @others.size + 1 }

pub inline fn Dealt.at(self, lane: Size) -> edit T {
  if lane == 0 { @first } else { @others[lane - 1] }
}

// The value of the lane that a batch goes to.
pub inline fn Dealt.for_batch(self, batch: Size) -> edit T {
  if @others.is_empty() { @first } else { @at(batch % @count()) }
}
