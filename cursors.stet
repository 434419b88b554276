// How far each of a step's lanes has got.
import ./dealt { Dealt }

// A lane has finished its batches before `next`, and is working on that one if it's busy.
data Cursor { next: Size, is_busy: Bool = false }

// `oldest` is the first batch that's unfinished, whichever lane it goes to.
pub type Cursors { pub readonly oldest: Size = 0, lanes: Dealt<Cursor> }
  claim every lane in 0..@lanes.count() { @lanes.at(lane).next % @lanes.count() == lane }
  claim @next_in_lane(@oldest) == @oldest
  claim every lane in 0..@lanes.count() { @oldest <= @lanes.at(lane).next }

pub fn Cursors.new(count: Size) -> Cursors {
  require count >= 1
  claim result.count() == count
  claim every batch: Size {
    not result.is_running(batch) and not result.has_finished(batch)
  }

  Cursors { lanes: Dealt.new(List.filled_by(count, lane => Cursor { next: lane })) }
}

pub inline fn Cursors.count(self) -> Size { @lanes.count() }

// The first batch that this batch's lane hasn't finished.
pub inline fn Cursors.next_in_lane(self, batch: Size) -> Size { @lanes.for_batch(batch).next }

pub inline fn Cursors.has_finished(self, batch: Size) -> Bool {
  claim result == (batch < @next_in_lane(batch))

  batch < @oldest or batch < @next_in_lane(batch)
}

pub inline fn Cursors.is_running(self, batch: Size) -> Bool {
  @lanes.for_batch(batch) == Cursor { next: batch, is_busy: true }
}

// Whether a batch's lane has finished those before it, and hasn't started on it.
pub inline fn Cursors.is_due(self, batch: Size) -> Bool {
  @lanes.for_batch(batch) == Cursor { next: batch, is_busy: false }
}

pub fn Cursors.start(edit self, batch: Size) {
  proved require @is_due(batch)

  @lanes.for_batch(batch).is_busy = true
}

pub fn Cursors.finish(edit self, batch: Size) {
  proved require @is_running(batch)

  @lanes.for_batch(batch) = Cursor { next: batch + @count() }
  if batch > @oldest { return }

  @oldest += 1
  while @count() > 1 and @lanes.for_batch(@oldest).next > @oldest { @oldest += 1 }
}

pub fn Cursors.give_up(edit self, batch: Size) {
  proved require @is_running(batch)

  @lanes.for_batch(batch).is_busy = false
}
