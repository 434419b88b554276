// How far each of a step's lanes has got.
import ./dealt { Dealt }

// A lane has finished its batches before `next`, and is working on that one if it's busy.
data Cursor { next: Size, is_busy: Bool = false }

// `oldest` is the first batch that's unfinished, whichever lane it goes to.
pub type Cursors { pub readonly oldest: Size = 0, lanes: Dealt<Cursor> }
  claim every lane in 0..@lanes.count() { @lanes.at(lane).next % @lanes.count() == lane }
  claim @next_in_lane(@oldest) == @oldest
  claim every lane in 0..@lanes.count() { @oldest <= @lanes.at(lane).next }

pub fn Cursors.new(count: Size) -> Cursors {
  require count >= 1
  claim result.count() == count
  claim every batch: Size {
    not result.is_running(batch) and not result.has_finished(batch)
  }

  Cursors { lanes: Dealt.new(List.filled_by(count, lane => Cursor { next: lane })) }
}

pub inline fn Cursors.count(self) -> Size { @lanes.count() }

// The first batch that this batch's lane hasn't finished.
pub inline fn Cursors.next_in_lane(self, batch: Size) -> Size { @lanes.for_batch(batch).next }

pub inline fn Cursors.has_finished(self, batch: Size) -> Bool {
  claim result == (batch < @next_in_lane(batch))

  batch < @oldest or batch < @next_in_lane(batch)
}

pub inline fn Cursors.is_running(self, batch: Size) -> Bool {
  @lanes.for_batch(batch) == Cursor { next: batch, is_busy: true }
}

// Whether a batch's lane has finished those before it, and hasn't started on it.
pub inline fn Cursors.is_due(self, batch: Size) -> Bool {
  @lanes.for_batch(batch) == Cursor { next: batch, is_busy: false }
}

pub spec fn Cursors.has_kept_places(self, former: Cursors) -> Bool {
  @count() == former.count()
    and @oldest == former.oldest
    and every batch: Size { @has_finished(batch) == former.has_finished(batch) }
}

pub fn Cursors.start(edit self, batch: Size) {
  proved require @is_due(batch)
  claim @has_kept_places(old self)
  claim every other: Size {
    @is_running(other) == ((old self).is_running(other) or other == batch)
  }

  @lanes.for_batch(batch).is_busy = true
}

pub fn Cursors.finish(edit self, batch: Size) {
  proved require @is_running(batch)
  claim @count() == (old self).count() and @oldest >= old @oldest
  claim @count() > 1 or (old @oldest == batch and @oldest == batch + 1)
  claim every other: Size {
    @is_running(other) == ((old self).is_running(other) and other != batch)
  }

  claim every other: Size {
    @has_finished(other) == ((old self).has_finished(other) or other == batch)
  }

  @lanes.for_batch(batch) = Cursor { next: batch + @count() }
  if batch > @oldest { return }

  // Other lanes may have finished the batches after it already.
  @oldest += 1
  while @lanes.count() > 1 and @lanes.for_batch(@oldest).next > @oldest { @oldest += 1 }
}

pub fn Cursors.give_up(edit self, batch: Size) {
  proved require @is_running(batch)
  claim @has_kept_places(old self)
  claim every other: Size {
    @is_running(other) == ((old self).is_running(other) and other != batch)
  }

  @lanes.for_batch(batch).is_busy = false
}

// The first batch from `start` on that goes to the same lane as `batch`.
pub spec fn Cursors.first_turn(self, start: Size, batch: Size) -> Size {
  claim if start <= batch {
    start <= result <= batch
      and result < start + @count()
      and @next_in_lane(result) == @next_in_lane(batch)
  }

  if start <= batch { start + (batch - start) % @count() } else { batch }
}
