// The ring's pages, and the thread that last worked on each, which is its *carrier*.
//
// A page is made when it's first needed, and a thread gets back the one that's in its cache. So a
// ring that's never full never takes all of its memory.
import ./batch { Page }
import ./schedule { Schedule }

// Only proofs see `batch`, which is the last that the page was opened for.
data Carried { page: Page, carrier: Size, batch: ProofOnly<Size> }

// `places` goes by the schedule's page number, and has the pages that hold a batch.
pub type Pages {
  widths: List<Size>,
  pub readonly batch_size: Size,
  places: List<Carried?>,
  spares: List<Carried> = [],
  made: Size = 0,
}
  // No page is lost, and no more are made than the ring has room for.
  claim @made == @places.count(place => place is not none) + @spares.size
  claim @made <= @places.size

pub spec fn Pages.room(self) -> Int { @places.size }

// The batch that a place's page holds, if it has one.
pub spec fn Pages.batch_at(self, place: Int) -> Size? {
  if 0 <= place < @places.size and @places[place] is some(carried) { carried.batch } else { none }
}

pub spec fn Pages.is_carrier(self, thread: Int, place: Size) -> Bool {
  place < @places.size and @places[place] is some(carried) and carried.carrier == thread
}

// A batch has a page of its own from when it's fed until it's drained. No other batch has one,
// unless the feed gave it up.
pub spec fn Pages.follow(self, schedule: Schedule) -> Bool {
  @room() == schedule.pages
    and (every batch: Size {
      if schedule.is_in_ring(batch) { @batch_at(batch % schedule.pages) == batch }
    })
    and every place in 0..schedule.pages {
      if @batch_at(place) is some(batch) {
        place == batch % schedule.pages
          and (schedule.is_in_ring(batch) or schedule.is_left_unfed(batch))
      }
    }
}

spec fn Pages.is_same_beside(self, place: Size, former: Pages) -> Bool {
  @places.size == former.places.size and every other, carried in @places {
    other == place or identical(carried, former.places[other])
  }
}

pub fn Pages.new(take widths: List<Size>, batch_size: Size, count: Size) -> Pages {
  claim result.room() == count and every place: Size { result.batch_at(place) is none }

  Pages { widths, batch_size, places: List.filled(count, none) }
}

pub fn Pages.in_use(self) -> Int {
  claim if every place in 0..@room() { @batch_at(place) is none } { result == 0 }

  @made - @spares.size
}

// Finds a page for a new batch, which one of `threads` threads is about to feed.
pub fn Pages.open(edit self, place: Size, batch: Size, thread: Size, threads: Size) {
  // No other batch loses its page, or has it changed.
  proved require @batch_at(place) is none
  claim @batch_at(place) == batch and @is_same_beside(place, old self)

  // After a stall nearly every page is spare, but only the latest can still be in a cache.
  latest = max(@spares.size - threads, 0)
  if @spares[latest..].find_last_where(spare => spare.carrier == thread) is some(own) {
    @places[place] = @spares.swap_remove(latest + own)
  } else if @spares.is_empty() or @made < min(threads, @places.size) {
    @made += 1
    @places[place] = Carried {
      page: Page.new(@widths, @batch_size),
      carrier: thread,
      batch: proof_only(batch),
    }
  } else {
    @places[place] = @spares.pop()
  }

  if edit @places[place] is some(carried) { carried.batch = proof_only(batch) }
}

// Frees the page of a batch that has been drained.
pub fn Pages.close(edit self, place: Size) {
  claim @batch_at(place) is none and @is_same_beside(place, old self)

  @spares.push(@places[place].take() else panic("a batch has a page"))
}

pub fn Pages.page(self, place: Size) -> edit Page { @at(place).page }

pub fn Pages.carrier(self, place: Size) -> edit Size { @at(place).carrier }

fn Pages.at(self, place: Size) -> edit Carried {
  edit carried = @places[place] else panic("a batch has a page")
  carried
}
