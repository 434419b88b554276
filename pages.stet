// The ring's pages, and the thread that last worked on each, which is its *carrier*.
//
// A page is made when it's first needed, and a thread gets back the one that's in its cache. So a
// ring that's never full never takes all of its memory.
import ./batch { Page }

data Carried { page: Page, carrier: Size }

// `places` goes by the schedule's page number, and has the pages that hold a batch.
pub type Pages {
  widths: List<Size>,
  pub readonly batch_size: Size,
  places: List<Carried?>,
  spares: List<Carried> = [],
  made: Size = 0,
}

pub fn Pages.new(take widths: List<Size>, batch_size: Size, count: Size) -> Pages {
  Pages { widths, batch_size, places: List.filled(count, none) }
}

pub fn Pages.in_use(self) -> Int { @made - @spares.size }

// Finds a page for a new batch, which one of `threads` threads is about to feed.
pub fn Pages.open(edit self, place: Size, thread: Size, threads: Size) {
  if @spares.find_last_where(spare => spare.carrier == thread) is some(own) {
    @places[place] = @spares.swap_remove(own)
  } else if @spares.is_empty() or @made < min(threads, @places.size) {
    @made += 1
    @places[place] = Carried { page: Page.new(@widths, @batch_size), carrier: thread }
  } else {
    @places[place] = @spares.pop()
  }
}

// Frees the page of a batch that has been drained.
pub fn Pages.close(edit self, place: Size) {
  @spares.push(@places[place].take() else panic("a batch has a page"))
}

pub fn Pages.page(self, place: Size) -> edit Page { @at(place).page }

pub fn Pages.carrier(self, place: Size) -> edit Size { @at(place).carrier }

fn Pages.at(self, place: Size) -> edit Carried {
  edit carried = @places[place] else panic("a batch has a page")
  carried
}
