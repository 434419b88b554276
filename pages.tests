const page_count = 200_000

// Which threads take a lap's batches.
type Takers = first_thread | last_thread | in_turn | in_blocks

fn Takers.thread_for(self, place: Size, threads: Size) -> Size {
  match self {
    :first_thread => 0
    :last_thread => threads - 1
    :in_turn => place % threads
    :in_blocks => place * threads / page_count
  }
}

// This would run out of time if the work on each batch grew with the ring.
test "a large ring is filled again in linear time, whichever threads had its pages before" {
  threads = each(2, 7)
  var pages = Pages.new([], 1, page_count)
  for lap, takers in [each(Takers.all), each(Takers.all)] {
    for place in 0..page_count {
      pages.open(place, lap * page_count + place, takers.thread_for(place, threads), threads)
      pages.carrier(place) = takers.thread_for(place, threads)
    }

    expect pages.in_use() == page_count
    for place in 0..page_count { pages.close(place) }
    expect pages.in_use() == 0 and pages.made == page_count
  }
}
