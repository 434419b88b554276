// A run in which each step takes the same time on every batch.
data Run { pace: Pace, busy: List<Duration>, elapsed: Duration = 0s, batches: Size = 0 }

fn new_run(steps: Size, pages: Size = 8) -> Run {
  Run { pace: Pace.new(steps, pages), busy: List.filled(steps, 0s) }
}

fn Run.go_on(edit self, micros: [Int], batch_micros: Int, threads: Size) {
  for step, time in micros { @busy[step] += 1us * time * 1000 }
  @elapsed += 1us * batch_micros * 1000
  @batches += 1000
  @pace.review(@elapsed, @batches, threads, step => Usage { batches: @batches, busy: @busy[step] })
}

test "batches count as heavy until they've been timed" {
  var run = new_run(4)
  expect not run.pace.is_light
  run.go_on([30, 0, 50, 1], 81, threads: 1)
  expect run.pace.is_light
}

test "a batch is heavy if its steps take a millisecond in all" {
  var run = new_run(6)
  run.go_on([900, 1, 1, 1, 1, 900], 900, threads: 4)
  expect not run.pace.is_light
}

test "so is one with two slow stages, but the feed and the drain don't count" {
  (micros, is_light) = each(([0, 100, 100, 0], false), ([100, 100, 20, 100], true))
  var run = new_run(4)
  run.go_on(micros, 200, threads: 4)
  expect run.pace.is_light == is_light
}

test "middling stages are shared out only if there are too few batches for the threads" {
  (micros, pages, is_light) = each((20, 1, false), (20, 2, false), (20, 3, true), (5, 1, true))
  var run = new_run(5, pages)
  run.go_on([0, micros, micros, micros, 0], 3 * micros, threads: 4)
  expect run.pace.is_light == is_light
}

test "slow stages don't turn quick while the drain catches up with them" {
  var pace = Pace.new(4, 64)
  for drained in [10, 30, 50] {
    pace.review(1ms * drained, Size(drained), 4, step => match step {
      0 => Usage { batches: 64 }
      3 => Usage { batches: Size(drained) }
      else => Usage { batches: 64, busy: 100us * 64 }
    })

    expect not pace.is_light
  }
}

test "batches turn heavy after two slow timings, and not after one" {
  var run = new_run(2)
  for (micros, is_light) in [(1, true), (5000, true), (5000, false), (1, true)] {
    run.go_on([1, micros], micros + 1, threads: 2)
    expect run.pace.is_light == is_light
  }
}

test "two stages that turn slow together need only one timing" {
  var run = new_run(4)
  for (micros, is_light) in [(70, true), (100, false), (1, true)] {
    run.go_on([0, micros, micros, 0], 2 * micros, threads: 3)
    expect run.pace.is_light == is_light
  }
}

test "two slow jobs of a stage with lanes make batches heavy for a while, and one doesn't" {
  lanes = each(1, 2)
  var pace = Pace.new(3, 8), usage = Usage {}
  for (slow_jobs, is_light) in [
    (1, true),
    (0, true),
    (1, true),
    (1, false),
    (0, true),
    (2, false),
  ] {
    for job in 0..100 {
      usage.add(if job < slow_jobs { 100us } else { 10us }, lanes)
    }

    pace.review(usage.busy, usage.batches, 4, step => {
      if step == 1 { usage } else { Usage { batches: usage.batches } }
    })

    expect pace.is_light == (is_light or lanes == 1)
  }
}

test "a run spends nearly all of its time at the fastest depth, even if that changes" {
  var run = new_run(2)
  for best in [each(1, 2, 4), each(1, 2, 4)] {
    var hits = 0
    for _ in 0..1000 {
      run.go_on([4, 4], 2 + (run.pace.depth - best).abs(), threads: 4)
      if run.pace.depth == best { hits += 1 }
    }

    expect hits > 850
  }
}
