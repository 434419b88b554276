// What a report says of a run.
import cores
import sim
import stagering { Graph, Lanes, Options, Report, Ring, Timing }
import tasks
import ./helpers/jobs { Job, Lane, Steps, named_readers, new_lanes, ring_of, run }
import ./helpers/ticks { spend }

const names: List<Text> = ["(feed)", "parse", "check", "(drain)"]

locked port Parsing = Ring<Int>

// Ten records go through in four batches. The slow step takes 5 ms for each, and the others 1 ms.
fn report_on(slow: Int, threads: Size) -> Report {
  sim.set_max_delay(0ms)
  var graph = Graph<Int>.new()
  raw = graph.input("raw", 1)
  graph.stage("parse", 1, reads: [raw], writes: [raw])
  graph.stage("check", 2, reads: [raw])
  with Parsing = graph.plan().ring((), (), Options { batch_size: 3 }) {
    cores.each(
      threads,
      _ => stagering.serve(
        Parsing,
        feed: (edit _, edit writes) => {
          if writes.first < 10 { spend_time(0, slow) }
          min(writes.size, 10 - writes.first)
        },
        work: (edit step, _, edit _) => spend_time(step, slow),
        drain: (edit _, _) => spend_time(3, slow),
      ),
    )

    Parsing.report()
  }
}

fn spend_time(step: Int, slow: Int) {
  _ = tasks.sleep(if step == slow { 5ms } else { 1ms })
}

test "the slowest stage is named, and those that wait for it aren't charged" {
  slow = each(0..4)
  report = report_on(slow, each(1..=4))
  expect report.slowest() == Timing { name: names[slow], busy: 20ms }
  expect report.timings.map(timing => timing.name) == names
  expect report.timings.count(timing => timing.busy == 4ms) == 3
  expect report.records == 10 and report.batches == 4
}

test "a report prints as a table" {
  expect "{report_on(1, 1)}" == """
    10 records in 4 batches, 32.0 ms
    (feed)    4.0 ms
    parse    20.0 ms  slowest
    check     4.0 ms
    (drain)   4.0 ms
    """
}

test "the earliest of equally slow stages is named" {
  timings = [1ms, 2ms, 2ms, 0ms].list()
  report = Report {
    records: 0,
    batches: 0,
    elapsed: 2ms,
    timings: List.filled_by(4, step => Timing { name: names[step], busy: timings[step] }),
  }

  expect report.slowest().name == "parse"
}

// A hundred batches go through "digest", which takes these times in rotation, and then through
// "position", which takes 1 ms.
fn report_on_lanes(lanes: Size, times: [Duration]) -> Report {
  var graph = Graph<Lane>.new()
  digest = graph.output("digest", 8)
  graph.stage_with_lanes("digest", new_lanes(0, lanes), writes: [digest])
  graph.stage_with_lanes("position", new_lanes(1), reads: [digest])
  with Steps = ring_of(graph) {
    run(4, 100, job => if job.step is :stage(position) {
      spend(if position == 0 { times[job.batch % times.size].ms() } else { 1 })
    })

    Steps.report()
  }
}

test "a stage's time is the sum over its lanes, but the slowest goes by the busiest lane" {
  (count, busiest, slowest) =
    each((4, 75ms, "position"), (2, 150ms, "digest"), (3, 102ms, "digest"))
  report = report_on_lanes(count, [3ms])
  [_, digest, position, _] = report.timings else panic("each stage has one row")
  expect digest.busy == 300ms and report.lanes_of(digest) == Lanes { count, busiest }
  expect position.busy == 100ms and report.lanes_of(position) == Lanes { count: 1, busiest: 100ms }
  expect report.slowest().name == slowest
}

test "one busy lane makes its stage the slowest, even in a tie with a later stage" {
  var times = [0ms; 4]
  time = each(8ms, 4ms)
  times[each(0..4)] = time
  report = report_on_lanes(4, times)
  expect report.slowest() == Timing { name: "digest", busy: time * 25 }
  expect report.lanes_of(report.slowest()) == Lanes { count: 4, busiest: time * 25 }
}

test "a row shows its stage's lanes if there are several" {
  expect "{report_on_lanes(4, [3ms])}".lines()[1..].join("\n") == """
    (feed)      0.0 ms
    digest    300.0 ms  4 lanes, the busiest 75.0 ms
    position  100.0 ms  slowest
    (drain)     0.0 ms
    """

  expect "{report_on_lanes(2, [3ms])}".lines()[2]
    == "digest    300.0 ms  slowest; 2 lanes, the busiest 150.0 ms"
}

test "a report that's taken during a stall leaves the stall out" {
  var graph = named_readers(["journal", "reply"], lanes: [1, 1])
  graph.add_wait("reply", waits_for: "journal")
  with Steps = ring_of(graph) {
    run(4, 200, job => {
      if job.step == :stage(1) { spend(1) }
      if job != Job { batch: 100, step: :stage(0) } { return }

      spend(200)
      during = Steps.report()
      expect during.records == 100 and during.timings[1] == Timing { name: "journal", busy: 0s }
      expect during.slowest() == Timing { name: "reply", busy: 100ms }
      spend(300)
    })

    expect Steps.report().slowest() == Timing { name: "journal", busy: 500ms }
    expect Steps.report().timings[2] == Timing { name: "reply", busy: 200ms }
  }
}
