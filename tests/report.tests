// What a report says of a run.
import cores
import sim
import stagering { Graph, Options, Report, Ring, Timing }
import tasks

const names: List<Text> = ["(feed)", "parse", "check", "(drain)"]

locked port Steps = Ring<Int>

// Ten records go through in four batches. The slow step takes 5 ms for each, and the others 1 ms.
fn report_on(slow: Int, threads: Size) -> Report {
  sim.set_max_delay(0ms)
  var graph = Graph<Int>.new()
  raw = graph.input("raw", 1)
  graph.stage("parse", 1, reads: [raw], writes: [raw])
  graph.stage("check", 2, reads: [raw])
  with Steps = graph.plan().ring((), (), Options { batch_size: 3 }) {
    cores.each(
      threads,
      _ => stagering.serve(
        Steps,
        feed: (edit _, edit writes) => {
          if writes.first < 10 { spend_time(0, slow) }
          min(writes.size, 10 - writes.first)
        },
        work: (edit step, _, edit _) => spend_time(step, slow),
        drain: (edit _, _) => spend_time(3, slow),
      ),
    )

    Steps.report()
  }
}

fn spend_time(step: Int, slow: Int) {
  _ = tasks.sleep(if step == slow { 5ms } else { 1ms })
}

test "the slowest stage is named, and those that wait for it aren't charged" {
  slow = each(0..4)
  report = report_on(slow, each(1..=4))
  expect report.slowest() == Timing { name: names[slow], busy: 20ms }
  expect report.timings.map(timing => timing.name) == names
  expect report.timings.count(timing => timing.busy == 4ms) == 3
  expect report.records == 10 and report.batches == 4
}

test "a report prints as a table" {
  expect "{report_on(1, 1)}" == """
    10 records in 4 batches, 32.0 ms
    (feed)    4.0 ms
    parse    20.0 ms  slowest
    check     4.0 ms
    (drain)   4.0 ms
    """
}

test "the earliest of equally slow stages is named" {
  timings = [1ms, 2ms, 2ms, 0ms].list()
  report = Report {
    records: 0,
    batches: 0,
    elapsed: 2ms,
    timings: List.filled_by(4, step => Timing { name: names[step], busy: timings[step] }),
  }

  expect report.slowest().name == "parse"
}
