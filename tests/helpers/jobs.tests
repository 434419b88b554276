// Runs in which a batch is one record, and a test says what happens in each job.
import cores
import sim
import stagering { Graph, Options, Ring }

// A stage goes by its position.
pub type Step = feed | stage(Size) | drain
pub data Job { batch: Int, step: Step }
pub data Broken { job: Job }

// A graph's steps, in the order of a report's rows.
pub fn all_steps(stage_count: Size) -> List<Step> {
  [Step.feed] + List.filled_by(stage_count, position => Step.stage(position)) + [Step.drain]
}

// The state of one of a stage's `lane_count` lanes. `memory` is for a test's own use.
pub data Lane { position: Size, lane_count: Size, next_batch: Int, memory: u64 }

pub fn new_lanes(position: Size, count: Size = 1) -> List<Lane> {
  List.filled_by(count, lane => Lane {
    position,
    lane_count: count,
    next_batch: lane,
    memory: u64(lane + 1),
  })
}

// Stages that only read one input, and so are side by side. `lanes` has each one's number of lanes.
pub fn named_readers(names: [Text], lanes: [Int]) -> Graph<Lane> {
  var graph = Graph<Lane>.new()
  n = graph.input("n", 8)
  for position, name in names {
    graph.stage_with_lanes(name, new_lanes(position, Size(lanes[position])), reads: [n])
  }

  graph
}

pub fn readers(lanes: [Int]) -> Graph<Lane> {
  named_readers(List.filled_by(lanes.size, position => "stage {position}"), lanes)
}

// The feed and the drain each count their calls.
pub type JobRing = Ring<Lane, Int, Int>

pub locked port Steps = JobRing

pub fn ring_of(take graph: Graph<Lane>, batches: Size = 8) -> JobRing {
  graph.plan().ring(0, 0, Options { batch_size: 1, batches })
}

// Calls `work` in each job on the first `input` batches, and checks that they come in turn.
pub fn serve<E: Copy>(ring: port JobRing, input: Int, work: concurrent fn(Job) fails E) {
  serve_every_job(ring, input, job => if job.batch < input { work(job) })
}

// This also calls `work` in the feed's last job, which finds that the input has ended.
pub fn serve_every_job<E: Copy>(ring: port JobRing, input: Int, work: concurrent fn(Job) fails E) {
  stagering.serve(
    ring,
    feed: (edit calls, edit writes) => {
      expect writes.first == calls
      work(Job { batch: writes.first, step: :feed })
      calls += 1
      if writes.first < input { 1 } else { 0 }
    },
    work: (edit lane, reads, edit _) => {
      expect reads.first == lane.next_batch and reads.first < input
      work(Job { batch: reads.first, step: :stage(lane.position) })
      lane.next_batch += lane.lane_count
    },
    drain: (edit calls, reads) => {
      expect reads.first == calls and reads.first < input
      work(Job { batch: reads.first, step: :drain })
      calls += 1
    },
  )
}

// Serves Steps, and returns the job whose failure this thread ends with, if any.
pub fn serve_and_catch(input: Int, work: concurrent fn(Job) fails Broken) -> Job? {
  serve(Steps, input, work) catch Broken { job } { return job }
  none
}

// Serves Steps on several threads, none of which is ever resumed late.
pub fn run<E: Copy>(threads: Size, input: Int, work: concurrent fn(Job) fails E) {
  sim.set_max_delay(0ms)
  cores.each(threads, _ => serve(Steps, input, work))
}

// When a thread left, and with which job's failure.
pub data Exit { time: Int, failure: Job? }

locked port Exits = ExitLog { add, all }

type ExitLog { exits: List<Exit> = [] }

fn ExitLog.add(edit self, exit: Exit) { @exits.push(exit) }

fn ExitLog.all(self) -> List<Exit> { @exits }

// Like `run`, but each thread catches its own failure, and so doesn't cancel the others.
pub fn run_and_catch(
  threads: Size,
  input: Int,
  work: concurrent fn(Job) fails Broken,
) -> List<Exit> {
  sim.set_max_delay(0ms)
  with Exits = ExitLog {} {
    cores.each(threads, _ => {
      failure = serve_and_catch(input, work)
      Exits.add(Exit { time: Sim.now(), failure })
    })

    Exits.all()
  }
}
