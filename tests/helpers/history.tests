// Which jobs a run has started, and when each of them ended.
import cores
import sim
import ./jobs { Job, Step, Steps, serve }
import ./ticks { spend }

pub locked port History = JobLog { start, finish, started, finished, all_finished, end_of }

pub type JobLog { starts: List<Job> = [], ends: Map<Job, Int> = Map() }

pub fn JobLog.new() -> JobLog { JobLog {} }

pub fn JobLog.start(edit self, job: Job) { @starts.push(job) }

pub fn JobLog.finish(edit self, job: Job, time: Int) { @ends[job] = time }

// These two give a step's batches, in the order that it came to them.
pub fn JobLog.started(self, step: Step) -> List<Int> { batches_of(@starts, step) }

pub fn JobLog.finished(self, step: Step) -> List<Int> { batches_of(@ends.keys(), step) }

pub fn JobLog.all_finished(self) -> Set<Job> { Set.of(@ends.keys()) }

pub fn JobLog.end_of(self, job: Job) -> Int? { @ends.get(job) }

fn batches_of(jobs: [Job], step: Step) -> List<Int> {
  jobs.filter(job => job.step == step).map(job => job.batch)
}

pub fn first_batches(count: Size) -> List<Int> { List.filled_by(count, batch => batch) }

// Does a job's work, and keeps that in the history. A job that fails isn't finished.
pub fn logged<E>(job: Job, work: fn() fails E) {
  History.start(job)
  work()
  History.finish(job, Sim.now())
}

// Serves Steps, and logs each job. The jobs take next to no time, besides what `work` spends.
pub fn serve_quickly<E: Copy>(input: Int, work: concurrent fn(Job) fails E) {
  serve(Steps, input, job => logged(job, () => {
    // Without this no time would pass, and the ring would never learn that its batches are quick.
    if job.step == :feed and job.batch % 40 == 39 { spend(1) }
    work(job)
  }))
}

// Does that on several threads, none of which is ever resumed late.
pub fn run_quickly<E: Copy>(threads: Size, input: Int, work: concurrent fn(Job) fails E) {
  sim.set_max_delay(0ms)
  cores.each(threads, _ => serve_quickly(input, work))
}

pub fn end_time(job: Job) -> Int { History.end_of(job) else panic("the job hasn't ended") }

// When a job that waits for these could start.
pub fn ready_time(awaited: [Job]) -> Int {
  awaited.map(job => end_time(job)).max() else panic("no job is awaited")
}
