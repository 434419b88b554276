type Column = Size where it < 4
type Columns = List<Column> where it.size <= 2
type Lanes = Size where 1 <= it <= 4
data Use { reads: Columns, writes: Columns, lanes: Lanes }
type Uses = List<Use> where 2 <= it.size <= 6
type Pages = Size where 1 <= it <= 5

// The number picks one of the jobs that are running.
type Move = start | finish(u8) | give_up(u8)

fn numbers(columns: [Column]) -> List<Size> { columns.map(column => Size(column)) }

fn step(reads: [Size] = [], writes: [Size] = []) -> Access { Access { reads, writes } }

fn Schedule.start_latest(edit self) -> Job? {
  ready = try @first_ready(job(0, @steps.size - 1))
  @start(ready)
  ready
}

fn start_all(edit schedule: Schedule) -> List<Job> {
  var jobs = List<Job>()
  while schedule.start_latest() is some(job) { jobs.push(job) }
  jobs
}

fn job(batch: Size, step: Size) -> Job { Job { batch, step } }

test "two readers start on a batch together, and a writer waits for both" {
  steps = [step(writes: [0]), step(reads: [0]), step(reads: [0]), step(writes: [0]), step()]
  var schedule = Schedule.new(steps.list(), [1; 5], 2)
  expect start_all(edit schedule) == [job(0, 0)]
  schedule.finish(job(0, 0))
  expect start_all(edit schedule) == [job(0, 2), job(0, 1), job(1, 0)]
  schedule.finish(job(0, 2))
  expect schedule.start_latest() is none
  schedule.finish(job(0, 1))
  expect start_all(edit schedule) == [job(0, 3)]
}

test "the feed fills every page, and then waits for the drain" {
  var schedule = Schedule.new([step(), step()], [1, 1], 3)
  expect schedule.start_latest() == job(0, 0)
  schedule.finish(job(0, 0))
  expect schedule.start_latest() == job(0, 1)
  for batch in 1..3 {
    expect start_all(edit schedule) == [job(batch, 0)]
    schedule.finish(job(batch, 0))
  }

  expect schedule.start_latest() is none
  schedule.finish(job(0, 1))
  expect start_all(edit schedule) == [job(1, 1), job(3, 0)]
}

test "a lane follows one that's ahead of its neighbor, and the drain waits for both" {
  steps = [step(), step(writes: [0]), step(reads: [0]), step()]
  var schedule = Schedule.new(steps.list(), [1, 2, 2, 1], 2)
  expect start_all(edit schedule) == [job(0, 0)]
  schedule.finish(job(0, 0))
  expect start_all(edit schedule) == [job(0, 1), job(1, 0)]
  schedule.finish(job(1, 0))
  expect start_all(edit schedule) == [job(1, 1)]
  schedule.finish(job(1, 1))
  expect start_all(edit schedule) == [job(1, 2)]
  schedule.finish(job(1, 2))
  expect schedule.start_latest() is none
}

// What a test has seen happen.
data History {
  uses: Uses,
  lanes: List<Size>,
  pages: Size,
  running: List<Job> = [],
  finished: Set<Job> = Set(),
}

fn History.start(edit self, started: Job) {
  mine = @uses[started.step]
  expect not @finished.has(started) and not @running.has(started)
  former = started.batch - @lanes[started.step]
  expect former < 0 or @finished.has(job(former, started.step))
  for step, other in @uses {
    if started.batch >= @pages { expect @finished.has(job(started.batch - @pages, step)) }

    is_shared = mine.writes.any(column => (other.reads + other.writes).has(column))
      or mine.reads.any(column => other.writes.has(column))
    if is_shared and step != started.step {
      expect @finished.has(job(started.batch, step)) == (step < started.step)
      expect not @running.any(it => it.step == step and (it.batch - started.batch) % @pages == 0)
    }
  }

  @running.push(started)
}

test "jobs keep clear of each other, and all before the stop get done" (
  uses: Uses,
  pages: Pages,
  moves: List<Move>,
  batches: Column,
) {
  var lanes = uses.map(use => Size(use.lanes))
  (lanes[0], lanes[uses.size - 1]) = (1, 1)
  steps = uses.map(use => step(numbers(use.reads), numbers(use.writes)))
  var schedule = Schedule.new(steps, lanes, pages)
  var history = History { uses, lanes, pages }, given_up = List<Job>()
  for move in moves {
    match move {
      :start => if schedule.start_latest() is some(started) { history.start(started) }
      :finish(pick) | :give_up(pick) => if not history.running.is_empty() {
        ended = history.running.remove(Int(pick) % history.running.size)
        if move is :give_up(_) and pick % 4 == 3 {
          schedule.stop_at(ended)
          given_up.push(ended)
        } else {
          schedule.finish(ended)
          history.finished.add(ended)
        }
      }
    }
  }

  // The feed runs dry a few batches later.
  last = history.finished.count(done => done.step == 0) + pages + batches
  while not schedule.is_over() {
    for started in start_all(edit schedule) { history.start(started) }
    expect not history.running.is_empty()
    ended = history.running.remove(0)
    if ended == job(last, 0) {
      schedule.stop_at(ended)
      given_up.push(ended)
    } else {
      schedule.finish(ended)
      history.finished.add(ended)
    }
  }

  stop = given_up.min_by(it => (it.batch, it.step)) else panic("the ring stopped by itself")
  expect schedule.stop == stop and schedule.start_latest() is none
  for batch in 0..=stop.batch {
    for step in 0..if batch < stop.batch { uses.size } else { stop.step } {
      expect history.finished.has(job(batch, step))
    }
  }
}
