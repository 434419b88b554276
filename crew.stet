// The threads that serve a ring, which are numbered as they join.
//
// Each waits on a key of its own, so that a job wakes only the thread that should have it.
import tasks

// `batch` is the last that it worked on.
type Member { bell: tasks.Notify, batch: Size? = none, is_idle: Bool = false }

// `idle` is in the order that they began to wait.
pub type Crew { members: List<Member> = [], idle: List<Size> = [] }

pub fn Crew.new() -> Crew { Crew {} }

pub fn Crew.size(self) -> Size { @members.size }

pub fn Crew.join(edit self, bell: tasks.Notify) -> Size {
  @members.push(Member { bell })
  @members.size - 1
}

pub fn Crew.batch_of(self, thread: Size) -> Size? { @members[thread].batch }

pub fn Crew.is_idle(self, thread: Size) -> Bool { @members[thread].is_idle }

pub fn Crew.has_idle(self) -> Bool { not @idle.is_empty() }

// The latest to begin waiting is the likeliest to be awake still.
pub fn Crew.latest_idle(self, is_suitable: fn(Size) -> Bool) -> Size? {
  @idle.last_where(is_suitable)
}

pub fn Crew.set_working(edit self, thread: Size, batch: Size) {
  @stop_waiting(thread)
  if @members[thread].batch != batch { @members[thread].batch = batch }
}

pub fn Crew.set_idle(edit self, thread: Size) {
  if not replace(edit @members[thread].is_idle, true) { @idle.push(thread) }
}

// Returns a thread's bell, which the caller has to ring.
pub fn Crew.call(edit self, thread: Size) -> tasks.Notify {
  @stop_waiting(thread)
  @members[thread].bell
}

pub fn Crew.wake_all(edit self) uses tasks {
  while @idle.last() is some(thread) { @call(thread).wake_all() }
}

fn Crew.stop_waiting(edit self, thread: Size) {
  if not @members[thread].is_idle { return }
  @members[thread].is_idle = false
  @idle.retain(other => other != thread)
}
