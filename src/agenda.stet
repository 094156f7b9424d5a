// A stack of jobs that cores share, where a job can add more.
import tasks

pub type Agenda<Job: Owned> {
  jobs: List<Job>,
  changed: tasks.Notify,  // This wakes the cores that are waiting for a turn.
  running: Int = 0,
  is_abandoned: Bool = false,
}

pub fn Agenda.new<Job: Owned>(take jobs: List<Job>, changed: tasks.Notify) -> Agenda<Job> {
  Agenda { jobs, changed }
}

pub fn Agenda.add<Job: Owned>(edit self, take jobs: List<Job>) {
  @jobs.append(jobs)
  @changed.wake_all()
}

pub type Turn<Job> = run(Job) | stop

// Returns none if there's no job now, but one that's running may add some.
pub fn Agenda.next_turn<Job: Owned>(edit self) -> Turn<Job>? {
  if @is_abandoned or (@jobs.is_empty() and @running == 0) { return :stop }
  job = try @jobs.pop()
  @running += 1
  :run(job)
}

pub fn Agenda.end_turn<Job: Owned>(edit self) {
  @running -= 1
  if @running == 0 { @changed.wake_all() }
}

pub fn Agenda.abandon<Job: Owned>(edit self) {
  @is_abandoned = true
  @changed.wake_all()
}
