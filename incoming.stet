// The peer's calls that this end has yet to finish. Payloads never come here.
import ./numbers { Number }

// Refers to one of the peer's calls. The peer reuses numbers and serials aren't reused, so a Job
// that's kept after its end never refers to a later one. Use it only with the endpoint that it came
// from.
pub type Job { pub readonly serial: Size, pub readonly number: Number }

pub Job is Equal

type OpenJob { job: Job, is_canceled: Bool }

pub type Incoming { open: Map<Number, OpenJob>, next_serial: Size }
  claim every number, open in @open { open.job.number == number and open.job.serial < @next_serial }

pub fn Incoming.new() -> Incoming { Incoming { open: Map(), next_serial: 0 } }

// Whether the peer is still owed a last reply with this number.
pub fn Incoming.owes(self, number: Number) -> Bool { @open.has(number) }

pub fn Incoming.is_open(self, job: Job) -> Bool { @open.get(job.number)?.job == job }

pub fn Incoming.is_wanted(self, job: Job) -> Bool {
  @open.get(job.number) == OpenJob { job, is_canceled: false }
}

// Opens a job, or returns none if one with that number is open already.
pub fn Incoming.start(edit self, number: Number) -> Job? {
  if @owes(number) { return none }
  job = Job { serial: @next_serial, number }
  @next_serial += 1
  @open[number] = OpenJob { job, is_canceled: false }
  job
}

// Marks the job that has this number as canceled, and returns it. Returns none if there's no such
// job, or it was canceled already.
pub fn Incoming.cancel(edit self, number: Number) -> Job? {
  edit open = try @open.get(number)
  if open.is_canceled { return none }
  open.is_canceled = true
  open.job
}

// Closes a job, or returns false if it was closed already.
pub fn Incoming.finish(edit self, job: Job) -> Bool {
  if not @is_open(job) { return false }
  @open.swap_remove(job.number)
  true
}

// Closes every job, and returns those that were still wanted, oldest first.
pub fn Incoming.finish_all(edit self) -> List<Job> {
  wanted = @open.filter_map((_, open) => if open.is_canceled { none } else { some(open.job) })
  @open.clear()
  wanted.sorted_by(job => job.serial)
}

// Whether a job can never be open again.
pub spec fn Incoming.is_over(self, job: Job) -> Bool {
  job.serial < @next_serial and not @is_open(job)
}
