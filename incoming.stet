// The peer's calls that this end has yet to finish. Payloads never come here.
import ./numbers { Number }

// Refers to one of the peer's calls. The peer reuses numbers and serials aren't reused, so a Job
// that's kept after its end never refers to a later one. Use it only with the endpoint that it came
// from.
pub type Job { pub readonly serial: Size, pub readonly number: Number }

pub Job is Equal

pub type Incoming { open: Map<Number, Job>, next_serial: Size }
  claim every number, job in @open { job.number == number and job.serial < @next_serial }

pub fn Incoming.new() -> Incoming { Incoming { open: Map(), next_serial: 0 } }

// Whether the peer is still owed a last reply with this number.
pub fn Incoming.owes(self, number: Number) -> Bool { @open.has(number) }

pub fn Incoming.is_open(self, job: Job) -> Bool { @open.get(job.number) == job }

// Opens a job, or returns none if one with that number is open already.
pub fn Incoming.start(edit self, number: Number) -> Job? {
  if @owes(number) { return none }
  job = Job { serial: @next_serial, number }
  @next_serial += 1
  @open[number] = job
  job
}

// Closes a job, or returns false if it was closed already.
pub fn Incoming.finish(edit self, job: Job) -> Bool {
  if not @is_open(job) { return false }
  @open.swap_remove(job.number)
  true
}
