// The peer's calls that this end has yet to finish. Payloads never come here.
import uuid { Uuid }
import ./numbers { Number, count_up }

// Refers to one of the peer's calls. The peer reuses numbers and serials aren't reused, so a Job
// that's kept after its end never refers to a later one. It has its endpoint's id, so no other
// endpoint takes it for its own.
pub type Job { pub readonly serial: Size, pub readonly number: Number, pub readonly endpoint: Uuid }

pub Job is Equal

type OpenJob { job: Job, is_canceled: Bool }

pub type Incoming { open: Map<Number, OpenJob>, pub readonly next_serial: Size }
  claim every number, open in @open { open.job.number == number and open.job.serial < @next_serial }
  claim every number, open in @open {
    every other_number, other in @open {
      number == other_number or open.job.serial != other.job.serial
    }
  }

pub fn Incoming.new() -> Incoming { Incoming { open: Map(), next_serial: 0 } }

// Whether the peer is still owed a last reply with this number.
pub fn Incoming.owes(self, number: Number) -> Bool { @open.has(number) }

pub fn Incoming.is_open(self, job: Job) -> Bool { @open.get(job.number)?.job == job }

pub fn Incoming.is_wanted(self, job: Job) -> Bool {
  @open.get(job.number) == OpenJob { job, is_canceled: false }
}

// Opens a job, or returns none if one with that number is open already.
pub fn Incoming.start(edit self, endpoint: Uuid, number: Number) -> Job? {
  if @owes(number) { return none }
  job = Job { serial: @next_serial, number, endpoint }
  count_up(edit @next_serial)
  @open[number] = OpenJob { job, is_canceled: false }
  job
}

// Marks the job that has this number as canceled, and returns it. Returns none if there's no such
// job, or it was canceled already.
pub fn Incoming.cancel(edit self, number: Number) -> Job? {
  edit open = try @open.get(number)
  if open.is_canceled { return none }
  open.is_canceled = true
  open.job
}

// Closes a job, or returns false if it was closed already.
pub fn Incoming.finish(edit self, job: Job) -> Bool {
  if not @is_open(job) { return false }
  @open.swap_remove(job.number)
  true
}

// Closes every job, and returns those that were still wanted, oldest first.
pub fn Incoming.finish_all(edit self) -> List<Job> {
  claim result == (old self).wanted()
  claim @next_serial == old @next_serial and every number: Number { not @owes(number) }

  wanted = @wanted()
  @open.clear()
  wanted
}

// Returns the jobs that are wanted, each once and oldest first.
pub fn Incoming.wanted(self) -> List<Job> {
  claim every job: Job { result.has(job) == @is_wanted(job) }
  claim every j in 0..result.size {
    every i in 0..j { result[i].serial < result[j].serial }
  }

  jobs = @open.filter_map((_, open) => if open.is_canceled { none } else { some(open.job) })
  spec entries = @open.entry_list()
  spec kept = entries.filter(entry => not entry.value.is_canceled)

  // Each job comes from an entry of its own, so no two have the same serial.
  prove jobs == kept.map(entry => entry.value.job)

  jobs.sorted_by(job => job.serial)
}

// The open job that has this number.
pub spec fn Incoming.job_on(self, number: Number) -> Job? { @open.get(number)?.job }

// The job that the peer's next request would open.
pub spec fn Incoming.next_job(self, endpoint: Uuid, number: Number) -> Job {
  Job { serial: @next_serial, number, endpoint }
}

// Whether a job can never be open again.
pub spec fn Incoming.is_over(self, job: Job) -> Bool {
  job.serial < @next_serial and not @is_open(job)
}
