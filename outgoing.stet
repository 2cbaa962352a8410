// The calls that this end has made, and the numbers that they hold. Payloads never come here.
import sorted { SortedMap }
import ./numbers { Number, NumberRange, Pool }

// Refers to one call. Numbers are reused and serials aren't, so a Call that's kept after its end
// never refers to a later one. Use it only with the endpoint that it came from.
pub type Call { pub readonly serial: Size, pub readonly number: Number }

pub Call is Equal

// A call times out once it has gone for `idle` with no report of progress, or has run for `total`
// whatever was reported. The second is its hard deadline.
pub data Timeouts { idle: Duration, total: Duration }

type Wait { call: Call, idle: Duration, deadline: MonotonicTime, hard_deadline: MonotonicTime }

// Returns the wait as a report of progress leaves it. A report never brings the deadline closer,
// even if now is earlier than a time that was given before.
fn Wait.extended(self, now: MonotonicTime) -> Wait {
  Wait { ..self, deadline: min(max(@deadline, now + @idle), @hard_deadline) }
}

// The serial makes each key different, and puts calls with the same deadline in the order that they
// were made.
fn Wait.key(self) -> (MonotonicTime, Int) { (@deadline, @call.serial) }

// An abandoned call has ended for its caller, but the peer may still reply to it.
type Holder = waiting(Wait) | abandoned

pub type Outgoing {
  pool: Pool,
  held: Map<Number, Holder>,
  by_deadline: SortedMap<(MonotonicTime, Int), Call>,
  pub readonly next_serial: Size,
}
  claim every number: Number { @held.has(number) == @pool.is_taken(number) }
  claim every number, holder in @held {
    if holder is :waiting(wait) {
      wait.call.number == number and wait.call.serial < @next_serial
    }
  }

pub fn Outgoing.new(range: NumberRange) -> Outgoing {
  Outgoing { pool: Pool(range), held: Map(), by_deadline: SortedMap.new(), next_serial: 0 }
}

// Whether a reply with this number could still arrive.
pub fn Outgoing.holds(self, number: Number) -> Bool { @held.has(number) }

fn Outgoing.wait_of(self, number: Number) -> Wait? {
  if @held.get(number) is some(:waiting(wait)) { wait } else { none }
}

pub fn Outgoing.is_waiting(self, call: Call) -> Bool { @wait_of(call.number)?.call == call }

// Returns the waiting call that will time out first, and when.
pub fn Outgoing.earliest(self) -> (Call, MonotonicTime)? {
  entry = try @by_deadline.first()
  (entry.value, entry.key.0)
}

pub fn Outgoing.is_full(self) -> Bool { @pool.is_exhausted() }

// Numbers a new call, or returns none if every number is held.
pub fn Outgoing.start(edit self, timeouts: Timeouts, now: MonotonicTime) -> Call? {
  call = Call { serial: @next_serial, number: try @pool.acquire() }
  @next_serial += 1
  hard_deadline = now + timeouts.total
  deadline = min(now + timeouts.idle, hard_deadline)
  wait = Wait { call, idle: timeouts.idle, deadline, hard_deadline }
  @held[call.number] = :waiting(wait)
  _ = @by_deadline.put(wait.key(), call)
  call
}

// Extends the deadline of the call that has this number, and returns the call. Returns none if no
// call is waiting on that number.
pub fn Outgoing.extend(edit self, number: Number, now: MonotonicTime) -> Call? {
  wait = try @wait_of(number)
  extended = wait.extended(now)
  @held[number] = :waiting(extended)
  _ = @by_deadline.remove(wait.key())
  _ = @by_deadline.put(extended.key(), wait.call)
  wait.call
}

// Ends a call, but holds its number back. Returns false if the call had already ended.
pub fn Outgoing.abandon(edit self, call: Call) -> Bool {
  wait = @wait_of(call.number) else return false
  if wait.call != call { return false }
  _ = @by_deadline.remove(wait.key())
  @held[call.number] = :abandoned
  true
}

// Frees a number whose last reply has arrived. Returns the call that this ends, or none if the call
// had been abandoned.
pub fn Outgoing.finish(edit self, number: Number) -> Call? {
  proved require @holds(number)

  @pool.release(number)
  some(:waiting(wait)) = @held.swap_remove(number) else return none
  _ = @by_deadline.remove(wait.key())
  wait.call
}
