// The calls that this end has made, the numbers that they hold, and their deadlines. Payloads never
// come here.
import sorted { SortedMap }
import uuid { Uuid }
import ./numbers { Number, NumberRange, Pool, count_up }

// Refers to one call. Numbers are reused and serials aren't, so a Call that's kept after its end
// never refers to a later one. It has its endpoint's id, so no other endpoint takes it for its own.
pub type Call { pub readonly serial: Size, pub readonly endpoint: Uuid }

// One endpoint's calls are ordered by when they were made.
pub Call is Equal, Ordered

// A call times out once it has gone for `idle` with no report of progress, or has run for `total`
// whatever was reported. The second is its hard deadline.
pub data Timeouts { idle: Duration, total: Duration }

pub data Wait { call: Call, idle: Duration, deadline: MonotonicTime, hard_deadline: MonotonicTime }

pub fn Wait.new(call: Call, timeouts: Timeouts, now: MonotonicTime) -> Wait {
  hard_deadline = now + timeouts.total
  deadline = min(now + timeouts.idle, hard_deadline)
  Wait { call, idle: timeouts.idle, deadline, hard_deadline }
}

// Returns the wait as a report of progress leaves it. A report never brings the deadline closer,
// even if now is earlier than a time that was given before.
pub fn Wait.extended(self, now: MonotonicTime) -> Wait {
  // A report earns a whole idle timeout, unless the hard deadline comes first, and earns no more.
  claim result.deadline >= now + @idle or result.deadline == @hard_deadline
  claim result.deadline <= now + @idle or result.deadline <= @deadline
  claim result == Wait { ..self, deadline: result.deadline }

  Wait { ..self, deadline: min(max(@deadline, now + @idle), @hard_deadline) }
}

// An abandoned call has ended for its caller, but the peer may still reply to it.
type Holder = waiting(Wait) | abandoned

pub type Outgoing {
  pool: Pool,
  held: Map<Number, Holder>,
  // The number of each call that's waiting on one, by its serial, which hashes faster than a Call.
  numbers: Map<Size, Number>,
  by_deadline: SortedMap<(MonotonicTime, Call), ()>,
  pub readonly next_serial: Size,
}
  claim every number: Number { @held.has(number) == @pool.is_taken(number) }
  claim every number, holder in @held {
    if holder is :waiting(wait) {
      @numbers.get(wait.call.serial) == number
        and wait.call.serial < @next_serial
        and wait.deadline <= wait.hard_deadline
    }
  }
  claim every serial, number in @numbers { @wait_on(number)?.call.serial == serial }

  // The index has each waiting call under its deadline, and nothing else.
  claim @by_deadline.is_valid()
  claim every call: Call {
    if @wait_of(call) is some(wait) { @by_deadline.has((wait.deadline, call)) }
  }
  claim every entry in @by_deadline.entries() { @wait_of(entry.key.1)?.deadline == entry.key.0 }

pub fn Outgoing.new(range: NumberRange) -> Outgoing {
  claim result.range() == range and result.next_serial == 0
  claim every number: Number { not result.holds(number) }

  Outgoing {
    pool: Pool(range),
    held: Map(),
    numbers: Map(),
    by_deadline: SortedMap.new(),
    next_serial: 0,
  }
}

pub fn Outgoing.range(self) -> NumberRange { @pool.range }

// Whether a reply with this number could still arrive.
pub fn Outgoing.holds(self, number: Number) -> Bool { @held.has(number) }

pub spec fn Outgoing.resting(self) -> [Number] { @pool.resting() }

pub spec fn Outgoing.was_used(self, number: Number) -> Bool { @pool.was_used(number) }

pub fn Outgoing.wait_on(self, number: Number) -> Wait? {
  if @held.get(number) is some(:waiting(wait)) { wait } else { none }
}

pub fn Outgoing.number_of(self, call: Call) -> Number? {
  number = try @numbers.get(call.serial)
  if @wait_on(number)?.call == call { number } else { none }
}

pub fn Outgoing.wait_of(self, call: Call) -> Wait? { @wait_on(try @number_of(call)) }

pub fn Outgoing.is_waiting(self, call: Call) -> Bool { @number_of(call) is not none }

pub spec fn Outgoing.waiting_count(self) -> Int { @by_deadline.size }

// The calls whose deadlines are at or before now, in the order that they time out.
pub spec fn Outgoing.due(self, now: MonotonicTime) -> [Call] {
  claim every call: Call {
    result.has(call) == (@is_waiting(call) and @deadline_of(call) <= now)
  }

  claim every j in 0..result.size {
    every i in 0..j {
      (@deadline_of(result[i]), result[i]) < (@deadline_of(result[j]), result[j])
    }
  }

  entries = @by_deadline.entries().filter(entry => entry.key.0 <= now)
  calls = entries.map(entry => entry.key.1)
  prove every entry in entries {
    @is_waiting(entry.key.1) and @deadline_of(entry.key.1) == entry.key.0 and entry.key.0 <= now
  }

  prove every entry in @by_deadline.entries() {
    if entry.key.0 <= now { calls.has(entry.key.1) }
  }

  prove every call: Call {
    if @is_waiting(call) { @by_deadline.has((@deadline_of(call), call)) }
  }

  prove every call: Call {
    if @is_waiting(call) {
      any entry in @by_deadline.entries() { entry.key == (@deadline_of(call), call) }
    }
  }

  prove every j in 0..@by_deadline.entries().size {
    every i in 0..j {
      @by_deadline.entries()[i].key < @by_deadline.entries()[j].key
    }
  }

  prove every j in 0..entries.size {
    every i in 0..j { entries[i].key < entries[j].key }
  }

  calls
}

spec fn Outgoing.deadline_of(self, call: Call) -> MonotonicTime {
  @wait_of(call)?.deadline else MonotonicTime.distant_future()
}

pub fn Outgoing.is_full(self) -> Bool {
  claim result == every number: Number {
    if @range().has(number) { @holds(number) }
  }

  @pool.is_exhausted()
}

// Returns the earliest deadline of any waiting call, and that call.
pub fn Outgoing.earliest(self) -> (MonotonicTime, Call)? {
  claim if result is some((deadline, call)) {
    @is_waiting(call) and @wait_of(call)?.deadline == deadline
  }

  claim every call: Call {
    if @wait_of(call) is some(wait) { result is some((deadline, _)) and deadline <= wait.deadline }
  }

  (try @by_deadline.first()).key
}

// Numbers a new call, or returns none if every number is held.
pub fn Outgoing.start(
  edit self,
  endpoint: Uuid,
  timeouts: Timeouts,
  now: MonotonicTime,
) -> (Call, Number)? {
  claim (result is none) == (old self).is_full()
  claim match result {
    none => identical(self, old self)
    some((call, number)) => call.serial == old @next_serial
      and @next_serial == call.serial + 1
      and call.endpoint == endpoint
      and @range().has(number)
      and not (old self).holds(number)
      and @wait_on(number) == Wait(call, timeouts, now)
      and @differs_only_at(number, old self)
  }

  number = try @pool.acquire()
  call = Call { serial: @next_serial, endpoint }
  count_up(edit @next_serial)
  wait = Wait(call, timeouts, now)
  @held[number] = :waiting(wait)
  @numbers[call.serial] = number
  _ = @by_deadline.put((wait.deadline, call), ())
  (call, number)
}

// Extends the deadline of the call that has this number, and returns the call. Returns none if no
// call is waiting on that number.
pub fn Outgoing.extend(edit self, number: Number, now: MonotonicTime) -> Call? {
  claim result == (old self).wait_on(number)?.call
  claim @wait_on(number) == (old self).wait_on(number)?.extended(now)
  claim @holds(number) == (old self).holds(number)
  claim @differs_only_at(number, old self) and @next_serial == old @next_serial

  wait = try @wait_on(number)
  extended = wait.extended(now)
  @held[number] = :waiting(extended)
  _ = @by_deadline.remove((wait.deadline, wait.call))
  _ = @by_deadline.put((extended.deadline, wait.call), ())
  wait.call
}

// Ends a call, and returns the number that's now held back. Returns none if it had already ended.
pub fn Outgoing.abandon(edit self, call: Call) -> Number? {
  claim result == (old self).number_of(call)
  claim @waiting_count() == (old self).waiting_count() - Int(result is not none)
  claim if result is some(number) {
    @holds(number) and @wait_on(number) is none and @differs_only_at(number, old self)
  } else {
    identical(self, old self)
  }

  claim @next_serial == old @next_serial

  claim every now: MonotonicTime {
    if (old self).earliest() is some((deadline, first)) and first == call and deadline <= now {
      (old self).due(now) == [call] + @due(now)
    }
  }

  number = try @number_of(call)
  @numbers.swap_remove(call.serial)
  wait = @wait_on(number) else panic("a call with a number is waiting on it")
  _ = @by_deadline.remove((wait.deadline, call))
  @held[number] = :abandoned
  number
}

// Frees a number whose last reply has arrived. Returns the call that this ends, or none if the call
// had been abandoned.
pub fn Outgoing.finish(edit self, number: Number) -> Call? {
  proved require @holds(number)

  claim result == (old self).wait_on(number)?.call and not @holds(number)
  claim @differs_only_at(number, old self) and @next_serial == old @next_serial

  @pool.release(number)
  some(:waiting(wait)) = @held.swap_remove(number) else return none
  @numbers.swap_remove(wait.call.serial)
  _ = @by_deadline.remove((wait.deadline, wait.call))
  wait.call
}

pub spec fn Outgoing.differs_only_at(self, changed: Number, before: Outgoing) -> Bool {
  @range() == before.range() and every number: Number {
    if number != changed {
      @holds(number) == before.holds(number) and @wait_on(number) == before.wait_on(number)
    }
  }
}
