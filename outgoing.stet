// The calls that this end has made, the numbers that they hold, and their deadlines. The only
// payloads that come here are the requests of queued calls.
part proofs/outgoing

import sorted { SortedMap }
import uuid { Uuid }
import ./numbers { Number, NumberRange, Pool, count_up }

// Refers to one call. Numbers are reused and serials aren't, so a Call that's kept after its end
// never refers to a later one. It has its endpoint's id, so no other endpoint takes it for its own.
pub type Call { pub readonly serial: Size, pub readonly endpoint: Uuid }

// One endpoint's calls are ordered by when they were made.
pub Call is Equal, Ordered

// A call times out once it has gone for `idle` with no report of progress, or has run for `total`
// whatever was reported. The second is its hard deadline.
pub data Timeouts { idle: Duration, total: Duration }

pub data Wait { call: Call, idle: Duration, deadline: MonotonicTime, hard_deadline: MonotonicTime }

pub fn Wait.new(call: Call, timeouts: Timeouts, now: MonotonicTime) -> Wait {
  hard_deadline = now + timeouts.total
  deadline = min(now + timeouts.idle, hard_deadline)
  Wait { call, idle: timeouts.idle, deadline, hard_deadline }
}

// Returns its key in the index of deadlines. Calls with the same deadline are ordered oldest first.
fn Wait.key(self) -> (MonotonicTime, Size) { (@deadline, @call.serial) }

// Returns the wait as a report of progress leaves it. A report never brings the deadline closer,
// even if now is earlier than a time that was given before.
pub fn Wait.extended(self, now: MonotonicTime) -> Wait {
  // A report earns a whole idle timeout, unless the hard deadline comes first, and earns no more.
  claim result.deadline >= now + @idle or result.deadline == @hard_deadline
  claim result.deadline <= now + @idle or result.deadline <= @deadline
  claim result == Wait { ..self, deadline: result.deadline }

  Wait { ..self, deadline: min(max(@deadline, now + @idle), @hard_deadline) }
}

// An abandoned call has ended for its caller, but the peer may still reply to it.
type Holder = waiting(Wait) | abandoned

// A call that has no number yet.
pub data Queued<Request: Owned> {
  request: Request,
  timeouts: Timeouts,
  // This is the queue timeout that was set when the call was made, or else its total. An optional
  // would take twice the room, which slows a long queue.
  longest_wait: Duration,
  made: MonotonicTime,
}

// Its idle timeout hasn't started, so it waits until its queue timeout runs out, or until its hard
// deadline if that comes first.
pub fn Queued.wait(self, call: Call) -> Wait {
  hard_deadline = @made + @timeouts.total
  deadline = min(@made + @longest_wait, hard_deadline)
  Wait { call, idle: @timeouts.idle, deadline, hard_deadline }
}

spec fn Queued.is_in_time(self, now: MonotonicTime) -> Bool {
  now < @made + @timeouts.total and now < @made + @longest_wait
}

// Returns its wait once it gets a number. The idle timeout never counts from before it was made.
pub fn Queued.started(self, call: Call, now: MonotonicTime) -> Wait {
  wait = @wait(call)
  Wait { ..wait, deadline: min(max(now, @made) + wait.idle, wait.hard_deadline) }
}

// What's left of a call that ends without a reply: a number to hold back, or an unsent request.
pub type Leftover<Request: Owned> = number(Number) | request(Request)

// How many calls are queued, how many are waiting with a number, and how many numbers are held for
// calls that were canceled or timed out.
pub data Counts { queued: Size, numbered: Size, abandoned: Size }

// The maps name a call by its serial, since that's faster to hash, compare and move than a Call.
pub type Outgoing<Request: Owned> {
  pub readonly endpoint: Uuid,
  pool: Pool,
  held: Map<Number, Holder>,
  number_by_serial: Map<Size, Number>,
  queue: SortedMap<Size, Queued<Request>>,
  by_deadline: SortedMap<(MonotonicTime, Size), ()>,
  pub readonly next_serial: Size,
}
  claim every number: Number { @held.has(number) == @pool.is_taken(number) }
  claim every number, holder in @held {
    if holder is :waiting(wait) {
      @number_by_serial.get(wait.call.serial) == number
        and wait.call.endpoint == @endpoint
        and wait.call.serial < @next_serial
        and wait.deadline <= wait.hard_deadline
    }
  }
  claim every serial, number in @number_by_serial { @wait_on(number)?.call.serial == serial }
  claim @number_by_serial.size == @held.values().count(holder => holder is :waiting(_))

  claim @queue.is_valid()
  claim every serial: Size {
    if @queue.has(serial) { serial < @next_serial and not @number_by_serial.has(serial) }
  }

  // The index has each waiting call, queued or not, under its deadline, and nothing else.
  claim @by_deadline.is_valid()
  claim every call: Call {
    if @wait_of(call) is some(wait) { @by_deadline.has((wait.deadline, call.serial)) }
  }
  claim every entry in @by_deadline.entries() {
    @wait_of(@call_with(entry.key.1))?.deadline == entry.key.0
  }

pub fn Outgoing.new(range: NumberRange, endpoint: Uuid) -> Outgoing<Request> {
  claim result.range() == range and result.endpoint == endpoint and result.next_serial == 0
  claim every number: Number { not result.holds(number) }
  claim every call: Call { not result.is_waiting(call) }

  Outgoing {
    endpoint,
    pool: Pool(range),
    held: Map(),
    number_by_serial: Map(),
    queue: SortedMap.new(),
    by_deadline: SortedMap.new(),
    next_serial: 0,
  }
}

fn Outgoing.call_with(self, serial: Size) -> Call { Call { serial, endpoint: @endpoint } }

// Returns none if the call is another endpoint's.
fn Outgoing.serial_of(self, call: Call) -> Size? {
  if call.endpoint == @endpoint { call.serial } else { none }
}

pub fn Outgoing.range(self) -> NumberRange { @pool.range }

// Whether a call has had this number, and its last reply hasn't been received.
pub fn Outgoing.holds(self, number: Number) -> Bool { @held.has(number) }

pub spec fn Outgoing.resting(self) -> [Number] { @pool.resting() }

pub spec fn Outgoing.was_used(self, number: Number) -> Bool { @pool.was_used(number) }

pub fn Outgoing.wait_on(self, number: Number) -> Wait? {
  if @held.get(number) is some(:waiting(wait)) { wait } else { none }
}

pub fn Outgoing.number_of(self, call: Call) -> Number? {
  @number_by_serial.get(try @serial_of(call))
}

pub fn Outgoing.wait_of(self, call: Call) -> Wait? {
  if @number_of(call) is some(number) { return @wait_on(number) }
  @queue.get(try @serial_of(call))?.wait(call)
}

pub fn Outgoing.is_queued(self, call: Call) -> Bool {
  @serial_of(call) is some(serial) and @queue.has(serial)
}

// The calls that are queued, each once and oldest first. Claims measure the queue by this, and not
// by `queued_count`, so that a slip in the code's count can't get past them.
pub spec fn Outgoing.queued_calls(self) -> [Call] {
  opaque

  claim every call: Call { result.has(call) == @is_queued(call) }
  claim every j in 0..result.size {
    every i in 0..j { result[i].serial < result[j].serial }
  }

  // The queue's keys are the serials, in order.
  prove every j in 0..@queue.entries().size {
    every i in 0..j { @queue.entries()[i].key < @queue.entries()[j].key }
  }

  @queue.entries().map(entry => @call_with(entry.key))
}

pub fn Outgoing.queued_count(self) -> Size {
  claim result == @queued_calls().size

  @queue.size
}

pub fn Outgoing.counts(self) -> Counts {
  claim result.queued == @queued_calls().size
  claim result.numbered == @held.values().count(holder => holder is :waiting(_))
  claim result.abandoned == @held.values().count(holder => holder is :abandoned)

  // A plain subtraction would leave a guard that only the claims can prove. This code is generic,
  // so users couldn't release a program that calls it. `Endpoint.counts` proves that it never
  // panics.
  abandoned =
    Size.of(@held.size - @number_by_serial.size) else panic("a waiting call's number is held")
  Counts { queued: @queued_count(), numbered: @number_by_serial.size, abandoned }
}

pub spec fn Outgoing.queued(self, call: Call) -> Queued<Request>? {
  @queue.get(try @serial_of(call))
}

// What's kept of a queued call, unless it's overdue by now.
pub spec fn Outgoing.queued_at(self, call: Call, now: MonotonicTime) -> Queued<Request>? {
  if @queued(call) is some(queued) and queued.is_in_time(now) { queued } else { none }
}

// The oldest queued call that isn't overdue by now.
pub spec fn Outgoing.next_in_line(self, now: MonotonicTime) -> Call? {
  opaque

  claim if result is some(call) { @queued_at(call, now) is not none }
  claim every call: Call {
    if @queued_at(call, now) is not none { result is some(first) and first.serial <= call.serial }
  }

  // Each call that's in time has an entry that's in time.
  prove every call: Call {
    if @queued_at(call, now) is not none {
      any entry in @queue.entries() { entry.key == call.serial and entry.value.is_in_time(now) }
    }
  }

  entry = try @queue.entries().first_where(entry => entry.value.is_in_time(now))

  // The entries are in order, so the first of those is the oldest.
  prove every other in @queue.entries() {
    if other.value.is_in_time(now) { entry.key <= other.key }
  }

  @call_with(entry.key)
}

pub fn Outgoing.is_waiting(self, call: Call) -> Bool {
  @number_of(call) is not none or @is_queued(call)
}

pub spec fn Outgoing.waiting_count(self) -> Int { @by_deadline.size }

// The calls whose deadlines are at or before now, in the order that they time out.
pub spec fn Outgoing.due(self, now: MonotonicTime) -> [Call] {
  claim every call: Call {
    result.has(call) == (@is_waiting(call) and @deadline_of(call) <= now)
  }

  claim every j in 0..result.size {
    every i in 0..j {
      (@deadline_of(result[i]), result[i].serial) < (@deadline_of(result[j]), result[j].serial)
    }
  }

  entries = @by_deadline.entries().filter(entry => entry.key.0 <= now)
  calls = entries.map(entry => @call_with(entry.key.1))
  prove every entry in entries {
    @is_waiting(@call_with(entry.key.1))
      and @deadline_of(@call_with(entry.key.1)) == entry.key.0
      and entry.key.0 <= now
  }

  prove every entry in @by_deadline.entries() {
    if entry.key.0 <= now { calls.has(@call_with(entry.key.1)) }
  }

  prove every call: Call {
    if @is_waiting(call) { @by_deadline.has((@deadline_of(call), call.serial)) }
  }

  prove every call: Call {
    if @is_waiting(call) {
      any entry in @by_deadline.entries() { entry.key == (@deadline_of(call), call.serial) }
    }
  }

  prove every j in 0..@by_deadline.entries().size {
    every i in 0..j {
      @by_deadline.entries()[i].key < @by_deadline.entries()[j].key
    }
  }

  prove every j in 0..entries.size {
    every i in 0..j { entries[i].key < entries[j].key }
  }

  calls
}

// The same calls, each with what it would leave.
pub spec fn Outgoing.leftovers(self, now: MonotonicTime) -> [(Call, Leftover<Request>?)] {
  @due(now).map(call => (call, @leftover_of(call)))
}

pub spec fn Outgoing.leftover_of(self, call: Call) -> Leftover<Request>? {
  if @number_of(call) is some(number) { return :number(number) }
  :request((try @queued(call)).request)
}

spec fn Outgoing.deadline_of(self, call: Call) -> MonotonicTime {
  @wait_of(call)?.deadline else MonotonicTime.distant_future()
}

pub fn Outgoing.is_full(self) -> Bool {
  claim result == every number: Number {
    if @range().has(number) { @holds(number) }
  }

  @pool.is_exhausted()
}

// Returns the earliest deadline of any waiting call, and that call.
pub fn Outgoing.earliest(self) -> (MonotonicTime, Call)? {
  claim if result is some((deadline, call)) {
    @is_waiting(call) and @wait_of(call)?.deadline == deadline
  }

  claim every call: Call {
    if @wait_of(call) is some(wait) { result is some((deadline, _)) and deadline <= wait.deadline }
  }

  (deadline, serial) = (try @by_deadline.first()).key
  (deadline, @call_with(serial))
}

// Numbers a new call, or returns none if every number is held.
pub fn Outgoing.start(edit self, timeouts: Timeouts, now: MonotonicTime) -> (Call, Number)? {
  claim (result is none) == (old self).is_full()
  claim match result {
    none => identical(self, old self)
    some((call, number)) => call.serial == old @next_serial
      and @next_serial == call.serial + 1
      and call.endpoint == @endpoint
      and @range().has(number)
      and not (old self).holds(number)
      and @wait_on(number) == Wait(call, timeouts, now)
      and @differs_only_at(number, old self)
  }

  claim identical(@queue, old @queue)

  if @is_full() { return none }
  call = @call_with(@next_serial)
  count_up(edit @next_serial)
  (call, @give_number(Wait(call, timeouts, now)))
}

// Takes a free number for a call that's new or has just left the queue, and records its wait.
fn Outgoing.give_number(edit self, wait: Wait) -> Number {
  proved require not @is_full() and not @is_waiting(wait.call)
  proved require wait.call.endpoint == @endpoint and wait.call.serial < @next_serial
  proved require wait.deadline <= wait.hard_deadline

  number = @pool.acquire() else panic("a number is free")
  @held[number] = :waiting(wait)
  @number_by_serial[wait.call.serial] = number
  _ = @by_deadline.put(wait.key(), ())

  // The index's new entry is right.
  prove @wait_of(wait.call) == wait

  // So are the others, since no other call's wait has changed.
  prove every other: Call {
    other == wait.call or @wait_of(other) == (old self).wait_of(other)
  }

  number
}

// Puts a new call at the back of the queue.
pub fn Outgoing.enqueue(edit self, take queued: Queued<Request>) -> Call {
  claim result == @call_with(old @next_serial) and @next_serial == result.serial + 1
  claim identical(@queued(result), some(old queued)) and @differs_only_in_queue(result, old self)

  call = @call_with(@next_serial)
  count_up(edit @next_serial)
  _ = @by_deadline.put(queued.wait(call).key(), ())
  _ = @queue.put(call.serial, queued)
  call
}

// Gives a free number to the oldest queued call, if there is one, and starts its idle timeout.
//
// It isn't `pub`, or its `proved require` would make every user's release prove the package again.
internal fn Outgoing.start_queued(edit self, now: MonotonicTime) -> (Call, Number, Request)? {
  proved require not @is_full()

  claim (result is none) == ((old self).queued_calls().size == 0)
  claim match result {
    none => identical(self, old self)
    some((call, number, request)) => (old self).queued(call) is some(queued)
      and identical(request, queued.request)
      and not (old self).holds(number)
      and @range().has(number)
      and @wait_on(number) == queued.started(call, now)
      and @differs_only_at(number, old self)
      and not @is_queued(call)
      and every other: Call {
        other == call
          or (identical(@queued(other), (old self).queued(other))
            and (not @is_queued(other) or call.serial < other.serial))
      }
  }

  claim every other: Call { result?.0 == other or @agrees_on(other, old self) }
  claim if result is some((call, number, _)) { @number_of(call) == number }
  claim if result is some((_, number, _)) and (old self).was_used(number) {
    (old self).resting() == [number] + @resting()
      and every other: Number { @was_used(other) == (old self).was_used(other) }
  }

  claim @next_serial == old @next_serial

  call = @call_with((try @queue.first()).key)
  queued = @queue.remove(call.serial) else panic("it's the first")
  _ = @by_deadline.remove(queued.wait(call).key())
  number = @give_number(queued.started(call, now))
  (call, number, take queued.request)
}

// Extends the deadline of the call that has this number, and returns the call. Returns none if no
// call is waiting on that number.
pub fn Outgoing.extend(edit self, number: Number, now: MonotonicTime) -> Call? {
  claim result == (old self).wait_on(number)?.call
  claim @wait_on(number) == (old self).wait_on(number)?.extended(now)
  claim @holds(number) == (old self).holds(number)
  claim every call: Call {
    @number_of(call) == (old self).number_of(call)
      and @wait_of(call)
        == if result == call {
          (old self).wait_of(call)?.extended(now)
        } else {
          (old self).wait_of(call)
        }
  }

  claim @differs_only_at(number, old self) and @next_serial == old @next_serial
  claim identical(@queue, old @queue)

  wait = try @wait_on(number)
  extended = wait.extended(now)
  @held[number] = :waiting(extended)
  _ = @by_deadline.remove(wait.key())
  _ = @by_deadline.put(extended.key(), ())
  wait.call
}

// Ends a call, and holds back its number if it has one. Returns none if it had already ended.
pub fn Outgoing.abandon(edit self, call: Call) -> Leftover<Request>? {
  claim identical(result, (old self).leftover_of(call))
  claim @waiting_count() == (old self).waiting_count() - Int(result is not none)
  claim match result {
    some(:number(number)) => @holds(number)
      and @wait_on(number) is none
      and @differs_only_at(number, old self)
      and identical(@queue, old @queue)
    some(:request(_)) => not @is_queued(call) and @differs_only_in_queue(call, old self)
    none => identical(self, old self)
  }

  claim not @is_waiting(call) and every other: Call { other == call or @agrees_on(other, old self) }
  claim @next_serial == old @next_serial

  claim every now: MonotonicTime {
    if (old self).earliest() is some((deadline, first)) and first == call and deadline <= now {
      identical((old self).leftovers(now), [(call, result)] + @leftovers(now))
    }
  }

  wait = try @wait_of(call)
  _ = @by_deadline.remove(wait.key())
  if @number_by_serial.swap_remove(call.serial) is some(number) {
    @held[number] = :abandoned
    proof leftovers_lose_first(old self, self, call)
    return :number(number)
  }

  queued = @queue.remove(call.serial) else panic("a waiting call with no number is queued")
  proof leftovers_lose_first(old self, self, call)
  :request(take queued.request)
}

// Frees a number whose last reply has arrived. Returns the call that this ends, or none if the call
// had been abandoned.
//
// It isn't `pub`, or its `proved require` would make every user's release prove the package again.
internal fn Outgoing.finish(edit self, number: Number) -> Call? {
  proved require @holds(number)

  claim result == (old self).wait_on(number)?.call and not @holds(number)
  claim every call: Call {
    if result == call { not @is_waiting(call) } else { @agrees_on(call, old self) }
  }

  claim @differs_only_at(number, old self) and @next_serial == old @next_serial
  claim identical(@queue, old @queue)

  @pool.release(number)
  some(:waiting(wait)) = @held.swap_remove(number) else return none
  @number_by_serial.swap_remove(wait.call.serial)
  _ = @by_deadline.remove(wait.key())
  wait.call
}

// Whether a call is just as it was before.
pub spec fn Outgoing.agrees_on(self, call: Call, before: Outgoing<Request>) -> Bool {
  @is_waiting(call) == before.is_waiting(call)
    and @is_queued(call) == before.is_queued(call)
    and @number_of(call) == before.number_of(call)
    and @wait_of(call) == before.wait_of(call)
}

pub spec fn Outgoing.differs_only_at(self, changed: Number, before: Outgoing<Request>) -> Bool {
  @range() == before.range() and every number: Number {
    if number != changed {
      @holds(number) == before.holds(number) and @wait_on(number) == before.wait_on(number)
    }
  }
}

pub spec fn Outgoing.differs_only_in_queue(self, changed: Call, before: Outgoing<Request>) -> Bool {
  identical((@pool, @held, @number_by_serial), (before.pool, before.held, before.number_by_serial))
    and every call: Call {
      call == changed or identical(@queued(call), before.queued(call))
    }
}
