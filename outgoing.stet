// The calls that this end has made, and the numbers that they hold. Payloads never come here.
import ./numbers { Number, NumberRange, Pool }

// Refers to one call. Numbers are reused and serials aren't, so a Call that's kept after its end
// never refers to a later one. Use it only with the endpoint that it came from.
pub type Call { pub readonly serial: Size, pub readonly number: Number }

pub Call is Equal

// An abandoned call has ended for its caller, but the peer may still reply to it.
type Holder = waiting(Call) | abandoned

pub type Outgoing { pool: Pool, held: Map<Number, Holder>, pub readonly next_serial: Size }
  claim every number: Number { @held.has(number) == @pool.is_taken(number) }
  claim every number, holder in @held {
    if holder is :waiting(call) { call.number == number and call.serial < @next_serial }
  }

pub fn Outgoing.new(range: NumberRange) -> Outgoing {
  Outgoing { pool: Pool(range), held: Map(), next_serial: 0 }
}

// Whether a reply with this number could still arrive.
pub fn Outgoing.holds(self, number: Number) -> Bool { @held.has(number) }

// Returns the call that has this number, unless that call has ended.
pub fn Outgoing.waiting_call(self, number: Number) -> Call? {
  if @held.get(number) is some(:waiting(call)) { call } else { none }
}

pub fn Outgoing.is_waiting(self, call: Call) -> Bool { @waiting_call(call.number) == call }

pub fn Outgoing.is_full(self) -> Bool { @pool.is_exhausted() }

// Numbers a new call, or returns none if every number is held.
pub fn Outgoing.start(edit self) -> Call? {
  call = Call { serial: @next_serial, number: try @pool.acquire() }
  @next_serial += 1
  @held[call.number] = :waiting(call)
  call
}

// Ends a call, but holds its number back. Returns false if the call had already ended.
pub fn Outgoing.abandon(edit self, call: Call) -> Bool {
  if not @is_waiting(call) { return false }
  @held[call.number] = :abandoned
  true
}

// Frees a number whose last reply has arrived. Returns the call that this ends, or none if the call
// had been abandoned.
pub fn Outgoing.finish(edit self, number: Number) -> Call? {
  proved require @holds(number)

  call = @waiting_call(number)
  @held.swap_remove(number)
  @pool.release(number)
  call
}
