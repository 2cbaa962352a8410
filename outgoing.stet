// The calls that this end has made, and the numbers that they hold. Payloads never come here.
import ./numbers { Number, NumberRange, Pool }

// Refers to one call. Numbers are reused and serials aren't, so a Call that's kept after its end
// never refers to a later one. Use it only with the endpoint that it came from.
pub type Call { pub readonly serial: Size, pub readonly number: Number }

pub Call is Equal

pub type Outgoing { pool: Pool, held: Map<Number, Call>, pub readonly next_serial: Size }
  claim every number: Number { @held.has(number) == @pool.is_taken(number) }
  claim every number, call in @held { call.number == number and call.serial < @next_serial }

pub fn Outgoing.new(range: NumberRange) -> Outgoing {
  Outgoing { pool: Pool(range), held: Map(), next_serial: 0 }
}

// Whether a reply with this number could still arrive.
pub fn Outgoing.holds(self, number: Number) -> Bool { @held.has(number) }

pub fn Outgoing.is_waiting(self, call: Call) -> Bool { @held.get(call.number) == call }

pub fn Outgoing.is_full(self) -> Bool { @pool.is_exhausted() }

// Numbers a new call, or returns none if every number is held.
pub fn Outgoing.start(edit self) -> Call? {
  call = Call { serial: @next_serial, number: try @pool.acquire() }
  @next_serial += 1
  @held[call.number] = call
  call
}

// Frees a number whose last reply has arrived, and returns the call that was waiting for it.
pub fn Outgoing.finish(edit self, number: Number) -> Call? {
  call = try @held.swap_remove(number)
  @pool.release(number)
  call
}
