// A program with any claim of its own has to prove the package's again, for its own payloads.
pub fn give_up(edit link: Link, call: awaiting.Call, now: MonotonicTime) -> Size {
  claim never panics
  claim not link.is_waiting(call)
  claim if link.next_deadline() is some(next) { next > now }

  link.cancel(call)
  link.advance(now)
  link.counts().queued
}
