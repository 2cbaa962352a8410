// Matches replies to calls in both directions over one connection.
//
// An Endpoint does no input or output. Give it your calls, the messages that arrive and the time,
// and then take from it the messages to send and the events to act on.
//
// This file has the types, and then `new`, `next_message`, `next_event` and `disconnect`. The other
// methods are in endpoint/. Each begins with its claims, which are what it promises.
// - calls.stet has `call`, `cancel`, `advance`, the queue's settings and the questions about calls.
// - jobs.stet has `answer`, `reject`, `stop`, `report` and `is_wanted`.
// - receiving.stet has `receive`.
// - state.stet has the Endpoint's fields, and the claims that hold across all of its methods.
// - terms.stet defines the terms that the claims use.

pub module

must only panic explicitly

part endpoint/calls, endpoint/jobs, endpoint/receiving
part endpoint/state, endpoint/terms, proofs/endpoint

import bytes { Bytes }
import json { Json }
import sorted
import uuid { Uuid }
import ./incoming { Incoming }
import ./numbers
import ./outgoing { Leftover, Outgoing, Queued, Wait }

pub type Number = numbers.Number
pub type NumberRange = numbers.NumberRange
pub type Call = outgoing.Call
pub type Timeouts = outgoing.Timeouts
pub type Counts = outgoing.Counts
pub type Job = incoming.Job

// What two endpoints send each other. Each end numbers its own calls, so the same number can be in
// use in both directions. A request gets exactly one last reply.
pub type Message<Request, Answer, Progress, Failure> =
  | request(Number, Request)
  // The caller no longer wants an answer. This has no reply of its own.
  | cancel(Number)
  | progress(Number, Progress)
  // These are the last replies. After one, the caller may use the number again.
  | answer(Number, Answer)
  | failure(Number, Failure)
  | stopped(Number)

pub Message<Request: Json, Answer: Json, Progress: Json, Failure: Json> is Json
pub Message<Request: Bytes<For>, Answer: Bytes<For>, Progress: Bytes<For>, Failure: Bytes<For>> is Bytes

// How a call ended. After the last three, the peer may or may not have done the work.
pub type Outcome<Answer, Failure> =
  | answered(Answer)
  | failed(Failure)
  | canceled
  | timed_out
  | disconnected

// What an endpoint tells its user.
pub type Event<Request, Answer, Progress, Failure> =
  // A call that was queued has got a number, and its request is being sent.
  | started(Call, Number)
  | progressed(Call, Progress)
  // A call is ending in the queue, so the peer never saw this request. Its `ended` event is next.
  | handed_back(Call, Request)
  | ended(Call, Outcome<Answer, Failure>)
  // The peer has made a call. Finish it with `answer`, `reject` or `stop`.
  | requested(Job, Request)
  // The peer has canceled a job, or is gone. A canceled job still has to be finished, or the peer
  // never gets its number back. So call `stop` once the work has stopped, or let it run to its end.
  | unwanted(Job)

// Why a call wasn't made. It has no outcome, and nothing was sent.
pub type Refusal = no_free_number | disconnected

Refusal is Shown {
  fn text(self) -> Text {
    match self {
      :no_free_number => "every call number is in use"
      :disconnected => "the connection has ended"
    }
  }
}

// A message that no peer would send if it kept to the protocol. Not all of those can be noticed: a
// reply that's repeated once its number has been reused looks like the new call's.
pub type Violation = unexpected_reply(Number) | number_in_use(Number) | out_of_range(Number)

Violation is Shown {
  fn text(self) -> Text {
    match self {
      :unexpected_reply(number) => "the peer replied to number {number}, which no call holds"
      :number_in_use(number) => "the peer reused number {number} before its call was finished"
      :out_of_range(number) => "the peer made a call with number {number}, which is out of range"
    }
  }
}

// Both ends have to use the same range. Its size is the most calls that each can have open at once.
//
// Give each endpoint an id of its own, as in `uuid.v4(Random.bytes(16))`. That's how it tells its
// calls and jobs from those of other connections, and it's never sent.
pub fn Endpoint.new(range: NumberRange, id: Uuid) -> Endpoint<Request, Answer, Progress, Failure> {
  claim never panics
  claim result.is_connected and result.range() == range and result.id == id
  claim result.queue_limit == 0 and result.queue_timeout is none
  claim result.outbox.is_empty() and result.events.is_empty()
  claim every number: Number { not result.holds(number) and not result.owes(number) }

  Endpoint {
    id,
    is_connected: true,
    queue_limit: 0,
    queue_timeout: none,
    outgoing: Outgoing(range, id),
    incoming: Incoming(),
    outbox: Deque(),
    events: Deque(),
    made: proof_only([]),
    sent: proof_only([]),
    returned: proof_only([]),
    reported: proof_only([]),
    freed: proof_only([]),
  }
}

// Returns the next message to send. Send them all, in this order.
pub fn Endpoint.next_message(edit self) -> Message<Request, Answer, Progress, Failure>? {
  claim never panics
  claim (result is none) == (old @outbox).is_empty()
  claim if result is some(message) {
    identical((old @outbox).items(), [message] + @outbox.items())
  } else {
    @outbox.is_empty()
  }

  @outbox.pop_front()
}

// Returns the oldest event that hasn't been returned yet.
pub fn Endpoint.next_event(edit self) -> Event<Request, Answer, Progress, Failure>? {
  claim never panics
  claim (result is none) == (old @events).is_empty()
  claim if result is some(event) {
    identical((old @events).items(), [event] + @events.items())
  } else {
    @events.is_empty()
  }

  claim @reported
    == if result is some(:ended(call, _)) { old @reported + [call] } else { old @reported }

  claim @returned
    == if result is some(:handed_back(call, _)) { old @returned + [call] } else { old @returned }

  event = try @events.pop_front()
  if event is :handed_back(call, _) { @returned = proof_only(@returned + [call]) }
  if event is :ended(call, _) { @reported = proof_only(@reported + [call]) }
  event
}

// Says that the connection has ended for good. Each waiting call ends as disconnected, each job is
// over, and unsent messages are dropped. Queued calls have their requests handed back. Events are
// kept, so go on taking those.
pub fn Endpoint.disconnect(edit self) {
  claim never panics
  claim terminates
  claim not @is_connected

  // Each waiting call is reported as disconnected, and then each job that was wanted as unwanted.
  claim identical(
    @events.items(),
    (old self).events_if_cut_off() + (old @incoming).wanted()
      .map(job => Event<Request, Answer, Progress, Failure>.unwanted(job)),
  )

  // Calls end just as they do in `advance`, so that there's one way to end them, and one proof of
  // it. That makes a cancel for each call with a number, which is dropped below with the other
  // unsent messages. The numbers stay held, since only a last reply frees one.
  while @outgoing.earliest() is some((_, call)) {
    decreases @outgoing.waiting_count()
    invariant identical(@events_if_cut_off(), (old self).events_if_cut_off())

    _ = @abandon(call, :disconnected)
  }

  // Every call has been reported by now.
  prove identical(@events.items(), (old self).events_if_cut_off()) by {
    prove @outgoing.due(MonotonicTime.distant_future()).size == 0
  }

  for job in @incoming.finish_all() { @events.push_back(:unwanted(job)) }
  @outbox.clear()
  @is_connected = false
}
