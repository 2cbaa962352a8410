// This file is only here for its proofs, and the package's users can't import it. It joins two
// endpoints and lets them do anything, in any order and at any times. Either may disconnect, and
// the other isn't told.
//
// The claims on `run` are the results. The two functions after it are about a call or a job that's
// taken to some other endpoint. The rest show that each action keeps the invariants, which are in
// proofs/pair.stet. proofs/in_flight.stet has the helpers on messages that are on their way.
part proofs/in_flight, proofs/pair

import uuid { Uuid }
import ./awaiting { Call, Endpoint, Event, Job, Message, Number, NumberRange, Outcome, Timeouts }

pub type End = Endpoint<Int, Int, Int, Int>
pub type Sent = Message<Int, Int, Int, Int>
pub type Told = Event<Int, Int, Int, Int>

// The wire has what this side has sent and the other has yet to receive. That can still arrive
// after this side has disconnected, and needn't ever arrive.
pub type Side {
  end: End,
  wire: List<Sent> = [],
  // These record what the user did and saw. A reply is kept with the call that opened its job.
  calls: List<Made> = [],
  canceled: List<Call> = [],
  given: ProofOnly<List<(Call?, Reply)>> = proof_only([]),
  seen: List<Told> = [],
}

pub data Made { call: Call, request: Int }
pub type Reply = progress(Int) | answer(Int) | failure(Int) | stopped

pub type Action =
  | call(Int, Timeouts, MonotonicTime)
  | set_queue_limit(Size)
  | set_queue_timeout(Duration?)
  | cancel(Call)
  | reply(Job, Reply)
  | send
  | receive(MonotonicTime)
  | advance(MonotonicTime)
  | take_event
  | disconnect

pub type Step = left(Action) | right(Action)

// Whether the caller could yet get a reply with this number, without making another call.
pub spec fn reply_could_arrive(caller: Side, callee: Side, number: Number) -> Bool {
  caller.request_count(number) > 0
    or callee.end.owes(number)
    or callee.replies_with(number).size > 0
}

// The call that opened one of the peer's jobs. A job's serial is its request's position among those
// that were sent.
pub spec fn Side.call_for(self, job: Job) -> Call? { @end.sent_calls().get(job.serial)?.0 }

// Whether the user made this call with this request. A call's serial is its position in `calls`.
pub spec fn Side.has_made(self, call: Call, request: Int) -> Bool {
  @calls.get(call.serial) == Made { call, request }
}

// Whether an event is true to what the two users did.
pub spec fn is_true(event: Told, here: Side, peer: Side) -> Bool {
  match event {
    :requested(job, request) => peer.call_for(job) is some(call) and peer.has_made(call, request)
    :started(call, number) => here.end.sent_calls().has((call, number))
    // No job is for a call whose request was handed back, so it's safe to make it again.
    :handed_back(call, request) => here.has_made(call, request)
      and not here.end.is_waiting(call)
      and every sent in here.end.sent_calls() { sent.0 != call }
    :progressed(call, progress) => peer.given.has((some(call), :progress(progress)))
    :ended(call, :answered(answer)) => peer.given.has((some(call), :answer(answer)))
    :ended(call, :failed(failure)) => peer.given.has((some(call), :failure(failure)))
    :ended(call, :canceled) => here.canceled.has(call) or peer.given.has((some(call), :stopped))
    :ended(_, :disconnected) => not here.end.is_connected
    // The claims of `advance` and `receive` say when this happens.
    :ended(_, :timed_out) => true
    // A late cancel never reaches the next job with its number.
    :unwanted(job) => not here.end.is_connected
      or (peer.call_for(job) is some(call) and not peer.end.is_waiting(call))
  }
}

pub fn run(range: NumberRange, left_id: Uuid, right_id: Uuid, steps: [Step]) -> (Side, Side) {
  // Neither end ever accuses the other of a violation.
  claim succeeds

  // A number is held while a reply with it could arrive, so it's never reused too soon.
  claim if succeeds {
    every number: Number {
      (if reply_could_arrive(result.0, result.1, number) { result.0.end.holds(number) })
        and (if reply_could_arrive(result.1, result.0, number) { result.1.end.holds(number) })
    }
  }

  // Until one end disconnects, it's held for no longer than that.
  claim if succeeds and result.0.end.is_connected and result.1.end.is_connected {
    every number: Number {
      result.0.end.holds(number) == reply_could_arrive(result.0, result.1, number)
        and result.1.end.holds(number) == reply_could_arrive(result.1, result.0, number)
    }
  }

  // No call gets another's reply, and no job another's request or cancel.
  claim if succeeds {
    (every event in result.0.seen { is_true(event, result.0, result.1) })
      and (every event in result.1.seen { is_true(event, result.1, result.0) })
  }

  var left = Side { end: End.new(range, left_id) }, right = Side { end: End.new(range, right_id) }
  for step in steps {
    invariant are_in_step(left, right) and agree(left, right)

    match step {
      :left(action) => act(edit left, edit right, action)
      :right(action) => act(edit right, edit left, action)
    }
  }

  (left, right)
}

// A call means nothing to any endpoint but the one that made it, whatever either has been through.
pub fn use_call_elsewhere(owner: End, call: Call, edit other: End) -> Bool {
  proved require owner.was_made(call) and other.id != owner.id

  claim not result and identical(other, old other)
  claim not other.was_made(call)

  other.is_waiting(call) or other.cancel(call)
}

// Nor does a job. Its owner is as it was at any time while the job was open, so that it may since
// have finished the job, or disconnected.
pub fn use_job_elsewhere(owner: End, job: Job, edit other: End, given: Reply) -> Bool {
  proved require owner.job_on(job.number) == job and other.id != owner.id

  claim not result and identical(other, old other)

  other.is_wanted(job) or give(edit other, job, given)
}

fn act(edit here: Side, edit peer: Side, action: Action) {
  proved require are_in_step(here, peer) and agree(here, peer)

  claim succeeds
  claim are_in_step(here, peer)
  claim agree(here, peer)

  match action {
    :call(request, timeouts, now) => call(edit here, peer, request, timeouts, now)
    :set_queue_limit(limit) => set_queue_limit(edit here, peer, limit)
    :set_queue_timeout(timeout) => set_queue_timeout(edit here, peer, timeout)
    :cancel(call) => cancel(edit here, peer, call)
    :reply(job, given) => reply(edit here, peer, job, given)
    :send => send(edit here, peer)
    :receive(now) => receive(edit here, edit peer, now)
    :advance(now) => advance(edit here, peer, now)
    :take_event => take_event(edit here, peer)
    :disconnect => disconnect(edit here, peer)
  }
}

fn call(edit here: Side, peer: Side, request: Int, timeouts: Timeouts, now: MonotonicTime) {
  proved require are_in_step(here, peer) and agree(here, peer)

  claim are_in_step(here, peer)
  claim agree(here, peer)

  made = try_call(edit here.end, request, timeouts, now) else return
  here.calls.push(Made { call: made, request })
  prove keeps_record(here)
  proof stays_true(old here, here, peer)
  prove is_told_truth(here, peer)
  given = here.end.number_of(made) else {
    prove here.in_flight() == (old here).in_flight()
    prove jobs_match(here, peer)
    return
  }

  prove not reply_could_arrive(old here, peer, given)
  proof only_requests_count(old here, here, [], [:request(given, request)])
  prove every message in (old here).in_flight() { not is_request_with(message, given) }

  prove every message in (old here).requests() { not is_request_with(message, given) }

  prove requests_match(here, peer)
  prove jobs_match(here, peer)
  prove replies_match(here, peer)
}

// Its claims spare the proof of `call` from looking inside the endpoint.
fn try_call(edit end: End, request: Int, timeouts: Timeouts, now: MonotonicTime) -> Call? {
  claim if result is some(made) {
    made.serial == (old end).call_count()
      and end.call_count() == made.serial + 1
      and end.is_connected
      and end.is_waiting(made)
      and every call: Call {
        end.is_waiting(call) == (call == made or (old end).is_waiting(call))
          and end.queued_request(call)
            == if call == made and end.is_queued(made) {
              request
            } else {
              (old end).queued_request(call)
            }
      }
  } else {
    identical(end, old end)
  }

  claim if result is some(made) and end.number_of(made) is some(given) {
    end.unsent() == (old end).unsent() + [:request(given, request)]
      and end.sent_calls() == (old end).sent_calls() + [(made, given)]
      and end.range().has(given)
      and not (old end).holds(given)
  } else {
    end.unsent() == (old end).unsent() and end.sent_calls() == (old end).sent_calls()
  }

  claim every number: Number {
    is_given = result is some(made) and end.number_of(made) == number
    end.holds(number) == (is_given or (old end).holds(number))
      and end.call_on(number) == if is_given { result } else { (old end).call_on(number) }
      and end.job_on(number) == (old end).job_on(number)
      and end.owes(number) == (old end).owes(number)
  }

  claim end.is_connected == (old end).is_connected and end.range() == (old end).range()
  claim end.job_count() == (old end).job_count() and end.untaken() == (old end).untaken()

  end.call(request, timeouts, now) catch _ { return none }
}

fn set_queue_limit(edit here: Side, peer: Side, limit: Size) {
  proved require are_in_step(here, peer) and agree(here, peer)

  claim are_in_step(here, peer)
  claim agree(here, peer)

  here.end.set_queue_limit(limit)
}

fn set_queue_timeout(edit here: Side, peer: Side, timeout: Duration?) {
  proved require are_in_step(here, peer) and agree(here, peer)

  claim are_in_step(here, peer)
  claim agree(here, peer)

  here.end.set_queue_timeout(timeout)
}

fn cancel(edit here: Side, peer: Side, call: Call) {
  proved require are_in_step(here, peer) and agree(here, peer)

  claim are_in_step(here, peer)
  claim agree(here, peer)

  spec cancels: [Sent] = if here.end.number_of(call) is some(number) {
    [:cancel(number)]
  } else {
    []
  }

  if not here.end.cancel(call) { return }
  here.canceled.push(call)
  proof only_requests_count(old here, here, cancels, [])
  proof cancels_still_match(old here, here, peer, cancels, [])
  proof stays_true(old here, here, peer)
  prove if (old here).end.queued_request(call) is some(request) {
    is_true(:handed_back(call, request), here, peer)
  }

  prove is_told_truth(here, peer)
}

fn reply(edit here: Side, peer: Side, job: Job, given: Reply) {
  proved require are_in_step(here, peer) and agree(here, peer)

  claim are_in_step(here, peer)
  claim agree(here, peer)

  if not give(edit here.end, job, given) { return }
  here.given = proof_only(here.given + [(peer.call_for(job), given)])
  spec message = message_for(job.number, given)
  prove here.in_flight() == (old here).in_flight() + [message]
  prove here.requests() == (old here).requests()
  prove every number: Number {
    here.request_count(number) == (old here).request_count(number)
  }

  prove every number: Number {
    here.replies_with(number)
      == if number == job.number {
        (old here).replies_with(number) + [message]
      } else {
        (old here).replies_with(number)
      }
  }

  prove every number: Number { is_accounted_for(here, peer, number) }
  prove is_accounted_for(peer, old here, job.number)
  prove every number: Number { is_accounted_for(peer, here, number) }
  prove requests_match(here, peer)
  prove requests_match(peer, here)
  prove jobs_match(here, peer) and jobs_match(peer, here)
  prove replies_match(here, peer)
  prove replies_match(peer, here)
}

// Its claims spare the proof of `reply` from trying each of the four methods.
fn give(edit end: End, job: Job, given: Reply) -> Bool {
  claim if result {
    (old end).job_on(job.number) == job
      and end.unsent() == (old end).unsent() + [message_for(job.number, given)]
  } else {
    identical(end, old end)
  }

  claim every number: Number {
    is_finished = result and number == job.number and given is not :progress(_)
    end.job_on(number) == if is_finished { none } else { (old end).job_on(number) }
  }

  claim every number: Number {
    end.holds(number) == (old end).holds(number)
      and end.call_on(number) == (old end).call_on(number)
  }

  claim end.is_connected == (old end).is_connected and end.range() == (old end).range()
  claim end.call_count() == (old end).call_count() and end.job_count() == (old end).job_count()
  claim end.untaken() == (old end).untaken() and end.sent_calls() == (old end).sent_calls()
  claim every call: Call {
    end.is_waiting(call) == (old end).is_waiting(call)
      and end.queued_request(call) == (old end).queued_request(call)
  }

  match given {
    :progress(progress) => end.report(job, progress)
    :answer(answer) => end.answer(job, answer)
    :failure(failure) => end.reject(job, failure)
    :stopped => end.stop(job)
  }
}

fn take_event(edit here: Side, peer: Side) {
  proved require are_in_step(here, peer) and agree(here, peer)

  claim are_in_step(here, peer)
  claim agree(here, peer)

  if here.end.next_event() is some(event) { here.seen.push(event) }
}

fn send(edit here: Side, peer: Side) {
  proved require are_in_step(here, peer) and agree(here, peer)

  claim are_in_step(here, peer)
  claim agree(here, peer)

  if here.end.next_message() is some(message) { here.wire.push(message) }
  prove here.in_flight() == (old here).in_flight()
}

fn advance(edit here: Side, peer: Side, now: MonotonicTime) {
  proved require are_in_step(here, peer) and agree(here, peer)

  claim are_in_step(here, peer)
  claim agree(here, peer)

  here.end.advance(now)
  proof stays_true(old here, here, peer)
  proof endings_are_true(old here, here, peer, now, :timed_out)
  prove is_told_truth(here, peer)
  proof only_requests_count(old here, here, (old here).end.cancels_due(now), [])
  proof cancels_still_match(old here, here, peer, (old here).end.cancels_due(now), [])
}

fn disconnect(edit here: Side, peer: Side) {
  proved require are_in_step(here, peer) and agree(here, peer)

  claim are_in_step(here, peer)
  claim agree(here, peer)

  here.end.disconnect()
  proof stays_true(old here, here, peer)
  proof endings_are_true(old here, here, peer, MonotonicTime.distant_future(), :disconnected)
  prove is_told_truth(here, peer)
  prove every number: Number {
    here.end.call_on(number) is none and here.end.job_on(number) is none
  }

  prove jobs_match(here, peer)
  prove cancels_match(here, peer)
  prove every number: Number {
    here.request_count(number) <= (old here).request_count(number)
  }
}

// Delivers the oldest message on the peer's wire. This is the only action that changes both sides.
fn receive(edit here: Side, edit peer: Side, now: MonotonicTime) {
  proved require are_in_step(here, peer) and agree(here, peer)

  claim succeeds
  claim are_in_step(here, peer)
  claim agree(here, peer)

  if peer.wire.is_empty() { return }
  message = peer.wire.remove(0)

  // This message is no longer in flight, and the peer's others still are.
  prove (old peer).in_flight() == [message] + peer.in_flight()
  prove every number: Number {
    (old peer).replies_with(number)
      == if message.is_reply_to(number) {
        [message] + peer.replies_with(number)
      } else {
        peer.replies_with(number)
      }
  }

  prove every number: Number {
    (old peer).request_count(number)
      == peer.request_count(number) + Int(is_request_with(message, number))
  }

  prove (old peer).requests()
    == if message is :request(_, _) { [message] + peer.requests() } else { peer.requests() }

  // The ends agreed on where its number was, so it's no violation.
  spec number = match message {
    :request(n, _) | :cancel(n) | :progress(n, _) | :answer(n, _) | :failure(n, _) | :stopped(n) =>
      n
  }

  prove is_accounted_for(here, old peer, number) and is_accounted_for(old peer, here, number)
  prove not here.end.is_connected or not here.end.is_violated_by(message)

  // Taking it in sends a cancel for each numbered call that's due, and then the request of any
  // queued call that starts. This side's other messages in flight are as they were.
  spec start = here.end.started_by(message, now)
  spec cancels = if here.end.is_connected { here.end.cancels_due(now) } else { [] }
  take_in(edit here.end, message, now)
  spec started: [Sent] = if start is some((_, given, request)) {
    [:request(given, request)]
  } else {
    []
  }

  prove here.in_flight() == (old here).in_flight() + cancels + started
  prove every cancel in cancels {
    cancel is :cancel(about) and (start?.1 == about or here.end.call_on(about) is none)
  }

  proof only_requests_count(old here, here, cancels, started)

  // A call only starts with the number that this message freed. No request, job or other reply had
  // that number, so each number is still in one place.
  prove if start is some((_, given, _)) {
    given == number
      and (old here).request_count(number) == 0
      and not peer.end.owes(number)
      and peer.replies_with(number).size == 0
  }

  prove every other: Number { is_accounted_for(here, peer, other) }
  prove every other: Number { is_accounted_for(peer, here, other) }

  // So no older message can be taken for the new call's, and each request, job and reply is still
  // for the right call.
  prove if start is not none {
    every sent in (old here).in_flight() { not is_request_with(sent, number) }
  }

  prove if start is not none {
    every sent in (old here).requests() { not is_request_with(sent, number) }
  }

  prove if start is not none {
    every sent in peer.in_flight() { not sent.is_reply_to(number) }
  }

  prove keeps_record(here)
  prove requests_match(here, peer)
  prove requests_match(peer, here)
  prove jobs_match(here, peer)
  prove jobs_match(peer, here)
  prove replies_match(here, peer)
  prove replies_match(peer, here)

  // No cancel can reach a later call. This side's new ones are ahead of its new request, and the
  // peer's have each just moved up one place.
  proof cancels_still_match(old here, here, old peer, cancels, started)
  prove cancels_match(here, peer)
  prove every at in 0..peer.in_flight().size {
    peer.in_flight()[at] == (old peer).in_flight()[at + 1]
  }

  prove (old peer).in_flight()[0] == message
  prove cancels_match(peer, here)

  // The earlier events are still true. So are the timeouts, and the message's own event.
  proof stays_true(old here, here, old peer)
  proof endings_are_true(old here, here, peer, now, :timed_out)
  prove is_told_truth(peer, here)
  prove if here.end.is_connected {
    every event in (old here).end.events_for(message, now) { is_true(event, here, peer) }
  }

  prove is_told_truth(here, peer)
}

// Its claims spare the proof of `receive` from looking inside the endpoint.
fn take_in(edit end: End, message: Sent, now: MonotonicTime) {
  proved require not end.is_connected or not end.is_violated_by(message)

  spec start = (old end).started_by(message, now)

  claim succeeds
  claim if not end.is_connected {
    identical(end, old end) and start is none
  } else if start is some((call, number, request)) {
    end.unsent() == (old end).unsent() + (old end).cancels_due(now) + [:request(number, request)]
      and end.untaken()
        == (old end).untaken()
          + (old end).endings_at(now, :timed_out)
          + (old end).events_for(message, now)
          + [:started(call, number)]
      and end.sent_calls() == (old end).sent_calls() + [(call, number)]
      and message.is_last_reply_to(number)
      and (old end).queued_request(call) == request
      and end.call_on(number) == call
      and end.is_waiting(call)
  } else {
    end.unsent() == (old end).unsent() + (old end).cancels_due(now)
      and end.untaken()
        == (old end).untaken()
          + (old end).endings_at(now, :timed_out)
          + (old end).events_for(message, now)
      and end.sent_calls() == (old end).sent_calls()
  }

  claim every number: Number {
    is_freed = end.is_connected and message.is_last_reply_to(number) and start is none
    end.holds(number) == ((old end).holds(number) and not is_freed)
  }

  claim every number: Number {
    start?.1 == number
      or end.call_on(number) is none
      or end.call_on(number) == (old end).call_on(number)
  }

  claim if end.is_connected {
    every sent in (old end).cancels_due(now) {
      sent is :cancel(number) and (start?.1 == number or end.call_on(number) is none)
    }
  }

  claim every call: Call {
    if end.is_waiting(call) {
      (old end).is_waiting(call) and not (old end).is_due(call, now)
    }
  }

  claim every call: Call {
    end.queued_request(call) is none or end.queued_request(call) == (old end).queued_request(call)
  }

  claim end.job_count()
    == (old end).job_count() + Int(end.is_connected and message is :request(_, _))
  claim every number: Number {
    if end.is_connected and is_request_with(message, number) {
      end.job_on(number)?.serial == (old end).job_count()
    } else {
      end.job_on(number) == (old end).job_on(number)
    }
  }

  claim end.is_connected == (old end).is_connected and end.range() == (old end).range()
  claim end.call_count() == (old end).call_count()

  end.receive(message, now)
}
