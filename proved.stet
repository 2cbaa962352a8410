// This file is only here for its proofs, and the package's users can't import it. It joins two
// endpoints and lets them do anything, in any order and at any times. Either may disconnect, and
// the other isn't told.
import ./awaiting { Call, Endpoint, Job, Message, Number, NumberRange, Timeouts }

pub type End = Endpoint<Int, Int, Int, Int>
pub type Sent = Message<Int, Int, Int, Int>

// The wire has what this side has sent and the other has yet to receive. That can still arrive
// after this side has disconnected, and needn't ever arrive.
pub type Side { end: End, wire: List<Sent> = [] }

pub type Action =
  | call(Int, Timeouts, MonotonicTime)
  | cancel(Call)
  | report(Job, Int)
  | answer(Job, Int)
  | reject(Job, Int)
  | stop(Job)
  | send
  | receive(MonotonicTime)
  | advance(MonotonicTime)
  | take_event
  | disconnect

pub type Step = left(Action) | right(Action)

// Whether the caller could yet get a reply with this number, without making another call.
pub spec fn reply_could_arrive(caller: Side, callee: Side, number: Number) -> Bool {
  caller.requests(number) > 0 or callee.end.owes(number) or callee.replies(number).size > 0
}

pub fn run(range: NumberRange, steps: [Step]) -> (Side, Side) {
  // Neither end ever accuses the other of a violation.
  claim succeeds

  // A number is held while a reply with it could arrive, so it's never reused too soon.
  claim if succeeds {
    every number: Number {
      (if reply_could_arrive(result.0, result.1, number) { result.0.end.holds(number) })
        and (if reply_could_arrive(result.1, result.0, number) { result.1.end.holds(number) })
    }
  }

  // Until one end disconnects, it's held for no longer than that.
  claim if succeeds and result.0.end.is_connected and result.1.end.is_connected {
    every number: Number {
      result.0.end.holds(number) == reply_could_arrive(result.0, result.1, number)
        and result.1.end.holds(number) == reply_could_arrive(result.1, result.0, number)
    }
  }

  var left = Side { end: End.new(range) }, right = Side { end: End.new(range) }
  for step in steps {
    invariant are_in_step(left, right)

    match step {
      :left(action) => act(edit left, edit right, action)
      :right(action) => act(edit right, edit left, action)
    }
  }

  (left, right)
}

fn act(edit here: Side, edit peer: Side, action: Action) {
  proved require are_in_step(here, peer)

  claim succeeds
  claim are_in_step(here, peer)

  match action {
    :call(request, timeouts, now) => call(edit here, peer, request, timeouts, now)
    :cancel(call) => cancel(edit here, peer, call)
    :report(job, progress) => report(edit here, peer, job, progress)
    :answer(job, answer) => finish(edit here, peer, job, :answer(answer))
    :reject(job, failure) => finish(edit here, peer, job, :reject(failure))
    :stop(job) => finish(edit here, peer, job, :stop)
    :send => send(edit here, peer)
    :receive(now) => receive(edit here, edit peer, now)
    :advance(now) => advance(edit here, peer, now)
    :take_event => _ = here.end.next_event()
    :disconnect => disconnect(edit here, peer)
  }
}

fn call(edit here: Side, peer: Side, request: Int, timeouts: Timeouts, now: MonotonicTime) {
  proved require are_in_step(here, peer)

  claim are_in_step(here, peer)

  _ = here.end.call(request, timeouts, now) catch _ { return }
}

fn cancel(edit here: Side, peer: Side, call: Call) {
  proved require are_in_step(here, peer)

  claim are_in_step(here, peer)

  here.end.cancel(call)
}

fn report(edit here: Side, peer: Side, job: Job, progress: Int) {
  proved require are_in_step(here, peer)

  claim are_in_step(here, peer)

  here.end.report(job, progress)
}

type Ending = answer(Int) | reject(Int) | stop

fn finish(edit here: Side, peer: Side, job: Job, ending: Ending) {
  proved require are_in_step(here, peer)

  claim are_in_step(here, peer)

  match ending {
    :answer(answer) => here.end.answer(job, answer)
    :reject(failure) => here.end.reject(job, failure)
    :stop => here.end.stop(job)
  }
}

fn send(edit here: Side, peer: Side) {
  proved require are_in_step(here, peer)

  claim are_in_step(here, peer)

  if here.end.next_message() is some(message) { here.wire.push(message) }
  prove here.in_flight() == (old here).in_flight()
}

fn advance(edit here: Side, peer: Side, now: MonotonicTime) {
  proved require are_in_step(here, peer)

  claim are_in_step(here, peer)

  here.end.advance(now)
  proof cancels_count_for_nothing(old here, here, (old here).end.cancels_due(now))
}

fn disconnect(edit here: Side, peer: Side) {
  proved require are_in_step(here, peer)

  claim are_in_step(here, peer)

  here.end.disconnect()
  prove every number: Number {
    here.replies(number).is_prefix_of((old here).replies(number))
  }

  prove every number: Number { here.requests(number) <= (old here).requests(number) }
}

fn receive(edit here: Side, edit peer: Side, now: MonotonicTime) {
  proved require are_in_step(here, peer)

  claim succeeds
  claim are_in_step(here, peer)

  if peer.wire.is_empty() { return }
  message = peer.wire.remove(0)
  prove (old peer).in_flight() == [message] + peer.in_flight()
  prove every number: Number {
    (old peer).replies(number)
      == if message.is_reply_to(number) {
        [message] + peer.replies(number)
      } else {
        peer.replies(number)
      }
  }

  prove every number: Number {
    (old peer).requests(number)
      == peer.requests(number) + Int(message is :request(about, _) and about == number)
  }

  spec number = match message {
    :request(n, _) | :cancel(n) | :progress(n, _) | :answer(n, _) | :failure(n, _) | :stopped(n) =>
      n
  }

  prove is_accounted_for(here, old peer, number) and is_accounted_for(old peer, here, number)
  prove not here.end.is_connected or not here.end.is_violated_by(message)
  here.end.receive(message, now)
  proof cancels_count_for_nothing(old here, here, (old here).end.cancels_due(now))
  prove every other: Number { is_accounted_for(here, peer, other) }
  prove every other: Number { is_accounted_for(peer, here, other) }
}

// All that's on its way from this side, oldest first.
spec fn Side.in_flight(self) -> [Sent] { @wire + @end.unsent() }

spec fn Side.requests(self, number: Number) -> Int {
  @in_flight().count(message => message is :request(about, _) and about == number)
}

spec fn Side.replies(self, number: Number) -> [Sent] {
  @in_flight().filter(message => message.is_reply_to(number))
}

spec fn are_in_step(one: Side, other: Side) -> Bool {
  one.end.range() == other.end.range()
    and (every number: Number { is_accounted_for(one, other, number) })
    and (every number: Number { is_accounted_for(other, one, number) })
}

// A held number is in one place: in a request, with a job, or in a last reply. Reports of progress
// can only be ahead of the last two. A disconnect may leave it in none of them.
spec fn is_accounted_for(caller: Side, callee: Side, number: Number) -> Bool {
  replies = callee.replies(number)
  is_finished = replies.size > 0 and replies[replies.size - 1].is_last_reply_to(number)
  places = caller.requests(number) + Int(callee.end.owes(number)) + Int(is_finished)
  holds = caller.end.holds(number)

  places <= Int(holds)
    and (replies.size == 0 or (holds and caller.requests(number) == 0))
    and (if caller.end.is_connected and callee.end.is_connected { places == Int(holds) })
    and (every i in 0..replies.size - 1 { not replies[i].is_last_reply_to(number) })
    and (not holds or caller.end.range().has(number))
}

proof fn cancels_count_for_nothing(before: Side, after: Side, cancels: [Sent]) {
  require after.in_flight() == before.in_flight() + cancels
  require every message in cancels { message is :cancel(_) }

  claim every number: Number {
    after.requests(number) == before.requests(number)
      and after.replies(number) == before.replies(number)
  }

  prove every number: Number {
    cancels.filter(message => message.is_reply_to(number)).size == 0
  }
}
