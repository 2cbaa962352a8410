// This file is only here for its proofs, and the package's users can't import it. It joins two
// endpoints and lets them do anything, in any order and at any times.
//
// A connection keeps messages in order, just as an outbox does. So a message stays in its sender's
// outbox here until the moment that it's received, and "unsent" covers all that's on its way.
import ./awaiting { Call, Endpoint, Job, Number, NumberRange, Timeouts }

pub type End = Endpoint<Int, Int, Int, Int>

pub type Action =
  | call(Int, Timeouts, MonotonicTime)
  | cancel(Call)
  | report(Job, Int)
  | answer(Job, Int)
  | reject(Job, Int)
  | stop(Job)
  | receive(MonotonicTime)
  | advance(MonotonicTime)
  | take_event

pub type Step = left(Action) | right(Action)

// Whether the caller could yet get a reply with this number, without making another call.
pub spec fn reply_could_arrive(caller: End, callee: End, number: Number) -> Bool {
  caller.unsent_requests(number) > 0
    or callee.owes(number)
    or callee.unsent_replies(number).size > 0
}

// A number is held exactly while a reply with it could arrive. So it's never reused too soon, and
// never kept for longer. Nor does either end ever accuse the other of a violation.
pub fn run(range: NumberRange, steps: [Step]) -> (End, End) {
  claim succeeds
  claim if succeeds {
    every number: Number {
      result.0.holds(number) == reply_could_arrive(result.0, result.1, number)
        and result.1.holds(number) == reply_could_arrive(result.1, result.0, number)
    }
  }

  var left = End.new(range), right = End.new(range)
  for step in steps {
    invariant are_in_step(left, right)

    match step {
      :left(action) => act(edit left, edit right, action)
      :right(action) => act(edit right, edit left, action)
    }
  }

  (left, right)
}

fn act(edit here: End, edit peer: End, action: Action) {
  proved require are_in_step(here, peer)

  claim succeeds
  claim are_in_step(here, peer)

  match action {
    :call(request, timeouts, now) => if here.can_call() { _ = here.call(request, timeouts, now) }
    :cancel(call) => here.cancel(call)
    :report(job, progress) => here.report(job, progress)
    :answer(job, answer) => here.answer(job, answer)
    :reject(job, failure) => here.reject(job, failure)
    :stop(job) => here.stop(job)
    :receive(now) => deliver(edit here, edit peer, now)
    :advance(now) => here.advance(now)
    :take_event => _ = here.next_event()
  }
}

fn deliver(edit here: End, edit peer: End, now: MonotonicTime) {
  proved require are_in_step(here, peer)

  claim succeeds
  claim are_in_step(here, peer)

  message = peer.next_message() else return
  prove every number: Number {
    (old peer).unsent_replies(number)
      == if message.is_reply_to(number) {
        [message] + peer.unsent_replies(number)
      } else {
        peer.unsent_replies(number)
      }
  }

  prove every number: Number {
    (old peer).unsent_requests(number)
      == peer.unsent_requests(number) + Int(message is :request(about, _) and about == number)
  }

  spec number = match message {
    :request(n, _) | :cancel(n) | :progress(n, _) | :answer(n, _) | :failure(n, _) | :stopped(n) =>
      n
  }

  prove is_accounted_for(here, old peer, number) and is_accounted_for(old peer, here, number)
  prove not here.is_violated_by(message)
  here.receive(message, now)
  prove every other: Number { is_accounted_for(here, peer, other) }
  prove every other: Number { is_accounted_for(peer, here, other) }
}

spec fn are_in_step(one: End, other: End) -> Bool {
  one.is_connected
    and other.is_connected
    and one.range() == other.range()
    and (every number: Number { is_accounted_for(one, other, number) })
    and (every number: Number { is_accounted_for(other, one, number) })
}

// A held number is in exactly one place: in a request, with a job, or in a last reply. Reports of
// progress can only be ahead of the last two.
spec fn is_accounted_for(caller: End, callee: End, number: Number) -> Bool {
  replies = callee.unsent_replies(number)
  is_finished = replies.size > 0 and replies[replies.size - 1].is_last_reply_to(number)

  Int(caller.holds(number))
      == caller.unsent_requests(number) + Int(callee.owes(number)) + Int(is_finished)
    and (replies.size == 0 or is_finished or callee.owes(number))
    and (every i in 0..replies.size - 1 { not replies[i].is_last_reply_to(number) })
    and (not caller.holds(number) or caller.range().has(number))
}
