// What stays true of two connected endpoints, whatever either of them does.
part of proved

// The two ends agree on which numbers are in use.
spec fn are_in_step(one: Side, other: Side) -> Bool {
  one.end.range() == other.end.range()
    and (every number: Number { is_accounted_for(one, other, number) })
    and (every number: Number { is_accounted_for(other, one, number) })
}

// A held number is in one place: in a request, with a job, or in a last reply. Reports of progress
// can only be ahead of the last two. A disconnect may leave it in none of them.
spec fn is_accounted_for(caller: Side, callee: Side, number: Number) -> Bool {
  replies = callee.replies_with(number)
  is_finished = replies.size > 0 and replies[replies.size - 1].is_last_reply_to(number)
  places = caller.request_count(number) + Int(callee.end.owes(number)) + Int(is_finished)
  holds = caller.end.holds(number)

  places <= Int(holds)
    and (replies.size == 0 or (holds and caller.request_count(number) == 0))
    and (if caller.end.is_connected and callee.end.is_connected { places == Int(holds) })
    and (every i in 0..replies.size - 1 { not replies[i].is_last_reply_to(number) })
    and (not holds or caller.end.range().has(number))
}

// The two ends agree on which call each message and each job is for.
spec fn agree(one: Side, other: Side) -> Bool {
  keeps_record(one)
    and keeps_record(other)
    and requests_match(one, other)
    and requests_match(other, one)
    and jobs_match(one, other)
    and jobs_match(other, one)
    and replies_match(one, other)
    and replies_match(other, one)
    and cancels_match(one, other)
    and cancels_match(other, one)
    and is_told_truth(one, other)
    and is_told_truth(other, one)
}

// Each call is on record, and one that's queued still has the request that it was made with.
spec fn keeps_record(side: Side) -> Bool {
  side.calls.size == side.end.call_count()
    and (every at, made in side.calls { made.call.serial == at })
    and (every call: Call {
      if side.end.queued_request(call) is some(request) { side.has_made(call, request) }
    })
}

// The requests on their way are those of the calls that were sent and have no job yet, in order.
spec fn requests_match(caller: Side, callee: Side) -> Bool {
  requests = caller.requests()
  sent = caller.end.sent_calls()
  first = callee.end.job_count()

  not callee.end.is_connected
    or (first + requests.size <= sent.size
      and (not caller.end.is_connected or first + requests.size == sent.size)
      and every at, message in requests {
        message is :request(number, request)
          and caller.has_made(sent[first + at].0, request)
          and sent[first + at].1 == number
          and (caller.end.call_on(number) is none
            or caller.end.call_on(number) == sent[first + at].0)
      })
}

// An open job has its call's number, and no other call is waiting on that number.
spec fn jobs_match(caller: Side, callee: Side) -> Bool {
  every number: Number {
    if callee.end.job_on(number) is some(job) {
      caller.end.sent_calls().get(job.serial)?.1 == number
        and (caller.end.call_on(number) is none
          or caller.end.call_on(number) == caller.call_for(job))
    }
  }
}

// If a reply is on its way to a waiting call, it was given for that call's job.
spec fn replies_match(caller: Side, callee: Side) -> Bool {
  every message in callee.in_flight() {
    if reply_in(message) is some((number, given)) and caller.end.call_on(number) is some(call) {
      callee.given.has((some(call), given))
    }
  }
}

// If a cancel on its way has the number of a waiting call, it's for an earlier call. So it's ahead
// of the waiting call's request, and will find no job.
spec fn cancels_match(caller: Side, callee: Side) -> Bool {
  every at, message in caller.in_flight() {
    if message is :cancel(number) and caller.end.call_on(number) is not none {
      not callee.end.owes(number)
        and every earlier in 0..at { not is_request_with(caller.in_flight()[earlier], number) }
    }
  }
}

// A call can time out, and have its number go to a queued call, in one step. Its cancel then goes
// ahead of the new request.
proof fn cancels_still_match(
  before: Side,
  after: Side,
  peer: Side,
  cancels: [Sent],
  started: [Sent],
) {
  require cancels_match(before, peer), adds_to_flight(before, after, cancels, started)
  require every message in cancels {
    message is :cancel(number)
      and (starts_with_number(started, number) or after.end.call_on(number) is none)
  }

  require every number: Number {
    if starts_with_number(started, number) {
      not peer.end.owes(number)
        and every message in before.in_flight() { not is_request_with(message, number) }
    } else {
      before.end.call_on(number) is not none or after.end.call_on(number) is none
    }
  }

  claim cancels_match(after, peer)
}

spec fn is_told_truth(here: Side, peer: Side) -> Bool {
  every event in here.seen + here.end.untaken() { is_true(event, here, peer) }
}

// A side only adds to its record, and a call that has ended is never sent and never waits again.
spec fn has_moved_on(before: Side, after: Side) -> Bool {
  sent = after.end.sent_calls()

  before.calls.is_prefix_of(after.calls)
    and before.end.sent_calls().is_prefix_of(sent)
    and (every call in before.canceled { after.canceled.has(call) })
    and (every given in before.given { after.given.has(given) })
    and (before.end.is_connected or not after.end.is_connected)
    and (every call: Call {
      if after.end.is_waiting(call) {
        before.end.is_waiting(call) or call.serial >= before.calls.size
      }
    })
    and (every at in before.end.sent_calls().size..sent.size { after.end.is_waiting(sent[at].0) })
}

proof fn stays_true(before: Side, after: Side, peer: Side) {
  require has_moved_on(before, after), before.calls.size == before.end.call_count()
  require is_told_truth(before, peer), is_told_truth(peer, before)

  claim every event in before.seen + before.end.untaken() { is_true(event, after, peer) }
  claim is_told_truth(peer, after)

  prove every job: Job {
    if before.call_for(job) is some(call) {
      after.call_for(job) == call and call.serial < before.calls.size
    }
  }
}

// The calls that were due have all ended, and those that were queued were never sent.
proof fn endings_are_true(
  before: Side,
  after: Side,
  peer: Side,
  now: MonotonicTime,
  outcome: Outcome<Int, Int>,
) {
  require keeps_record(before), has_moved_on(before, after)
  require outcome is :timed_out or (outcome is :disconnected and not after.end.is_connected)
  require every call: Call {
    if before.end.is_due(call, now) { not after.end.is_waiting(call) }
  }

  claim every event in before.end.endings_at(now, outcome) { is_true(event, after, peer) }
}
