// What stays true of two connected endpoints, whatever either of them does.
part of proved

// The two ends agree on which numbers are in use.
spec fn are_in_step(one: Side, other: Side) -> Bool {
  one.end.range() == other.end.range()
    and (every number: Number { is_accounted_for(one, other, number) })
    and (every number: Number { is_accounted_for(other, one, number) })
}

// A held number is in one place: in a request, with a job, or in a last reply. Reports of progress
// can only be ahead of the last two. A disconnect may leave it in none of them.
spec fn is_accounted_for(caller: Side, callee: Side, number: Number) -> Bool {
  replies = callee.replies(number)
  is_finished = replies.size > 0 and replies[replies.size - 1].is_last_reply_to(number)
  places = caller.requests(number) + Int(callee.end.owes(number)) + Int(is_finished)
  holds = caller.end.holds(number)

  places <= Int(holds)
    and (replies.size == 0 or (holds and caller.requests(number) == 0))
    and (if caller.end.is_connected and callee.end.is_connected { places == Int(holds) })
    and (every i in 0..replies.size - 1 { not replies[i].is_last_reply_to(number) })
    and (not holds or caller.end.range().has(number))
}

proof fn cancels_count_for_nothing(before: Side, after: Side, cancels: [Sent]) {
  require after.in_flight() == before.in_flight() + cancels
  require every message in cancels { message is :cancel(_) }

  claim after.all_requests() == before.all_requests()
  claim every number: Number {
    after.requests(number) == before.requests(number)
      and after.replies(number) == before.replies(number)
  }

  prove every number: Number {
    cancels.filter(message => message.is_reply_to(number)).size == 0
  }
}

// The two ends agree on which call each message and each job is for.
spec fn agree(one: Side, other: Side) -> Bool {
  keeps_record(one)
    and keeps_record(other)
    and requests_match(one, other)
    and requests_match(other, one)
    and jobs_match(one, other)
    and jobs_match(other, one)
    and replies_match(one, other)
    and replies_match(other, one)
    and cancels_match(one, other)
    and cancels_match(other, one)
    and is_told_truth(one, other)
    and is_told_truth(other, one)
}

// A call's serial is its position among those that were made.
spec fn keeps_record(side: Side) -> Bool {
  side.calls.size == side.end.call_count()
    and side.calls.size == side.end.sent_calls().size
    and (every at, made in side.calls { made.call.serial == at })
}

// The requests on their way are those of the calls that have no job yet, in order.
spec fn requests_match(caller: Side, callee: Side) -> Bool {
  requests = caller.all_requests()
  first = callee.end.job_count()

  not callee.end.is_connected
    or (first + requests.size <= caller.calls.size
      and (not caller.end.is_connected or first + requests.size == caller.calls.size)
      and every at, message in requests {
        message is :request(number, request)
          and caller.calls[first + at].request == request
          and caller.end.sent_calls().get(first + at)?.1 == number
          and (caller.end.call_on(number) is none
            or caller.end.call_on(number)?.serial == first + at)
      })
}

// An open job has its call's number, and no other call is waiting on that number.
spec fn jobs_match(caller: Side, callee: Side) -> Bool {
  every number: Number {
    if callee.end.job_on(number) is some(job) {
      caller.end.sent_calls().get(job.serial)?.1 == number
        and (caller.end.call_on(number) is none or caller.end.call_on(number)?.serial == job.serial)
    }
  }
}

// If a reply is on its way to a waiting call, it was given for that call's job.
spec fn replies_match(caller: Side, callee: Side) -> Bool {
  every message in callee.in_flight() {
    if reply_in(message) is some((number, given)) and caller.end.call_on(number) is some(call) {
      callee.given.has((call.serial, given))
    }
  }
}

// If a cancel on its way has the number of a waiting call, it's for an earlier call. So it's ahead
// of the waiting call's request, and will find no job.
spec fn cancels_match(caller: Side, callee: Side) -> Bool {
  every at, message in caller.in_flight() {
    if message is :cancel(number) and caller.end.call_on(number) is not none {
      not callee.end.owes(number) and every earlier in 0..at {
        not (caller.in_flight()[earlier] is :request(about, _) and about == number)
      }
    }
  }
}

proof fn cancels_still_match(before: Side, after: Side, peer: Side, cancels: [Sent]) {
  require cancels_match(before, peer), after.in_flight() == before.in_flight() + cancels
  require every message in cancels {
    message is :cancel(number) and after.end.call_on(number) is none
  }

  require every number: Number {
    if before.end.call_on(number) is none { after.end.call_on(number) is none }
  }

  claim cancels_match(after, peer)
}

spec fn is_told_truth(here: Side, peer: Side) -> Bool {
  every event in here.seen + here.end.untaken() { is_true(event, here, peer) }
}

spec fn Side.all_requests(self) -> [Sent] {
  @in_flight().filter(message => message is :request(_, _))
}

spec fn message_for(number: Number, given: Reply) -> Sent {
  match given {
    :progress(progress) => :progress(number, progress)
    :answer(answer) => :answer(number, answer)
    :failure(failure) => :failure(number, failure)
    :stopped => :stopped(number)
  }
}

spec fn reply_in(message: Sent) -> (Number, Reply)? {
  match message {
    :request(_, _) | :cancel(_) => none
    :progress(number, progress) => (number, :progress(progress))
    :answer(number, answer) => (number, :answer(answer))
    :failure(number, failure) => (number, :failure(failure))
    :stopped(number) => (number, :stopped)
  }
}
