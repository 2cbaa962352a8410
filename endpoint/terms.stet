// The terms that an Endpoint's claims are written in. They're never compiled. Some look like copies
// of the code, and have to stay apart from it, so that one slip can't change both.
part of awaiting

// Calls

pub spec fn Endpoint.was_made(self, call: Call) -> Bool { @made.has(call) }

// Counts a call's `:ended` events, whether `next_event` has returned them or has yet to.
pub spec fn Endpoint.endings(self, call: Call) -> Int {
  @reported.count_of(call) + @events.count(event => event is :ended(ended, _) and ended == call)
}

// Counts its `:handed_back` events in the same way.
spec fn Endpoint.hand_backs(self, call: Call) -> Int {
  @returned.count_of(call)
    + @events.count(event => event is :handed_back(owner, _) and owner == call)
}

// Counts the requests that have been sent for a call.
spec fn Endpoint.sendings(self, call: Call) -> Int { @sent.count(sent => sent.0 == call) }

// The waiting call that has this number.
internal spec fn Endpoint.call_on(self, number: Number) -> Call? { @outgoing.wait_on(number)?.call }

// The request of a call that's queued.
internal spec fn Endpoint.queued_request(self, call: Call) -> Request? {
  @outgoing.queued(call)?.request
}

// Numbers

internal spec fn Endpoint.range(self) -> NumberRange { @outgoing.range() }

// Whether a number belongs to a call, waiting or abandoned, whose last reply has yet to arrive.
// A disconnect frees no number, so this stays true after one.
pub spec fn Endpoint.holds(self, number: Number) -> Bool { @outgoing.holds(number) }

// The numbers that have been freed and not used again, oldest first.
spec fn Endpoint.resting(self) -> [Number] { @outgoing.resting() }

spec fn Endpoint.has_free_number(self) -> Bool {
  any number: Number { @range().has(number) and not @holds(number) }
}

spec fn Endpoint.is_unused(self, number: Number) -> Bool {
  @range().has(number) and not @outgoing.was_used(number)
}

spec fn Endpoint.has_unused_number(self) -> Bool {
  any number: Number { @is_unused(number) }
}

spec fn Endpoint.is_lowest_unused(self, number: Number) -> Bool {
  @is_unused(number) and every other: Number {
    if @is_unused(other) { number <= other }
  }
}

// Deadlines

spec fn Endpoint.wait_of(self, call: Call) -> Wait? { @outgoing.wait_of(call) }

// The wait on a number, unless it's overdue by now.
spec fn Endpoint.wait_at(self, number: Number, now: MonotonicTime) -> Wait? {
  if @outgoing.wait_on(number) is some(wait) and now < wait.deadline { wait } else { none }
}

internal spec fn Endpoint.is_due(self, call: Call, now: MonotonicTime) -> Bool {
  @wait_of(call) is some(wait) and wait.deadline <= now
}

spec fn Endpoint.keeps_deadlines_of(
  self,
  earlier: Endpoint<Request, Answer, Progress, Failure>,
) -> Bool {
  every call: Call {
    if earlier.wait_of(call) is some(before) and @wait_of(call) is some(after) {
      has_started = earlier.is_queued(call) and not @is_queued(call)
      (has_started or before.deadline <= after.deadline)
        and after.deadline <= after.hard_deadline
        and after.hard_deadline == before.hard_deadline
    }
  }
}

// Whether each queued call whose queue timeout had run out by now has ended, with its request
// handed back once and never sent.
spec fn Endpoint.has_handed_back_overdue(
  self,
  earlier: Endpoint<Request, Answer, Progress, Failure>,
  now: MonotonicTime,
) -> Bool {
  every call: Call {
    if earlier.outgoing.queued(call) is some(queued) and now - queued.made >= queued.longest_wait {
      not @is_waiting(call) and @sendings(call) == 0 and @hand_backs(call) == 1
    }
  }
}

// Ending the calls that are due

// The events, once the calls that are due by now have timed out.
spec fn Endpoint.events_at(
  self,
  now: MonotonicTime,
) -> [Event<Request, Answer, Progress, Failure>] {
  @events.items() + @endings_at(now, :timed_out)
}

// The events, once every waiting call has ended as disconnected.
spec fn Endpoint.events_if_cut_off(self) -> [Event<Request, Answer, Progress, Failure>] {
  @events.items() + @endings_at(MonotonicTime.distant_future(), :disconnected)
}

// What the user is told if the calls that are due by now all end with this outcome.
internal spec fn Endpoint.endings_at(
  self,
  now: MonotonicTime,
  outcome: Outcome<Answer, Failure>,
) -> [Event<Request, Answer, Progress, Failure>] {
  claim every event in result {
    match event {
      :ended(call, how) => @is_due(call, now) and identical(how, outcome)
      :handed_back(call, request) =>
        @is_due(call, now) and identical(@queued_request(call), some(request))
      else => false
    }
  }

  events_of<Request, Answer, Progress, Failure>(@outgoing.leftovers(now), outcome)
}

// What the user is told as these calls end, each with what it leaves.
spec fn events_of<Request: Owned, Answer: Owned, Progress: Owned, Failure: Owned>(
  leftovers: [(Call, Leftover<Request>?)],
  outcome: Outcome<Answer, Failure>,
) -> [Event<Request, Answer, Progress, Failure>] {
  claim every event in result {
    any ending in leftovers {
      identical(event, :ended(ending.0, outcome))
        or (ending.1 is some(:request(request))
          and identical(event, :handed_back(ending.0, request)))
    }
  }

  (call, leftover) = leftovers.first() else return []
  rest = events_of<Request, Answer, Progress, Failure>(leftovers[1..], outcome)
  if leftover is some(:request(request)) {
    [:handed_back(call, request), :ended(call, outcome)] + rest
  } else {
    [:ended(call, outcome)] + rest
  }
}

// The unsent messages, once the calls that are due by now have timed out.
spec fn Endpoint.outbox_at(
  self,
  now: MonotonicTime,
) -> [Message<Request, Answer, Progress, Failure>] {
  @outbox.items() + @cancels_due(now)
}

internal spec fn Endpoint.cancels_due(
  self,
  now: MonotonicTime,
) -> [Message<Request, Answer, Progress, Failure>] {
  claim every message in result { message is :cancel(number) and @wait_at(number, now) is none }

  cancels_of<Request, Answer, Progress, Failure>(@outgoing.leftovers(now))
}

// What the peer is told as these calls end.
spec fn cancels_of<Request: Owned, Answer: Owned, Progress: Owned, Failure: Owned>(
  leftovers: [(Call, Leftover<Request>?)],
) -> [Message<Request, Answer, Progress, Failure>] {
  claim every message in result {
    message is :cancel(number)
      and any ending in leftovers { ending.1 is some(:number(left)) and left == number }
  }

  (_, leftover) = leftovers.first() else return []
  rest = cancels_of<Request, Answer, Progress, Failure>(leftovers[1..])
  if leftover is some(:number(number)) { [:cancel(number)] + rest } else { rest }
}

// Jobs

// Whether this end has a job with the number, and so may still reply with it.
pub spec fn Endpoint.owes(self, number: Number) -> Bool { @incoming.owes(number) }

// The open job that has this number.
internal spec fn Endpoint.job_on(self, number: Number) -> Job? { @incoming.job_on(number) }

// Whether a job has been finished with this last reply, and every other job is as it was.
spec fn Endpoint.has_finished(
  self,
  job: Job,
  reply: Message<Request, Answer, Progress, Failure>,
  before: Endpoint<Request, Answer, Progress, Failure>,
) -> Bool {
  @incoming.is_over(job) and @has_sent(reply, before) and every other: Job {
    if other != job {
      @incoming.is_open(other) == before.incoming.is_open(other)
        and @is_wanted(other) == before.is_wanted(other)
    }
  }
}

// Messages

// Whether this one message has been added to those that are waiting to be sent.
spec fn Endpoint.has_sent(
  self,
  message: Message<Request, Answer, Progress, Failure>,
  before: Endpoint<Request, Answer, Progress, Failure>,
) -> Bool {
  identical(@outbox.items(), before.outbox.items() + [message])
}

pub spec fn Message.is_last_reply_to(self, number: Number) -> Bool {
  self is :answer(about, _) | :failure(about, _) | :stopped(about) and about == number
}

pub spec fn Message.is_reply_to(self, number: Number) -> Bool {
  @is_last_reply_to(number) or (self is :progress(about, _) and about == number)
}

internal spec fn Endpoint.is_violated_by(
  self,
  message: Message<Request, Answer, Progress, Failure>,
) -> Bool {
  match message {
    :request(number, _) => @owes(number) or not @range().has(number)
    :cancel(_) => false
    :progress(number, _) | :answer(number, _) | :failure(number, _) | :stopped(number) =>
      not @holds(number)
  }
}

// The number that a message would free.
spec fn Endpoint.number_freed_by(
  self,
  message: Message<Request, Answer, Progress, Failure>,
) -> Number? {
  if @is_connected
      and message is :answer(number, _) | :failure(number, _) | :stopped(number)
      and @holds(number) {
    number
  } else {
    none
  }
}

// What the user is told about a message from the peer. A violation, a reply to a call that has
// ended and a cancel that finds no wanted job all go untold.
internal spec fn Endpoint.events_for(
  self,
  message: Message<Request, Answer, Progress, Failure>,
  now: MonotonicTime,
) -> [Event<Request, Answer, Progress, Failure>] {
  match message {
    :request(number, request) if not @is_violated_by(message) => [
      :requested(@incoming.next_job(@id, number), request),
    ]
    :cancel(number) if @incoming.job_on(number) is some(job) and @is_wanted(job) => [:unwanted(job)]
    :progress(number, progress) if @wait_at(number, now) is some(wait) => [
      :progressed(wait.call, progress),
    ]
    :answer(number, answer) if @wait_at(number, now) is some(wait) => [
      :ended(wait.call, :answered(answer)),
    ]
    :failure(number, failure) if @wait_at(number, now) is some(wait) => [
      :ended(wait.call, :failed(failure)),
    ]
    :stopped(number) if @wait_at(number, now) is some(wait) => [:ended(wait.call, :canceled)]
    else => []
  }
}
