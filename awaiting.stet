// Matches replies to calls in both directions over one connection.
//
// An Endpoint does no input or output. Give it your calls, the messages that arrive and the time,
// and then take from it the messages to send and the events to act on.

pub module

must only panic explicitly

part endpoint/terms, proofs/endpoint

import bytes { Bytes }
import json { Json }
import sorted
import uuid { Uuid }
import ./incoming { Incoming }
import ./numbers
import ./outgoing { Leftover, Outgoing, Queued, Wait }

pub type Number = numbers.Number
pub type NumberRange = numbers.NumberRange
pub type Call = outgoing.Call
pub type Timeouts = outgoing.Timeouts
pub type Counts = outgoing.Counts
pub type Job = incoming.Job

// What two endpoints send each other. Each end numbers its own calls, so the same number can be in
// use in both directions. A request gets exactly one last reply.
pub type Message<Request, Answer, Progress, Failure> =
  | request(Number, Request)
  // The caller no longer wants an answer. This has no reply of its own.
  | cancel(Number)
  | progress(Number, Progress)
  // These are the last replies. After one, the caller may use the number again.
  | answer(Number, Answer)
  | failure(Number, Failure)
  | stopped(Number)

pub Message<Request: Json, Answer: Json, Progress: Json, Failure: Json> is Json
pub Message<Request: Bytes<For>, Answer: Bytes<For>, Progress: Bytes<For>, Failure: Bytes<For>> is Bytes

// How a call ended. After the last three, the peer may or may not have done the work.
pub type Outcome<Answer, Failure> =
  | answered(Answer)
  | failed(Failure)
  | canceled
  | timed_out
  | disconnected

// What an endpoint tells its user.
pub type Event<Request, Answer, Progress, Failure> =
  // A call that was queued has got a number, and its request is being sent.
  | started(Call, Number)
  | progressed(Call, Progress)
  // A call is ending in the queue, so the peer never saw this request. Its `ended` event is next.
  | handed_back(Call, Request)
  | ended(Call, Outcome<Answer, Failure>)
  // The peer has made a call. Finish it with `answer`, `reject` or `stop`.
  | requested(Job, Request)
  // The peer has canceled a job, or is gone. A canceled job still has to be finished, or the peer
  // never gets its number back. So call `stop` once the work has stopped, or let it run to its end.
  | unwanted(Job)

// Why a call wasn't made. It has no outcome, and nothing was sent.
pub type Refusal = no_free_number | disconnected

Refusal is Shown {
  fn text(self) -> Text {
    match self {
      :no_free_number => "every call number is in use"
      :disconnected => "the connection has ended"
    }
  }
}

// A message that no peer would send if it kept to the protocol. Not all of those can be noticed: a
// reply that's repeated once its number has been reused looks like the new call's.
pub type Violation = unexpected_reply(Number) | number_in_use(Number) | out_of_range(Number)

Violation is Shown {
  fn text(self) -> Text {
    match self {
      :unexpected_reply(number) => "the peer replied to number {number}, which no call holds"
      :number_in_use(number) => "the peer reused number {number} before its call was finished"
      :out_of_range(number) => "the peer made a call with number {number}, which is out of range"
    }
  }
}

// One end of a connection. It's unique, since a copy would give out the same numbers again.
pub unique type Endpoint<Request: Owned, Answer: Owned, Progress: Owned, Failure: Owned> {
  pub readonly id: Uuid,
  pub readonly is_connected: Bool,
  pub readonly queue_limit: Size,
  pub readonly queue_timeout: Duration?,
  outgoing: Outgoing<Request>,
  incoming: Incoming,
  outbox: Deque<Message<Request, Answer, Progress, Failure>>,
  events: Deque<Event<Request, Answer, Progress, Failure>>,
  // These are only for the claims: what `call` has returned, the call and the number of each
  // request that has been sent, whose requests and endings `next_event` has returned, and the
  // number of each last reply that `receive` has accepted.
  made: ProofOnly<List<Call>>,
  sent: ProofOnly<List<(Call, Number)>>,
  returned: ProofOnly<List<Call>>,
  reported: ProofOnly<List<Call>>,
  freed: ProofOnly<List<Number>>,
}
  // A call that was made is either waiting or has ended exactly once, and no other call is either.
  claim every call: Call {
    @endings(call) + Int(@is_waiting(call)) == Int(@was_made(call))
  }
  claim every call in @made { call.serial < @outgoing.next_serial }
  claim if not @is_connected {
    every call: Call { not @is_waiting(call) }
  }
  claim if not @is_connected {
    @outbox.is_empty() and every number: Number { not @owes(number) }
  }

  // No call is queued while a number is free.
  claim if @outgoing.queued_count() > 0 { not @has_free_number() }

  // A call's request is still queued, or has been sent once, or has been handed back once.
  claim every call: Call {
    Int(@is_queued(call)) + @sendings(call) + @hand_backs(call) == Int(@was_made(call))
  }

  // Requests are sent in the order that their calls were made, and none overtakes a queued call.
  claim every j in 0..@sent.size {
    every i in 0..j { @sent[i].0.serial < @sent[j].0.serial }
  }
  claim every sent in @sent {
    sent.0.serial < @outgoing.next_serial and every call: Call {
      if @is_queued(call) { sent.0.serial < call.serial }
    }
  }

  // A call that has been sent waits on the number that it was sent with, if it's still waiting.
  claim every sent in @sent {
    if @is_waiting(sent.0) { @number_of(sent.0) == sent.1 }
  }

  // Its calls and its jobs all have its id.
  claim @outgoing.endpoint == @id
  claim every call in @made { call.endpoint == @id }
  claim every number: Number {
    if @job_on(number) is some(job) { job.endpoint == @id }
  }

  // A number has been used if a call has had it. From then on it's either held or resting.
  claim every number: Number {
    @outgoing.was_used(number) == any sent in @sent { sent.1 == number }
  }
  claim every number: Number {
    @resting().has(number) == (@outgoing.was_used(number) and not @holds(number))
  }

  // The resting numbers are those that were freed last, so none is reused ahead of an older one.
  claim @resting() == @freed.last_items(@resting().size)

  // While there's a number that was never used, no call has one of the last 1,023 to be freed. So
  // a repeated reply with one of those can't reach a call.
  claim if @has_unused_number() { @resting().size >= min(@freed.size, 1023) }
  claim if @has_unused_number() {
    every number in @freed.last_items(1023) { not @holds(number) }
  }

  // A call that has ended stays ended, and only these four methods can end one.
  claim every pub method {
    every call: Call { @endings(call) >= (old self).endings(call) }
  }
  claim every pub method except [advance, cancel, disconnect, receive] {
    every call: Call {
      if (old self).is_waiting(call) { @wait_of(call) == (old self).wait_of(call) }
    }
  }

  claim every pub method { @id == (old self).id and @range() == (old self).range() }

  // A waiting call's hard deadline never moves. Its deadline never comes closer, except when it
  // leaves the queue, and so starts its idle timeout.
  claim every pub method { @keeps_deadlines_of(old self) }

  // A call keeps its number for as long as it waits, and keeps its request and its queue timeout
  // for as long as it's queued.
  claim every pub method {
    every call: Call {
      if (old self).number_of(call) is some(number) and @is_waiting(call) {
        @number_of(call) == number
      }
    }
  }
  claim every pub method {
    every call: Call {
      if (old self).is_waiting(call) and @is_queued(call) {
        identical(@outgoing.queued(call), (old @outgoing).queued(call))
      }
    }
  }

  // Only a message from the peer can free a number.
  claim every pub method except [receive] {
    every number: Number {
      if (old self).holds(number) { @holds(number) }
    }
  }

  claim every pub method except [receive] { @freed == old @freed }
  claim every pub method except [call, receive] { @sent == old @sent }
  claim every pub method except [call, receive] { @resting() == (old self).resting() }

  // Only the listed methods can change the settings, the connection, the jobs, the calls or the
  // events.
  claim every pub method except [set_queue_limit] { @queue_limit == old @queue_limit }
  claim every pub method except [set_queue_timeout] { @queue_timeout == old @queue_timeout }
  claim every pub method except [disconnect] { @is_connected == (old self).is_connected }
  claim every pub method except [answer, disconnect, receive, reject, stop] {
    identical(@incoming, (old self).incoming)
  }
  claim every pub method except [advance, call, cancel, disconnect, receive] {
    identical(@outgoing, (old self).outgoing)
  }
  claim every pub method except [advance, cancel, disconnect, next_event, receive] {
    identical(@events.items(), (old self).events.items())
  }

  // Nor can any other change what's sent. A new one that does also needs an Action in proved.stet.
  claim every pub method except [
    advance,
    answer,
    call,
    cancel,
    disconnect,
    next_message,
    receive,
    reject,
    report,
    stop,
  ] { identical(@outbox.items(), (old self).outbox.items()) }

  // A job that's over stays over, even once the peer has used its number again.
  claim every pub method {
    every job: Job {
      if (old @incoming).is_over(job) { @incoming.is_over(job) }
    }
  }

// Both ends have to use the same range. Its size is the most calls that each can have open at once.
//
// Give each endpoint an id of its own, as in `uuid.v4(Random.bytes(16))`. That's how it tells its
// calls and jobs from those of other connections, and it's never sent.
pub fn Endpoint.new(range: NumberRange, id: Uuid) -> Endpoint<Request, Answer, Progress, Failure> {
  claim never panics
  claim result.is_connected and result.range() == range and result.id == id
  claim result.queue_limit == 0 and result.queue_timeout is none
  claim result.outbox.is_empty() and result.events.is_empty()
  claim every number: Number { not result.holds(number) and not result.owes(number) }

  Endpoint {
    id,
    is_connected: true,
    queue_limit: 0,
    queue_timeout: none,
    outgoing: Outgoing(range, id),
    incoming: Incoming(),
    outbox: Deque(),
    events: Deque(),
    made: proof_only([]),
    sent: proof_only([]),
    returned: proof_only([]),
    reported: proof_only([]),
    freed: proof_only([]),
  }
}

// Sets how many calls may be queued while every number is held. It starts at 0, and lowering it
// ends no call.
pub fn Endpoint.set_queue_limit(edit self, limit: Size) {
  claim never panics
  claim @queue_limit == limit

  @queue_limit = limit
}

// Sets how long a call may stay queued, counted from when it's made. It starts as none, which lets
// a call wait until its hard deadline. A change only applies to calls that are made after it.
pub fn Endpoint.set_queue_timeout(edit self, timeout: Duration?) {
  claim never panics
  claim @queue_timeout == timeout

  @queue_timeout = timeout
}

// Returns the next message to send. Send them all, in this order.
pub fn Endpoint.next_message(edit self) -> Message<Request, Answer, Progress, Failure>? {
  claim never panics
  claim (result is none) == (old @outbox).is_empty()
  claim if result is some(message) {
    identical((old @outbox).items(), [message] + @outbox.items())
  } else {
    @outbox.is_empty()
  }

  @outbox.pop_front()
}

// Returns the oldest event that hasn't been returned yet.
pub fn Endpoint.next_event(edit self) -> Event<Request, Answer, Progress, Failure>? {
  claim never panics
  claim (result is none) == (old @events).is_empty()
  claim if result is some(event) {
    identical((old @events).items(), [event] + @events.items())
  } else {
    @events.is_empty()
  }

  claim @reported
    == if result is some(:ended(call, _)) { old @reported + [call] } else { old @reported }

  claim @returned
    == if result is some(:handed_back(call, _)) { old @returned + [call] } else { old @returned }

  event = try @events.pop_front()
  if event is :handed_back(call, _) { @returned = proof_only(@returned + [call]) }
  if event is :ended(call, _) { @reported = proof_only(@reported + [call]) }
  event
}

// Returns when `advance` next has to be called, or none if no call is waiting.
pub fn Endpoint.next_deadline(self) -> MonotonicTime? {
  claim never panics
  claim every call: Call {
    if @wait_of(call) is some(wait) { result is some(deadline) and deadline <= wait.deadline }
  }

  // It's never too early either: some call is really due then.
  claim if result is some(deadline) {
    any call: Call { @wait_of(call)?.deadline == deadline }
  }

  (try @outgoing.earliest()).0
}

// Times out each call whose deadline is at or before now, earliest first. As with `cancel`, the
// peer is asked to stop and the call's number is held back, or a queued call's request is handed
// back.
pub fn Endpoint.advance(edit self, now: MonotonicTime) {
  claim never panics
  claim terminates
  claim every number: Number { @outgoing.wait_on(number) == (old self).wait_at(number, now) }
  claim every call: Call {
    identical(@outgoing.queued(call), (old @outgoing).queued_at(call, now))
  }

  // Each of those calls is reported as timed out, and either sends one cancel or has its request
  // handed back. Nothing else is added.
  claim identical(@events.items(), (old self).events_at(now))
  claim identical(@outbox.items(), (old self).outbox_at(now))

  // A call that has outstayed its queue timeout is handed back once, and can never start.
  claim @has_handed_back_overdue(old self, now)

  // So a loop that sleeps until the next deadline never spins.
  claim if @next_deadline() is some(next) { next > now }

  while @outgoing.earliest() is some((deadline, call)) and deadline <= now {
    decreases @outgoing.waiting_count()
    invariant every number: Number { @wait_at(number, now) == (old self).wait_at(number, now) }
    invariant every other: Call {
      identical(@outgoing.queued_at(other, now), (old @outgoing).queued_at(other, now))
    }

    invariant identical(@events_at(now), (old self).events_at(now))
    invariant identical(@outbox_at(now), (old self).outbox_at(now))

    _ = @abandon(call, :timed_out)
  }

  // No call is due any more, so nor is the wait on any number.
  prove every number: Number { @wait_at(number, now) == @outgoing.wait_on(number) } by {
    prove if @outgoing.wait_on(number) is some(wait) { @wait_of(wait.call) == wait }
  }
}

// Whether `call` would succeed.
pub fn Endpoint.can_call(self) -> Bool {
  claim never panics
  claim result
    == (@is_connected and (@has_free_number() or @outgoing.queued_calls().size < @queue_limit))

  @is_connected and (not @outgoing.is_full() or @outgoing.queued_count() < @queue_limit)
}

// Whether a call has yet to end.
pub fn Endpoint.is_waiting(self, call: Call) -> Bool {
  claim never panics

  @outgoing.is_waiting(call)
}

// Whether a call is waiting for a number. Nothing has been sent for it.
pub fn Endpoint.is_queued(self, call: Call) -> Bool {
  claim never panics
  claim result == (@is_waiting(call) and @number_of(call) is none)

  @outgoing.is_queued(call)
}

// Returns the number that a waiting call has, or none if the call is queued or has ended.
pub fn Endpoint.number_of(self, call: Call) -> Number? {
  claim never panics
  claim every number: Number {
    (result == number) == (@outgoing.wait_on(number)?.call == call)
  }

  @outgoing.number_of(call)
}

// Says where this end's calls and numbers are. No number is held once the connection has ended.
pub fn Endpoint.counts(self) -> Counts {
  claim never panics
  claim result
    == if @is_connected {
      @outgoing.counts()
    } else {
      Counts { queued: 0, numbered: 0, abandoned: 0 }
    }

  if @is_connected { @outgoing.counts() } else { Counts { queued: 0, numbered: 0, abandoned: 0 } }
}

// Makes a call, whose outcome will come as one `:ended` event. If every number is held, it's
// queued, so long as the limit allows.
pub fn Endpoint.call(
  edit self,
  take request: Request,
  timeouts: Timeouts,
  now: MonotonicTime,
) -> Call fails Refusal {
  // The second of these comes at 2^48 waiting calls, which would take petabytes of memory.
  claim never panics except [numbers.count_up, sorted.SortedMap.count_one_more]
  claim succeeds == (old self).can_call()
  claim if succeeds {
    @made == old @made + [result] and not (old self).was_made(result)
  } else {
    identical(self, old self)
  }

  // Serials rise, so the claims that put calls in order of serial put them oldest first.
  claim if succeeds {
    every earlier in old @made { earlier.serial < result.serial }
  }

  claim (fails :disconnected) == not @is_connected

  // A call is never queued when as many calls as the limit are queued already.
  claim if succeeds and @is_queued(result) { (old @outgoing).queued_calls().size < @queue_limit }

  claim if succeeds and (old self).has_free_number() {
    @number_of(result) is some(number)
      and @range().has(number)
      and not (old self).holds(number)
      and @has_sent(:request(number, old request), old self)
      and @sent == old @sent + [(result, number)]
  }

  claim if succeeds and not (old self).has_free_number() {
    @outgoing.queued(result) is some(queued)
      and identical(queued.request, old request)
      and queued.timeouts == timeouts
      and queued.made == now
      and queued.longest_wait == (@queue_timeout else timeouts.total)
      and @outgoing.differs_only_in_queue(result, old @outgoing)
      and identical(@outbox.items(), (old @outbox).items())
      and @sent == old @sent
  }

  // It gets the lowest number that was never used. But if there's none, or 1,024 are resting, it
  // gets the one that was freed longest ago.
  claim if succeeds and @number_of(result) is some(number) {
    if (old self).has_unused_number() and (old self).resting().size < 1024 {
      (old self).is_lowest_unused(number) and @resting() == (old self).resting()
    } else {
      (old self).resting() == [number] + @resting()
    }
  }

  // The queue timeout only counts if the call is queued, and never outlasts its hard deadline.
  claim if succeeds {
    @wait_of(result) is some(wait)
      and wait.idle == timeouts.idle
      and wait.hard_deadline == now + timeouts.total
      and wait.deadline
        == now
          + if not @is_queued(result) {
            min(timeouts.idle, timeouts.total)
          } else if @queue_timeout is some(timeout) {
            min(timeout, timeouts.total)
          } else {
            timeouts.total
          }
  }

  if not @is_connected { fail :disconnected }
  if not @can_call() { fail :no_free_number }
  call = if @outgoing.start(timeouts, now) is some((started, number)) {
    @outbox.push_back(:request(number, request))
    @sent = proof_only(@sent + [(started, number)])
    started
  } else {
    longest_wait = @queue_timeout else timeouts.total
    @outgoing.enqueue(Queued { request, timeouts, longest_wait, made: now })
  }

  @made = proof_only(@made + [call])
  call
}

// Ends a call as canceled, and asks the peer to stop. Its number is held back until the peer's last
// reply arrives. A queued call sends nothing, and its request is handed back. Returns false, and
// does nothing, if the call has already ended.
pub fn Endpoint.cancel(edit self, call: Call) -> ignorable Bool {
  claim never panics
  claim result == (old self).is_waiting(call)
  claim if (old self).number_of(call) is some(number) {
    identical(@events.items(), (old @events).items() + [:ended(call, :canceled)])
      and identical(@outbox.items(), (old @outbox).items() + [:cancel(number)])
  } else if (old @outgoing).queued(call) is some(queued) {
    identical(
      @events.items(),
      (old @events).items() + [:handed_back(call, queued.request), :ended(call, :canceled)],
    ) and identical(@outbox.items(), (old @outbox).items())
  } else {
    identical(self, old self)
  }

  claim every other: Call {
    other == call or @wait_of(other) == (old self).wait_of(other)
  }

  @abandon(call, :canceled)
}

fn Endpoint.abandon(edit self, call: Call, take outcome: Outcome<Answer, Failure>) -> Bool {
  claim @outgoing.waiting_count()
    == (old @outgoing).waiting_count() - Int((old self).is_waiting(call))
  claim every number: Number {
    @outgoing.wait_on(number)
      == if (old @outgoing).number_of(call) == number {
        none
      } else {
        (old @outgoing).wait_on(number)
      }
  }

  claim every other: Call {
    identical(
      @outgoing.queued(other),
      if other == call { none } else { (old @outgoing).queued(other) },
    )
  }

  // Ending the earliest call is the first step of ending all those that are due.
  claim every now: MonotonicTime {
    if (old @outgoing).earliest() is some((deadline, first)) and first == call and deadline <= now {
      identical(
        @events.items() + @endings_at(now, old outcome),
        (old @events).items() + (old self).endings_at(now, old outcome),
      ) and identical(@outbox_at(now), (old self).outbox_at(now))
    }
  } by {
    spec leftovers = (old @outgoing).leftovers(now)
    prove identical(
      leftovers,
      [(call, (old @outgoing).leftover_of(call))] + @outgoing.leftovers(now),
    )
    prove identical(leftovers.first(), some((call, (old @outgoing).leftover_of(call))))
    prove identical(leftovers[1..], @outgoing.leftovers(now))
  }

  match @outgoing.abandon(call) {
    some(:number(number)) => @outbox.push_back(:cancel(number))
    some(:request(request)) => @events.push_back(:handed_back(call, request))
    none => return false
  }

  @events.push_back(:ended(call, outcome))
  true
}

// Whether a job is unfinished, and the peer hasn't canceled it.
pub fn Endpoint.is_wanted(self, job: Job) -> Bool {
  claim never panics
  claim if result { @incoming.is_open(job) }

  @incoming.is_wanted(job)
}

// Tells the peer how a job is going, which extends its call's deadline. Returns false, and sends
// nothing, if the job is over or unwanted.
pub fn Endpoint.report(edit self, job: Job, take progress: Progress) -> ignorable Bool {
  claim never panics
  claim if (old @incoming).is_over(job) { not result and identical(self, old self) }
  claim result == (old self).is_wanted(job)
  claim if result {
    @has_sent(:progress(job.number, old progress), old self)
  } else {
    identical(self, old self)
  }

  if not @is_wanted(job) { return false }
  @outbox.push_back(:progress(job.number, progress))
  true
}

// Finishes a job with an answer. Returns false, and sends nothing, if the job is already over.
pub fn Endpoint.answer(edit self, job: Job, take answer: Answer) -> ignorable Bool {
  claim never panics
  claim result == (old @incoming).is_open(job)
  claim if result {
    @has_finished(job, :answer(job.number, old answer), old self)
  } else {
    identical(self, old self)
  }

  if not @incoming.finish(job) { return false }
  @outbox.push_back(:answer(job.number, answer))
  true
}

// Finishes a job with a failure. Returns false, and sends nothing, if the job is already over.
pub fn Endpoint.reject(edit self, job: Job, take failure: Failure) -> ignorable Bool {
  claim never panics
  claim result == (old @incoming).is_open(job)
  claim if result {
    @has_finished(job, :failure(job.number, old failure), old self)
  } else {
    identical(self, old self)
  }

  if not @incoming.finish(job) { return false }
  @outbox.push_back(:failure(job.number, failure))
  true
}

// Finishes a job with no result, which confirms a cancellation. If the peer was still waiting, its
// call ends as canceled. Returns false, and sends nothing, if the job is already over.
pub fn Endpoint.stop(edit self, job: Job) -> ignorable Bool {
  claim never panics
  claim result == (old @incoming).is_open(job)
  claim if result {
    @has_finished(job, :stopped(job.number), old self)
  } else {
    identical(self, old self)
  }

  if not @incoming.finish(job) { return false }
  @outbox.push_back(:stopped(job.number))
  true
}

// Says that the connection has ended for good. Each waiting call ends as disconnected, each job is
// over, and unsent messages are dropped. Queued calls have their requests handed back. Events are
// kept, so go on taking those.
pub fn Endpoint.disconnect(edit self) {
  claim never panics
  claim terminates
  claim not @is_connected

  // Each waiting call is reported as disconnected, and then each job that was wanted as unwanted.
  claim identical(
    @events.items(),
    (old self).events_if_cut_off() + (old @incoming).wanted()
      .map(job => Event<Request, Answer, Progress, Failure>.unwanted(job)),
  )

  while @outgoing.earliest() is some((_, call)) {
    decreases @outgoing.waiting_count()
    invariant identical(@events_if_cut_off(), (old self).events_if_cut_off())

    _ = @abandon(call, :disconnected)
  }

  // Every call has been reported by now.
  prove identical(@events.items(), (old self).events_if_cut_off()) by {
    prove @outgoing.due(MonotonicTime.distant_future()).size == 0
  }

  for job in @incoming.finish_all() { @events.push_back(:unwanted(job)) }
  @outbox.clear()
  @is_connected = false
}

// Takes in a message from the peer. It advances to now first, so a reply is late or on time however
// seldom `advance` is called. If the message frees a number, the oldest queued call starts with it.
// After `disconnect`, messages are ignored.
pub fn Endpoint.receive(
  edit self,
  take message: Message<Request, Answer, Progress, Failure>,
  now: MonotonicTime,
) fails Violation {
  claim never panics except [numbers.count_up, sorted.SortedMap.count_one_more]
  claim fails == (@is_connected and (old self).is_violated_by(old message))

  // A violation says what was wrong, and with which number.
  claim if fails :out_of_range(bad) {
    (old message) is :request(number, _) and number == bad and not @range().has(bad)
  }

  claim if fails :number_in_use(bad) {
    (old message) is :request(number, _) and number == bad and (old self).owes(bad)
  }

  claim if fails :unexpected_reply(bad) {
    (old message).is_reply_to(bad) and not (old self).holds(bad)
  }

  // Calls time out just as they do in `advance`, even if the message is a violation. The message
  // itself adds at most one event. If a call starts, its event and its request come last.
  spec freed = (old self).number_freed_by(old message)
  spec started = if freed is none { none } else { (old @outgoing).next_in_line(now) }
  spec events = (old self).events_at(now) + (old self).events_for(old message, now)

  claim if not @is_connected {
    identical(self, old self)
  } else if freed is some(number) and started is some(call) {
    (old @outgoing).queued_at(call, now) is some(queued)
      and identical(@outbox.items(), (old self).outbox_at(now) + [:request(number, queued.request)])
      and identical(@events.items(), events + [:started(call, number)])
      and @sent == old @sent + [(call, number)]
  } else {
    identical(@outbox.items(), (old self).outbox_at(now))
      and identical(@events.items(), events)
      and @sent == old @sent
  }

  // A freed number goes to the oldest queued call that isn't due, and the others stay as they were.
  claim if freed is some(number) { @call_on(number) == started }
  claim every call: Call {
    identical(
      @outgoing.queued(call),
      if started == call { none } else { (old @outgoing).queued_at(call, now) },
    )
  }

  // No message starts a call that has outstayed its queue timeout.
  claim @has_handed_back_overdue(old self, now)

  // Its idle timeout starts now, or when it was made if that's later, and its queue timeout no
  // longer counts.
  claim if started is some(call) and (old @outgoing).queued(call) is some(queued) {
    @wait_of(call) is some(wait)
      and wait.idle == queued.timeouts.idle
      and wait.deadline
        == min(max(now, queued.made) + queued.timeouts.idle, queued.made + queued.timeouts.total)
  }

  // Only a valid request opens a job, and only its own cancel makes a job unwanted.
  claim every job: Job {
    is_new = @is_connected
      and succeeds
      and (old message) is :request(number, _)
      and job == (old @incoming).next_job(@id, number)
    is_canceled = (old message) is :cancel(number) and number == job.number

    @incoming.is_open(job) == (is_new or (old @incoming).is_open(job))
      and @is_wanted(job) == (is_new or ((old self).is_wanted(job) and not is_canceled))
  }

  // A last reply frees its number, and nothing else does. It's held again if a call starts with it.
  claim every number: Number {
    @holds(number) == if freed == number { started is not none } else { (old self).holds(number) }
  }

  // Otherwise it joins the back of the line, whether its call was waiting or abandoned.
  claim if freed is some(number) {
    @freed == old @freed + [number]
      and @resting()
        == if started is none { (old self).resting() + [number] } else { (old self).resting() }
  } else {
    @freed == old @freed and @resting() == (old self).resting()
  }

  // An answer or a failure that's in time goes, unchanged, to the call that has its number.
  claim if (old message) is :answer(number, sent)
      and (old self).wait_at(number, now) is some(wait) {
    @events.get((old self).events_at(now).size) is some(:ended(call, :answered(given)))
      and call == wait.call
      and identical(given, sent)
  }

  claim if (old message) is :failure(number, sent)
      and (old self).wait_at(number, now) is some(wait) {
    @events.get((old self).events_at(now).size) is some(:ended(call, :failed(given)))
      and call == wait.call
      and identical(given, sent)
  }

  // A call goes on waiting unless it's overdue or this is its last reply, and only its own progress
  // extends it.
  claim every number: Number {
    freed == number
      or @outgoing.wait_on(number)
        == if (old message) is :progress(about, _) and about == number {
          (old self).wait_at(number, now)?.extended(now)
        } else {
          (old self).wait_at(number, now)
        }
  }

  if not @is_connected { return }
  @advance(now)

  prove every number: Number { @holds(number) == (old self).holds(number) }
  prove every number: Number { @call_on(number) == (old self).wait_at(number, now)?.call }
  prove every call: Call {
    not @is_waiting(call) or @outgoing.agrees_on(call, old @outgoing)
  }

  prove @outgoing.next_in_line(now) == (old @outgoing).next_in_line(now)
  prove identical(events, @events.items() + @events_for(message, now))
  spec advanced = self
  match take message {
    :request(number, request) => @receive_request(number, request)
    :cancel(number) => @receive_cancel(number)
    :progress(number, progress) => @receive_progress(number, progress, now)
    :answer(number, answer) => @receive_last_reply(number, :answered(answer), now)
    :failure(number, failure) => @receive_last_reply(number, :failed(failure), now)
    :stopped(number) => @receive_last_reply(number, :canceled, now)
  }

  prove every call: Call {
    if @is_waiting(call) { advanced.is_waiting(call) }
  }

  // Neither timing calls out nor the message itself moves a hard deadline.
  prove @keeps_deadlines_of(advanced)
  prove @keeps_deadlines_of(old self)

  prove if started is none {
    identical(@events.items(), advanced.events.items() + advanced.events_for(old message, now))
  }
}

// The claims of these four spare the proof of `receive` from looking inside them.

fn Endpoint.receive_request(edit self, number: Number, take request: Request) fails Violation {
  proved require @is_connected

  claim every job: Job {
    is_new = succeeds and job == (old @incoming).next_job(@id, number)
    @incoming.is_open(job) == (is_new or (old @incoming).is_open(job))
      and @is_wanted(job) == (is_new or (old self).is_wanted(job))
  }

  claim identical(
    @events.items(),
    (old @events).items()
      + if succeeds {
        [
          Event<Request, Answer, Progress, Failure>.requested(
            (old @incoming).next_job(@id, number),
            old request,
          ),
        ]
      } else {
        []
      },
  )

  // The range is what limits the number of jobs that a peer can make this end keep.
  if not @outgoing.range().has(number) { fail :out_of_range(number) }
  job = @incoming.start(@id, number) else fail :number_in_use(number)
  @events.push_back(:requested(job, request))
}

// A cancel that finds no job has crossed the job's last reply, which will serve as its
// confirmation. To confirm it again would end the peer's next call with that number.
fn Endpoint.receive_cancel(edit self, number: Number) {
  claim every job: Job {
    @incoming.is_open(job) == (old @incoming).is_open(job)
      and @is_wanted(job) == ((old self).is_wanted(job) and job.number != number)
  }

  claim if (old self).job_on(number) is some(job) and (old self).is_wanted(job) {
    identical(@events.items(), (old @events).items() + [:unwanted(job)])
  } else {
    identical(@events.items(), (old @events).items())
  }

  if @incoming.cancel(number) is some(job) { @events.push_back(:unwanted(job)) }
}

fn Endpoint.receive_progress(edit self, number: Number, take progress: Progress, now: MonotonicTime)
    fails Violation {
  claim @keeps_deadlines_of(old self)
  claim if (old self).call_on(number) is some(call) {
    identical(@events.items(), (old @events).items() + [:progressed(call, old progress)])
  } else {
    identical(@events.items(), (old @events).items())
  }

  claim every other: Number {
    @outgoing.wait_on(other)
      == if other == number {
        (old @outgoing).wait_on(other)?.extended(now)
      } else {
        (old @outgoing).wait_on(other)
      }
  }

  if not @outgoing.holds(number) { fail :unexpected_reply(number) }
  if @outgoing.extend(number, now) is some(call) { @events.push_back(:progressed(call, progress)) }
}

fn Endpoint.receive_last_reply(
  edit self,
  number: Number,
  take outcome: Outcome<Answer, Failure>,
  now: MonotonicTime,
) fails Violation {
  proved require every call: Call {
    @outgoing.is_queued(call) == (@outgoing.queued_at(call, now) is not none)
  }

  spec started = (old @outgoing).next_in_line(now)
  spec events = (old @events).items()
    + if (old self).call_on(number) is some(call) {
      [Event<Request, Answer, Progress, Failure>.ended(call, old outcome)]
    } else {
      []
    }

  claim if (old self).holds(number) {
    succeeds
  } else {
    (fails :unexpected_reply(bad)) and bad == number and identical(self, old self)
  }

  claim if succeeds {
    @outgoing.differs_only_at(number, old @outgoing) and @freed == old @freed + [number]
  }

  claim if succeeds {
    @call_on(number) == started and @holds(number) == (started is not none)
  }

  claim if succeeds and started is some(call) {
    (old @outgoing).queued(call) is some(queued)
      and identical(@outbox.items(), (old @outbox).items() + [:request(number, queued.request)])
      and identical(@events.items(), events + [:started(call, number)])
      and @sent == old @sent + [(call, number)]
      and @outgoing.wait_on(number) == queued.started(call, now)
      and @resting() == (old self).resting()
  }

  claim if succeeds and started is none {
    identical(@outbox.items(), (old @outbox).items())
      and identical(@events.items(), events)
      and @sent == old @sent
      and @resting() == (old self).resting() + [number]
  }

  claim every call: Call {
    identical(
      @outgoing.queued(call),
      if succeeds and started == call { none } else { (old @outgoing).queued(call) },
    )
  }

  claim if succeeds and started is some(call) { @number_of(call) == number }
  claim every call: Call {
    started == call
      or (succeeds and (old self).call_on(number) == call and not @is_waiting(call))
      or @outgoing.agrees_on(call, old @outgoing)
  }

  claim @keeps_deadlines_of(old self) and identical(@incoming, old @incoming)
  claim every call: Call { @endings(call) >= (old self).endings(call) }
  claim @outgoing.next_serial == (old @outgoing).next_serial

  if not @outgoing.holds(number) { fail :unexpected_reply(number) }
  prove if @outgoing.queued_count() > 0 { @resting().size == 0 }
  if @outgoing.finish(number) is some(call) { @events.push_back(:ended(call, outcome)) }
  @freed = proof_only(@freed + [number])

  // Calls are only queued while no other number is free, so the oldest gets this one.
  (call, given, request) = @outgoing.start_queued(now) else return
  @events.push_back(:started(call, given))
  @outbox.push_back(:request(given, request))
  @sent = proof_only(@sent + [(call, given)])
  prove given == number
  prove every other: Number { not @outgoing.resting().has(other) }
  prove @outgoing.resting().size == 0
}
