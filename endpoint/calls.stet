// Making this end's calls, asking about them, and ending those that get no reply.
part of awaiting

// Makes a call, whose outcome will come as one `:ended` event. If every number is held, it's
// queued, so long as the limit allows.
pub fn Endpoint.call(
  edit self,
  take request: Request,
  timeouts: Timeouts,
  now: MonotonicTime,
) -> Call fails Refusal {
  // The second of these comes at 2^48 waiting calls, which would take petabytes of memory.
  claim never panics except [numbers.count_up, sorted.SortedMap.count_one_more]
  claim succeeds == (old self).can_call()
  claim if succeeds {
    @made == old @made + [result] and not (old self).was_made(result)
  } else {
    identical(self, old self)
  }

  // Serials rise, so the claims that put calls in order of serial put them oldest first.
  claim if succeeds {
    every earlier in old @made { earlier.serial < result.serial }
  }

  claim (fails :disconnected) == not @is_connected

  // A call is never queued when as many calls as the limit are queued already.
  claim if succeeds and @is_queued(result) { (old @outgoing).queued_calls().size < @queue_limit }

  claim if succeeds and (old self).has_free_number() {
    @number_of(result) is some(number)
      and @range().has(number)
      and not (old self).holds(number)
      and @has_sent(:request(number, old request), old self)
      and @sent == old @sent + [(result, number)]
  }

  claim if succeeds and not (old self).has_free_number() {
    @outgoing.queued(result) is some(queued)
      and identical(queued.request, old request)
      and queued.timeouts == timeouts
      and queued.made == now
      and queued.longest_wait == (@queue_timeout else timeouts.total)
      and @outgoing.differs_only_in_queue(result, old @outgoing)
      and identical(@outbox.items(), (old @outbox).items())
      and @sent == old @sent
  }

  // It gets the lowest number that was never used. But if there's none, or 1,024 are resting, it
  // gets the one that was freed longest ago.
  claim if succeeds and @number_of(result) is some(number) {
    if (old self).has_unused_number() and (old self).resting().size < 1024 {
      (old self).is_lowest_unused(number) and @resting() == (old self).resting()
    } else {
      (old self).resting() == [number] + @resting()
    }
  }

  // The queue timeout only counts if the call is queued, and never outlasts its hard deadline.
  claim if succeeds {
    @wait_of(result) is some(wait)
      and wait.idle == timeouts.idle
      and wait.hard_deadline == now + timeouts.total
      and wait.deadline
        == now
          + if not @is_queued(result) {
            min(timeouts.idle, timeouts.total)
          } else if @queue_timeout is some(timeout) {
            min(timeout, timeouts.total)
          } else {
            timeouts.total
          }
  }

  if not @is_connected { fail :disconnected }
  if not @can_call() { fail :no_free_number }
  call = if @outgoing.start(timeouts, now) is some((started, number)) {
    @outbox.push_back(:request(number, request))
    @sent = proof_only(@sent + [(started, number)])
    started
  } else {
    longest_wait = @queue_timeout else timeouts.total
    @outgoing.enqueue(Queued { request, timeouts, longest_wait, made: now })
  }

  @made = proof_only(@made + [call])
  call
}

// Whether `call` would succeed.
pub fn Endpoint.can_call(self) -> Bool {
  claim never panics
  claim result
    == (@is_connected and (@has_free_number() or @outgoing.queued_calls().size < @queue_limit))

  @is_connected and (not @outgoing.is_full() or @outgoing.queued_count() < @queue_limit)
}

// Sets how many calls may be queued while every number is held. It starts at 0, and lowering it
// ends no call.
pub fn Endpoint.set_queue_limit(edit self, limit: Size) {
  claim never panics
  claim @queue_limit == limit

  @queue_limit = limit
}

// Sets how long a call may stay queued, counted from when it's made. It starts as none, which lets
// a call wait until its hard deadline. A change only applies to calls that are made after it.
pub fn Endpoint.set_queue_timeout(edit self, timeout: Duration?) {
  claim never panics
  claim @queue_timeout == timeout

  @queue_timeout = timeout
}

// Whether a call has yet to end.
pub fn Endpoint.is_waiting(self, call: Call) -> Bool {
  claim never panics

  @outgoing.is_waiting(call)
}

// Whether a call is waiting for a number. Nothing has been sent for it.
pub fn Endpoint.is_queued(self, call: Call) -> Bool {
  claim never panics
  claim result == (@is_waiting(call) and @number_of(call) is none)

  @outgoing.is_queued(call)
}

// Returns the number that a waiting call has, or none if the call is queued or has ended.
pub fn Endpoint.number_of(self, call: Call) -> Number? {
  claim never panics

  // This spells out `call_on`, because a call inside a spec function isn't taken to return. With
  // `call_on` it's proved here, but not in the release of a user who has claims of their own.
  claim every number: Number {
    (result == number) == (@outgoing.wait_on(number)?.call == call)
  }

  @outgoing.number_of(call)
}

// Says where this end's calls and numbers are. All three counts are 0 after a disconnect.
pub fn Endpoint.counts(self) -> Counts {
  claim never panics
  claim result
    == if @is_connected {
      @outgoing.counts()
    } else {
      Counts { queued: 0, numbered: 0, abandoned: 0 }
    }

  // `disconnect` frees no number, so the Outgoing still counts each one that was held as abandoned.
  // No reply will come for those, and no call can want them, so they aren't reported.
  if @is_connected { @outgoing.counts() } else { Counts { queued: 0, numbered: 0, abandoned: 0 } }
}

// Ends a call as canceled, and asks the peer to stop. Its number is held back until the peer's last
// reply arrives. A queued call sends nothing, and its request is handed back. Returns false, and
// does nothing, if the call has already ended.
pub fn Endpoint.cancel(edit self, call: Call) -> ignorable Bool {
  claim never panics
  claim result == (old self).is_waiting(call)
  claim if (old self).number_of(call) is some(number) {
    identical(@events.items(), (old @events).items() + [:ended(call, :canceled)])
      and identical(@outbox.items(), (old @outbox).items() + [:cancel(number)])
  } else if (old @outgoing).queued(call) is some(queued) {
    identical(
      @events.items(),
      (old @events).items() + [:handed_back(call, queued.request), :ended(call, :canceled)],
    ) and identical(@outbox.items(), (old @outbox).items())
  } else {
    identical(self, old self)
  }

  claim every other: Call {
    other == call or @wait_of(other) == (old self).wait_of(other)
  }

  @abandon(call, :canceled)
}

// Returns when `advance` next has to be called, or none if no call is waiting.
pub fn Endpoint.next_deadline(self) -> MonotonicTime? {
  claim never panics
  claim every call: Call {
    if @wait_of(call) is some(wait) { result is some(deadline) and deadline <= wait.deadline }
  }

  // It's never too early either: some call is really due then.
  claim if result is some(deadline) {
    any call: Call { @wait_of(call)?.deadline == deadline }
  }

  (try @outgoing.earliest()).0
}

// Times out each call whose deadline is at or before now, earliest first. As with `cancel`, the
// peer is asked to stop and the call's number is held back, or a queued call's request is handed
// back.
pub fn Endpoint.advance(edit self, now: MonotonicTime) {
  claim never panics
  claim terminates
  claim every number: Number { @outgoing.wait_on(number) == (old self).wait_at(number, now) }
  claim every call: Call {
    identical(@outgoing.queued(call), (old @outgoing).queued_at(call, now))
  }

  // Each of those calls is reported as timed out, and either sends one cancel or has its request
  // handed back. Nothing else is added.
  claim identical(@events.items(), (old self).events_at(now))
  claim identical(@outbox.items(), (old self).outbox_at(now))

  // A call that has outstayed its queue timeout is handed back once, and can never start.
  claim @has_handed_back_overdue(old self, now)

  // So a loop that sleeps until the next deadline never spins.
  claim if @next_deadline() is some(next) { next > now }

  while @outgoing.earliest() is some((deadline, call)) and deadline <= now {
    decreases @outgoing.waiting_count()
    invariant every number: Number { @wait_at(number, now) == (old self).wait_at(number, now) }
    invariant every other: Call {
      identical(@outgoing.queued_at(other, now), (old @outgoing).queued_at(other, now))
    }

    invariant identical(@events_at(now), (old self).events_at(now))
    invariant identical(@outbox_at(now), (old self).outbox_at(now))

    _ = @abandon(call, :timed_out)
  }

  // No call is due any more, so nor is the wait on any number.
  prove every number: Number { @wait_at(number, now) == @outgoing.wait_on(number) } by {
    prove if @outgoing.wait_on(number) is some(wait) { @wait_of(wait.call) == wait }
  }
}

// Ends a call with no reply from the peer, for `cancel`, `advance` and `disconnect`. A call with a
// number sends a cancel and leaves the number held, and a queued one has its request handed back.
// Returns false if the call isn't waiting. The claims are what the proofs of the two loops need.
fn Endpoint.abandon(edit self, call: Call, take outcome: Outcome<Answer, Failure>) -> Bool {
  claim @outgoing.waiting_count()
    == (old @outgoing).waiting_count() - Int((old self).is_waiting(call))
  claim every number: Number {
    @outgoing.wait_on(number)
      == if (old @outgoing).number_of(call) == number {
        none
      } else {
        (old @outgoing).wait_on(number)
      }
  }

  claim every other: Call {
    identical(
      @outgoing.queued(other),
      if other == call { none } else { (old @outgoing).queued(other) },
    )
  }

  // Ending the earliest call is the first step of ending all those that are due.
  claim every now: MonotonicTime {
    if (old @outgoing).earliest() is some((deadline, first)) and first == call and deadline <= now {
      identical(
        @events.items() + @endings_at(now, old outcome),
        (old @events).items() + (old self).endings_at(now, old outcome),
      ) and identical(@outbox_at(now), (old self).outbox_at(now))
    }
  } by {
    spec leftovers = (old @outgoing).leftovers(now)
    prove identical(
      leftovers,
      [(call, (old @outgoing).leftover_of(call))] + @outgoing.leftovers(now),
    )
    prove identical(leftovers.first(), some((call, (old @outgoing).leftover_of(call))))
    prove identical(leftovers[1..], @outgoing.leftovers(now))
  }

  match @outgoing.abandon(call) {
    some(:number(number)) => @outbox.push_back(:cancel(number))
    some(:request(request)) => @events.push_back(:handed_back(call, request))
    none => return false
  }

  @events.push_back(:ended(call, outcome))
  true
}
