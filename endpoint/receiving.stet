// Taking in the peer's messages.
part of awaiting

// Takes in a message from the peer. It advances to now first, so a reply is late or on time however
// seldom `advance` is called. If the message frees a number, the oldest queued call starts with it.
// After `disconnect`, messages are ignored.
pub fn Endpoint.receive(
  edit self,
  take message: Message<Request, Answer, Progress, Failure>,
  now: MonotonicTime,
) fails Violation {
  claim never panics except [numbers.count_up, sorted.SortedMap.count_one_more]
  claim fails == (@is_connected and (old self).is_violated_by(old message))

  // A violation says what was wrong, and with which number.
  claim if fails :out_of_range(bad) {
    (old message) is :request(number, _) and number == bad and not @range().has(bad)
  }

  claim if fails :number_in_use(bad) {
    (old message) is :request(number, _) and number == bad and (old self).owes(bad)
  }

  claim if fails :unexpected_reply(bad) {
    (old message).is_reply_to(bad) and not (old self).holds(bad)
  }

  // The rest speak of the number that the message frees, and the queued call that starts with it.
  spec freed = (old self).number_freed_by(old message)
  spec started = if freed is none { none } else { (old @outgoing).next_in_line(now) }
  spec events = (old self).events_at(now) + (old self).events_for(old message, now)

  // Calls time out just as they do in `advance`, even if the message is a violation. The message
  // itself adds at most one event, so a reply that's in time goes, unchanged, to the call that has
  // its number. If a call starts, its event and its request come last.
  claim if not @is_connected {
    identical(self, old self)
  } else if freed is some(number) and started is some(call) {
    (old @outgoing).queued_at(call, now) is some(queued)
      and identical(@outbox.items(), (old self).outbox_at(now) + [:request(number, queued.request)])
      and identical(@events.items(), events + [:started(call, number)])
      and @sent == old @sent + [(call, number)]
  } else {
    identical(@outbox.items(), (old self).outbox_at(now))
      and identical(@events.items(), events)
      and @sent == old @sent
  }

  // A freed number goes to the oldest queued call that isn't due, and the others stay as they were.
  claim if freed is some(number) { @call_on(number) == started }
  claim every call: Call {
    identical(
      @outgoing.queued(call),
      if started == call { none } else { (old @outgoing).queued_at(call, now) },
    )
  }

  // No message starts a call that has outstayed its queue timeout.
  claim @has_handed_back_overdue(old self, now)

  // If a call starts, its idle timeout counts from now, or from when it was made if that's later.
  // Its queue timeout no longer counts.
  claim if started is some(call) and (old @outgoing).queued(call) is some(queued) {
    @wait_of(call) is some(wait)
      and wait.idle == queued.timeouts.idle
      and wait.deadline
        == min(max(now, queued.made) + queued.timeouts.idle, queued.made + queued.timeouts.total)
  }

  // Only a valid request opens a job, and only its own cancel makes a job unwanted.
  claim every job: Job {
    is_new = @is_connected
      and succeeds
      and (old message) is :request(number, _)
      and job == (old @incoming).next_job(@id, number)
    is_canceled = (old message) is :cancel(number) and number == job.number

    @incoming.is_open(job) == (is_new or (old @incoming).is_open(job))
      and @is_wanted(job) == (is_new or ((old self).is_wanted(job) and not is_canceled))
  }

  // A last reply frees its number, and nothing else does. It's held again if a call starts with it.
  claim every number: Number {
    @holds(number) == if freed == number { started is not none } else { (old self).holds(number) }
  }

  // If none does, the number rests behind the others, whether its call was waiting or abandoned.
  claim if freed is some(number) {
    @freed == old @freed + [number]
      and @resting()
        == if started is none { (old self).resting() + [number] } else { (old self).resting() }
  } else {
    @freed == old @freed and @resting() == (old self).resting()
  }

  // A call goes on waiting unless it's overdue or this is its last reply, and only its own progress
  // extends it.
  claim every number: Number {
    freed == number
      or @outgoing.wait_on(number)
        == if (old message) is :progress(about, _) and about == number {
          (old self).wait_at(number, now)?.extended(now)
        } else {
          (old self).wait_at(number, now)
        }
  }

  if not @is_connected { return }
  @advance(now)

  // Timing calls out doesn't change what the message will do.
  prove every number: Number { @holds(number) == (old self).holds(number) }
  prove every number: Number { @call_on(number) == (old self).wait_at(number, now)?.call }
  prove every call: Call {
    not @is_waiting(call) or @outgoing.agrees_on(call, old @outgoing)
  }

  prove @outgoing.next_in_line(now) == (old @outgoing).next_in_line(now)
  prove identical(events, @events.items() + @events_for(message, now))
  spec advanced = self

  match take message {
    :request(number, request) => @receive_request(number, request)
    :cancel(number) => @receive_cancel(number)
    :progress(number, progress) => @receive_progress(number, progress, now)
    :answer(number, answer) => @receive_last_reply(number, :answered(answer), now)
    :failure(number, failure) => @receive_last_reply(number, :failed(failure), now)
    :stopped(number) => @receive_last_reply(number, :canceled, now)
  }

  prove every call: Call {
    if @is_waiting(call) { advanced.is_waiting(call) }
  }

  // Neither timing calls out nor the message itself moves a hard deadline.
  prove @keeps_deadlines_of(advanced)
  prove @keeps_deadlines_of(old self)

  prove if started is none {
    identical(@events.items(), advanced.events.items() + advanced.events_for(old message, now))
  }
}

// The claims of these four spare the proof of `receive` from looking inside them.

fn Endpoint.receive_request(edit self, number: Number, take request: Request) fails Violation {
  proved require @is_connected

  claim every job: Job {
    is_new = succeeds and job == (old @incoming).next_job(@id, number)
    @incoming.is_open(job) == (is_new or (old @incoming).is_open(job))
      and @is_wanted(job) == (is_new or (old self).is_wanted(job))
  }

  claim identical(
    @events.items(),
    (old @events).items()
      + if succeeds {
        [
          Event<Request, Answer, Progress, Failure>.requested(
            (old @incoming).next_job(@id, number),
            old request,
          ),
        ]
      } else {
        []
      },
  )

  // The range is what limits the number of jobs that a peer can make this end keep.
  if not @outgoing.range().has(number) { fail :out_of_range(number) }
  job = @incoming.start(@id, number) else fail :number_in_use(number)
  @events.push_back(:requested(job, request))
}

// A cancel that finds no job has crossed the job's last reply, which will serve as its
// confirmation. To confirm it again would end the peer's next call with that number.
fn Endpoint.receive_cancel(edit self, number: Number) {
  claim every job: Job {
    @incoming.is_open(job) == (old @incoming).is_open(job)
      and @is_wanted(job) == ((old self).is_wanted(job) and job.number != number)
  }

  claim if (old self).job_on(number) is some(job) and (old self).is_wanted(job) {
    identical(@events.items(), (old @events).items() + [:unwanted(job)])
  } else {
    identical(@events.items(), (old @events).items())
  }

  if @incoming.cancel(number) is some(job) { @events.push_back(:unwanted(job)) }
}

fn Endpoint.receive_progress(edit self, number: Number, take progress: Progress, now: MonotonicTime)
    fails Violation {
  claim @keeps_deadlines_of(old self)
  claim if (old self).call_on(number) is some(call) {
    identical(@events.items(), (old @events).items() + [:progressed(call, old progress)])
  } else {
    identical(@events.items(), (old @events).items())
  }

  claim every other: Number {
    @outgoing.wait_on(other)
      == if other == number {
        (old @outgoing).wait_on(other)?.extended(now)
      } else {
        (old @outgoing).wait_on(other)
      }
  }

  if not @outgoing.holds(number) { fail :unexpected_reply(number) }
  if @outgoing.extend(number, now) is some(call) { @events.push_back(:progressed(call, progress)) }
}

fn Endpoint.receive_last_reply(
  edit self,
  number: Number,
  take outcome: Outcome<Answer, Failure>,
  now: MonotonicTime,
) fails Violation {
  proved require every call: Call {
    @outgoing.is_queued(call) == (@outgoing.queued_at(call, now) is not none)
  }

  spec started = (old @outgoing).next_in_line(now)
  spec events = (old @events).items()
    + if (old self).call_on(number) is some(call) {
      [Event<Request, Answer, Progress, Failure>.ended(call, old outcome)]
    } else {
      []
    }

  claim if (old self).holds(number) {
    succeeds
  } else {
    (fails :unexpected_reply(bad)) and bad == number and identical(self, old self)
  }

  claim if succeeds {
    @outgoing.differs_only_at(number, old @outgoing) and @freed == old @freed + [number]
  }

  claim if succeeds {
    @call_on(number) == started and @holds(number) == (started is not none)
  }

  claim if succeeds and started is some(call) {
    (old @outgoing).queued(call) is some(queued)
      and identical(@outbox.items(), (old @outbox).items() + [:request(number, queued.request)])
      and identical(@events.items(), events + [:started(call, number)])
      and @sent == old @sent + [(call, number)]
      and @outgoing.wait_on(number) == queued.started(call, now)
      and @resting() == (old self).resting()
  }

  claim if succeeds and started is none {
    identical(@outbox.items(), (old @outbox).items())
      and identical(@events.items(), events)
      and @sent == old @sent
      and @resting() == (old self).resting() + [number]
  }

  claim every call: Call {
    identical(
      @outgoing.queued(call),
      if succeeds and started == call { none } else { (old @outgoing).queued(call) },
    )
  }

  claim if succeeds and started is some(call) { @number_of(call) == number }
  claim every call: Call {
    started == call
      or (succeeds and (old self).call_on(number) == call and not @is_waiting(call))
      or @outgoing.agrees_on(call, old @outgoing)
  }

  claim @keeps_deadlines_of(old self) and identical(@incoming, old @incoming)
  claim every call: Call { @endings(call) >= (old self).endings(call) }
  claim @outgoing.next_serial == (old @outgoing).next_serial

  if not @outgoing.holds(number) { fail :unexpected_reply(number) }
  prove if @outgoing.queued_calls().size > 0 { @resting().size == 0 }
  if @outgoing.finish(number) is some(call) { @events.push_back(:ended(call, outcome)) }
  @freed = proof_only(@freed + [number])

  // Calls are only queued while no other number is free, so the oldest gets this one.
  (call, given, request) = @outgoing.start_queued(now) else return
  @events.push_back(:started(call, given))
  @outbox.push_back(:request(given, request))
  @sent = proof_only(@sent + [(call, given)])
  prove given == number
  prove every other: Number { not @outgoing.resting().has(other) }
  prove @outgoing.resting().size == 0
}
