// What an Endpoint keeps, and the claims that hold across all of its methods.
part of awaiting

// One end of a connection. It's unique, since a copy would give out the same numbers again.
pub unique type Endpoint<Request: Owned, Answer: Owned, Progress: Owned, Failure: Owned> {
  pub readonly id: Uuid,
  pub readonly is_connected: Bool,
  pub readonly queue_limit: Size,
  pub readonly queue_timeout: Duration?,
  outgoing: Outgoing<Request>,
  incoming: Incoming,
  outbox: Deque<Message<Request, Answer, Progress, Failure>>,
  events: Deque<Event<Request, Answer, Progress, Failure>>,
  // These are only for the claims: what `call` has returned, the call and the number of each
  // request that has been sent, whose requests and endings `next_event` has returned, and the
  // number of each last reply that `receive` has accepted.
  made: ProofOnly<List<Call>>,
  sent: ProofOnly<List<(Call, Number)>>,
  returned: ProofOnly<List<Call>>,
  reported: ProofOnly<List<Call>>,
  freed: ProofOnly<List<Number>>,
}
  // A call that was made is either waiting or has ended exactly once, and no other call is either.
  claim every call: Call {
    @endings(call) + Int(@is_waiting(call)) == Int(@was_made(call))
  }
  claim every call in @made { call.serial < @outgoing.next_serial }
  claim if not @is_connected {
    every call: Call { not @is_waiting(call) }
  }
  claim if not @is_connected {
    @outbox.is_empty() and every number: Number { not @owes(number) }
  }

  // No call is queued while a number is free.
  claim if @outgoing.queued_calls().size > 0 { not @has_free_number() }

  // A call's request is still queued, or has been sent once, or has been handed back once.
  claim every call: Call {
    Int(@is_queued(call)) + @sendings(call) + @hand_backs(call) == Int(@was_made(call))
  }

  // Requests are sent in the order that their calls were made, and none overtakes a queued call.
  claim every j in 0..@sent.size {
    every i in 0..j { @sent[i].0.serial < @sent[j].0.serial }
  }
  claim every sent in @sent {
    sent.0.serial < @outgoing.next_serial and every call: Call {
      if @is_queued(call) { sent.0.serial < call.serial }
    }
  }

  // A call that has been sent waits on the number that it was sent with, if it's still waiting.
  claim every sent in @sent {
    if @is_waiting(sent.0) { @number_of(sent.0) == sent.1 }
  }

  // Its calls and its jobs all have its id.
  claim @outgoing.endpoint == @id
  claim every call in @made { call.endpoint == @id }
  claim every number: Number {
    if @job_on(number) is some(job) { job.endpoint == @id }
  }

  // A number has been used if a call has had it. From then on it's either held or resting.
  claim every number: Number {
    @outgoing.was_used(number) == any sent in @sent { sent.1 == number }
  }
  claim every number: Number {
    @resting().has(number) == (@outgoing.was_used(number) and not @holds(number))
  }

  // The resting numbers are those that were freed last, so none is reused ahead of an older one.
  claim @resting() == @freed.last_items(@resting().size)

  // While there's a number that was never used, no call has one of the last 1,023 to be freed. So
  // a repeated reply with one of those can't reach a call.
  claim if @has_unused_number() { @resting().size >= min(@freed.size, 1023) }
  claim if @has_unused_number() {
    every number in @freed.last_items(1023) { not @holds(number) }
  }

  // A call that has ended stays ended, and only these four methods can end one.
  claim every pub method {
    every call: Call { @endings(call) >= (old self).endings(call) }
  }
  claim every pub method except [advance, cancel, disconnect, receive] {
    every call: Call {
      if (old self).is_waiting(call) { @wait_of(call) == (old self).wait_of(call) }
    }
  }

  claim every pub method { @id == (old self).id and @range() == (old self).range() }

  // A waiting call's hard deadline never moves. Its deadline never comes closer, except when it
  // leaves the queue, and so starts its idle timeout.
  claim every pub method { @keeps_deadlines_of(old self) }

  // A call keeps its number for as long as it waits, and keeps its request and its queue timeout
  // for as long as it's queued.
  claim every pub method {
    every call: Call {
      if (old self).number_of(call) is some(number) and @is_waiting(call) {
        @number_of(call) == number
      }
    }
  }
  claim every pub method {
    every call: Call {
      if (old self).is_waiting(call) and @is_queued(call) {
        identical(@outgoing.queued(call), (old @outgoing).queued(call))
      }
    }
  }

  // Only a message from the peer can free a number.
  claim every pub method except [receive] {
    every number: Number {
      if (old self).holds(number) { @holds(number) }
    }
  }

  claim every pub method except [receive] { @freed == old @freed }
  claim every pub method except [call, receive] { @sent == old @sent }
  claim every pub method except [call, receive] { @resting() == (old self).resting() }

  // Only the listed methods can change the settings, the connection, the jobs, the calls or the
  // events.
  claim every pub method except [set_queue_limit] { @queue_limit == old @queue_limit }
  claim every pub method except [set_queue_timeout] { @queue_timeout == old @queue_timeout }
  claim every pub method except [disconnect] { @is_connected == (old self).is_connected }
  claim every pub method except [answer, disconnect, receive, reject, stop] {
    identical(@incoming, (old self).incoming)
  }
  claim every pub method except [advance, call, cancel, disconnect, receive] {
    identical(@outgoing, (old self).outgoing)
  }
  claim every pub method except [advance, cancel, disconnect, next_event, receive] {
    identical(@events.items(), (old self).events.items())
  }

  // Nor can any other change what's sent. A new one that does also needs an Action in proved.stet.
  claim every pub method except [
    advance,
    answer,
    call,
    cancel,
    disconnect,
    next_message,
    receive,
    reject,
    report,
    stop,
  ] { identical(@outbox.items(), (old self).outbox.items()) }

  // A job that's over stays over, even once the peer has used its number again.
  claim every pub method {
    every job: Job {
      if (old @incoming).is_over(job) { @incoming.is_over(job) }
    }
  }
