// What the two-endpoint proof in proved.stet may see of an Endpoint's private fields. Nothing else
// uses these.
part of awaiting

// The call and the number of each request that has been sent, oldest first.
internal spec fn Endpoint.sent_calls(self) -> [(Call, Number)] { @sent }

// How many calls have been made.
internal spec fn Endpoint.call_count(self) -> Int { @outgoing.next_serial }

// How many jobs have been opened.
internal spec fn Endpoint.job_count(self) -> Int { @incoming.next_serial }

// The events that `next_event` has yet to return.
internal spec fn Endpoint.untaken(self) -> [Event<Request, Answer, Progress, Failure>] {
  @events.items()
}

// The messages that `next_message` has yet to return.
internal spec fn Endpoint.unsent(self) -> [Message<Request, Answer, Progress, Failure>] {
  @outbox.items()
}

// The queued call that a message would start, with its number and its request.
internal spec fn Endpoint.started_by(
  self,
  message: Message<Request, Answer, Progress, Failure>,
  now: MonotonicTime,
) -> (Call, Number, Request)? {
  call = try @outgoing.next_in_line(now)
  (call, try @number_freed_by(message), try @queued_request(call))
}
