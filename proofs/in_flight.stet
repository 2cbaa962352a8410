// The messages that are on their way from one side to the other, and what a step adds to them.
part of proved

// All that's on its way from this side, oldest first.
spec fn Side.in_flight(self) -> [Sent] { @wire + @end.unsent() }

// The requests among those.
spec fn Side.requests(self) -> [Sent] { @in_flight().filter(message => message is :request(_, _)) }

// How many of them have this number.
spec fn Side.request_count(self, number: Number) -> Int {
  @in_flight().count(message => is_request_with(message, number))
}

// The replies on their way that have this number, oldest first.
spec fn Side.replies_with(self, number: Number) -> [Sent] {
  @in_flight().filter(message => message.is_reply_to(number))
}

spec fn is_request_with(message: Sent, number: Number) -> Bool {
  message is :request(about, _) and about == number
}

// The message that carries a reply.
spec fn message_for(number: Number, given: Reply) -> Sent {
  match given {
    :progress(progress) => :progress(number, progress)
    :answer(answer) => :answer(number, answer)
    :failure(failure) => :failure(number, failure)
    :stopped => :stopped(number)
  }
}

// The reply that a message carries, and its number.
spec fn reply_in(message: Sent) -> (Number, Reply)? {
  match message {
    :request(_, _) | :cancel(_) => none
    :progress(number, progress) => (number, :progress(progress))
    :answer(number, answer) => (number, :answer(answer))
    :failure(number, failure) => (number, :failure(failure))
    :stopped(number) => (number, :stopped)
  }
}

// A step may send some cancels, and then at most one request.
spec fn adds_to_flight(before: Side, after: Side, cancels: [Sent], started: [Sent]) -> Bool {
  after.in_flight() == before.in_flight() + cancels + started
    and (every message in cancels { message is :cancel(_) })
    and (started is [] | [:request(_, _)])
}

// Whether the request that a step sent, if any, has this number.
spec fn starts_with_number(started: [Sent], number: Number) -> Bool {
  started is [message] and is_request_with(message, number)
}

// The cancels that a step sends change neither the requests nor the replies that are on their way.
proof fn only_requests_count(before: Side, after: Side, cancels: [Sent], started: [Sent]) {
  require adds_to_flight(before, after, cancels, started)

  claim after.requests() == before.requests() + started
  claim every number: Number {
    after.request_count(number)
        == before.request_count(number) + Int(starts_with_number(started, number))
      and after.replies_with(number) == before.replies_with(number)
  }

  prove every number: Number {
    cancels.filter(message => message.is_reply_to(number)).size == 0
  }

  prove every number: Number {
    started.filter(message => message.is_reply_to(number)).size == 0
  }

  prove every number: Number { after.replies_with(number) == before.replies_with(number) }
}
