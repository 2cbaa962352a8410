// Matches replies to calls in both directions over one connection.
//
// An Endpoint does no input or output. Give it your calls and the messages that arrive, and then
// take from it the messages to send and the events to act on.

pub module

import ./numbers
import ./outgoing { Outgoing }

pub type Number = numbers.Number
pub type NumberRange = numbers.NumberRange
pub type Call = outgoing.Call

// What two endpoints send each other. A request gets exactly one last reply.
pub type Message<Request, Answer, Progress, Failure> =
  | request(Number, Request)
  | answer(Number, Answer)
  | failure(Number, Failure)

// How a call ended.
pub type Outcome<Answer, Failure> = answered(Answer) | failed(Failure)

// What an endpoint tells its user.
pub type Event<Request, Answer, Progress, Failure> = ended(Call, Outcome<Answer, Failure>)

// Why a call wasn't made. It has no outcome, and nothing was sent.
pub type Refusal = no_free_number

Refusal is Shown {
  fn text(self) -> Text {
    match self {
      :no_free_number => "every call number is in use"
    }
  }
}

// A message that no peer would send if it kept to the protocol.
pub type Violation = unexpected_reply(Number)

Violation is Shown {
  fn text(self) -> Text {
    match self {
      :unexpected_reply(number) => "the peer replied to number {number}, which no call holds"
    }
  }
}

// One end of a connection. It's unique, since a copy would give out the same numbers again.
pub unique type Endpoint<Request: Owned, Answer: Owned, Progress: Owned, Failure: Owned> {
  outgoing: Outgoing,
  outbox: Deque<Message<Request, Answer, Progress, Failure>>,
  events: Deque<Event<Request, Answer, Progress, Failure>>,
}

pub fn Endpoint.new(range: NumberRange) -> Endpoint<Request, Answer, Progress, Failure> {
  Endpoint { outgoing: Outgoing(range), outbox: Deque(), events: Deque() }
}

// Returns the next message to send. Send them all, in this order.
pub fn Endpoint.next_message(edit self) -> Message<Request, Answer, Progress, Failure>? {
  @outbox.pop_front()
}

// Returns the oldest event that hasn't been returned yet.
pub fn Endpoint.next_event(edit self) -> Event<Request, Answer, Progress, Failure>? {
  @events.pop_front()
}

// Whether `call` would succeed.
pub fn Endpoint.can_call(self) -> Bool { not @outgoing.is_full() }

// Whether a call has yet to end.
pub fn Endpoint.is_waiting(self, call: Call) -> Bool { @outgoing.is_waiting(call) }

// Starts a call, whose outcome will come as one `:ended` event.
pub fn Endpoint.call(edit self, take request: Request) -> Call fails Refusal {
  call = @outgoing.start() else fail :no_free_number
  @outbox.push_back(:request(call.number, request))
  call
}

// Takes in a message from the peer.
pub fn Endpoint.receive(edit self, take message: Message<Request, Answer, Progress, Failure>)
    fails Violation {
  match take message {
    :request(_, _) => {}
    :answer(number, answer) => @receive_last_reply(number, :answered(answer))
    :failure(number, failure) => @receive_last_reply(number, :failed(failure))
  }
}

fn Endpoint.receive_last_reply(edit self, number: Number, take outcome: Outcome<Answer, Failure>)
    fails Violation {
  call = @outgoing.finish(number) else fail :unexpected_reply(number)
  @events.push_back(:ended(call, outcome))
}
