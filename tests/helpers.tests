import awaiting { Call, Endpoint, Event, Job, Message, Number, NumberRange, Timeouts }
import uuid { Uuid }

// The four payloads have different types, so that a mix-up doesn't compile.
pub type Problem = busy | unknown
pub type TestEndpoint = Endpoint<Text, Int, u8, Problem>
pub type TestMessage = Message<Text, Int, u8, Problem>
pub type TestEvent = Event<Text, Int, u8, Problem>

// A payload that can't be copied.
pub unique type Parcel { pub grams: Int }

// The tests make up their times, counting from here.
pub const start = MonotonicTime.distant_past() + 1h

pub const usual = Timeouts { idle: 5s, total: 1m }

// These are for a call that has to keep its number while others wait in the queue.
pub const patient = Timeouts { ..usual, idle: 30s }

// Returns timeouts that progress can't extend.
pub fn fixed(timeout: Duration) -> Timeouts { Timeouts { idle: timeout, total: timeout } }

pub fn new_id() -> Uuid { uuid.v4(Random.bytes(16)) }

// Returns an endpoint whose numbers are 1 to last.
pub fn endpoint_with(last: Number) -> TestEndpoint {
  require last >= 1

  TestEndpoint.new(NumberRange { first: 1, last }, new_id())
}

// Returns one that may also queue up to `limit` calls.
pub fn queueing(last: Number = 1, limit: Size = 5) -> TestEndpoint {
  var endpoint = endpoint_with(last)
  endpoint.set_queue_limit(limit)
  endpoint
}

// Returns the number of a call that's known to have one.
pub fn number_of(endpoint: TestEndpoint, call: Call) -> Number {
  endpoint.number_of(call) else panic("the call has no number")
}

pub fn messages_of(edit endpoint: TestEndpoint) -> List<TestMessage> {
  var messages = List<TestMessage>()
  while endpoint.next_message() is some(message) { messages.push(message) }
  messages
}

pub fn events_of(edit endpoint: TestEndpoint) -> List<TestEvent> {
  var events = List<TestEvent>()
  while endpoint.next_event() is some(event) { events.push(event) }
  events
}

// Gives the receiver every message that the sender has ready, and returns whether there were any.
// A violation fails the test.
pub fn deliver<Request: Owned, Answer: Owned, Progress: Owned, Failure: Owned>(
  edit sender: Endpoint<Request, Answer, Progress, Failure>,
  edit receiver: Endpoint<Request, Answer, Progress, Failure>,
) -> ignorable Bool {
  var has_delivered = false
  while sender.next_message() is some(message) {
    receiver.receive(message, start)
    has_delivered = true
  }

  has_delivered
}

// Has the peer make a call, and returns its job.
pub fn job_from_peer(edit endpoint: TestEndpoint, number: Number) -> Job {
  endpoint.receive(:request(number, "work"), start)
  [:requested(job, request)] = events_of(edit endpoint) else panic("expected just the request")
  expect job.number == number and request == "work"
  job
}
