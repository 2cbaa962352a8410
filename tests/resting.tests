// A freed number rests before it's used again, so that a peer that repeats a reply is found out.
import awaiting { Call, Number, NumberRange, Violation }
import random
import ./helpers {
  TestEndpoint, TestMessage, endpoint_with, events_of, fixed, messages_of, new_id, number_of, start,
  usual,
}

test "a repeated answer is a violation, and the next call gets its own" {
  var endpoint = endpoint_with(255)
  first = endpoint.call("first", fixed(1m), start)
  expect endpoint.number_of(first) == 1
  endpoint.receive(:answer(1, 42), start)
  second = endpoint.call("second", fixed(1m), start)
  expect endpoint.receive(:answer(1, 42), start) fails :unexpected_reply(1)
  expect endpoint.number_of(second) == 2 and endpoint.is_waiting(second)

  endpoint.receive(:answer(2, 7), start)
  expect events_of(edit endpoint) == [:ended(first, :answered(42)), :ended(second, :answered(7))]
}

test "one repeated answer in a thousand calls makes none of them wrong" {
  var endpoint = endpoint_with(each(255, 0xffff_ffff))
  var wire = Deque<TestMessage>(), violations = List<Violation>(), wrong = 0
  for request in 0..1000 {
    call = endpoint.call("{request}", fixed(1m), start)
    number = number_of(endpoint, call)
    wire.push_back(:answer(number, request))
    if request == 0 { wire.push_back(:answer(number, request)) }

    // This stops reading once the call has ended, so the repeat arrives after the second is made.
    while endpoint.is_waiting(call) and wire.pop_front() is some(message) {
      endpoint.receive(message, start) catch violation { violations.push(violation) }
    }

    if events_of(edit endpoint) != [:ended(call, :answered(request))] { wrong += 1 }
  }

  expect wrong == 0
  expect violations == [:unexpected_reply(1)] and wire.is_empty()
}

test "a report just after the answer is a violation, and doesn't extend the next call" {
  var endpoint = endpoint_with(9)
  first = endpoint.call("first", usual, start)
  endpoint.receive(:answer(1, 42), start + 1s)
  second = endpoint.call("second", usual, start + 1s)
  expect endpoint.receive(:progress(1, 99), start + 4s) fails :unexpected_reply(1)
  expect endpoint.number_of(second) == 2 and endpoint.next_deadline() == start + 6s
  expect events_of(edit endpoint) == [:ended(first, :answered(42))]
}

fn make_calls(edit endpoint: TestEndpoint, count: Size) -> List<Call> {
  List.filled_by(count, _ => endpoint.call("work", fixed(1m), start))
}

fn next_numbers(edit endpoint: TestEndpoint, count: Size) -> List<Number> {
  calls = make_calls(edit endpoint, count)
  calls.map(call => number_of(endpoint, call))
}

test "unused numbers come first, and then freed ones in the order that they were freed" {
  var endpoint = endpoint_with(4)
  expect next_numbers(edit endpoint, 3) == [1, 2, 3]
  for number in [3, 1, 2] { endpoint.receive(:answer(u32(number), 42), start) }
  expect next_numbers(edit endpoint, 4) == [4, 3, 1, 2]
  expect endpoint.call("refused", fixed(1m), start) fails :no_free_number
}

test "an abandoned call's number joins the line when the peer confirms it" {
  var endpoint = endpoint_with(3)
  calls = make_calls(edit endpoint, 3)
  expect calls.map(call => number_of(endpoint, call)) == [1, 2, 3] and endpoint.cancel(calls[0])
  endpoint.receive(:answer(3, 42), start)
  endpoint.receive(:failure(2, :busy), start)
  endpoint.receive(:stopped(1), start)
  expect next_numbers(edit endpoint, 3) == [3, 2, 1]
}

test "a freed number is preferred to an unused one only while 1,024 are resting" {
  var endpoint = TestEndpoint.new(NumberRange { first: 0, last: 0xffff_ffff }, new_id())
  for expected in 0..1024 {
    call = endpoint.call("work", fixed(1m), start)
    expect number_of(endpoint, call) == expected
    endpoint.receive(:answer(number_of(endpoint, call), 42), start)
  }

  expect next_numbers(edit endpoint, 2) == [0, 1024]
  endpoint.receive(:answer(0, 42), start)
  expect next_numbers(edit endpoint, 1) == [1]
}

// This is the limit that README.md gives. No call waits for a number to rest.
test "a second reply that comes once its number is reused is taken for the new call's" {
  var endpoint = TestEndpoint.new(NumberRange { first: 7, last: 7 }, new_id())
  first = endpoint.call("first", fixed(1m), start)
  endpoint.receive(:answer(7, 42), start)
  second = endpoint.call("second", fixed(1m), start)
  expect endpoint.number_of(second) == 7
  expect messages_of(edit endpoint) == [:request(7, "first"), :request(7, "second")]
  endpoint.receive(:answer(7, 42), start)
  expect events_of(edit endpoint) == [:ended(first, :answered(42)), :ended(second, :answered(42))]
}

// The reply that a faulty peer sends again.
fn random_reply(edit rng: random.Rng, number: Number) -> TestMessage {
  match rng.below(4) {
    0 => :progress(number, 50)
    1 => :answer(number, -1)
    2 => :failure(number, :busy)
    else => :stopped(number)
  }
}

// The open calls rise and fall, so that there are often just over or just under 1,024 resting.
test "in a wide range, numbers go round in order, and no repeat with a resting one gets by" (
  seed: u64,
) {
  var rng = random.new(seed)
  last = u32(rng.choice([1023, 1024, 1025, 1040, 0xffff_ffff]) else panic("there are five"))
  var endpoint = endpoint_with(last)
  var open = List<Call>(), resting = Deque<Number>(), highest_used: Number = 0
  for _ in 0..2600 {
    if rng.below(40) >= open.size {
      call = endpoint.call("work", fixed(1m), start)
      if highest_used == last or resting.size >= 1024 {
        expect number_of(endpoint, call) == resting.pop_front()
      } else {
        highest_used += 1
        expect number_of(endpoint, call) == highest_used
      }

      open.push(call)
    } else {
      call = open.swap_remove(rng.below(open.size))
      number = number_of(endpoint, call)
      endpoint.receive(:answer(number, call.serial), start)
      expect endpoint.next_event() == :ended(call, :answered(call.serial))
      resting.push_back(number)
    }

    if not resting.is_empty() {
      number = resting[rng.below(resting.size)]
      expect endpoint.receive(random_reply(edit rng, number), start) fails :unexpected_reply(number)
      expect endpoint.next_event() is none
    }
  }
}
