// A freed number rests before it's used again, so that a peer that repeats a reply is found out.
import awaiting { Timeouts, Violation }
import ./helpers { TestMessage, endpoint_with, events_of, fixed, start }

test "a repeated answer is a violation, and the next call gets its own" {
  var endpoint = endpoint_with(255)
  first = endpoint.call("first", fixed(1m), start)
  endpoint.receive(:answer(1, 42), start)
  second = endpoint.call("second", fixed(1m), start)
  expect endpoint.receive(:answer(1, 42), start) fails :unexpected_reply(1)
  expect first.number == 1 and second.number == 2 and endpoint.is_waiting(second)

  endpoint.receive(:answer(2, 7), start)
  expect events_of(edit endpoint) == [:ended(first, :answered(42)), :ended(second, :answered(7))]
}

test "one repeated answer in a thousand calls makes none of them wrong" {
  var endpoint = endpoint_with(each(255, 0xffff_ffff))
  var wire = Deque<TestMessage>(), violations = List<Violation>(), wrong = 0
  for request in 0..1000 {
    call = endpoint.call("{request}", fixed(1m), start)
    wire.push_back(:answer(call.number, request))
    if request == 0 { wire.push_back(:answer(call.number, request)) }

    // This stops reading once the call has ended, so the repeat arrives after the second is made.
    while endpoint.is_waiting(call) and wire.pop_front() is some(message) {
      endpoint.receive(message, start) catch violation { violations.push(violation) }
    }

    if events_of(edit endpoint) != [:ended(call, :answered(request))] { wrong += 1 }
  }

  expect wrong == 0
  expect violations == [:unexpected_reply(1)] and wire.is_empty()
}

test "a report just after the answer is a violation, and doesn't extend the next call" {
  var endpoint = endpoint_with(9)
  timeouts = Timeouts { idle: 5s, total: 1m }
  first = endpoint.call("first", timeouts, start)
  endpoint.receive(:answer(1, 42), start + 1s)
  second = endpoint.call("second", timeouts, start + 1s)
  expect endpoint.receive(:progress(1, 99), start + 4s) fails :unexpected_reply(1)
  expect second.number == 2 and endpoint.next_deadline() == start + 6s
  expect events_of(edit endpoint) == [:ended(first, :answered(42))]
}
