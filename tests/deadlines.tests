import awaiting { Counts, Outcome }
import ./helpers { Problem, TestEvent, endpoint_with, events_of, fixed, messages_of, start, usual }

test "a call times out at its deadline, and holds its number until the peer confirms" {
  var endpoint = endpoint_with(1)
  call = endpoint.call("slow", fixed(5s), start)
  endpoint.advance(start + 5s - 1us)
  expect endpoint.is_waiting(call)

  endpoint.advance(start + 5s)
  expect events_of(edit endpoint) == [:ended(call, :timed_out)]
  expect messages_of(edit endpoint) == [:request(1, "slow"), :cancel(1)]

  endpoint.advance(start + 1000h)
  expect not endpoint.can_call()
  endpoint.receive(:answer(1, 42), start + 1000h)
  expect endpoint.can_call() and events_of(edit endpoint).is_empty()
}

test "an answer at the deadline is late, even if nothing advanced the time" {
  var endpoint = endpoint_with(9)
  prompt = endpoint.call("prompt", fixed(5s), start)
  late = endpoint.call("late", fixed(5s), start)
  endpoint.receive(:answer(1, 1), start + 5s - 1us)
  endpoint.receive(:answer(2, 2), start + 5s)
  expect events_of(edit endpoint) == [:ended(prompt, :answered(1)), :ended(late, :timed_out)]
}

test "an overdue call can still be canceled, until a step times it out" {
  var endpoint = endpoint_with(9)
  a = endpoint.call("A", usual, start)
  _ = endpoint.call("B", usual, start + 6s)
  expect endpoint.is_waiting(a) and endpoint.cancel(a)
  endpoint.advance(start + 6s)
  expect events_of(edit endpoint) == [:ended(a, :canceled)]
  expect messages_of(edit endpoint) == [:request(1, "A"), :request(2, "B"), :cancel(1)]
}

test "a violation still times calls out, and a cancel that's out of range is ignored" {
  var endpoint = endpoint_with(9)
  a = endpoint.call("A", usual, start)
  expect messages_of(edit endpoint) == [:request(1, "A")]
  expect endpoint.receive(:answer(10, 7), start + 5s) fails :unexpected_reply(10)
  expect events_of(edit endpoint) == [:ended(a, :timed_out)]
  expect messages_of(edit endpoint) == [:cancel(1)]
  expect endpoint.counts() == Counts { queued: 0, numbered: 0, abandoned: 1 }

  endpoint.receive(:cancel(10), start + 5s)
  expect events_of(edit endpoint).is_empty() and messages_of(edit endpoint).is_empty()
}

// README.md warns of this.
test "after a pause, answers are judged by the time that's given with them" {
  (given, outcome) = each<(Duration, Outcome<Int, Problem>)>((1s, :answered(5)), (5s, :timed_out))
  var endpoint = endpoint_with(255)
  calls = List.filled_by(255, _ => endpoint.call("work", usual, start))
  for number in 1..=255 { endpoint.receive(:answer(u32(number), 5), start + given) }
  expect events_of(edit endpoint) == calls.map(call => TestEvent.ended(call, outcome))

  endpoint.advance(start + 5s)
  expect events_of(edit endpoint).is_empty()
}

test "calls time out by deadline, and then in the order that they were made" {
  var endpoint = endpoint_with(9)
  calls = [3s, 1s, 3s, 2s].map(timeout => endpoint.call("slow", fixed(timeout), start))
  endpoint.advance(start + 1m)
  expect events_of(edit endpoint) == [1, 3, 0, 2].map(at => TestEvent.ended(calls[at], :timed_out))
}

test "the next deadline is that of a call that's still waiting" {
  var endpoint = endpoint_with(9)
  expect endpoint.next_deadline() is none
  _ = endpoint.call("times out", fixed(3s), start)
  _ = endpoint.call("answered", fixed(1s), start)
  canceled = endpoint.call("canceled", fixed(2s), start)
  expect endpoint.next_deadline() == start + 1s
  endpoint.receive(:answer(2, 42), start)
  expect endpoint.next_deadline() == start + 2s
  endpoint.cancel(canceled)
  expect endpoint.next_deadline() == start + 3s
  endpoint.advance(start + 3s)
  expect endpoint.next_deadline() is none
}

test "a call doesn't inherit the deadline of the last one with its number" {
  var endpoint = endpoint_with(1)
  _ = endpoint.call("first", fixed(1s), start)
  endpoint.receive(:answer(1, 42), start)
  second = endpoint.call("second", fixed(5s), start)
  endpoint.advance(start + 2s)
  expect endpoint.is_waiting(second)
}

test "a call with no time left times out at the next advance" {
  var endpoint = endpoint_with(1)
  call = endpoint.call("hopeless", fixed(each(0s, -1h)), start)
  endpoint.advance(start)
  expect events_of(edit endpoint) == [:ended(call, :timed_out)]
}

test "a huge timeout doesn't overflow" {
  var endpoint = endpoint_with(1)
  call = endpoint.call("patient", fixed(Duration.from_ms(Int.max_value())), start)
  endpoint.advance(start + 1_000_000h)
  expect endpoint.is_waiting(call)
}
