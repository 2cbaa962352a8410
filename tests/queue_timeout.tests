// A queue timeout limits how long a call waits for a number.
import awaiting { Call, Counts, Number, Timeouts }
import ./helpers { TestEndpoint, events_of, messages_of, patient, queueing, start, usual }

// Returns an endpoint and its call A, which has the only number. A's request has been taken.
fn busy_endpoint(queue_timeout: Duration? = 10s) -> (TestEndpoint, Call) {
  var endpoint = queueing()
  expect endpoint.queue_timeout is none
  endpoint.set_queue_timeout(queue_timeout)
  expect endpoint.queue_timeout == queue_timeout
  a = endpoint.call("A", patient, start)
  expect messages_of(edit endpoint) == [:request(1, "A")]
  (endpoint, a)
}

test "a call times out in the queue once it has waited that long" {
  var (endpoint, a) = busy_endpoint()
  b = endpoint.call("B", patient, start)
  c = endpoint.call("C", patient, start + 4s)
  expect endpoint.next_deadline() == start + 10s
  endpoint.advance(start + each(9s, 10s - 1us))
  expect events_of(edit endpoint).is_empty()

  endpoint.advance(start + 10s)
  expect events_of(edit endpoint) == [:handed_back(b, "B"), :ended(b, :timed_out)]
  expect messages_of(edit endpoint).is_empty()
  expect endpoint.is_waiting(a) and endpoint.is_queued(c)
  expect endpoint.next_deadline() == start + 14s
}

test "a queue timeout no longer counts once its call has started" {
  var (endpoint, a) = busy_endpoint()
  b = endpoint.call("B", patient, start)
  endpoint.receive(:answer(1, 1), start + 8s)
  expect events_of(edit endpoint) == [:ended(a, :answered(1)), :started(b, 1)]
  expect messages_of(edit endpoint) == [:request(1, "B")]
  expect endpoint.next_deadline() == start + 38s

  endpoint.advance(start + 10s)
  expect events_of(edit endpoint).is_empty() and messages_of(edit endpoint).is_empty()
  endpoint.receive(:answer(1, 2), start + 20s)
  expect events_of(edit endpoint) == [:ended(b, :answered(2))]
  expect endpoint.next_deadline() is none
}

test "a queue timeout wins a tie with the reply that would have started its call" {
  var (endpoint, a) = busy_endpoint()
  b = endpoint.call("B", patient, start)
  c = endpoint.call("C", patient, start + 1s)
  endpoint.receive(:answer(1, 42), start + 10s)
  expect events_of(edit endpoint)
    == [:handed_back(b, "B"), :ended(b, :timed_out), :ended(a, :answered(42)), :started(c, 1)]
  expect messages_of(edit endpoint) == [:request(1, "C")]
}

test "a call keeps the queue timeout that was set when it was made" {
  var (endpoint, _) = busy_endpoint()
  b = endpoint.call("B", patient, start)
  endpoint.set_queue_timeout(3s)
  c = endpoint.call("C", patient, start)
  endpoint.set_queue_timeout(none)
  expect endpoint.queue_timeout is none
  d = endpoint.call("D", patient, start)
  expect endpoint.next_deadline() == start + 3s

  endpoint.advance(start + 12s)
  expect events_of(edit endpoint)
    == [:handed_back(c, "C"), :ended(c, :timed_out), :handed_back(b, "B"), :ended(b, :timed_out)]
  expect endpoint.is_queued(d) and endpoint.next_deadline() == start + 30s
}

test "with a queue timeout of zero or less, a call is queued until the next advance" {
  timeout = each(0s, -1s)
  var (endpoint, a) = busy_endpoint(timeout)
  expect endpoint.next_deadline() == start + 30s
  b = endpoint.call("B", patient, start)
  expect endpoint.is_queued(b) and endpoint.next_deadline() == start + timeout

  endpoint.advance(start)
  expect events_of(edit endpoint) == [:handed_back(b, "B"), :ended(b, :timed_out)]
  expect endpoint.is_waiting(a) and messages_of(edit endpoint).is_empty()
}

test "a disconnect ends calls by deadline, which may be a queue timeout's" {
  var (endpoint, a) = busy_endpoint(none)
  b = endpoint.call("B", patient, start)
  endpoint.set_queue_timeout(10s)
  c = endpoint.call("C", patient, start)
  endpoint.disconnect()
  expect events_of(edit endpoint) == [
    :handed_back(c, "C"),
    :ended(c, :disconnected),
    :ended(a, :disconnected),
    :handed_back(b, "B"),
    :ended(b, :disconnected),
  ]
}

// The longest of these would run past the end of time.
test "a queue timeout never keeps a call past its hard deadline" {
  var (endpoint, _) = busy_endpoint(each(5s, 10s, Duration.from_seconds(Int.max_value())))
  b = endpoint.call("B", Timeouts { ..patient, total: 5s }, start)
  expect endpoint.next_deadline() == start + 5s
  endpoint.advance(start + 5s)
  expect events_of(edit endpoint) == [:handed_back(b, "B"), :ended(b, :timed_out)]
}

test "a reply that's given with a time before the deadline starts the call" {
  var (endpoint, a) = busy_endpoint(0s)
  b = endpoint.call("B", patient, start + 8s)
  endpoint.receive(:answer(1, 42), start + 6s)
  expect events_of(edit endpoint) == [:ended(a, :answered(42)), :started(b, 1)]
  expect endpoint.next_deadline() == start + 38s
}

test "an overdue call keeps its place in the queue until a step times it out" {
  var endpoint = queueing(limit: 1)
  endpoint.set_queue_timeout(2s)
  a = endpoint.call("A", usual, start)
  b = endpoint.call("B", usual, start)
  expect endpoint.number_of(a) == 1 and endpoint.is_queued(b)
  expect endpoint.call("C", usual, start + 3s) fails :no_free_number
  expect events_of(edit endpoint).is_empty()

  endpoint.advance(start + 3s)
  expect events_of(edit endpoint) == [:handed_back(b, "B"), :ended(b, :timed_out)]
  c = endpoint.call("C", usual, start + 3s)
  expect endpoint.is_queued(c) and endpoint.next_deadline() == start + 5s
  expect endpoint.counts() == Counts { queued: 1, numbered: 1, abandoned: 0 }
}

type Tally { answered: Int = 0, handed_back: Int = 0, timed_out: Int = 0, cancels: Int = 0 }

// Makes 300 calls a second through 255 numbers, to a peer whose jobs take a second, and goes on
// until they have all ended.
fn overload(queue_timeout: Duration?, length: Duration) -> Tally {
  var endpoint = queueing(last: 255, limit: 10_000), tally = Tally {}, now = start
  var answers = Deque<(MonotonicTime, Number)>()
  endpoint.set_queue_timeout(queue_timeout)

  while now < start + length or endpoint.next_deadline() is not none {
    endpoint.advance(now)
    while answers.first() is some((due, number)) and due <= now {
      endpoint.receive(:answer(number, 42), now)
      _ = answers.pop_front()
    }

    if now < start + length {
      for _ in 0..3 {
        _ = endpoint.call("work", Timeouts { idle: 5s, total: 10s }, now)
      }
    }

    for message in messages_of(edit endpoint) {
      match message {
        :request(number, _) => answers.push_back((now + 1s, number))
        :cancel(_) => tally.cancels += 1
        else => panic("the peer made no calls")
      }
    }

    for event in events_of(edit endpoint) {
      match event {
        :started(_, _) => {}
        :handed_back(_, _) => tally.handed_back += 1
        :ended(_, :answered(_)) => tally.answered += 1
        :ended(_, :timed_out) => tally.timed_out += 1
        else => panic("a call can only be answered or time out")
      }
    }

    now += 10ms
  }

  tally
}

test "under overload, some calls give up in the queue and all the rest are answered" {
  tally = overload(2s, 3m)
  expect tally.answered > 45_000
  rest = 54_000 - tally.answered
  expect tally == Tally { answered: tally.answered, handed_back: rest, timed_out: rest, cancels: 0 }
}

// README.md says that this is when a queue timeout helps.
test "with no queue timeout, calls under overload stop being answered after about a minute" {
  expect overload(none, 3m).answered == overload(none, 70s).answered
}
