// Calls wait in a queue while every number is held, if a limit has been set.
import awaiting { Call, Counts, Endpoint, NumberRange, Timeouts }
import ./helpers {
  Parcel, TestEndpoint, deliver, endpoint_with, events_of, fixed, messages_of, new_id, patient,
  queueing, start, usual,
}

fn ask(edit endpoint: TestEndpoint, request: Str, timeouts: Timeouts = usual) -> Call {
  endpoint.call(request, timeouts, start)
}

fn expect_full(edit endpoint: TestEndpoint) {
  expect not endpoint.can_call()
  expect ask(edit endpoint, "refused") fails :no_free_number
}

test "queued calls get numbers as they're freed, oldest first" {
  var endpoint = queueing(last: 2, limit: 2)
  [a, b, c, d] = ["A", "B", "C", "D"].map(request => ask(edit endpoint, request)) else panic("four")
  expect [a, b, c, d].map(call => endpoint.number_of(call)) == [1, 2, none, none]
  expect [a, b, c, d].map(call => endpoint.is_queued(call)) == [false, false, true, true]
  expect [a, b, c, d].all(call => endpoint.is_waiting(call))
  expect_full(edit endpoint)
  expect messages_of(edit endpoint) == [:request(1, "A"), :request(2, "B")]

  endpoint.receive(:answer(2, 42), start + 1s)
  expect events_of(edit endpoint) == [:ended(b, :answered(42)), :started(c, 2)]
  expect messages_of(edit endpoint) == [:request(2, "C")]
  expect endpoint.number_of(c) == 2 and not endpoint.is_queued(c) and endpoint.can_call()
  f = ask(edit endpoint, "F")
  expect endpoint.is_queued(f)

  endpoint.receive(:failure(1, :busy), start + 2s)
  expect events_of(edit endpoint) == [:ended(a, :failed(:busy)), :started(d, 1)]
  expect messages_of(edit endpoint) == [:request(1, "D")] and endpoint.is_queued(f)
}

test "the queue takes calls up to its limit, and refuses the next" {
  var endpoint = queueing(limit: 2)
  [a, b, c] = ["A", "B", "C"].map(request => ask(edit endpoint, request)) else panic("three")
  expect endpoint.number_of(a) == 1 and endpoint.is_queued(b) and endpoint.is_queued(c)
  expect_full(edit endpoint)
  expect endpoint.counts() == Counts { queued: 2, numbered: 1, abandoned: 0 }
}

test "the idle timeout waits for a number, and the hard deadline doesn't" {
  var endpoint = queueing()
  a = ask(edit endpoint, "A", patient)
  b = ask(edit endpoint, "B", Timeouts { ..usual, total: 22s })
  expect endpoint.is_queued(b) and endpoint.next_deadline() == start + 22s
  endpoint.advance(start + 10s)
  expect events_of(edit endpoint).is_empty() and messages_of(edit endpoint) == [:request(1, "A")]

  endpoint.receive(:answer(1, 42), start + 15s)
  expect endpoint.next_deadline() == start + 20s
  endpoint.receive(:progress(1, 50), start + 19s)
  expect endpoint.next_deadline() == start + 22s
  endpoint.advance(start + 22s)
  expect events_of(edit endpoint)
    == [:ended(a, :answered(42)), :started(b, 1), :progressed(b, 50), :ended(b, :timed_out)]
  expect messages_of(edit endpoint) == [:request(1, "B"), :cancel(1)]
}

test "a queued call that's due never starts" {
  var endpoint = queueing()
  a = ask(edit endpoint, "A", patient)
  b = ask(edit endpoint, "B", Timeouts { ..usual, total: 10s })
  c = ask(edit endpoint, "C")
  endpoint.receive(:answer(1, 42), start + 10s)
  expect events_of(edit endpoint)
    == [:handed_back(b, "B"), :ended(b, :timed_out), :ended(a, :answered(42)), :started(c, 1)]
  expect messages_of(edit endpoint) == [:request(1, "A"), :request(1, "C")]
}

test "a canceled call gives up its place, and a confirmed cancel starts the next" {
  var endpoint = queueing(limit: 2)
  a = ask(edit endpoint, "A")
  b = ask(edit endpoint, "B")
  c = ask(edit endpoint, "C")
  expect endpoint.cancel(b) and not endpoint.cancel(b)
  expect events_of(edit endpoint) == [:handed_back(b, "B"), :ended(b, :canceled)]
  expect messages_of(edit endpoint) == [:request(1, "A")]
  expect not endpoint.is_queued(b) and not endpoint.is_waiting(b)

  d = ask(edit endpoint, "D")
  expect endpoint.is_queued(d) and endpoint.cancel(a)
  expect events_of(edit endpoint) == [:ended(a, :canceled)]
  expect messages_of(edit endpoint) == [:cancel(1)]
  expect endpoint.counts() == Counts { queued: 2, numbered: 0, abandoned: 1 }

  endpoint.receive(:answer(1, 42), start + 1s)
  expect events_of(edit endpoint) == [:started(c, 1)]
  expect endpoint.counts() == Counts { queued: 1, numbered: 1, abandoned: 0 }
  expect messages_of(edit endpoint) == [:request(1, "C")]
}

test "a disconnect ends calls by deadline, and hands back only those that are queued" {
  var endpoint = queueing()
  a = ask(edit endpoint, "A")
  b = ask(edit endpoint, "B", Timeouts { ..usual, total: 3s })
  c = ask(edit endpoint, "C", Timeouts { ..usual, total: 5s })
  endpoint.disconnect()
  expect events_of(edit endpoint) == [
    :handed_back(b, "B"),
    :ended(b, :disconnected),
    :ended(a, :disconnected),
    :handed_back(c, "C"),
    :ended(c, :disconnected),
  ]

  expect endpoint.counts() == Counts { queued: 0, numbered: 0, abandoned: 0 }
  expect messages_of(edit endpoint).is_empty() and not endpoint.can_call()
  expect ask(edit endpoint, "refused") fails :disconnected
}

test "a number that was held for an abandoned call isn't counted after a disconnect" {
  var endpoint = endpoint_with(9)
  calls = [1s, 1m, 1m].map(timeout => ask(edit endpoint, "work", fixed(timeout)))
  endpoint.cancel(calls[1])
  endpoint.advance(start + 1s)
  expect endpoint.counts() == Counts { queued: 0, numbered: 1, abandoned: 2 }
  endpoint.disconnect()
  expect endpoint.counts() == Counts { queued: 0, numbered: 0, abandoned: 0 }
}

test "lowering the limit ends no call, and refuses new ones until the queue is under it" {
  var endpoint = queueing()
  calls = ["A", "B", "C", "D"].map(request => ask(edit endpoint, request))
  endpoint.set_queue_limit(1)
  expect events_of(edit endpoint).is_empty() and calls.all(call => endpoint.is_waiting(call))
  for at in 1..4 {
    expect_full(edit endpoint)
    endpoint.receive(:answer(1, 42), start)
    expect events_of(edit endpoint)
      == [:ended(calls[at - 1], :answered(42)), :started(calls[at], 1)]
  }

  e = ask(edit endpoint, "E")
  expect endpoint.is_queued(e)
}

test "an idle timeout never counts from before its call was made, and may be zero" {
  var endpoint = queueing()
  a = ask(edit endpoint, "A", patient)
  b = endpoint.call("B", usual, start + 8s)
  c = endpoint.call("C", Timeouts { ..usual, idle: 0s }, start + 8s)
  endpoint.receive(:answer(1, 1), start + 6s)
  expect events_of(edit endpoint) == [:ended(a, :answered(1)), :started(b, 1)]
  expect endpoint.next_deadline() == start + 13s

  endpoint.receive(:answer(1, 2), start + 9s)
  expect events_of(edit endpoint) == [:ended(b, :answered(2)), :started(c, 1)]
  expect messages_of(edit endpoint) == [:request(1, "A"), :request(1, "B"), :request(1, "C")]
  expect endpoint.is_waiting(c) and endpoint.next_deadline() == start + 9s

  endpoint.advance(start + 9s)
  expect events_of(edit endpoint) == [:ended(c, :timed_out)]
  expect messages_of(edit endpoint) == [:cancel(1)]
}

test "a burst of 10,000 calls gets through 255 numbers, to a peer with no queue" {
  numbers = NumberRange { first: 1, last: 255 }
  var caller = Endpoint<Int, Int, (), ()>.new(numbers, new_id())
  var peer = Endpoint<Int, Int, (), ()>.new(numbers, new_id())
  caller.set_queue_limit(10_000)
  calls = List.filled_by(10_000, request => caller.call(request, usual, start))

  // A violation at either end fails the test.
  var requested = 0, answered = 0, started = 0
  while caller.next_deadline() is not none {
    deliver(edit caller, edit peer)
    while peer.next_event() is some(event) {
      :requested(job, request) = event else panic("no call was canceled")
      expect request == requested and peer.answer(job, request)
      requested += 1
    }

    expect 0 < requested - answered <= 255
    deliver(edit peer, edit caller)
    while caller.next_event() is some(event) {
      if event is :started(call, _) {
        expect call == calls[255 + started]
        started += 1
      } else {
        expect event == :ended(calls[answered], :answered(answered))
        answered += 1
      }
    }
  }

  expect answered == 10_000 and started == 9745
}

// The peer would take a cancel that came after the request for the new call's.
test "if a call's answer is late, its cancel is sent before the next request with its number" {
  var endpoint = queueing()
  a = ask(edit endpoint, "A")
  b = ask(edit endpoint, "B")
  endpoint.receive(:answer(1, 42), start + 5s)
  expect events_of(edit endpoint) == [:ended(a, :timed_out), :started(b, 1)]
  expect messages_of(edit endpoint) == [:request(1, "A"), :cancel(1), :request(1, "B")]
}

test "a queued call with no time left is handed back at the next advance" {
  var endpoint = queueing()
  _ = ask(edit endpoint, "A")
  b = ask(edit endpoint, "B", fixed(each(0s, -1h)))
  endpoint.advance(start)
  expect events_of(edit endpoint) == [:handed_back(b, "B"), :ended(b, :timed_out)]
}

test "a queued call means nothing to another endpoint" {
  var one = queueing(), other = queueing()
  theirs = ["A", "B"].map(request => ask(edit one, request))
  own = ["A", "B"].map(request => ask(edit other, request))
  expect not other.is_queued(theirs[1]) and not other.is_waiting(theirs[1])
  expect not other.cancel(theirs[1]) and other.is_queued(own[1])
}

// README.md warns of this.
test "a number doesn't rest while calls are queued, so a repeated reply goes unnoticed" {
  var endpoint = queueing(last: 255)
  calls = List.filled_by(256, _ => ask(edit endpoint, "work"))
  for _ in 0..2 { endpoint.receive(:answer(1, 42), start) }
  expect events_of(edit endpoint)
    == [:ended(calls[0], :answered(42)), :started(calls[255], 1), :ended(calls[255], :answered(42))]
}

test "a request that can't be copied is sent or handed back" {
  var sender = Endpoint<Parcel, (), (), ()>.new(NumberRange { first: 1, last: 1 }, new_id())
  sender.set_queue_limit(2)
  calls = [10, 20, 30].map(grams => sender.call(Parcel { grams }, usual, start))
  sender.cancel(calls[1])
  expect sender.next_event() is some(:handed_back(call, parcel))
    and call == calls[1]
    and parcel.grams == 20

  sender.receive(:stopped(1), start)
  for grams in [10, 30] {
    expect sender.next_message() is some(:request(1, parcel)) and parcel.grams == grams
  }

  expect sender.next_message() is none
}
