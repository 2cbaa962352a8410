import awaiting { Timeouts }
import ./helpers {
  deliver, endpoint_with, events_of, fixed, job_from_peer, messages_of, queueing, start, usual,
}

test "a disconnect ends the calls that were waiting, and no others" {
  var endpoint = endpoint_with(9)
  calls = [4s, 3s, 2s, 1s].map(timeout => endpoint.call("slow", fixed(timeout), start))
  endpoint.receive(:answer(2, 42), start)
  endpoint.cancel(calls[2])
  endpoint.disconnect()
  endpoint.disconnect()
  endpoint.advance(start + 1h)
  expect events_of(edit endpoint) == [
    :ended(calls[1], :answered(42)),
    :ended(calls[2], :canceled),
    :ended(calls[3], :disconnected),
    :ended(calls[0], :disconnected),
  ]

  expect messages_of(edit endpoint).is_empty() and endpoint.next_deadline() is none
}

test "a disconnect ends every job, and reports those that were still wanted" {
  var endpoint = endpoint_with(9)
  jobs = [4, 3, 2, 1].map(number => job_from_peer(edit endpoint, u32(number)))
  endpoint.answer(jobs[0], 42)
  endpoint.receive(:cancel(jobs[2].number), start)
  endpoint.disconnect()
  expect events_of(edit endpoint) == [:unwanted(jobs[2]), :unwanted(jobs[1]), :unwanted(jobs[3])]
  for job in jobs {
    expect not endpoint.report(job, 50) and not endpoint.answer(job, 42)
  }

  expect messages_of(edit endpoint).is_empty()
}

test "a disconnect reports calls by deadline, and then jobs by age" {
  var endpoint = endpoint_with(9)
  older = job_from_peer(edit endpoint, 7)
  newer = job_from_peer(edit endpoint, 3)
  a = endpoint.call("A", usual, start)
  b = endpoint.call("B", Timeouts { ..usual, idle: 2s }, start)
  endpoint.disconnect()
  expect events_of(edit endpoint)
    == [:ended(b, :disconnected), :ended(a, :disconnected), :unwanted(older), :unwanted(newer)]
}

// README.md warns of this.
test "a call that has left the queue isn't handed back, even if a disconnect drops its request" {
  var endpoint = queueing(limit: 2)
  a = endpoint.call("A", usual, start)
  b = endpoint.call("B", usual, start)
  c = endpoint.call("C", usual, start)
  expect messages_of(edit endpoint) == [:request(1, "A")]
  endpoint.receive(:answer(1, 7), start + 1s)
  endpoint.disconnect()
  expect events_of(edit endpoint) == [
    :ended(a, :answered(7)),
    :started(b, 1),
    :ended(b, :disconnected),
    :handed_back(c, "C"),
    :ended(c, :disconnected),
  ]

  expect messages_of(edit endpoint).is_empty()
}

// README.md warns of this.
test "an answer is only sent if its message is taken before the disconnect" {
  is_taken_first = each(true, false)
  var endpoint = endpoint_with(9)
  job = job_from_peer(edit endpoint, 1)
  expect endpoint.answer(job, 5)
  if is_taken_first { expect messages_of(edit endpoint) == [:answer(1, 5)] }
  endpoint.disconnect()
  expect messages_of(edit endpoint).is_empty() and events_of(edit endpoint).is_empty()
}

test "after a disconnect, calls are refused and messages are ignored" {
  var endpoint = endpoint_with(9)
  call = endpoint.call("slow", fixed(1m), start)
  endpoint.disconnect()
  expect not endpoint.is_connected and not endpoint.can_call()
  expect endpoint.call("refused", fixed(1m), start) fails :disconnected
  endpoint.receive(each(:answer(1, 42), :answer(2, 42), :request(1, "work")), start)
  expect events_of(edit endpoint) == [:ended(call, :disconnected)]
}

test "an end that isn't told of a disconnect gets what was sent, and times out the rest" {
  var caller = endpoint_with(2), callee = endpoint_with(2)
  sent = caller.call("sent", fixed(5s), start)
  dropped = caller.call("dropped", fixed(5s), start)
  expect caller.number_of(sent) == 1
  deliver(edit caller, edit callee)
  [:requested(first, _), :requested(second, _)] = events_of(edit callee) else panic("two were made")
  callee.answer(first, 1)
  deliver(edit callee, edit caller)
  callee.answer(second, 2)
  callee.disconnect()

  deliver(edit callee, edit caller)
  caller.advance(start + 5s)
  expect events_of(edit caller) == [:ended(sent, :answered(1)), :ended(dropped, :timed_out)]

  // Nothing will confirm the cancel, so only the answered call's number is free.
  unheard = caller.call("unheard", fixed(5s), start + 5s)
  expect caller.number_of(unheard) == 1
  expect caller.call("refused", fixed(5s), start + 5s) fails :no_free_number
}
