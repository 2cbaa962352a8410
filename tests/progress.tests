import awaiting { Timeouts }
import ./helpers { endpoint_with, events_of, job_from_peer, messages_of, number_of, start }

const timeouts = Timeouts { idle: 5s, total: 12s }

test "progress extends a call, as far as its hard deadline" {
  var endpoint = endpoint_with(1)
  call = endpoint.call("slow", timeouts, start)
  expect endpoint.next_deadline() == start + 5s
  endpoint.receive(:progress(1, 30), start + 4s)
  expect endpoint.next_deadline() == start + 9s
  endpoint.receive(:progress(1, 60), start + 8s)
  expect endpoint.next_deadline() == start + 12s
  endpoint.receive(:progress(1, 90), start + 12s)
  expect events_of(edit endpoint)
    == [:progressed(call, 30), :progressed(call, 60), :ended(call, :timed_out)]
}

test "late progress neither revives a call nor frees its number" {
  var endpoint = endpoint_with(1)
  call = endpoint.call("quiet", timeouts, start)
  endpoint.receive(:progress(1, 30), start + 5s)
  expect events_of(edit endpoint) == [:ended(call, :timed_out)]
  expect endpoint.next_deadline() is none and not endpoint.can_call()
}

test "progress extends only its own call" {
  var endpoint = endpoint_with(9)
  busy = endpoint.call("busy", timeouts, start)
  quiet = endpoint.call("quiet", timeouts, start)
  endpoint.receive(:progress(number_of(endpoint, busy), 30), start + 4s)
  endpoint.advance(start + 5s)
  expect endpoint.is_waiting(busy) and not endpoint.is_waiting(quiet)
}

test "progress with a stale time doesn't bring the deadline closer" {
  var endpoint = endpoint_with(1)
  _ = endpoint.call("slow", timeouts, start)
  endpoint.receive(:progress(1, 30), start - 1m)
  expect endpoint.next_deadline() == start + 5s
}

test "the hard deadline holds even if it's sooner than the idle one" {
  var endpoint = endpoint_with(1)
  _ = endpoint.call("slow", Timeouts { idle: 1h, total: 2s }, start)
  expect endpoint.next_deadline() == start + 2s
}

test "progress for a number that no call holds is a violation" {
  var endpoint = endpoint_with(1)
  expect endpoint.receive(:progress(1, 30), start) fails :unexpected_reply(1)
}

test "a job reports progress only while it's wanted" {
  var endpoint = endpoint_with(9)
  finished = job_from_peer(edit endpoint, 1)
  canceled = job_from_peer(edit endpoint, 2)
  expect endpoint.report(finished, 30) and endpoint.report(canceled, 40)
  endpoint.answer(finished, 42)
  endpoint.receive(:cancel(2), start)
  _ = events_of(edit endpoint)
  _ = job_from_peer(edit endpoint, 1)
  expect not endpoint.report(finished, 50) and not endpoint.report(canceled, 60)
  expect messages_of(edit endpoint) == [:progress(1, 30), :progress(2, 40), :answer(1, 42)]
}
