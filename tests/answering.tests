import ./helpers { endpoint_with, events_of, fixed, job_from_peer, messages_of, start }

test "jobs can be finished in any order" {
  var endpoint = endpoint_with(9)
  first = job_from_peer(edit endpoint, 4)
  second = job_from_peer(edit endpoint, 2)
  expect endpoint.reject(second, :unknown) and endpoint.answer(first, 42)
  expect messages_of(edit endpoint) == [:failure(2, :unknown), :answer(4, 42)]
}

test "a finished job can't answer the next call with its number" {
  var endpoint = endpoint_with(1)
  finished = job_from_peer(edit endpoint, 1)
  endpoint.answer(finished, 1)
  next = job_from_peer(edit endpoint, 1)
  expect not endpoint.answer(finished, 2) and not endpoint.reject(finished, :busy)
  expect endpoint.answer(next, 3)
  expect messages_of(edit endpoint) == [:answer(1, 1), :answer(1, 3)]
}

test "the same number can be in use in both directions" {
  var endpoint = endpoint_with(1)
  call = endpoint.call("ours", fixed(1m), start)
  job = job_from_peer(edit endpoint, 1)
  endpoint.answer(job, 7)
  expect endpoint.is_waiting(call) and not endpoint.can_call()
  endpoint.receive(:answer(1, 8), start)
  expect events_of(edit endpoint) == [:ended(call, :answered(8))]
}

test "a request with a number that's in use is a violation, and the first job goes on" {
  var endpoint = endpoint_with(9)
  job = job_from_peer(edit endpoint, 3)
  expect endpoint.receive(:request(3, "again"), start) fails :number_in_use(3)
  expect events_of(edit endpoint).is_empty() and endpoint.answer(job, 42)
}

test "a request with a number outside the range is a violation" {
  var endpoint = endpoint_with(9)
  expect endpoint.receive(:request(0, "low"), start) fails :out_of_range(0)
  expect endpoint.receive(:request(10, "high"), start) fails :out_of_range(10)
  expect events_of(edit endpoint).is_empty()
  _ = job_from_peer(edit endpoint, each(1, 9))
}
