import ./helpers { endpoint_with, events_of, fixed, job_from_peer, messages_of, start }

test "a canceled call ends at once, and holds its number until any last reply" {
  var endpoint = endpoint_with(1)
  call = endpoint.call("slow", fixed(1m), start)
  expect endpoint.cancel(call)
  expect events_of(edit endpoint) == [:ended(call, :canceled)]
  expect messages_of(edit endpoint) == [:request(1, "slow"), :cancel(1)]
  expect endpoint.call("too soon", fixed(1m), start) fails :no_free_number

  endpoint.receive(each(:stopped(1), :answer(1, 42), :failure(1, :busy)), start)
  expect events_of(edit endpoint).is_empty()
  next = endpoint.call("next", fixed(1m), start)
  expect endpoint.number_of(next) == 1
}

test "a call is canceled only once" {
  var endpoint = endpoint_with(1)
  call = endpoint.call("slow", fixed(1m), start)
  expect endpoint.cancel(call) and not endpoint.cancel(call)
  expect events_of(edit endpoint).size == 1 and messages_of(edit endpoint).size == 2
}

test "canceling a call that has ended leaves the next one with its number alone" {
  var endpoint = endpoint_with(1)
  ended = endpoint.call("first", fixed(1m), start)
  endpoint.receive(:answer(1, 42), start)
  next = endpoint.call("second", fixed(1m), start)
  expect not endpoint.cancel(ended) and endpoint.is_waiting(next)
  expect messages_of(edit endpoint) == [:request(1, "first"), :request(1, "second")]
}

test "a call that the peer stops by itself ends as canceled" {
  var endpoint = endpoint_with(1)
  call = endpoint.call("slow", fixed(1m), start)
  endpoint.receive(:stopped(1), start)
  expect events_of(edit endpoint) == [:ended(call, :canceled)] and endpoint.can_call()
}

test "a canceled job is reported once, and isn't confirmed until its work has stopped" {
  var endpoint = endpoint_with(1)
  job = job_from_peer(edit endpoint, 1)
  expect endpoint.is_wanted(job)
  endpoint.receive(:cancel(1), start)
  endpoint.receive(:cancel(1), start)
  expect events_of(edit endpoint) == [:unwanted(job)] and not endpoint.is_wanted(job)
  expect messages_of(edit endpoint).is_empty()
  expect endpoint.receive(:request(1, "too soon"), start) fails :number_in_use(1)

  expect endpoint.stop(job) and not endpoint.stop(job)
  expect messages_of(edit endpoint) == [:stopped(1)]
}

test "an unwanted job can't report progress, but can still be answered" {
  var endpoint = endpoint_with(1)
  job = job_from_peer(edit endpoint, 1)
  endpoint.receive(:cancel(1), start)
  expect events_of(edit endpoint) == [:unwanted(job)]
  expect not endpoint.report(job, 50)
  expect endpoint.answer(job, 7) and not endpoint.stop(job)
  expect messages_of(edit endpoint) == [:answer(1, 7)]

  next = job_from_peer(edit endpoint, 1)
  expect next != job and endpoint.is_wanted(next)
}

test "a cancel that crosses the answer gets no second reply" {
  var endpoint = endpoint_with(1)
  endpoint.answer(job_from_peer(edit endpoint, 1), 42)
  endpoint.receive(:cancel(1), start)
  expect messages_of(edit endpoint) == [:answer(1, 42)] and events_of(edit endpoint).is_empty()
  expect endpoint.is_wanted(job_from_peer(edit endpoint, 1))
}
