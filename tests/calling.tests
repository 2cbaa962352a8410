import awaiting { Endpoint, NumberRange }
import ./helpers { Parcel, deliver, endpoint_with, events_of, fixed, messages_of, new_id, start }

test "replies find their calls in any order" {
  var endpoint = endpoint_with(9)
  first = endpoint.call("first", fixed(1m), start)
  second = endpoint.call("second", fixed(1m), start)
  expect messages_of(edit endpoint) == [:request(1, "first"), :request(2, "second")]

  endpoint.receive(:failure(2, :busy), start)
  expect endpoint.is_waiting(first) and not endpoint.is_waiting(second)
  endpoint.receive(:answer(1, 42), start)
  expect events_of(edit endpoint) == [:ended(second, :failed(:busy)), :ended(first, :answered(42))]
}

test "a call is refused until a number is free" {
  var endpoint = endpoint_with(1)
  first = endpoint.call("first", fixed(1m), start)
  expect endpoint.number_of(first) == 1 and not endpoint.can_call()
  expect endpoint.call("refused", fixed(1m), start) fails :no_free_number

  endpoint.receive(:answer(1, 42), start)
  expect endpoint.can_call()
  second = endpoint.call("second", fixed(1m), start)
  expect endpoint.number_of(second) == 1 and second != first
  expect endpoint.is_waiting(second) and not endpoint.is_waiting(first)
  expect messages_of(edit endpoint) == [:request(1, "first"), :request(1, "second")]
}

test "a call has its number only while it's waiting, and only on its own endpoint" {
  var endpoint = endpoint_with(9), other = endpoint_with(9)
  calls = ["answered", "canceled", "waiting"].map(word => endpoint.call(word, fixed(1m), start))
  expect calls.map(call => endpoint.number_of(call)) == [1, 2, 3]
  endpoint.receive(:answer(1, 42), start)
  endpoint.cancel(calls[1])
  expect calls.map(call => endpoint.number_of(call)) == [none, none, 3]

  for _ in calls { _ = other.call("other", fixed(1m), start) }
  expect other.number_of(calls[2]) is none
}

test "a second reply is a violation, and doesn't end the call again" {
  var endpoint = endpoint_with(9)
  call = endpoint.call("once", fixed(1m), start)
  endpoint.receive(:answer(1, 42), start)
  expect endpoint.receive(each(:answer(1, 43), :failure(1, :busy)), start) fails :unexpected_reply(
    1
  )
  expect events_of(edit endpoint) == [:ended(call, :answered(42))]
}

test "a payload can be a value that can't be copied, or nothing" {
  numbers = NumberRange { first: 0, last: 0 }
  var sender = Endpoint<Parcel, Parcel, (), ()>.new(numbers, new_id())
  var depot = Endpoint<Parcel, Parcel, (), ()>.new(numbers, new_id())
  _ = sender.call(Parcel { grams: 90 }, fixed(1m), start)
  deliver(edit sender, edit depot)
  if depot.next_event() is some(:requested(job, parcel)) { depot.answer(job, parcel) }
  deliver(edit depot, edit sender)
  expect sender.next_event() is some(:ended(_, :answered(parcel))) and parcel.grams == 90
}
