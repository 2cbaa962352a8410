// Every endpoint counts its serials from 0 and its numbers from the start of the range, so the
// first call and the first job on a new connection look just like those on the last one.
import ./helpers { endpoint_with, events_of, fixed, job_from_peer, messages_of, start }

test "a worker that outlives its connection can't answer a call on the next one" {
  var before = endpoint_with(9)
  stale = job_from_peer(edit before, 1)
  before.disconnect()

  var after = endpoint_with(9)
  fresh = job_from_peer(edit after, 1)
  expect not after.answer(stale, 1) and not after.is_wanted(stale)
  expect after.answer(fresh, 2)
  expect messages_of(edit after) == [:answer(1, 2)]
}

test "canceling a call from the last connection leaves the calls on the next one alone" {
  var before = endpoint_with(9)
  stale = before.call("first", fixed(1m), start)
  before.disconnect()

  var after = endpoint_with(9)
  fresh = after.call("second", fixed(1m), start)
  expect not after.cancel(stale) and not after.is_waiting(stale)
  expect after.is_waiting(fresh) and events_of(edit after).is_empty()
}

test "calls and jobs from two connections can be keys of one map" {
  var one = endpoint_with(9), other = endpoint_with(9)
  calls = [one.call("first", fixed(1m), start), other.call("second", fixed(1m), start)]
  jobs = [job_from_peer(edit one, 1), job_from_peer(edit other, 1)]
  expect Set.of(calls).size == 2 and Set.of(jobs).size == 2
}
