// Queues a million calls, and ends them in every way. It would take hours if any step searched the
// queue.
import awaiting { Call, Counts, Endpoint, NumberRange, Timeouts }
import uuid

type End = Endpoint<Int, Int, Int, Int>

const at_once = 1_000_000

// Which limit ends the calls that time out in the queue.
type Limit = total | queue_timeout

// The calls are queued behind an abandoned one, which holds the only number.
fn fill(now: MonotonicTime, limit: Limit) -> (End, List<Call>) {
  var caller = End.new(NumberRange { first: 1, last: 1 }, uuid.v4(Random.bytes(16)))
  caller.set_queue_limit(at_once)
  caller.cancel(caller.call(-1, Timeouts { idle: 1m, total: 1m }, now))
  while caller.next_message() is not none {}
  _ = caller.next_event()

  calls = List.filled_by(at_once, request => {
    // One call in four is due after 10 seconds. The deadlines are scattered, which is the slow
    // case.
    wait = (if request % 4 == 1 { 10s } else { 1m }) + 1us * scattered(request)
    if limit is :queue_timeout { caller.set_queue_timeout(wait) }
    total = if limit is :total { wait } else { 2m }
    caller.call(request, Timeouts { idle: 5s, total }, now)
  })

  if caller.can_call() { panic("the queue isn't full") }
  (caller, calls)
}

// Takes each value below at_once to a different one.
fn scattered(at: Int) -> Int { at * 7919 % at_once }

// Takes every event, and checks that they're all of calls that ended in the queue.
fn count_handed_back(edit caller: End, calls: [Call], outcome: Str) -> Int {
  var count = 0
  while caller.next_event() is some(event) {
    :handed_back(call, request) = event else panic("a request wasn't handed back")
    some(:ended(ended, how)) = caller.next_event() else panic("a call didn't end")
    if call != calls[request] or ended != call or how.name != outcome {
      panic("a call was mixed up")
    }

    count += 1
  }

  if caller.next_message() is not none { panic("a queued call sent something") }
  count
}

// A quarter are canceled from all over the queue, a quarter time out, and the rest are answered.
fn drain(start: MonotonicTime, limit: Limit) {
  var (caller, calls) = fill(start, limit)
  for at in 0..at_once {
    if scattered(at) % 4 == 0 { caller.cancel(calls[scattered(at)]) }
  }

  if count_handed_back(edit caller, calls, "canceled") != at_once / 4 { panic("a cancel was lost") }
  now = start + 20s
  caller.advance(now)
  if count_handed_back(edit caller, calls, "timed_out") != at_once / 4 { panic("a call was late") }

  caller.receive(:stopped(1), now)
  for request, call in calls {
    if request % 4 < 2 { continue }
    if caller.next_event() != :started(call, 1) or caller.next_message() != :request(1, request) {
      panic("call {call.serial} didn't start in its turn")
    }

    caller.receive(:answer(1, request), now)
    if caller.next_event() != :ended(call, :answered(request)) { panic("an answer was lost") }
  }

  if caller.counts() != Counts { queued: 0, numbered: 0, abandoned: 0 } { panic("a call was left") }
}

fn disconnect_while_full(now: MonotonicTime, limit: Limit) {
  var (caller, calls) = fill(now, limit)
  caller.disconnect()
  if count_handed_back(edit caller, calls, "disconnected") != at_once { panic("a call was left") }
}

fn main() {
  for limit in Limit.all {
    start = Clock.monotonic()
    drain(start, limit)
    Console.print("{at_once} queued calls with a {limit.name} took {Clock.monotonic() - start}")
    disconnect_while_full(start, limit)
  }
}
