// Fills a wide range with calls, ends them in every way, reuses all of its numbers, and then
// disconnects while it's full. It would take hours if any step searched the calls.
import awaiting { Endpoint, Job, NumberRange, Timeouts }
import uuid

type End = Endpoint<Int, Int, Int, Int>

const at_once = 1_000_000
const numbers = NumberRange { first: 1, last: at_once }

fn deliver(edit from: End, edit to: End, now: MonotonicTime) {
  while from.next_message() is some(message) { to.receive(message, now) }
}

// A quarter of the calls are canceled, a quarter go quiet, and the rest report progress and are
// then answered or rejected. Every job is finished in the end, however late.
fn run_round(edit caller: End, edit callee: End, start: MonotonicTime) {
  for request in 0..at_once {
    // The deadlines are scattered, which is the slow case for their index.
    idle = 10s + 1us * (request * 7919 % at_once)
    call = caller.call(request, Timeouts { idle, total: 1m }, start)
    if request % 4 == 0 { caller.cancel(call) }
  }

  if caller.can_call() { panic("a number was left over") }
  deliver(edit caller, edit callee, start)
  var jobs = List<Job>()
  while callee.next_event() is some(event) {
    if event is :requested(job, request) {
      jobs.push(job)
      if request % 4 >= 2 { callee.report(job, request) }
    }
  }

  deliver(edit callee, edit caller, start + 9s)
  for request, job in jobs {
    if request % 4 == 3 { callee.reject(job, request) } else { callee.answer(job, request) }
  }

  deliver(edit callee, edit caller, start + 12s)
  deliver(edit caller, edit callee, start + 12s)
  check_outcomes(edit caller)
}

fn check_outcomes(edit caller: End) {
  var ended = 0
  while caller.next_event() is some(event) {
    :ended(call, outcome) = event else continue
    request = call.serial % at_once
    is_right = match request % 4 {
      0 => outcome == :canceled
      1 => outcome == :timed_out
      2 => outcome == :answered(request)
      else => outcome == :failed(request)
    }

    if not is_right { panic("call {call.serial} had the wrong outcome") }
    ended += 1
  }

  if ended != at_once { panic("{ended} calls ended") }
}

// The deadlines are equal, so calls and jobs alike are reported in the order that they were made.
fn disconnect_while_full(edit caller: End, edit callee: End, now: MonotonicTime) {
  for request in 0..at_once {
    _ = caller.call(request, Timeouts { idle: 1m, total: 1m }, now)
  }

  deliver(edit caller, edit callee, now)
  for _ in 0..at_once { _ = callee.next_event() }
  caller.disconnect()
  callee.disconnect()
  for request in 0..at_once {
    some(:ended(call, :disconnected)) = caller.next_event() else panic("a call wasn't cut off")
    some(:unwanted(job)) = callee.next_event() else panic("a job wasn't cut off")
    if call.serial % at_once != request or job.serial != call.serial { panic("the order is wrong") }
  }

  if caller.next_event() is not none or callee.next_event() is not none {
    panic("an event was left over")
  }
}

fn main() {
  var caller = End.new(numbers, uuid.v4(Random.bytes(16)))
  var callee = End.new(numbers, uuid.v4(Random.bytes(16)))
  start = Clock.monotonic()
  for round in 0..2 { run_round(edit caller, edit callee, start + 1h * round) }
  Console.print("{2 * at_once} calls took {Clock.monotonic() - start}")
  disconnect_while_full(edit caller, edit callee, start + 2h)
}
