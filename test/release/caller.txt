// Uses every method of an Endpoint. It's followed by a file from payloads/, which gives it the four
// types, and a function that makes a value of each.
must only panic explicitly

import uuid
import local/awaiting { Endpoint, NumberRange, Timeouts }

type Link = Endpoint<Request, Answer, Progress, Failure>

fn deliver(edit sender: Link, edit receiver: Link, now: MonotonicTime) {
  while sender.next_message() is some(message) { receiver.receive(message, now) }
}

fn handle_events(edit link: Link) {
  while link.next_event() is some(event) {
    match event {
      :requested(job, _) if link.is_wanted(job) => {
        link.report(job, new_progress())
        if job.serial == 1 {
          link.answer(job, new_answer())
        } else {
          link.reject(job, new_failure())
        }
      }
      :requested(_, _) => {}
      :unwanted(job) => link.stop(job)
      :started(call, _) | :progressed(call, _) | :handed_back(call, _) =>
        Console.print("{call.serial} {event.name}")
      :ended(call, outcome) => Console.print("{call.serial} {outcome.name}")
    }
  }
}

fn main() {
  numbers = NumberRange { first: 1, last: 1 }
  var client = Link.new(numbers, uuid.v4(Random.bytes(16)))
  var server = Link.new(numbers, uuid.v4(Random.bytes(16)))
  timeouts = Timeouts { idle: 5s, total: 1m }
  start = Clock.monotonic()

  // Call 0 gets the only number, and the rest are queued. Only the last has a queue timeout.
  client.set_queue_limit(5)
  first = client.call(new_request(), timeouts, start)
  for _ in 1..=4 { _ = client.call(new_request(), timeouts, start) }
  client.set_queue_timeout(2s)
  last = client.call(new_request(), timeouts, start)
  if client.number_of(first) == 1 and client.is_queued(last) and not client.can_call() {
    Console.print("{client.counts().queued} queued")
  }

  now = client.next_deadline() else panic("calls are waiting")
  client.advance(now)
  if client.is_waiting(first) { client.cancel(first) }
  for _ in 0..3 {
    deliver(edit client, edit server, now)
    handle_events(edit server)
    deliver(edit server, edit client, now)
  }

  client.disconnect()
  handle_events(edit client)
}
