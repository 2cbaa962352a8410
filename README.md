# awaiting
This package matches replies to calls when you send several requests down one connection. Both ends can make calls. It handles progress reports, deadlines and cancellation, and safely reuses a small range of call numbers.

Each end of the connection has an `Endpoint`, which does no input or output. You give it your calls, the messages that arrive and the time. It gives you messages to send, and events that tell you what has happened.

## Using it
Add the package with `stet add PATH/TO/THIS/FOLDER local/awaiting`. This program prints `progress: 50%` and then `answer: 5`.

```stet
import local/awaiting { Endpoint, NumberRange, Timeouts }
import uuid

// These are your own types for a request, an answer, a report of progress and a failure.
type Link = Endpoint<Text, Int, u8, Text>

// This stands in for a connection. A message can be written as JSON or bytes if its payloads can.
fn deliver(edit sender: Link, edit receiver: Link) {
  while sender.next_message() is some(message) {
    receiver.receive(message, Clock.monotonic()) catch violation {
      Log.line("{violation}")
      receiver.disconnect()
    }
  }
}

fn handle_events(edit link: Link) {
  while link.next_event() is some(event) {
    match event {
      :requested(job, word) => {
        link.report(job, 50)
        link.answer(job, word.size)
      }
      :unwanted(job) => link.stop(job)
      // These two only come if you set a queue limit.
      :started(_, _) | :handed_back(_, _) => {}
      :progressed(_, percent) => Console.print("progress: {percent}%")
      :ended(_, :answered(size)) => Console.print("answer: {size}")
      :ended(call, outcome) => Console.print("call {call.serial}: {outcome.name}")
    }
  }
}

fn main() {
  numbers = NumberRange { first: 1, last: 255 }
  var client = Link.new(numbers, uuid.v4(Random.bytes(16)))
  var server = Link.new(numbers, uuid.v4(Random.bytes(16)))

  // This times out after 5 seconds with no progress, and after a minute whatever happens.
  call = client.call("hello", Timeouts { idle: 5s, total: 1m }, Clock.monotonic())

  while client.is_waiting(call) {
    deliver(edit client, edit server)
    handle_events(edit server)
    deliver(edit server, edit client)
    client.advance(Clock.monotonic())
    handle_events(edit client)
  }
}
```

With a real connection, wait for a message or for `next_deadline()`, whichever comes first, and call `receive` or `advance`. Then take all the events and all the messages, since they pile up until you do. demo/main.stet has calls in both directions, sends them as JSON, and shows every outcome and the queue. The top of awaiting.stet says where to find each method and its exact claims.

### Making calls
`call` returns a `Call`, which can be a Map's key. It fails if the connection has ended, or if every number is held and the queue is full, and `can_call()` tells you that first. Each call gets one `:ended` event, which says that it was answered, failed, was canceled, timed out or was disconnected. Until then, `is_waiting(call)` is true, and `number_of(call)` gives its number if it has one.

A call times out once it has gone for `idle` with no report of progress. It also times out after `total` whatever was reported, which is its *hard deadline*. `advance` times out the calls that are due, in the order of their deadlines and then oldest first. `receive` does the same before it takes in its message.

A call that times out, or that you `cancel`, ends at once, and the peer is asked to stop. Its number is still *held* until the peer's *last reply*, which is an answer, a failure or word that the work has stopped. A late answer frees the number and is dropped, so the work may have been done.

### Answering calls
Each of the peer's calls comes as a `:requested` event with a `Job`. You can `report` progress on it, which restarts the call's idle timeout. Finish it with `answer`, `reject` or `stop`, and a call that's still waiting ends as answered, failed or canceled. If the peer cancels it, or you disconnect, you get an `:unwanted` event, `is_wanted(job)` turns false, and reports are refused.

Those four methods and `cancel` return false, and do nothing, if the job or call is already over or is another Endpoint's.

### What it needs from you
- **Send messages in the order that you take them,** over a connection that delivers each once and in order, or breaks. A cancel that's overtaken can end the wrong call.
- **Use the same range at both ends,** or calls outside the peer's range will be lost. Numbers are u32s. Each direction has the whole range to itself, so its size also limits how many jobs the peer can open.
- **Finish every job, even an unwanted one,** or the peer never gets its number back. In the same way, a peer that hangs can use up all of your numbers, and it's up to you to give up on it.
- **Call `disconnect` when the connection ends.** That ends every call and job, and later messages are ignored. The peer's Endpoint sends no word of its own disconnect, so until you call it, your calls just time out and their numbers stay held.
- **Make a new Endpoint for each connection, with a new id,** which is never sent. Each call and job has it as its `endpoint`, so a worker that outlives its connection can't answer a call on the next. Nothing checks that ids differ, and two Endpoints with the same one can take each other's calls and jobs for their own.
- **Check a range or a queue limit that comes from outside.** Your own code panics if a range's `first` is above its `last`, or a limit is below 0 or above 2^56.

### How good work can be lost
- **Shutting down can lose an answer.** When `answer` returns true, its message is only ready to be taken. `disconnect` drops the messages that you haven't taken, and no event says so. So send them all before you close a connection on purpose.
- **A pause can throw good answers away.** A reply is judged by the time that you give with it. So if your program pauses until a call's deadline, and then gives the present time, the call times out even though its answer came in time. If you know when messages arrived, give those times to `receive` before you `advance` to the present.
- **Nested calls can block each other.** Say that your call makes the peer call you back, and you make one more call to answer that. If the outer calls hold every number, the inner ones are queued behind them or refused. With 255 numbers and a queue, a burst of 254 is all answered, and one of 255 all times out. So keep fewer such outer calls open, queued or not, than the range has numbers, and fewer still if they nest deeper.

## Queueing calls
The queue's limit starts at 0. If you raise it, a call that finds every number held waits for one, and the peer needs no queue of its own. With this `main` in place of the one above, the program prints `745 queued` and then 1,000 answers.

```stet
fn main() {
  numbers = NumberRange { first: 1, last: 255 }
  var client = Link.new(numbers, uuid.v4(Random.bytes(16)))
  var server = Link.new(numbers, uuid.v4(Random.bytes(16)))

  client.set_queue_limit(10_000)
  for _ in 0..1000 { _ = client.call("hello", Timeouts { idle: 5s, total: 1m }, Clock.monotonic()) }
  Console.print("{client.counts().queued} queued")

  while client.next_deadline() is not none {
    deliver(edit client, edit server)
    handle_events(edit server)
    deliver(edit server, edit client)
    client.advance(Clock.monotonic())
    while client.next_event() is some(event) {
      match event {
        :handed_back(_, word) => Console.print("{word} was never sent, so it's safe to retry")
        :ended(_, :answered(size)) => Console.print("answer: {size}")
        :ended(call, outcome) => Console.print("call {call.serial}: {outcome.name}")
        else => {}
      }
    }
  }
}
```

A queued call counts as waiting, but `is_queued(call)` is true, and nothing is sent for it. When a last reply frees a number, the oldest queued call that isn't due gets it in the same `receive`, and you get a `:started` event. Its hard deadline counts from when you made it. Its idle timeout starts at the time that you give with that reply, or when the call was made, if that's later.

A call that ends in the queue gives you its request in a `:handed_back` event, just before its `:ended`. The peer never saw it, so you can safely retry. A call that ever had a number isn't handed back, even if a disconnect drops its request before you take it.

You can change the limit at any time. Lowering it ends no call, but no more are queued until the queue is under it. `counts()` says how many calls are `queued`, how many are `numbered` and still waiting, and how many numbers are held for `abandoned` ones. All three are 0 after a disconnect.

### Limiting how long a call stays queued
If you keep making calls faster than the peer finishes them, they leave the queue with too little of their total left. Each then takes up a number and the peer's time, and times out anyway. A queue timeout makes some give up before they're sent, so that the rest can finish.

```stet
client.set_queue_limit(10_000)
client.set_queue_timeout(2s)

// This waits at most 2 seconds for a number, so if it starts, it has at least 8 left.
call = client.call("hello", Timeouts { idle: 5s, total: 10s }, Clock.monotonic())
```

Say that you make 300 of those calls a second through 255 numbers, and each job takes a second. With no queue timeout, none is answered after about a minute. With this one, more than 45,000 of 54,000 are answered in three minutes. Choose one that leaves a job enough of the total. It doesn't make the peer any faster, and if it's too short, it ends calls in a burst that would have got through.

The timeout counts from when you made the call, and only while it's queued. The call times out then, or at its hard deadline if that comes first. If the timeout is zero or less, a call is still queued, and times out at the next `advance` or `receive`. The setting starts as `none`, and you can read it as `queue_timeout`. Changing it, even back to `none`, only affects later calls.

## When the peer breaks the protocol
`receive` drops a message and fails with a `Violation` if it's a request whose number is in use or out of range, or a reply whose number isn't held.

A peer must send nothing for a call after its last reply. To catch one that does, a freed number *rests* before it's used again. A new call gets the lowest number that was never used. But if there's none, or if 1,024 or more are resting, it gets the one that was freed longest ago. A resting number is free, so no call waits for it or is refused because of it.

**This can't catch every repeat.** If the range is small or nearly full, or the repeat is very late, its number may be in use again. While calls are queued, numbers don't rest at all. The new call then takes the repeat for its own reply, with no `Violation`, and its real reply may in turn go to the call after it.

## Releasing your program
`stet release` needs nothing more from you, with or without `must only panic explicitly`. If your program has any claim of its own, its release also proves the package's claims again, for your payloads. That takes about a minute the first time for each type of Endpoint.

A payload can be any type that owns its data, even one that can't be copied. `stet check` refuses one that borrows, such as a `Str` or a `json.Value`. It also refuses one that `must finish`, since an Endpoint drops some payloads.

## What's proved
These hold of one Endpoint, whatever you and the peer do. A message counts as *sent* once it's ready for `next_message`.
- Every call is either still waiting or has ended exactly once, with the outcome that fits. A reply that's in time goes, unchanged, to the call that has its number.
- `advance` and `receive` time out every call that's due, and no other, and `next_deadline` is exactly the earliest deadline. Neither progress nor the queue keeps a call past its hard deadline.
- Each call gets the number that's described above, and never one that's held. Only a last reply frees a number.
- While you're connected, a call is refused exactly if no number is free and the queue is at its limit or over it. It's only queued if no number is free, and calls are sent in the order that they were made.
- Each request is still queued, or has been sent once, or has been handed back once, and never two of those. A call that `advance` or `receive` finds past its queue timeout never starts.
- Messages and events come out oldest first, with their payloads unchanged. None is lost or repeated, apart from the messages that `disconnect` drops. After that, no call or job is open, and nothing is sent.
- While you're connected, `receive` fails for exactly the violations above. A call or a job that's over, or is from an Endpoint with another id, can't be used to change anything.
- No method panics, unless a counter of calls or jobs reaches 2^56, or 2^48 calls are waiting. Running out of memory isn't covered.

These hold of two Endpoints, however late their messages arrive, and even if either disconnects. The claims are in proved.stet.
- You never get another call's answer, failure or report, and each job has its own call's request. The peer never gets a job for a request that was handed back.
- A late cancel never reaches the next job with its number, and neither end ever reports a violation.
- A number is held while a reply with it could still arrive. Until one end disconnects, it's held for no longer than that, so none leaks.

That proof assumes that both ends have the same range, and that messages arrive once and in order, or stop arriving. It passes them as values, and not as JSON or bytes. It doesn't say that a message ever arrives, or that the peer ever finishes a job.

All the proofs are checked with Int for each payload, which the package only passes on, and a program with no claim of its own doesn't prove them again. They rely on the claims of std, such as those of its SortedMap.

## What's only tested
- Each message keeps its JSON and its bytes, and payloads that can't be copied work.
- A separate program can be released. The scripts try this page's two programs, and one that uses every method with several kinds of payload, with and without a claim of its own.
- The three counts agree with what has happened to each call. It's only proved that they count what the Endpoint keeps, and are 0 after a disconnect.
- A queue timeout keeps calls being answered under the overload above.
- Memory depends on how many calls were open at once, and not on the size of the range or how many calls have been made. That it doesn't grow with the queue's limit was only measured.
- A million calls open at once take about 3 microseconds each, for both ends together, and a million queued calls take about as long. By design, a step takes time logarithmic in the number of waiting calls, for each call that it touches.

The tests also compare an Endpoint with a plain model, under a peer that may send anything, and run two Endpoints that call each other at once.

## Where the tests are
- tests/ has the tests that `stet test` runs, with their shared helpers in tests/helpers.tests.
- test/ has the scripts that `stet test --scripts` adds. They run a million calls, release programs that use the package, and check that a wrong count fails the proofs.
- slow/ has a script that takes too long for the gate, so you run it by hand.
