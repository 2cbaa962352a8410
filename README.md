# awaiting
Matches replies to calls in both directions over one connection, with progress reports, deadlines, cancellation and safe reuse of a small range of numbers.

Each end of the connection has an `Endpoint`, which does no input or output. You give it your calls, the messages that arrive and the time. It gives you messages to send, and one outcome for each call: answered, failed, canceled, timed out or disconnected.

## Using it
Add the package with `stet add PATH/TO/THIS/FOLDER local/awaiting`. This program prints `progress: 50%` and then `answer: 5`.

```stet
import local/awaiting { Endpoint, NumberRange, Timeouts }
import uuid

// These are your own types for a request, an answer, a report of progress and a failure.
type Link = Endpoint<Text, Int, u8, Text>

// This stands in for a connection. A message can be written as JSON or bytes if its payloads can.
fn deliver(edit sender: Link, edit receiver: Link) {
  while sender.next_message() is some(message) {
    receiver.receive(message, Clock.monotonic()) catch violation {
      Log.line("{violation}")
      receiver.disconnect()
    }
  }
}

fn handle_events(edit link: Link) {
  while link.next_event() is some(event) {
    match event {
      :requested(job, word) => {
        link.report(job, 50)
        link.answer(job, word.size)
      }
      :unwanted(job) => link.stop(job)
      // These two only come if you set a queue limit.
      :started(_, _) | :handed_back(_, _) => {}
      :progressed(_, percent) => Console.print("progress: {percent}%")
      :ended(_, :answered(size)) => Console.print("answer: {size}")
      :ended(call, outcome) => Console.print("call {call.serial}: {outcome.name}")
    }
  }
}

fn main() {
  numbers = NumberRange { first: 1, last: 255 }
  var client = Link.new(numbers, uuid.v4(Random.bytes(16)))
  var server = Link.new(numbers, uuid.v4(Random.bytes(16)))

  // This times out after 5 seconds with no progress, and after a minute whatever happens.
  call = client.call("hello", Timeouts { idle: 5s, total: 1m }, Clock.monotonic())

  while client.is_waiting(call) {
    deliver(edit client, edit server)
    handle_events(edit server)
    deliver(edit server, edit client)
    client.advance(Clock.monotonic())
    handle_events(edit client)
  }
}
```

With a real connection, wait for a message or for `next_deadline()`, whichever comes first, and call `receive` or `advance`. Then take all the events and all the messages. demo/main.stet has calls in both directions, sends them as JSON, and shows all five outcomes and the queue.

| Method | What it does |
|-|-|
| `Endpoint.new(range, id)` | Makes one end of a connection. Each of its calls and jobs has that id as its `endpoint`. The id is never sent. |
| `call(request, timeouts, now)` | Makes a call, and returns a `Call`, which can be a Map's key. It fails if every number is in use and the queue is full, or the connection has ended, which `can_call()` tells you first. |
| `set_queue_limit(limit)` | Sets how many calls may be queued. It starts at 0. |
| `set_queue_timeout(timeout)` | Sets how long a call may stay queued, or clears that if you pass `none`. It starts as none, and you can read it as `queue_timeout`. |
| `cancel(call)` | Ends a call at once, and asks the peer to stop if the call was sent. |
| `report(job, progress)` | Reports progress on a `Job`, which is one of the peer's calls. That restarts its idle timeout. |
| `answer(job, answer)`, `reject(job, failure)`, `stop(job)` | Finish a job. If the peer's call is still waiting, it ends as answered, failed or canceled. |
| `is_waiting(call)`, `is_wanted(job)` | Say whether a call has yet to end, and whether a job is still worth working on. |
| `is_queued(call)`, `number_of(call)` | Say whether a call is queued, and which number it has. A call that's queued or has ended has none. |
| `counts()` | Returns how many calls are `queued`, how many are `numbered` and still waiting, and how many numbers are held for `abandoned` ones. All three are 0 after a disconnect. |
| `receive(message, now)` | Times out the calls that are due, and then takes in a message. If it's a reply with a number that isn't held, or a request with one that's in use or out of range, it's dropped and this fails with a `Violation`. |
| `advance(now)`, `next_deadline()` | Time out the calls that are due, and say when the next one is. |
| `disconnect()` | Ends every call and job, and drops unsent messages. Later messages are ignored. |
| `next_message()`, `next_event()` | Return what to send and what has happened, oldest first. Both queues grow until you take from them. |

`cancel`, `report`, `answer`, `reject` and `stop` return false, and do nothing, if the call or job is already over, or is another Endpoint's. So does `report` if the job is unwanted. A step takes time logarithmic in the number of waiting calls, queued or not, for each call that it touches. Memory depends on how many calls were open at once, and not on the size of the range, the queue's limit or how many calls have been made.

### Releasing your program
`stet release` needs nothing more from you, with or without `must only panic explicitly`. If your program has any claim of its own, its release also proves the package's claims again, for your payloads. That takes about a minute the first time for each type of Endpoint.

A payload can be any type that owns its data, even one that can't be copied. Two kinds can't be released, and `stet check` refuses them: one that borrows, such as a `Str` or a `json.Value`, and one that `must finish`, since an Endpoint drops some payloads.

## Queueing calls
Set a limit, and a call that finds every number held is queued and not refused. With the helpers above, this sends 1,000 calls through 255 numbers, and prints `745 queued` and then 1,000 answers.

```stet
fn main() {
  numbers = NumberRange { first: 1, last: 255 }
  var client = Link.new(numbers, uuid.v4(Random.bytes(16)))
  var server = Link.new(numbers, uuid.v4(Random.bytes(16)))

  client.set_queue_limit(10_000)
  for _ in 0..1000 { _ = client.call("hello", Timeouts { idle: 5s, total: 1m }, Clock.monotonic()) }
  Console.print("{client.counts().queued} queued")

  while client.next_deadline() is not none {
    deliver(edit client, edit server)
    handle_events(edit server)
    deliver(edit server, edit client)
    client.advance(Clock.monotonic())
    while client.next_event() is some(event) {
      match event {
        :handed_back(_, word) => Console.print("{word} was never sent, so it's safe to retry")
        :ended(_, :answered(size)) => Console.print("answer: {size}")
        :ended(call, outcome) => Console.print("call {call.serial}: {outcome.name}")
        else => {}
      }
    }
  }
}
```

- **A queued call counts as waiting,** and keeps the same `Call` for life. It has no number, and nothing is sent for it. The peer needs no queue.
- **When a last reply frees a number, the oldest queued call gets it** in the same `receive`. Its request is that step's last message, and `:started(call, number)` is its last event. A call that was never queued has no such event.
- **The hard deadline counts from when you made the call,** and is a queued call's only deadline unless you set a queue timeout. The idle timeout starts at the time that you give with the reply that frees the number, or when the call was made, if that's later. Calls time out before a reply is taken in, so a queued call that's due never starts.
- **A call that's canceled, times out or is disconnected in the queue gives you its request back,** in a `:handed_back(call, request)` event just before its `:ended`. The peer never saw it, so you can safely retry. A call that ever had a number isn't handed back.
- **You can change the limit at any time.** Lowering it ends no call. While every number is held, new calls are refused with `:no_free_number` until fewer than the limit are queued.

**Numbers don't rest while calls are queued,** since each is reused as soon as it's freed. So a repeated reply may go unnoticed, and be taken for the next call's.

### Limiting how long a call stays queued
A queue timeout helps when you make calls faster than the peer finishes them, for more than a short burst. Without one, the queue grows until calls leave it with too little of their total left. Each then takes up a number and the peer's time, and times out anyway. With one, some calls give up before they're sent, so that the rest can finish.

```stet
client.set_queue_limit(10_000)
client.set_queue_timeout(2s)

// This waits at most 2 seconds for a number, so if it starts, it has at least 8 left.
call = client.call("hello", Timeouts { idle: 5s, total: 10s }, Clock.monotonic())
```

Say that you make 300 of those calls a second through 255 numbers, and each job takes a second. With no queue timeout, none is answered after about a minute. With this one, more than 45,000 of 54,000 are answered in three minutes, and the others are handed back.

Choose one that leaves a job enough of the total. It doesn't make the peer any faster, and if it's too short, it ends calls in a burst that would have got through.

- **It counts from when you made the call,** and `next_deadline()` includes it. A call that hasn't started by then has its request handed back and ends as timed out, and nothing is sent. The hard deadline still ends the call if that comes first.
- **It only counts while the call is queued.** It does nothing to a call that has started, or that got a number at once.
- **A call keeps the setting that was there when you made it.** So you can change it at any time, or clear it with `set_queue_timeout(none)`, and no queued call is touched.
- **If it's zero or less,** a call is still queued, and times out at the next `advance` or `receive`.

## Which number a call gets
A new call gets the lowest number that has never been used on this connection. But if there's none, or if 1,024 or more freed numbers are resting, it gets the one that was freed longest ago.

A number is freed when its last reply is received. So an abandoned call's number joins the line when the peer confirms it, and not when the call ends. A resting number is free: it never causes a refusal, and no call waits for it.

A reply of any kind that has a resting number fails with `:unexpected_reply`, and reaches no call. That's how you hear of a peer that answers twice, or reports just after its answer.

**This can't catch every repeat.** If the range is small or nearly full, calls are queued, or the repeat is very late, its number may be in use again. The new call then gets it as its own, and there's no `Violation` for it.

## What it needs from you
- **A connection that delivers each message once and in order,** or breaks. Send messages in the order that `next_message` returns them.
- **A peer that sends nothing more for a call after its last reply,** as an Endpoint does. A repeated reply is only caught while its number is resting.
- **The same range at both ends.** Numbers are u32s. Each direction has the whole range to itself, so its size also limits how many jobs the peer can open.
- **Finish every job, even an unwanted one.** A call that's canceled or times out ends at once, but its number is held until the peer finishes the job. A late answer frees the number and is dropped, so the work may have been done.
- **Call `disconnect` when the connection ends.** The peer's Endpoint sends no word of its own disconnect. Until you call it, your calls just time out, and their numbers stay held.
- **A new Endpoint for each connection, with a new id.** A random one will do. Then a worker that outlives its connection can't answer a call on the next. Two Endpoints with the same id can take each other's calls and jobs for their own.

### How good work can be lost
Even if both ends keep to the protocol, you have to watch for these.
- **Nested calls can block each other.** Say that your call makes the peer call you back, and you make one more call to answer that. If the outer calls hold every number, the inner ones are queued behind them or refused. With 255 numbers and a queue, a burst of 254 is all answered, and one of 255 all times out. So keep fewer such outer calls open, queued or not, than the range has numbers, and fewer still if they nest deeper.
- **A pause can throw good answers away.** A reply is judged by the time that you give with it, and not by when it arrived. So if your program pauses until a call's deadline, and then gives the present time, the call times out even though its answer came in time. If you know when messages arrived, give those times to `receive`, and hand the messages over before you `advance` to the present.
- **Shutting down can lose an answer.** When `answer` returns true, its message is only ready to be taken. `disconnect` drops the messages that you haven't taken, and no event says so. So before you close a connection on purpose, take and send all the messages, and only then disconnect.

## What's proved
A *last reply* is an answer, a failure or word that the job has stopped. A number is *held* from when a call gets it until its last reply is received. A message counts as *sent* once it's ready for `next_message`.

### Of one Endpoint, whatever you and the peer do
**Outcomes**
- Every call, queued or not, is either still waiting or has exactly one `:ended` event, whose outcome fits how it ended.
- An answer, a failure or a report that's in time goes, unchanged, to the call that has its number.
- A job is reported as unwanted once, if the peer cancels it or you disconnect while it's still wanted, and at no other time.
- After `disconnect`, no call is waiting, no job is open, nothing is sent and messages change nothing.

**Deadlines**
- `advance` and `receive` time out every call whose deadline has come, and no other. They go in the order of the deadlines, and then oldest first. A call that leaves the queue with no idle time left times out at the next of them.
- Only `cancel`, `disconnect` or a last reply ends a call before its deadline.
- Progress never moves a call's deadline past its hard deadline, or brings it closer.
- `next_deadline` is exactly the earliest deadline of any waiting call. After `advance(now)` it's later than now, or none, so a loop that sleeps until then doesn't spin.

**The queue**
- A call is never queued when as many calls as the limit, or more, are queued already. While you're connected and fewer are queued, no call is refused.
- No call is queued while a number is free. A freed number goes at once to the oldest queued call that isn't due, and only then is there a `:started` event.
- Queueing never moves a call's hard deadline. Its idle timeout starts when it leaves the queue, and never before it was made.
- A queued call's deadline is the earlier of its hard deadline and the end of the queue timeout that was set when it was made. If `advance` or `receive` finds that it has come, the call never starts, and its request is handed back.
- A queue timeout never ends a call that has a number. Changing it, or the queue's limit, changes no call.
- Each call's request is still queued, or has been sent once, or has been handed back once, and never two of those. It's handed back unchanged, just before the call's ending.

**Numbers**
- A new call never gets a number that's held, and only a last reply from the peer frees one.
- While you're connected and a number is free, no call is refused.
- Each call gets exactly the number that "Which number a call gets" says, and keeps it while it waits.
- A freed number is never used again ahead of one that was freed before it. While the range has a number that was never used, a freed number rests until at least 1,023 others have been freed after it.

**Messages**
- Requests, progress and last replies are sent once, with the right number and an unchanged payload. Requests are sent in the order that their calls were made.
- A call with a number that you cancel, or that times out, sends exactly one cancel. A queued one sends nothing.
- Messages and events come out oldest first, and none is lost, except that `disconnect` drops the messages that you haven't taken. A request that's dropped like that isn't handed back.

**Mistakes**
- While connected, `receive` fails exactly if a request's number is out of range or has an open job, or a reply's number isn't held. The `Violation` says which, and has that number. A resting number isn't held, and a reply with one reaches no call and extends no deadline.
- Canceling a call that has ended, or replying to a job that you've finished, changes nothing, even once its number has been reused.
- Using a call or a job from an Endpoint with a different id changes nothing, and it's never said to be waiting or wanted.
- No method panics, except as "Where the proofs stop" says.

### Of two Endpoints, whatever their users do
These hold however late messages arrive. Either end may disconnect at any point while the other carries on, and what it had sent may or may not arrive. The claims are in proved.stet.
- You never get another call's answer. Each answer, failure and report that a call gets was given for that call's own job, and each job has its own call's request.
- The peer never gets a job for a call whose request was handed back.
- A late cancel never reaches the next job with its number. While an end is connected, it's only told that a job is unwanted if that job's own call has ended. A call only ends as canceled if you canceled it or the peer stopped its job.
- A number is held while a reply with it could still arrive, so it's never reused too soon. Until one end disconnects, it's held for no longer than that, so none leaks.
- Neither ever reports a violation.

### Where the proofs stop
- The two-endpoint proof assumes that both ends have the same range, and that messages arrive once and in order, or stop arriving. It passes them as values, and not as JSON or bytes.
- It doesn't say that a message ever arrives, or that the peer ever finishes a job.
- Nothing checks that you give each Endpoint a different id.
- The proofs are checked with Int for each payload, which the package only passes on. A program with no claim of its own doesn't prove them again for its payloads. They rely on the claims of std, such as those of its SortedMap.
- Two panics are allowed: the counters of calls and jobs stop at 2^56, and std's SortedMap at 2^48 entries, which would take petabytes of memory. Running out of memory isn't covered.
- Your own code panics if it makes a range whose `first` is above its `last`, or passes a queue limit below 0 or above 2^56. So check those if they come from outside.

## What's only tested
- The JSON and the bytes of each message.
- Payloads that can't be copied.
- That a separate program can be released. The scripts in test/ and slow/ release this page's two programs, and one that uses every method with several kinds of payload, with and without a claim of its own.
- That the three counts agree with what has happened to each call. It's proved that they count what the Endpoint keeps, and are 0 after a disconnect.
- That a queue timeout keeps calls being answered under overload, for the example above.
- That memory doesn't grow with the number of calls that have been made. That it doesn't grow with the queue's limit was only measured.
- Speed: a million calls open at once take about 3 microseconds a call for both ends together. The same test disconnects with that many open. Another queues a million, which take about as long to cancel, time out or answer, with or without queue timeouts.

The tests also compare an Endpoint with a plain model, under a peer that may send anything and a limit and a queue timeout that keep changing, before and after a disconnect. And they run two Endpoints that call each other at once, with and without queues, including after one has disconnected. In ranges of about 1,024 numbers and of billions, they check each call's number while the peer repeats every kind of reply.
