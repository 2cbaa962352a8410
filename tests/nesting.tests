// Each outer call makes the peer call back, and answering that takes one more call. README.md warns
// that the outer calls have to leave a number for those.
import awaiting { Call, Counts, Job }
import ./helpers { TestEndpoint, TestEvent, deliver, events_of, queueing, start, usual }

type Side {
  end: TestEndpoint,
  // The job that each nested call was made for.
  jobs: Map<Call, Job> = Map(),
  answered_outer: List<Call> = [],
}

fn Side.new() -> Side { Side { end: queueing(last: 255, limit: 1000) } }

fn Side.handle(edit self, event: TestEvent) {
  match event {
    :requested(job, "inner") => @end.answer(job, 5)
    :requested(job, request) => {
      call = @end.call(if request == "outer" { "back" } else { "inner" }, usual, start)
      @jobs[call] = job
    }
    :ended(call, :answered(5)) if @jobs.get(call) is some(job) => @end.answer(job, 5)
    :ended(call, :answered(5)) => @answered_outer.push(call)
    :started(_, _) => {}
    else => panic("nothing else happens before a deadline")
  }
}

// Handles all that the peer has sent, and returns whether there was anything.
fn Side.hear_from(edit self, edit peer: Side) -> Bool {
  has_heard = deliver(edit peer.end, edit @end)
  for event in events_of(edit @end) { @handle(event) }
  has_heard
}

// Makes the outer calls, and then delivers messages until there are none.
fn burst(edit here: Side, size: Size) -> List<Call> {
  var peer = Side()
  calls = List.filled_by(size, _ => here.end.call("outer", usual, start))
  while peer.hear_from(edit here) or here.hear_from(edit peer) {}
  calls
}

test "nested calls are all answered if the outer ones leave a number free" {
  var here = Side()
  calls = burst(edit here, 254)
  expect here.answered_outer == calls
  expect here.end.counts() == Counts { queued: 0, numbered: 0, abandoned: 0 }
}

test "outer calls that hold every number time out, with their inner calls still queued" {
  var here = Side()
  calls = burst(edit here, 255)
  expect here.end.counts() == Counts { queued: 255, numbered: 255, abandoned: 0 }
  expect here.jobs.count((inner, _) => here.end.is_queued(inner)) == 255

  here.end.advance(start + 5s)
  expect events_of(edit here.end) == calls.map(call => TestEvent.ended(call, :timed_out))
  expect here.end.counts() == Counts { queued: 255, numbered: 0, abandoned: 255 }
}
