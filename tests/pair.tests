// Connects two endpoints that call each other at once, over wires that delay messages. Every
// request is different, and its replies quote it, so a reply that reaches the wrong call shows.
import awaiting { Call, Endpoint, Job, Message, Number, NumberRange, Timeouts }
import random
import ./helpers { new_id, start }

const numbers = NumberRange { first: 1, last: 2 }
const timeouts = Timeouts { idle: 2s, total: 5s }

// Each payload is the position of the call among those that its side has made.
type Made {
  call: Call,
  at: MonotonicTime,
  queue_timeout: Duration?,
  endings: Int = 0,
  was_abandoned: Bool = false,
  was_handed_back: Bool = false,
}

fn Made.has_outwaited_queue(self, now: MonotonicTime) -> Bool {
  @queue_timeout is some(timeout) and now - @at >= timeout
}

type Work { job: Job, request: Int, is_finished: Bool = false }

type Side {
  endpoint: Endpoint<Int, Int, Int, Int>,
  made: List<Made> = [],
  work: List<Work> = [],
  // What this side has sent, and the other has yet to receive.
  wire: Deque<Message<Int, Int, Int, Int>> = Deque(),
}

fn Side.new() -> Side { Side { endpoint: Endpoint.new(numbers, new_id()) } }

// A pick counts back from the newest call or job, whether or not it's over.
type Pick = u8 where it <= 2

type Action =
  | call
  | set_limit(Pick)
  | set_queue_timeout(seconds: Pick?)
  | cancel(Pick)
  | report(Pick)
  | answer(Pick)
  | reject(Pick)
  | stop(Pick)
  | receive
  | advance

// Whether anything could still bring the other side a reply with this number.
fn Side.may_reply_to(self, number: Number) -> Bool {
  @work.any(work => work.job.number == number and not work.is_finished)
    or @wire.any(message => match message {
      :request(_, _) | :cancel(_) => false
      :progress(about, _) | :answer(about, _) | :failure(about, _) | :stopped(about) =>
        about == number
    })
}

fn Side.finish(edit self, at: Int, finish: fn(edit Endpoint<Int, Int, Int, Int>, Work) -> Bool) {
  edit work = @work.get(at) else return
  expect finish(edit @endpoint, work) == not work.is_finished
  work.is_finished = true
}

fn Side.act(edit self, edit peer: Side, action: Action, now: MonotonicTime) {
  newest_job = @work.size - 1
  match action {
    :call => if @endpoint.can_call() {
      call = @endpoint.call(@made.size, timeouts, now)
      expect @endpoint.is_queued(call)
        or (@endpoint.number_of(call) is some(number) and not peer.may_reply_to(number))
      @made.push(Made { call, at: now, queue_timeout: @endpoint.queue_timeout })
    }
    :set_limit(limit) => @endpoint.set_queue_limit(limit)
    :set_queue_timeout(pick) => @endpoint.set_queue_timeout(pick.map(seconds => 1s * seconds))
    :cancel(pick) => if edit @made.get(@made.size - 1 - pick) is some(made) {
      if @endpoint.cancel(made.call) { made.was_abandoned = true }
    }
    :report(pick) => if @work.get(newest_job - pick) is some(work) {
      @endpoint.report(work.job, work.request)
    }
    :answer(pick) =>
      @finish(newest_job - pick, (edit end, work) => end.answer(work.job, work.request))
    :reject(pick) =>
      @finish(newest_job - pick, (edit end, work) => end.reject(work.job, work.request))
    :stop(pick) => @finish(newest_job - pick, (edit end, work) => end.stop(work.job))
    // A violation fails the test, since neither side breaks the protocol.
    :receive => if peer.wire.pop_front() is some(message) { @endpoint.receive(message, now) }
    :advance => @endpoint.advance(now)
  }

  while @endpoint.next_message() is some(message) { @wire.push_back(message) }
  @handle_events(peer, now)
}

fn Side.handle_events(edit self, peer: Side, now: MonotonicTime) {
  while @endpoint.next_event() is some(event) {
    match event {
      :requested(job, request) => {
        // Requests arrive once, in the order that their calls were made.
        expect @work.all(work => work.request < request) and not peer.made[request].was_handed_back
        @work.push(Work { job, request })
      }
      :unwanted(job) => {
        work = @work.first_where(work => work.job == job) else panic("it was never requested")
        expect peer.made[work.request].was_abandoned or not @endpoint.is_connected
      }
      :started(call, number) => {
        expect @endpoint.number_of(call) == number and not peer.may_reply_to(number)
        expect @made.any(made => made.call == call and not made.has_outwaited_queue(now))
      }
      :handed_back(call, request) => {
        edit made = @made[request]
        expect made.call == call and made.endings == 0 and not made.was_handed_back
        expect peer.work.all(work => work.request != request)
        made.was_handed_back = true
      }
      :progressed(call, request) => {
        made = @made[request]
        expect made.call == call and made.endings == 0 and now < made.at + timeouts.total
      }
      :ended(call, outcome) => {
        request = @made.find_where(made => made.call == call) else panic("it was never made")
        edit made = @made[request]
        made.endings += 1
        match outcome {
          :answered(quoted) | :failed(quoted) =>
            expect quoted == request and now < made.at + timeouts.total
          :timed_out => {
            // A queue timeout only ends a call that never had a number.
            expect now >= made.at + timeouts.idle
              or (made.was_handed_back and made.has_outwaited_queue(now))
            made.was_abandoned = true
          }
          :canceled => {}
          :disconnected => expect not @endpoint.is_connected
        }
      }
    }
  }
}

// What it has already put on the wire can still arrive.
fn Side.disconnect(edit self, peer: Side, now: MonotonicTime) {
  @endpoint.disconnect()
  expect @endpoint.next_message() is none
  for edit work in @work { work.is_finished = true }
  @handle_events(peer, now)
  expect @made.all(made => made.endings == 1)
}

type Pair { left: Side, right: Side, now: MonotonicTime = start }
type Step = left(Action) | right(Action) | pass_second
type Ending = settle | disconnect

fn Pair.take_step(edit self, step: Step) {
  match step {
    :left(action) => @left.act(edit @right, action, @now)
    :right(action) => @right.act(edit @left, action, @now)
    :pass_second => @now += 1s
  }
}

// Delivers all that the peer has sent, and finishes every job.
fn Side.catch_up(edit self, edit peer: Side, now: MonotonicTime) {
  while not peer.wire.is_empty() { @act(edit peer, :receive, now) }
  for at in 0..@work.size {
    @finish(at, (edit end, work) => end.answer(work.job, work.request))
  }

  @act(edit peer, :advance, now)
}

fn Side.expect_every_number_free(edit self, now: MonotonicTime) {
  @endpoint.set_queue_limit(0)
  for _ in numbers.first..=numbers.last { _ = @endpoint.call(0, timeouts, now) }
}

// Each request has either reached the peer or been handed back.
fn Side.expect_each_request_placed(self, peer: Side) {
  for request, made in @made {
    expect peer.work.count(work => work.request == request) + Int(made.was_handed_back) == 1
  }
}

fn run(steps: [Step], ending: Ending) {
  var pair = Pair { left: Side(), right: Side() }
  for step in steps { pair.take_step(step) }

  match ending {
    :settle => {
      // It takes a second round to get the replies back, and another for calls that were queued.
      for _ in 0..3 {
        pair.left.catch_up(edit pair.right, pair.now)
        pair.right.catch_up(edit pair.left, pair.now)
      }

      pair.left.expect_each_request_placed(pair.right)
      pair.right.expect_each_request_placed(pair.left)
      pair.left.expect_every_number_free(pair.now)
      pair.right.expect_every_number_free(pair.now)
    }
    :disconnect => {
      pair.left.disconnect(pair.right, pair.now)
      pair.right.disconnect(pair.left, pair.now)
      pair.take_step(:left(:receive))
      pair.take_step(:right(:receive))
    }
  }

  expect (pair.left.made + pair.right.made).all(made => made.endings == 1)
}

test "each call ends once, with its own reply, and no number leaks" (
  steps: List<Step>,
  ending: Ending,
) {
  run(steps, ending)
}

// Generated lists are short, and seldom get as far as reusing a number.
test "the same holds of a long, busy connection" (seed: u64, ending: Ending) {
  var rng = random.new(seed)
  run(List.filled_by(400, _ => random_step(edit rng)), ending)
}

// The right end is never told, so it goes on calling, replying and taking what's on the wire.
fn run_with_left_gone(before: [Step], after: [Step]) {
  var pair = Pair { left: Side(), right: Side() }
  for step in before { pair.take_step(step) }
  pair.left.disconnect(pair.right, pair.now)
  on_wire = pair.left.wire.size
  for step in after {
    pair.take_step(step)
    expect pair.left.wire.size <= on_wire
  }

  pair.now += timeouts.total
  pair.take_step(:right(:advance))
  expect pair.right.endpoint.is_connected
  expect (pair.left.made + pair.right.made).all(made => made.endings == 1)
}

test "if one end disconnects, the other's calls still end once, with their own replies" (
  before: List<Step>,
  after: List<Step>,
) {
  run_with_left_gone(before, after)
}

test "the same holds if one end disconnects from a busy connection" (seed: u64) {
  var rng = random.new(seed)
  before = List.filled_by(100, _ => random_step(edit rng))
  run_with_left_gone(before, List.filled_by(100, _ => random_step(edit rng)))
}

fn random_step(edit rng: random.Rng) -> Step {
  if rng.below(12) == 0 { return :pass_second }
  pick = Pick.of(u8(rng.below(3))) else panic("it's below 3")
  action: Action = match rng.below(18) {
    0..=2 => :call
    3 => :cancel(pick)
    4..=6 => :report(pick)
    7 => :answer(pick)
    8 => :reject(pick)
    9 => :stop(pick)
    10 => :advance
    11 => :set_limit(pick)
    12 => :set_queue_timeout(if rng.below(2) == 0 { none } else { some(pick) })
    else => :receive
  }

  if rng.below(2) == 0 { :left(action) } else { :right(action) }
}
