// Compares an endpoint with a plain model, under a peer that may send anything.
import awaiting { Call, Counts, Job, Number, Outcome, Refusal, Timeouts, Violation }
import random
import ./helpers {
  Problem, TestEndpoint, TestEvent, TestMessage, endpoint_with, events_of, messages_of, start,
}

const last_number: Number = 3

// This is small, so that steps often meet on a number, a call or a time. As a number, 0 and 4 are
// out of range.
type Small = u8 where it <= 4

// A step picks a call or a job by counting back from the newest, whether or not it's over.
type Step =
  | call(idle: Small, total: Small)
  | cancel(Small)
  | report(Small)
  | answer(Small)
  | reject(Small)
  | stop(Small)
  | peer_requests(Small)
  | peer_cancels(Small)
  | peer_reports(Small)
  | peer_answers(Small)
  | peer_rejects(Small)
  | peer_stops(Small)
  | set_limit(Small)
  // This is one more than the seconds, so that a timeout can be negative.
  | set_queue_timeout(Small?)
  | pass_second
  | go_back_second
  | advance

// The model forgets nothing, and searches all that it has seen.
type Model {
  now: MonotonicTime = start,
  is_connected: Bool = true,
  limit: Size = 0,
  queue_timeout: Duration? = none,
  calls: List<ModelCall> = [],
  jobs: List<ModelJob> = [],
  // The numbers that have been freed and not used again, oldest first.
  resting: List<Number> = [],
  messages: List<TestMessage> = [],
  events: List<TestEvent> = [],
}

type ModelCall {
  call: Call,
  request: Text,
  // This is none until the call starts.
  number: Number? = none,
  timeouts: Timeouts,
  queue_timeout: Duration?,
  made: MonotonicTime,
  last_heard: MonotonicTime,
  has_ended: Bool = false,
  has_last_reply: Bool = false,
}

type ModelJob { job: Job, is_canceled: Bool = false, is_finished: Bool = false }

fn ModelCall.deadline(self) -> MonotonicTime {
  var deadlines: List<MonotonicTime> = [@made + @timeouts.total]
  if @number is not none { deadlines.push(@last_heard + @timeouts.idle) }
  if @number is none and @queue_timeout is some(timeout) { deadlines.push(@made + timeout) }
  deadlines.sorted()[0]
}

fn ModelCall.is_queued(self) -> Bool { @number is none and not @has_ended }

fn ModelCall.holds_number(self) -> Bool { @number is not none and not @has_last_reply }

fn Model.counts(self) -> Counts {
  Counts {
    queued: @calls.count(made => made.is_queued()),
    numbered: @calls.count(made => made.holds_number() and not made.has_ended),
    abandoned: @calls.count(made => made.holds_number() and made.has_ended and @is_connected),
  }
}

fn Model.find_call(self, number: Number) -> Int? {
  @calls.find_where(made => made.number == number and not made.has_last_reply)
}

fn Model.find_job(self, number: Number) -> Int? {
  @jobs.find_where(taken => taken.job.number == number and not taken.is_finished)
}

// This range is too small for 1,024 numbers to rest. resting.tests has wider ones.
fn Model.take_number(edit self) -> Number {
  for number in 1..=last_number {
    if @calls.all(made => made.number != number) { return number }
  }

  @resting.remove(0)
}

fn Model.start(edit self, at: Int) -> Number {
  number = @take_number()
  edit made = @calls[at]
  made.number = number
  made.last_heard = max(@now, made.made)
  @messages.push(:request(number, made.request))
  number
}

// Returns the positions of the calls that haven't ended, by deadline.
fn Model.waiting(self) -> List<Int> {
  List
    .filled_by(@calls.size, at => at)
    .filter(at => not @calls[at].has_ended)
    .sorted_by(at => @calls[at].deadline())
}

fn Model.end(edit self, at: Int, take outcome: Outcome<Int, Problem>) {
  if @calls[at].is_queued() {
    @events.push(:handed_back(@calls[at].call, @calls[at].request))
  }

  @calls[at].has_ended = true
  @events.push(:ended(@calls[at].call, outcome))
}

fn Model.abandon(edit self, at: Int, take outcome: Outcome<Int, Problem>) {
  @end(at, outcome)
  if @calls[at].number is some(number) { @messages.push(:cancel(number)) }
}

fn Model.advance(edit self) {
  for at in @waiting() {
    if @calls[at].deadline() <= @now { @abandon(at, :timed_out) }
  }
}

fn Model.disconnect(edit self) {
  for at in @waiting() { @end(at, :disconnected) }
  for edit taken in @jobs {
    if not taken.is_finished and not taken.is_canceled { @events.push(:unwanted(taken.job)) }
    taken.is_finished = true
  }

  @is_connected = false
}

fn Model.last_reply(edit self, number: Number, take outcome: Outcome<Int, Problem>) -> Violation? {
  at = @find_call(number) else return :unexpected_reply(number)
  @calls[at].has_last_reply = true
  @resting.push(number)
  if not @calls[at].has_ended { @end(at, outcome) }
  if @calls.find_where(made => made.is_queued()) is some(oldest) {
    given = @start(oldest)
    @events.push(:started(@calls[oldest].call, given))
  }

  none
}

// Only an endpoint can make a Job, so the model is lent the one that it made, if any.
fn Model.receive(edit self, message: TestMessage, new_job: Job?) -> Violation? {
  if not @is_connected { return none }
  @advance()
  match message {
    :request(number, request) => {
      if number < 1 or number > last_number { return :out_of_range(number) }
      if @find_job(number) is not none { return :number_in_use(number) }
      job = new_job else panic("a valid request made no job")
      expect job.number == number and @jobs.all(taken => taken.job != job)
      @jobs.push(ModelJob { job })
      @events.push(:requested(job, request))
    }
    :cancel(number) => if @find_job(number) is some(at) and not @jobs[at].is_canceled {
      @jobs[at].is_canceled = true
      @events.push(:unwanted(@jobs[at].job))
    }
    :progress(number, progress) => {
      at = @find_call(number) else return :unexpected_reply(number)
      @calls[at].last_heard = max(@now, @calls[at].last_heard)
      if not @calls[at].has_ended { @events.push(:progressed(@calls[at].call, progress)) }
    }
    :answer(number, answer) => return @last_reply(number, :answered(answer))
    :failure(number, problem) => return @last_reply(number, :failed(problem))
    :stopped(number) => return @last_reply(number, :canceled)
  }

  none
}

type Trial { endpoint: TestEndpoint, model: Model = Model {}, events: List<TestEvent> = [] }

fn Trial.call(edit self, timeouts: Timeouts) {
  now = @model.now
  is_full = @model.calls.count(made => made.holds_number()) == last_number
  has_room = not is_full or @model.counts().queued < @model.limit
  expect @endpoint.can_call() == (@model.is_connected and has_room)
  if not @model.is_connected {
    expect @endpoint.call("refused", timeouts, now) fails Refusal.disconnected
    return
  }

  if not has_room {
    expect @endpoint.call("refused", timeouts, now) fails Refusal.no_free_number
    return
  }

  request = "work {@model.calls.size}"
  call = @endpoint.call(request, timeouts, now)
  expect @model.calls.all(made => made.call != call)
  if not is_full {
    expect @endpoint.number_of(call) is some(number)
      and 1 <= number <= last_number
      and @model.find_call(number) is none
  }

  @model.calls.push(ModelCall {
    call,
    request,
    timeouts,
    queue_timeout: @model.queue_timeout,
    made: now,
    last_heard: now,
  })

  if not is_full { _ = @model.start(@model.calls.size - 1) }
}

fn Trial.cancel(edit self, back: Small) {
  at = Size.of(@model.calls.size - 1 - back) else return
  expect @endpoint.cancel(@model.calls[at].call) == not @model.calls[at].has_ended
  if not @model.calls[at].has_ended { @model.abandon(at, :canceled) }
}

fn Trial.report(edit self, back: Small) {
  taken = @model.jobs.get(@model.jobs.size - 1 - back) else return
  is_wanted = not taken.is_finished and not taken.is_canceled
  expect @endpoint.report(taken.job, 50) == is_wanted
  if is_wanted { @model.messages.push(:progress(taken.job.number, 50)) }
}

fn Trial.finish(
  edit self,
  back: Small,
  finish: fn(edit TestEndpoint, Job) -> Bool,
  reply: fn(Number) -> TestMessage,
) {
  edit taken = @model.jobs.get(@model.jobs.size - 1 - back) else return
  expect finish(edit @endpoint, taken.job) == not taken.is_finished
  if not taken.is_finished { @model.messages.push(reply(taken.job.number)) }
  taken.is_finished = true
}

fn Trial.receive(edit self, message: TestMessage) {
  var violation: Violation? = none
  @endpoint.receive(message, @model.now) catch found { violation = found }
  @events = events_of(edit @endpoint)
  new_job = if @events.last() is some(:requested(job, _)) { some(job) } else { none }
  expect violation == @model.receive(message, new_job)
}

fn Trial.take_step(edit self, step: Step) {
  match step {
    :call(idle, total) => @call(Timeouts { idle: 1s * idle, total: 2s * total })
    :cancel(back) => @cancel(back)
    :report(back) => @report(back)
    :answer(back) =>
      @finish(back, (edit end, job) => end.answer(job, 7), number => :answer(number, 7))
    :reject(back) =>
      @finish(back, (edit end, job) => end.reject(job, :busy), number => :failure(number, :busy))
    :stop(back) => @finish(back, (edit end, job) => end.stop(job), number => :stopped(number))
    :peer_requests(number) => @receive(:request(number, "theirs"))
    :peer_cancels(number) => @receive(:cancel(number))
    :peer_reports(number) => @receive(:progress(number, 25))
    :peer_answers(number) => @receive(:answer(number, 8))
    :peer_rejects(number) => @receive(:failure(number, :unknown))
    :peer_stops(number) => @receive(:stopped(number))
    :set_limit(limit) => {
      @endpoint.set_queue_limit(limit)
      @model.limit = limit
    }
    :set_queue_timeout(small) => {
      timeout = small.map(seconds => 1s * seconds - 1s)
      @endpoint.set_queue_timeout(timeout)
      @model.queue_timeout = timeout
    }
    :pass_second => @model.now += 1s
    :go_back_second => @model.now -= 1s
    :advance => {
      @endpoint.advance(@model.now)
      @model.advance()
    }
  }
}

fn Trial.compare_output(edit self) {
  expect replace(edit @events, []) + events_of(edit @endpoint) == replace(edit @model.events, [])
  expect messages_of(edit @endpoint) == replace(edit @model.messages, [])
}

fn Trial.compare_state(self) {
  expect @endpoint.is_connected == @model.is_connected
  expect @endpoint.queue_timeout == @model.queue_timeout
  expect @endpoint.counts() == @model.counts()
  expect @endpoint.next_deadline()
    == @model.waiting().first().map(at => @model.calls[at].deadline())
  for made in @model.calls {
    expect @endpoint.is_waiting(made.call) == not made.has_ended
    expect @endpoint.number_of(made.call) == if made.has_ended { none } else { made.number }
    expect @endpoint.is_queued(made.call) == made.is_queued()
  }

  for taken in @model.jobs {
    expect @endpoint.is_wanted(taken.job) == not (taken.is_finished or taken.is_canceled)
  }
}

fn Trial.run_and_disconnect(edit self, steps: [Step]) {
  for step in steps {
    @take_step(step)
    @compare_output()
    @compare_state()
  }

  @endpoint.disconnect()
  @model.disconnect()
  @compare_output()
  @compare_state()
}

// A disconnect isn't a Step, since most of a generated list would then come after one.
fn run(steps: [Step], after_disconnect: [Step] = []) {
  var trial = Trial { endpoint: endpoint_with(last_number) }
  trial.run_and_disconnect(steps)
  trial.run_and_disconnect(after_disconnect)
}

test "an endpoint agrees with the model, before and after a disconnect" (
  steps: List<Step>,
  after_disconnect: List<Step>,
) {
  run(steps, after_disconnect)
}

// Generated lists are short, so they seldom keep a call alive up to its hard deadline.
test "an endpoint agrees with the model while progress keeps coming" (seed: u64) {
  var rng = random.new(seed)
  run(List.filled_by(200, _ => {
    small = random_small(edit rng)
    match rng.below(12) {
      0..=1 => Step.call(small, 3)
      2..=7 => Step.peer_reports(small)
      8 => Step.peer_answers(small)
      else => Step.pass_second
    }
  }))
}

// They seldom hold every number either.
test "an endpoint agrees with the model while calls are queued" (seed: u64) {
  var rng = random.new(seed)
  run([Step.set_limit(4)] + List.filled_by(150, _ => random_queueing_step(edit rng)))
}

test "an endpoint agrees with the model while the queue timeout keeps changing" (seed: u64) {
  var rng = random.new(seed)
  run(
    [Step.set_limit(4)] + List.filled_by(150, _ => match rng.below(32) {
      0 => Step.set_queue_timeout(none)
      1..=4 => Step.set_queue_timeout(random_small(edit rng))
      else => random_queueing_step(edit rng)
    })
  )
}

fn random_queueing_step(edit rng: random.Rng) -> Step {
  small = random_small(edit rng)
  match rng.below(24) {
    0..=7 => Step.call(small, random_small(edit rng))
    8..=9 => Step.cancel(small)
    10..=11 => Step.peer_reports(small)
    12..=13 => Step.peer_answers(small)
    14 => Step.peer_rejects(small)
    15 => Step.peer_stops(small)
    16 => Step.set_limit(small)
    17 => Step.advance
    18 => Step.go_back_second
    19 => Step.peer_requests(small)
    else => Step.pass_second
  }
}

fn random_small(edit rng: random.Rng) -> Small {
  Small.of(u8(rng.below(5))) else panic("it's below 5")
}
