// An office sends documents to a printer, and the printer makes a call of its own, all over one
// connection. The connection here is a function that passes JSON across, and the time is made up,
// so that the demo runs at once. A real program would use a socket and Clock.monotonic().
import awaiting { Call, Endpoint, Job, Message, NumberRange, Timeouts }
import json
import uuid

type Request = print(pages: Int) | order_toner

// An answer is a text, progress is the number of pages left, and a failure is a text.
type Link = Endpoint<Request, Text, Int, Text>

const numbers = NumberRange { first: 1, last: 4 }
const timeouts = Timeouts { idle: 2s, total: 4s }

type Printing { job: Job, pages_left: Int }

type Device {
  name: Text,
  link: Link,
  // What each waiting call is for. A Call can be a key for whatever you need when it ends.
  titles: Map<Call, Text> = Map(),
  printing: List<Printing> = [],
}

fn Device.new(name: Str) -> Device {
  Device { name, link: Link.new(numbers, uuid.v4(Random.bytes(16))) }
}

fn Device.ask(edit self, title: Str, take request: Request, now: MonotonicTime) -> ignorable Call? {
  call = @link.call(request, timeouts, now) catch refusal {
    Console.print("{@name}: {title} has to wait, since {refusal}")
    return none
  }

  @titles[call] = title
  if @link.number_of(call) is some(number) {
    Console.print("{@name}: {title} is number {number}")
  } else {
    Console.print("{@name}: {title} is queued")
  }

  call
}

fn Device.handle_events(edit self) {
  while @link.next_event() is some(event) {
    match event {
      :requested(job, :order_toner) => @link.answer(job, "it's on its way")
      :requested(job, :print(pages)) if pages < 1 => @link.reject(job, "it has no pages")
      :requested(job, :print(pages)) => @printing.push(Printing { job, pages_left: pages })
      :unwanted(job) => {
        @printing.retain(printing => printing.job != job)
        @link.stop(job)
      }
      :started(call, number) => Console.print("{@name}: {@titles[call]} is number {number}")
      :handed_back(call, _) => Console.print("{@name}: {@titles[call]} was never sent")
      :progressed(call, left) => Console.print("{@name}: {@titles[call]} has {left} to go")
      :ended(call, outcome) => {
        title = @titles.swap_remove(call) else panic("a call ends only once")
        ending = match outcome {
          :answered(answer) => "was answered: {answer}"
          :failed(reason) => "failed: {reason}"
          :canceled => "was canceled"
          :timed_out => "timed out"
          :disconnected => "was cut off"
        }

        Console.print("{@name}: {title} {ending}")
      }
    }
  }
}

// Prints one page of each document.
fn Device.work(edit self) {
  for edit printing in @printing {
    printing.pages_left -= 1
    if printing.pages_left > 0 {
      @link.report(printing.job, printing.pages_left)
    } else {
      @link.answer(printing.job, "printed")
    }
  }

  @printing.retain(printing => printing.pages_left > 0)
}

fn Device.receive(edit self, line: Str, now: MonotonicTime) {
  @link.receive(json.decode<Message<Request, Text, Int, Text>>(line), now) catch problem {
    // If the peer breaks the protocol, its other replies can't be trusted either.
    Log.line("{problem}")
    @link.disconnect()
  }
}

fn Device.send_to(edit self, edit peer: Device, now: MonotonicTime) {
  while @link.next_message() is some(message) { peer.receive(json.encode(message), now) }
  peer.handle_events()
}

fn run_for(seconds: Int, edit office: Device, edit printer: Device, edit now: MonotonicTime) {
  for _ in 0..seconds {
    office.send_to(edit printer, now)
    now += 1s
    office.link.advance(now)
    printer.link.advance(now)
    printer.work()
    printer.send_to(edit office, now)
  }
}

fn main() {
  var office = Device("office"), printer = Device("printer")
  var now = Clock.monotonic()

  office.ask("the letter", :print(2), now)
  office.ask("the novel", :print(900), now)
  office.ask("the blank", :print(0), now)
  if office.ask("the draft", :print(9), now) is some(draft) { office.link.cancel(draft) }
  printer.ask("the toner", :order_toner, now)

  // The draft has ended, but its number is held until the printer confirms that it has stopped.
  office.ask("the memo", :print(5), now)
  run_for(5, edit office, edit printer, edit now)

  office.ask("the memo", :print(5), now)

  // With a queue, calls wait for a number. The flyer frees one, which goes to the menu.
  office.link.set_queue_limit(2)
  office.ask("the flyer", :print(1), now)
  for title in ["the poster", "the banner", "the menu", "the map"] {
    office.ask(title, :print(3), now)
  }

  run_for(1, edit office, edit printer, edit now)

  office.link.disconnect()
  office.handle_events()
}
