// The task that works the modem. It makes the calls that the roll call asks for, and passes it the
// replies.
import error
import settings
import tasks
import ./modem { Link, Message }
import ./output
import ./report
import ./roll_call { Call, Event, RollCall }

// The modem has this long to say that it has begun a call.
const start_limit = 5s

const reconnect_delay = 1s

// Wake this to have the caller think again.
pub const has_work = tasks.Notify.new()

pub shared port Ship = RollCall {
  check_deadlines,
  advance,
  next_step,
  note_start,
  note_connection,
  hear,
  add_command,
  cancel,
  request_call,
  window_end,
  miss_request,
  expire,
  next_expiry,
  snapshot,
}

pub fn log_events(events: [Event]) {
  for event in events { output.log(report.event_line(event)) }
}

fn handle(message: Message) {
  match message {
    :reply(reply) => log_events(Ship.hear(reply, Clock.monotonic()))
    :sending => output.log("modem: ignored a SENDING that followed no call")
    :unknown(line) => output.log("modem: ignored \"{line.first_bytes(80)}\"")
    :too_long => output.log("modem: ignored a line that's too long")
  }
}

fn send_and_confirm(edit link: Link, call: Call) {
  tasks.limit_waits(start_limit, () => {
    link.send(call)
    loop {
      message =
        link.receive(forever) else fail error.other("it didn't begin a call within {start_limit}")
      if message is :sending { return }
      handle(message)
    }
  })
}

fn transmit(edit link: Link, call: Call) {
  // The window is counted again from a time that's read once the modem has said that it has begun.
  // If it hasn't said so, it may hold the call for all of its time yet.
  claim Ship.note_start called
  claim before Ship.note_start(window, start) {
    window == call.window
      and last Clock.monotonic returned now
      and if last Link.receive returned some(:sending) {
        start == now
      } else {
        start == now + start_limit
      }
  }

  claim after Link.receive(_, _) returned _ { Clock.monotonic called }

  send_and_confirm(edit link, call) catch e {
    Ship.note_start(call.window, Clock.monotonic() + start_limit)
    fail e
  }

  Ship.note_start(call.window, Clock.monotonic())
}

fn make_calls(edit link: Link) {
  // The modem gets only the call that the channel has just been reserved for.
  claim before Link.send(_, sent) {
    last Ship.next_step returned :transmit(call) and call == sent
  }

  // Each call's start is noted before its window is closed, and before the next is chosen.
  claim before Ship.advance(_) { Ship.note_start.calls.size == Link.send.calls.size }
  claim before Ship.next_step(_) { Ship.note_start.calls.size == Link.send.calls.size }

  // The roll call gets the clock's time, and each reply just as the modem gave it.
  claim before Ship.advance(now) { last Clock.monotonic returned time and time == now }
  claim before Ship.next_step(now) { last Ship.advance(time) returned _ and time == now }
  claim before Ship.hear(reply, _) {
    last Link.receive returned some(:reply(heard)) and heard == reply
  }

  // Before any call, it allows for one that the modem may still be holding from an earlier run.
  claim before Ship.next_step(_) { Ship.note_connection called }
  claim before Ship.note_connection(start) {
    last Clock.monotonic returned now and start == now + start_limit
  }

  Ship.note_connection(Clock.monotonic() + start_limit)
  while not tasks.is_canceled() {
    now = Clock.monotonic()
    log_events(Ship.advance(now))
    match Ship.next_step(now) {
      :transmit(call) => transmit(edit link, call)
      :wait(until) => {
        heard = tasks.cancel_on_wake(has_work, () => link.receive(until - now))
        if heard is some(message) { handle(message) }
      }
    }
  }
}

// Runs while the modem is down, so that the outcome of a requested call doesn't wait for it.
fn watch_window() {
  if tasks.sleep(Ship.window_end() - Clock.monotonic()) is not :woke { return }
  log_events(Ship.miss_request(Clock.monotonic()))
  _ = tasks.sleep(forever)
}

// Runs until it's canceled, and reconnects whenever the modem fails.
pub fn keep_contact(address: settings.Peer) {
  // The calls never wait for the operator's input, or for anyone to read the output.
  claim never uses Stdin
  claim never uses Stdout
  claim never uses Log

  var last_problem = ""
  loop {
    {
      var link = tasks.cancel_when(() => Link.open(address), watch_window)
      output.log("modem: connected")
      last_problem = ""
      make_calls(edit link)
    } catch e {
      problem = "modem: DOWN, and will be retried: {e}"
      if problem != last_problem and not tasks.is_canceled() { output.log(problem) }
      last_problem = problem
    }

    if tasks.cancel_when(() => tasks.sleep(reconnect_delay), watch_window) is not :woke { return }
  }
}
