// What the operator types on standard input, and the status table that they can ask for.
import io
import streams
import tasks
import ./caller { Ship }
import ./outbox { BadLength, QueueFull, max_unconfirmed }
import ./output { Output }
import ./report
import ./roll_call { NoSuchRobot }

// This is far more than a robot's name and the longest command.
const max_line_bytes = 1 << 16

type Request = nothing | status | command(robot: Str, text: Str)

table Mistake | message: Str {
  not_text    | "it has a control character, or isn't UTF-8"
  no_command  | "expected a robot's name and a command, or the word status"
  cut_off     | "the input ended before the line did"
}

// Reads a line that still has its ending. Without one it may be half a command, such as "dive 4"
// for "dive 40".
fn parse(line: [u8]) -> Request {
  if not line.ends_with("\n") { fail Mistake.cut_off }
  text = (line.utf8() else fail Mistake.not_text).trim()
  if text.chars.any(c => c.is_unsafe_to_print()) { fail Mistake.not_text }
  match text.cut(' ') {
    ("", _) => :nothing
    ("status", none) => :status
    (_, none) => fail Mistake.no_command
    (robot, some(command)) => :command(robot, command.trim())
  }
}

pub fn show_status() {
  now = Clock.monotonic()
  caller.log_events(Ship.check_deadlines(now))
  output.log("status")
  Output.add(report.status_table(Ship.snapshot(), now))
}

fn queue_command(robot: Str, text: Str) {
  number = Ship.add_command(robot, text)
  output.log("{robot}: queued #{number} {text}")
  caller.has_work.wake_all()
}

fn obey(line: [u8]) {
  match parse(line) {
    :nothing => {}
    :status => show_status()
    :command(robot, text) => queue_command(robot, text)
  }
}

fn obey_or_refuse(line: [u8]) {
  obey(line) catch e {
    reason: Text = match e {
      Mistake(mistake) => mistake.message
      NoSuchRobot(_) => "no robot has that name"
      BadLength(length) => "a command can have at most {length.max_bytes} bytes"
      QueueFull(_) => "that robot already has {max_unconfirmed} unconfirmed commands"
    }

    output.log("REFUSED \"{line.trim().utf8_lossy().first_bytes(80)}\": {reason}")
  }
}

// Takes requests until the input ends or the task is canceled.
pub fn take_requests() {
  var lines = streams.LineReader.new(max_line_bytes)

  // Yielding keeps a flood of lines from holding up a call.
  while tasks.yield_now() {
    has_line = lines.next(io.read_stdin_chunk) catch e {
      match e {
        streams.LineTooLong(long) => {
          output.log("REFUSED line {long.number}: it's too long")
          continue
        }
        io.Error(problem) => {
          if not tasks.is_canceled() { output.log("no more commands can be read: {problem}") }
          return
        }
      }
    }

    if not has_line { return }
    obey_or_refuse(lines.line_with_ending())
  }
}

expect parse(" orca  goto 12  40 \r\n") == :command("orca", "goto 12  40")
expect parse("status up\n") == :command("status", "up")
expect parse("status\n") == :status and parse(" \n") == :nothing
expect parse("orca \n") fails :no_command
expect parse("orca dive 4") fails :cut_off
expect parse("orca \u{1b}[Aup\n") fails :not_text
expect parse([0xff, '\n']) fails :not_text
