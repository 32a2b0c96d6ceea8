// What the operator types on standard input, and the status table that they can ask for.
import io
import streams
import tasks
import time
import ./caller { Ship }
import ./entry { Terms }
import ./expiry { TimeLimit }
import ./outbox { BadLength, CannotCancel, QueueFull, max_unconfirmed }
import ./output { Output }
import ./report
import ./robot { Selection }
import ./roll_call { NoSuchRobot }

// This is far more than a robot's name and the longest command.
const max_line_bytes = 1 << 16

type Line =
  | nothing
  | status
  | command(robot: Str, text: Str)
  | within(TimeLimit, robot: Str, text: Str)
  | urgent(robot: Str, text: Str)
  | cancel(robot: Str, Selection)
  | call(robot: Str)

const expected_forms = "expected /cancel ROBOT NUMBER, /cancel ROBOT all, "
  + "/within DURATION ROBOT COMMAND, /urgent ROBOT COMMAND or /call ROBOT"

table Mistake | message: Str {
  not_text    | "it has a control character, or isn't UTF-8"
  no_command  | "expected a robot's name and a command, or the word status"
  cut_off     | "the input ended before the line did"
  bad_form    | expected_forms
  bad_limit   | "expected a duration such as 90s or 1h30m, above 0 and at most 8760h"
}

// Returns the first word and the rest, which may be empty.
fn first_word(text: Str) -> (Str, Str) {
  (word, rest) = text.cut(' ')
  (word, (rest else "").trim())
}

// Reads a line that begins with a slash.
fn parse_form(text: Str) -> Line {
  match first_word(text) {
    ("/cancel", rest) => {
      (robot, selection) = parse_robot(rest)
      :cancel(robot, parse_selection(selection))
    }
    ("/within", rest) => {
      (duration, plain) = first_word(rest)
      if duration.starts_with("/") { fail Mistake.bad_form }
      (robot, command) = parse_robot(plain)
      :within(parse_limit(duration) else fail Mistake.bad_limit, robot, command)
    }
    ("/urgent", rest) => {
      (robot, command) = parse_robot(rest)
      :urgent(robot, command)
    }
    ("/call", robot) => {
      if robot.is_empty() or robot.starts_with("/") or robot.has(' ') { fail Mistake.bad_form }
      :call(robot)
    }
    else => fail Mistake.bad_form
  }
}

// Returns the robot's name in a form, and what follows it. Another form can't take its place.
fn parse_robot(text: Str) -> (Str, Str) {
  (robot, rest) = first_word(text)
  if robot.starts_with("/") or rest.is_empty() { fail Mistake.bad_form }
  (robot, rest)
}

fn parse_limit(text: Str) -> TimeLimit? { TimeLimit.of(try time.parse_duration(text)) }

fn parse_selection(text: Str) -> Selection {
  if text == "all" { return :all }
  :one(text.bytes.parse_size_clamped(10) else fail Mistake.bad_form)
}

// Reads a line that still has its ending. Without one it may be half a command, such as "dive 4"
// for "dive 40".
fn parse(line: [u8]) -> Line {
  if not line.ends_with("\n") { fail Mistake.cut_off }
  text = (line.utf8() else fail Mistake.not_text).trim()
  if text.chars.any(c => c.is_unsafe_to_print()) { fail Mistake.not_text }
  if text.starts_with("/") { return parse_form(text) }
  match text.cut(' ') {
    ("", _) => :nothing
    ("status", none) => :status
    (_, none) => fail Mistake.no_command
    (robot, some(command)) => :command(robot, command.trim())
  }
}

pub fn show_status() {
  now = Clock.monotonic()
  caller.log_events(Ship.check_deadlines(now))
  expiry.withdraw_expired(now)
  output.log("status")
  Output.add(report.status_table(Ship.snapshot(), now))
}

fn queue_command(robot: Str, text: Str, terms: Terms) {
  number = Ship.add_command(robot, text, terms)
  output.log("{robot}: queued #{number} {text}")
  caller.has_work.wake_all()
  if terms is :until(_) { expiry.has_new_limit.wake_all() }
}

fn request_call(robot: Str, line_number: Int) {
  event = Ship.request_call(robot, line_number)
  caller.log_events([event])
  if event.news is :call_requested { caller.has_work.wake_all() }
}

fn obey(line: [u8], line_number: Int, expire_after: TimeLimit?) {
  // A command whose time has just passed mustn't take up room, or be there to cancel.
  now = Clock.monotonic()
  expiry.withdraw_expired(now)
  match parse(line) {
    :nothing => {}
    :status => show_status()
    :command(robot, text) => queue_command(
      robot,
      text,
      if expire_after is some(limit) { :until(now + limit) } else { :lasting },
    )
    :within(limit, robot, text) => queue_command(robot, text, :until(now + limit))
    :urgent(robot, text) => queue_command(robot, text, :urgent(line_number))
    :cancel(robot, selection) => caller.log_events(Ship.cancel(robot, selection))
    :call(robot) => request_call(robot, line_number)
  }
}

fn obey_or_refuse(line: [u8], line_number: Int, expire_after: TimeLimit?) {
  obey(line, line_number, expire_after) catch e {
    reason: Text = match e {
      Mistake(mistake) => mistake.message
      NoSuchRobot(_) => "no robot has that name"
      BadLength(length) => "a command can have at most {length.max_bytes} bytes"
      QueueFull(_) => "that robot already has {max_unconfirmed} unconfirmed commands"
      CannotCancel(:already_sent) => "that command has been sent, so only all can withdraw it"
      CannotCancel(:no_such_command) => "that robot has no such unconfirmed command"
    }

    output.log("REFUSED \"{line.trim().utf8_lossy().first_bytes(80)}\": {reason}")
  }
}

// Takes lines until the input ends or the task is canceled. `expire_after` is the time limit for
// plain commands.
pub fn take_lines(expire_after: TimeLimit?) {
  var lines = streams.LineReader.new(max_line_bytes)

  // Yielding keeps a flood of lines from holding up a call.
  while tasks.yield_now() {
    has_line = lines.next(io.read_stdin_chunk) catch e {
      match e {
        streams.LineTooLong(long) => {
          output.log("REFUSED line {long.number}: it's too long")
          continue
        }
        io.Error(problem) => {
          if not tasks.is_canceled() { output.log("no more commands can be read: {problem}") }
          return
        }
      }
    }

    if not has_line { return }
    obey_or_refuse(lines.line_with_ending(), lines.number, expire_after)
  }
}

expect parse(" orca  goto 12  40 \r\n") == :command("orca", "goto 12  40")
expect parse("status up\n") == :command("status", "up")
expect parse("status\n") == :status and parse(" \n") == :nothing
expect parse("orca \n") fails :no_command
expect parse("orca dive 4") fails :cut_off
expect parse("orca \u{1b}[Aup\n") fails :not_text
expect parse([0xff, '\n']) fails :not_text
expect parse(" /cancel  orca  3 \n") == :cancel("orca", :one(3))
expect parse("/cancel orca all\n") == :cancel("orca", :all)
expect parse("/urgent orca abort\n") == :urgent("orca", "abort")
expect parse(" /call  squid \r\n") == :call("squid") and parse("/call call\n") == :call("call")
expect parse("/within  1h30m  orca  dive  40\n") == :within(90m, "orca", "dive  40")
expect parse("/within 8760h orca /up\n") == :within(8760h, "orca", "/up")
expect parse("/within {each("0s", "-1s", "90", "8760h1s", "soon")} orca up\n") fails :bad_limit

test "any other line that begins with a slash is refused" {
  line = each(
    "/",
    "/status",
    "/orca up",
    "/Cancel orca 3",
    "/cancel",
    "/cancel orca",
    "/cancel orca #3",
    "/cancel orca -3",
    "/cancel orca 3 4",
    "/cancel /urgent orca 3",
    "/urgent orca",
    "/urgent /within 90s orca up",
    "/within 90s orca",
    "/within 90s /urgent orca up",
    "/within /urgent orca up",
    "/call",
    "/call squid now",
    "/call /urgent",
    "/urgent /call squid",
  )
  expect parse("{line}\n") fails :bad_form
}
