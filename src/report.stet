// The text that the operator reads.
import unicode
import ./entry { Entry, Withdrawal }
import ./robot { Robot }
import ./roll_call { Event, RollCall }

// The table lists this many of a robot's unconfirmed commands, and counts the rest.
const commands_shown = 3

fn describe(withdrawal: Withdrawal) -> Text {
  doubt = if withdrawal.was_sent { "(may have been obeyed) " } else { "" }
  "{doubt}#{withdrawal.entry.number} {withdrawal.entry.text}"
}

pub fn event_line(event: Event) -> Text {
  news = match event.news {
    :missed(in_a_row) => "no reply ({in_a_row} in a row)"
    :lost => "LOST, and will be searched for in the spare time"
    :found(some(range)) => "in contact at {range} m"
    :found(none) => "in contact"
    :impossible_range(range) =>
      "ignored a range of {range} m, which is too far for so quick an answer"
    :confirmed(number, command) => "confirmed #{number} {command}"
    :held_back(number, command) => "held back #{number} {command}"
    :withdrawn(withdrawal) => "withdrawn {describe(withdrawal)}"
    :expired(withdrawal) => "expired {describe(withdrawal)}"
    :nothing_to_withdraw => "nothing to withdraw"
    :call_requested => "call requested"
    :already_requested => "call already requested"
    :request_answered(some(range)) => "answered the requested call at {range} m"
    :request_answered(none) => "answered the requested call, range unknown"
    :request_missed => "no reply to the requested call"
  }

  "{event.robot}: {news}"
}

fn state_of(robot: Robot) -> Text {
  if robot.is_lost { return "LOST" }
  if robot.track.misses > 0 { return "retrying" }
  if robot.track.fix is none { "unheard" } else { "in contact" }
}

fn age_of(time: MonotonicTime?, now: MonotonicTime) -> Text {
  if time is some(then) { "{(now - then).seconds()} s" } else { "-" }
}

// Until a robot has answered, its deadline is only a guess.
fn time_left(robot: Robot, now: MonotonicTime) -> Text {
  if robot.deadline < now { return "overdue" }
  if robot.track.fix is none { "-" } else { "{(robot.deadline - now).seconds()} s" }
}

fn marked(entry: Entry, now: MonotonicTime) -> Text {
  mark = match entry.terms {
    :lasting => ""
    :urgent(_) => "(urgent) "
    :until(time) => "({(time - now).seconds()} s left) "
  }

  "#{entry.number} {mark}{entry.text}"
}

fn unconfirmed_cell(robot: Robot, now: MonotonicTime) -> Text {
  var shown = robot.outbox.unconfirmed(commands_shown).map(entry => marked(entry, now))
  rest = robot.outbox.size() - shown.size
  if rest > 0 { shown.push("and {rest} more") }
  if shown.is_empty() { "-" } else { shown.join("; ") }
}

pub fn status_table(ship: RollCall, now: MonotonicTime) -> Text {
  var rows: List<List<Text>> = [
    ["ROBOT", "STATE", "RANGE", "CONTACT AGE", "TIME LEFT", "LAST CALL", "WINDOW", "UNCONFIRMED"],
  ]
  for robot in ship.robots {
    rows.push([
      robot.vehicle.name,
      state_of(robot),
      if robot.track.fix?.range is some(range) { "{range} m" } else { "-" },
      age_of(robot.track.fix?.at, now),
      time_left(robot, now),
      age_of(robot.called_at, now),
      "{robot.track.window(ship.modem, now).float_seconds().to_fixed(1)} s",
      unconfirmed_cell(robot, now),
    ])
  }

  var text = unicode.format_table(rows, [:left, :left, :right, :right, :right, :right, :right])
  if ship.is_overloaded {
    text.add("warning: there may not be time to call every robot by its deadline\n")
  }

  for robot in ship.robots {
    if robot.track.fix?.range is some(range) and range > ship.modem.max_range {
      text.add(
        "warning: {robot.vehicle.name} is beyond max_range, so its windows may be too short\n"
      )
    }

    if robot.held_back() is some(number) {
      text.add(
        "warning: {robot.vehicle.name}'s urgent #{number} is held back, and hasn't been sent\n"
      )
    }
  }

  text
}

// Returns a line for every unconfirmed command, since they're forgotten when the program ends.
pub fn unconfirmed_lines(ship: RollCall) -> Text {
  var text = ""
  for robot in ship.robots {
    for entry in robot.outbox.unconfirmed() {
      text.add("{robot.vehicle.name}: never confirmed #{entry.number} {entry.text}\n")
    }
  }

  text
}
