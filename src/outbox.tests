import random

// A robot's side of the protocol, written from README.md.
type Receiver { previous: List<Int> = [], obeyed: List<Text> = [] }

fn Receiver.hear(edit self, bytes: [u8]) {
  var number = Int(bytes[1]) * 256 + bytes[2], at = 3, numbers = List<Int>()
  while at < bytes.size {
    end = at + 1 + bytes[at]
    if not @previous.has(number) { @obeyed.push(bytes[at + 1..end].utf8_lossy()) }
    numbers.push(number)
    number = (number + 1) % 65_536
    at = end
  }

  @previous = numbers
}

fn texts(entries: [Entry]) -> List<Command> { entries.map(entry => entry.text) }

fn exchange(edit outbox: Outbox, edit robot: Receiver) -> List<Command> {
  bytes = outbox.next_packet()
  robot.hear(bytes)
  texts(outbox.confirm(bytes[0]) else panic("that was the latest call"))
}

type Padding = Int where 0 <= it <= 8
type Step = add(Padding) | call_lost | reply_lost | answered | stale_reply

test "whatever is lost, each command is obeyed once and in order" (steps: List<Step>) {
  // The robot remembers a call from an earlier run, with the same numbers.
  var outbox = Outbox.new(20), robot = Receiver { previous: [1, 2, 3] }
  var typed = List<Text>(), confirmed = List<Text>()
  for step in steps {
    match step {
      :add(padding) => {
        text = "{typed.size}{".".repeat(padding)}"
        typed.push(text)
        expect outbox.add(text) == typed.size
      }
      :call_lost => _ = outbox.next_packet()
      :reply_lost => robot.hear(outbox.next_packet())
      :answered => for command in exchange(edit outbox, edit robot) { confirmed.push(command) }
      :stale_reply => expect outbox.confirm(outbox.call -% 1) is none
    }

    expect robot.obeyed == typed.first_items(robot.obeyed.size)
    expect confirmed == robot.obeyed.first_items(confirmed.size)
  }

  for _ in 0..=typed.size { _ = exchange(edit outbox, edit robot) }
  expect robot.obeyed == typed and outbox.unconfirmed().is_empty()
}

test "no command is skipped when the numbers wrap around" {
  var outbox = Outbox.new(32), robot = Receiver {}
  _ = exchange(edit outbox, edit robot)
  for _ in 0..10_000 {
    for _ in 0..7 { _ = outbox.add("up") }
    _ = exchange(edit outbox, edit robot)
  }

  expect robot.obeyed.size == 70_000
}

test "a command that could never be sent is refused" {
  (limit, max_bytes) = each((5, 1), (32, 28), (1000, 255))
  var outbox = Outbox.new(limit)
  expect outbox.add("x".repeat(max_bytes + 1)) fails BadLength(e) and e.max_bytes == max_bytes
  expect outbox.add("") fails BadLength { .. }
  expect outbox.add("x".repeat(max_bytes)) == 1
}

test "commands that await their answer count toward the limit, and a refused one uses no number" {
  var outbox = Outbox.new(9), robot = Receiver {}
  _ = exchange(edit outbox, edit robot)
  for _ in 0..1000 { _ = outbox.add("up") }
  call = outbox.next_packet()[0]
  expect outbox.add("go") fails QueueFull {}
  expect texts(outbox.confirm(call) else []) == ["up", "up"]
  expect outbox.add("go") == 1001 and outbox.add("go") == 1002
  expect outbox.add("go") fails QueueFull {}
}

test "a repeated answer confirms nothing more" {
  var outbox = Outbox.new(6), robot = Receiver {}
  for text in ["up", "go"] { _ = outbox.add(text) }
  expect exchange(edit outbox, edit robot).is_empty()
  expect exchange(edit outbox, edit robot) == ["up"]
  expect outbox.confirm(outbox.call) is none and texts(outbox.unconfirmed()) == ["go"]
}

test "a command that follows a cancel of all is obeyed at once, whatever the robot heard" {
  var outbox = Outbox.new(9), robot = Receiver {}
  _ = exchange(edit outbox, edit robot)
  for text in ["up", "go", "on"] { _ = outbox.add(text) }
  bytes = outbox.next_packet()
  if each(true, false) { robot.hear(bytes) }
  expect outbox.cancel_all().map(gone => (gone.entry.number, gone.was_sent))
    == [(1, true), (2, true), (3, false)]
  expect outbox.add("abort") == 4
  expect exchange(edit outbox, edit robot) == ["abort"] and robot.obeyed.last() == "abort"
}

test "once the robot may remember every serial, a new command waits for an answer" {
  var outbox = Outbox.new(65_535), robot = Receiver {}
  _ = exchange(edit outbox, edit robot)
  for round in 0..66 {
    for _ in 0..1000 { _ = outbox.add("up") }
    bytes = outbox.next_packet()
    if round == 0 { robot.hear(bytes) }
    expect outbox.cancel_all().count(gone => gone.was_sent) == if round < 65 { 1000 } else { 536 }
  }

  _ = outbox.add("abort")
  expect exchange(edit outbox, edit robot) == []
  expect exchange(edit outbox, edit robot) == ["abort"] and robot.obeyed.last() == "abort"
}

test "a withdrawal makes room at once, and its number isn't used again" {
  var outbox = Outbox.new(9)
  for _ in 0..1000 { _ = outbox.add("up") }
  _ = outbox.cancel(1000)
  expect outbox.add("go") == 1001
  expect outbox.add("go") fails QueueFull {}
}

// Queues a command that expires after this many seconds.
fn Outbox.add_for(edit self, seconds: Int, text: Str) {
  _ = @add(text, :until(Clock.monotonic() + 1s * seconds))
}

test "a command that expires in the middle of a packet takes no other with it" {
  var outbox = Outbox.new(32), robot = Receiver {}
  _ = exchange(edit outbox, edit robot)
  for (seconds, text) in [(90, "a"), (10, "b"), (90, "c")] { outbox.add_for(seconds, text) }
  bytes = outbox.next_packet()
  is_heard = each(true, false)
  if is_heard { robot.hear(bytes) }
  expect outbox.expire(Clock.monotonic() + 10s).map(gone => gone.entry.text) == ["b"]
  _ = outbox.add("d")
  expect exchange(edit outbox, edit robot) == ["a", "c", "d"]
  expect robot.obeyed.join("") == if is_heard { "abcd" } else { "acd" }
}

test "a command waits for an answer if an expiry could leave a gap that can't be closed" {
  var outbox = Outbox.new(32), robot = Receiver {}
  _ = exchange(edit outbox, edit robot)
  for (seconds, text) in [(90, "a"), (10, "b")] {
    outbox.add_for(seconds, text)
    _ = outbox.next_packet()
  }

  outbox.add_for(5, "c")
  outbox.add_for(20, "d")
  expect exchange(edit outbox, edit robot) == ["a", "b", "c"]
  expect exchange(edit outbox, edit robot) == ["d"]
}

test "an urgent command goes behind a sent one and ahead of the rest, whatever is lost" {
  var outbox = Outbox.new(each(5, 7, 32)), robot = Receiver {}
  _ = exchange(edit outbox, edit robot)
  _ = outbox.add("1")
  first = outbox.next_packet()
  if each(true, false) { robot.hear(first) }
  for text in ["2", "3"] { _ = outbox.add(text) }
  expect outbox.add("4", :urgent(4)) == 4
  _ = outbox.cancel(2)
  for _ in 0..3 {
    unanswered = outbox.next_packet()
    if each(true, false) { robot.hear(unanswered) }
    _ = exchange(edit outbox, edit robot)
  }

  expect robot.obeyed == ["1", "4", "3"]
}

// A queue as README.md describes it, and what the robot would be after each choice of lost calls.
// A command's text is its number.
data Modeled { text: Text, expires_at: MonotonicTime, is_urgent: Bool, is_sent: Bool = false }
data Model { queue: List<Modeled> = [], robots: List<Receiver>, carried: List<Text>? = none }

// Returns a packet with these commands.
fn packet_of(first: Int, commands: [Modeled]) -> List<u8> {
  var bytes: List<u8> = [0, u8(first / 256), u8(first % 256)]
  for command in commands {
    bytes.extend(concat([[u8(command.text.size)], command.text]))
  }

  bytes
}

// Whether every robot would obey just those of the commands that it hasn't yet.
fn is_heard_right(robots: [Receiver], first: Int, commands: [Modeled]) -> Bool {
  robots.all(robot => {
    due = commands.map(command => command.text).filter(text => not robot.obeyed.has(text))
    robot.after(packet_of(first, commands)).obeyed == robot.obeyed + due
  })
}

fn Receiver.after(self, bytes: [u8]) -> Receiver {
  var robot = self
  robot.hear(bytes)
  robot
}

fn heard_or_not(robots: [Receiver], bytes: [u8]) -> List<Receiver> {
  var possible = copy robots
  for robot in robots { possible.push_unique(robot.after(bytes)) }
  possible
}

// Whether some call could carry these, and leave a right call for those that outlast each expiry.
fn could_carry(robots: [Receiver], commands: [Modeled], serials: [Int]) -> Bool {
  serials.filter(first => is_heard_right(robots, first, commands)).any(first => {
    later = heard_or_not(robots, packet_of(first, commands))
    commands.all(expired => {
      left = commands.filter(command => command.expires_at > expired.expires_at)
      serials.any(retry => is_heard_right(later, retry, left))
    })
  })
}

// Checks a call's packet, which may carry fewer commands than would fit only if no call could do
// better.
fn Model.check_call(edit self, bytes: [u8], limit: Int) {
  carried = Receiver {}.after(bytes).obeyed
  (first, count) = (Int(bytes[1]) * 256 + bytes[2], carried.size)
  expect bytes.size <= limit and carried == @queue.first_items(count).map(command => command.text)
  expect is_heard_right(@robots, first, @queue[..count])
  if count < @queue.size and packet_of(first, @queue[..count + 1]).size <= limit {
    expect not could_carry(@robots, @queue[..count + 1], List.filled_by(first + limit, i => i))
  }

  for edit command in @queue[..count] { command.is_sent = true }
  @robots = heard_or_not(@robots, bytes)
  @carried = carried
}

fn Model.check_withdrawn(edit self, reported: [Withdrawal], is_gone: fn(Modeled) -> Bool) {
  expect reported.map(gone => ("{gone.entry.number}", gone.was_sent))
    == @queue.filter(is_gone).map(command => (command.text, command.is_sent))
  @queue.retain(command => not is_gone(command))
}

type Few = Int where 1 <= it <= 4
type Typed = lasting | within(Few) | urgent
type Lines = List<Typed> where it.size <= 3
type Sequel = silence | wait(Few) | answer | cancel(Few) | cancel_all
type Sequels = List<Sequel> where it.size <= 2

// In each round, some lines are typed, a call is made, and something follows.
type Rounds = List<(Lines, Sequels)> where it.size <= 8

fn check_rounds(rounds: Rounds, limit: PacketBytes) {
  var outbox = Outbox.new(limit), listener = Receiver {}, now = Clock.monotonic(), count = 0
  _ = exchange(edit outbox, edit listener)
  var model = Model { robots: [listener] }
  for (lines, sequels) in rounds + [([], [])] {
    for typed in lines {
      count += 1
      (terms, expires_at) = match typed {
        :lasting => (Terms.lasting, now + forever)
        :urgent => (Terms.urgent(count), now + forever)
        :within(seconds) => (Terms.until(now + 1s * seconds), now + 1s * seconds)
      }

      expect outbox.add("{count}", terms) == count
      model.queue.push(Modeled { text: "{count}", expires_at, is_urgent: typed is :urgent })
      model.queue.sort_by(command => not (command.is_sent or command.is_urgent))
    }

    bytes = outbox.next_packet()
    heard = model.robots.map(robot => robot.after(bytes))
    model.check_call(bytes, limit)
    for sequel in sequels {
      match sequel {
        :silence => {}
        :wait(seconds) => {
          now += 1s * seconds
          model.check_withdrawn(outbox.expire(now), command => command.expires_at <= now)
        }
        :answer => {
          expect outbox.confirm(bytes[0]).map(entries => entries.map(entry => "{entry.number}"))
            == model.carried.take()
          model.queue.retain(command => not command.is_sent)
          model.robots = heard
        }
        :cancel(back) => {
          number = count + 1 - back
          match model.queue.first_where(command => command.text == "{number}")?.is_sent {
            none => expect outbox.cancel(number) fails :no_such_command
            some(true) => expect outbox.cancel(number) fails :already_sent
            some(false) =>
              model.check_withdrawn([outbox.cancel(number)], command => command.text == "{number}")
          }
        }
        :cancel_all => model.check_withdrawn(outbox.cancel_all(), _ => true)
      }
    }
  }
}

test "whatever is withdrawn or lost, a call carries all that the robot can safely be given" (
  rounds: Rounds,
  is_small: Bool,
) {
  check_rounds(rounds, if is_small { 11 } else { 40 })
}

// Generated rounds seldom have so many calls in a row without an answer.
test "the same holds through a long silence" (seed: u32) {
  var rng = random.new(seed)
  for _ in 0..10 {
    check_rounds(
      List.filled_by(8, _ => {
        lines: Lines = List.filled_by(rng.below(3), _ => if rng.chance(0.3) {
          Typed.lasting
        } else {
          :within(1 + rng.below(4))
        })

        sequels: Sequels = [if rng.chance(0.5) { :wait(1) } else { :silence }]
        (lines, sequels)
      }),
      40,
    )
  }
}
