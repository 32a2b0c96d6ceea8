// Keeps one robot's commands until the robot has answered a call that carried them.
import ./fleet { PacketBytes }
import ./packet { Command, framed, longest_command, pack }

// This keeps a runaway script from using up the memory.
pub const max_unconfirmed = 1000

pub type Outbox {
  pub readonly limit: PacketBytes,
  pub readonly unconfirmed: List<Command> = [],
  pub readonly confirmed_count: Size = 0,
  // The number of the latest call, and how many commands it carried if it's still unanswered.
  pub readonly call: u8 = 0,
  pub readonly carried: Size? = none,
  // A robot skips a command whose number was in the previous call that it heard, which may have
  // come from an earlier run of this program. So commands wait until it has answered an empty call.
  pub readonly has_answered: Bool = false,
}
  claim @unconfirmed.size <= 1000
  claim if @carried is some(count) { count <= @unconfirmed.size }
  // No command is too long to send, which would block those behind it.
  claim every command in @unconfirmed { 4 + command.size <= @limit }
  // What the latest call carried fits in a packet, so the next call can carry it all again.
  claim if @carried is some(count) {
    3 + framed(@unconfirmed[..count]).size <= @limit and (@has_answered or count == 0)
  }

  claim every method except [confirm] { @has_answered == old @has_answered }
  claim every method except [confirm] {
    every robot: Listener {
      if is_in_step(robot, old self) { is_in_step(robot, self) }
    }
  }

// A robot that has obeyed the first `end` commands in its queue, once each and in order. The last
// call that it heard carried those from position `start` on. Positions begin at 0, and never wrap.
pub spec data Listener { start: Int, end: Int }

// README.md's rule for a robot: it obeys a command unless the last call had the same 16-bit number.
spec fn obeys(robot: Listener, position: Int) -> Bool {
  every heard in robot.start..robot.end { (heard + 1) % 65_536 != (position + 1) % 65_536 }
}

// The robot has obeyed every confirmed command, and none beyond those in the latest call.
pub spec fn is_in_step(robot: Listener, outbox: Outbox) -> Bool {
  0 <= robot.start <= outbox.confirmed_count <= robot.end <= after_latest_call(outbox).end
    and robot.end - robot.start < 32_768
}

spec fn after_latest_call(outbox: Outbox) -> Listener {
  Listener { start: outbox.confirmed_count, end: outbox.confirmed_count + (outbox.carried else 0) }
}

// A robot that hears the latest call obeys just those of its commands that it hasn't obeyed yet,
// and stays in step. The methods below keep it in step whatever calls and replies are lost.
pub proof fn commands_are_obeyed_once_each(robot: Listener, outbox: Outbox) {
  require is_in_step(robot, outbox)
  claim every position in outbox.confirmed_count..after_latest_call(outbox).end {
    obeys(robot, position) == (position >= robot.end)
  }

  claim is_in_step(after_latest_call(outbox), outbox)
}

// Whether this is the packet of the outbox's latest call, as README.md lays it out.
pub spec fn is_latest_packet(bytes: [u8], outbox: Outbox) -> Bool {
  3 <= bytes.size <= outbox.limit
    and bytes[0] == outbox.call
    and Int(bytes[1]) * 256 + bytes[2] == (outbox.confirmed_count + 1) % 65_536
    and outbox.carried is some(count)
    and count <= outbox.unconfirmed.size
    and bytes[3..] == framed(outbox.unconfirmed[..count])
}

pub data BadLength { max_bytes: Int }
pub data QueueFull {}

pub fn Outbox.new(limit: PacketBytes) -> Outbox {
  claim result.unconfirmed.is_empty() and result.confirmed_count == 0
  claim result.carried is none and not result.has_answered

  Outbox { limit }
}

// Queues a command, and returns its number. The first is 1.
pub fn Outbox.add(edit self, text: Str) -> Int {
  claim if text.is_empty() or text.size > 255 or 4 + text.size > @limit {
    fails BadLength
  } else if old @unconfirmed.size == 1000 {
    fails QueueFull
  } else {
    succeeds
  }

  claim if succeeds {
    @unconfirmed.size == old @unconfirmed.size + 1
      and @unconfirmed.last() == text
      and result == @confirmed_count + @unconfirmed.size
  }

  claim @unconfirmed[..old @unconfirmed.size] == old @unconfirmed
  claim identical(self, Outbox { ..old self, unconfirmed: @unconfirmed })
  claim if fails { identical(self, old self) }

  max_bytes = longest_command(@limit)
  if not (1 <= text.size <= max_bytes) { fail BadLength { max_bytes } }
  if @unconfirmed.size >= max_unconfirmed { fail QueueFull {} }
  @unconfirmed.push(copy text)
  @confirmed_count + @unconfirmed.size
}

// Returns the packet for a new call, which carries the oldest unconfirmed commands.
pub fn Outbox.next_packet(edit self) -> List<u8> {
  claim @unconfirmed == old @unconfirmed and @confirmed_count == old @confirmed_count
  claim @call == (old @call) +% 1 and is_latest_packet(result, self)
  claim (@carried != 0) == (@has_answered and not @unconfirmed.is_empty())

  @call +%= 1
  ready = if @has_answered { @unconfirmed.size } else { 0 }
  packed = pack(@call, u16.wrap(@confirmed_count + 1), @unconfirmed[..ready], @limit)
  @carried = packed.command_count
  packed.bytes
}

// Takes the robot's answer to a call, and returns the commands that this confirms. Returns none
// unless it's the first answer to the latest call.
pub fn Outbox.confirm(edit self, call: u8) -> List<Command>? {
  claim (result is not none) == (call == old @call and old @carried is not none)
  claim if result is some(confirmed) {
    confirmed.size == old @carried
      and confirmed + @unconfirmed == old @unconfirmed
      and @confirmed_count == old @confirmed_count + confirmed.size
      and @carried is none
      and @has_answered
  } else {
    identical(self, old self)
  }

  // A robot that answers the latest call has heard it.
  claim if result is not none { is_in_step(after_latest_call(old self), self) }

  count = try @carried
  if call != @call { return none }
  confirmed = copy @unconfirmed[..count]
  @unconfirmed.remove_range(0, count)
  @confirmed_count += count
  @carried = none
  @has_answered = true
  confirmed
}
