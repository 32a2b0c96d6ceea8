// Keeps one robot's commands until the robot has answered a call that carried them, or until
// they're withdrawn.
import ./entry { Entry, Terms, Withdrawal, is_past_its_time }
import ./fleet { PacketBytes }
import ./packet { Command, framed, longest_command, pack }
import ./serials { Sent }

// This keeps a runaway script from using up the memory.
pub const max_unconfirmed = 1000

// A packet gives a serial in two bytes.
const distinct_serials = 65_536

pub type Outbox {
  pub readonly limit: PacketBytes,
  // The queue has the commands that some call has carried, and then the rest.
  pub readonly sent: List<Sent> = [],
  pub readonly unsent: List<Entry> = [],
  pub readonly last_number: Size = 0,
  pub readonly next_expiry: MonotonicTime = MonotonicTime.distant_future(),  // Or later.
  // The latest call's number and first serial, and what it carried if it's still unanswered.
  pub readonly call: u8 = 0,
  pub readonly first_serial: Int = 1,
  pub readonly carried: List<Entry>? = none,
  // The robot may remember any of the serials from the oldest up to, but not including, the next.
  pub readonly oldest_serial: Int = 1,
  pub readonly next_serial: Int = 1,
  // A robot skips a command whose number was in the previous call that it heard, which may have
  // come from an earlier run of this program. So commands wait until it has answered an empty call.
  pub readonly has_answered: Bool = false,
}
  claim @sent.size + @unsent.size <= 1000
  // No command is too long to send, which would block those behind it.
  claim every entry in @unsent { 4 + entry.text.size <= @limit }
  // What has been sent fits in a packet, so the next call can carry it all again.
  claim 3 + @sent.sum(each => 1 + each.entry.text.size) <= @limit
  claim @has_answered or @sent.is_empty()
  // The latest call carried all of it, so its answer confirms all of it.
  claim if @carried is some(entries) {
    every each in @sent { entries.has(each.entry) }
  }
  claim every each in @sent { each.entry.expires_at() >= @next_expiry }
  claim every entry in @unsent { entry.expires_at() >= @next_expiry }
  // No other command has an unsent one's number, or the next to be given.
  claim every each in @sent {
    each.entry.number <= @last_number
      and every entry in @unsent { entry.number != each.entry.number }
  }
  claim every j in 0..@unsent.size {
    @unsent[j].number <= @last_number and every i in 0..j { @unsent[i].number != @unsent[j].number }
  }
  // The sent commands can always be given serials, and no two that the robot may remember look
  // alike.
  claim serials.can_be_resent(@sent)
  claim 0 <= @oldest_serial <= @first_serial <= @next_serial <= @oldest_serial + 65_536
  claim every each in @sent {
    @first_serial <= each.batch.start and each.batch.end <= @next_serial
  }
  // The urgent commands come first among the unsent.
  claim every j in 0..@unsent.size {
    every i in 0..j {
      @unsent[i].terms is :urgent(_) or @unsent[j].terms is not :urgent(_)
    }
  }

  claim every method except [next_packet] { @first_serial == old @first_serial }
  claim every method except [confirm] { @has_answered == old @has_answered }
  claim every method except [confirm] {
    every robot: Listener {
      if is_in_step(robot, old self) { is_in_step(robot, self) }
    }
  }

// A robot that has obeyed the commands with these numbers. The last call that it heard had the
// serials from `start` up to `end`. They wrap only in packets.
pub spec data Listener { start: Int, end: Int, obeyed: List<Int> }

// README.md's rule for a robot: it obeys a command unless the last call had the same 16-bit number.
spec fn obeys(robot: Listener, serial: Int) -> Bool {
  claim if robot.start <= serial < robot.end { not result }

  every heard in robot.start..robot.end { heard % 65_536 != serial % 65_536 }
}

// The robot has obeyed nothing that's unsent, or yet to be typed. It remembers the serials of the
// sent commands that it has obeyed, and of no others.
pub spec fn is_in_step(robot: Listener, outbox: Outbox) -> Bool {
  outbox.oldest_serial <= robot.start <= robot.end <= outbox.next_serial
    and every number in robot.obeyed { number <= outbox.last_number }
    and every entry in outbox.unsent { not robot.obeyed.has(entry.number) }
    and every each in outbox.sent {
      if robot.obeyed.has(each.entry.number) {
        robot.start <= each.batch.start and each.batch.end <= robot.end
      } else {
        robot.end <= each.batch.start
      }
    }
}

// A robot that hears a new call obeys just those of its commands that it hasn't obeyed yet, which
// follow those that it has. It stays in step, and the methods below keep it so whatever is lost.
pub proof fn commands_are_obeyed_once_each(robot: Listener, outbox: Outbox, bytes: [u8]) {
  require is_in_step(robot, outbox) and is_latest_packet(bytes, outbox)
  claim every i, each in outbox.sent {
    obeys(robot, outbox.first_serial + i) == not robot.obeyed.has(each.entry.number)
  }

  claim every j, each in outbox.sent {
    every i in 0..j {
      robot.obeyed.has(outbox.sent[i].entry.number) or not robot.obeyed.has(each.entry.number)
    }
  }

  claim is_in_step(
    Listener {
      start: outbox.first_serial,
      end: outbox.first_serial + outbox.sent.size,
      obeyed: robot.obeyed + outbox.sent.map(each => each.entry.number),
    },
    outbox,
  )
}

// Whether this is the packet of a call that the outbox has just made, as README.md lays it out.
pub spec fn is_latest_packet(bytes: [u8], outbox: Outbox) -> Bool {
  3 <= bytes.size <= outbox.limit
    and bytes[0] == outbox.call
    and Int(bytes[1]) * 256 + bytes[2] == outbox.first_serial.floor_mod(65_536)
    and outbox.carried is some(entries)
    and entries == outbox.queue()[..outbox.sent.size]
    and bytes[3..] == framed(entries.map(entry => entry.text))
    and serials.fill_a_call(outbox.sent, outbox.first_serial)
}

pub spec fn Outbox.queue(self) -> [Entry] { @sent.map(each => each.entry) + @unsent }

pub spec fn Outbox.is_current(self, now: MonotonicTime) -> Bool {
  every entry in @queue() { not is_past_its_time(entry, now) }
}

// Whether a call would carry any command. None is sent until the robot has answered, or while it
// may remember every serial.
pub spec fn Outbox.has_something_to_send(self) -> Bool {
  not @sent.is_empty()
    or (@has_answered and not @unsent.is_empty() and @next_serial - @oldest_serial < 65_536)
}

pub data BadLength { max_bytes: Int }
pub data QueueFull {}
pub type CannotCancel = already_sent | no_such_command

pub fn Outbox.new(limit: PacketBytes) -> Outbox {
  claim result.queue().is_empty() and result.last_number == 0
  claim result.carried is none and not result.has_answered

  Outbox { limit }
}

pub fn Outbox.size(self) -> Size { @sent.size + @unsent.size }

// Returns the commands at the head of the queue.
pub fn Outbox.unconfirmed(self, max_count: Size = max_unconfirmed) -> List<Entry> {
  sent = @sent.first_items(max_count).map(each => each.entry)
  sent + @unsent.first_items(max_count - sent.size)
}

// Queues a command, and returns its number. The first is 1.
pub fn Outbox.add(edit self, text: Str, terms: Terms = :lasting) -> Int {
  claim if text.is_empty() or text.size > 255 or 4 + text.size > @limit {
    fails BadLength
  } else if (old self).queue().size == 1000 {
    fails QueueFull
  } else {
    succeeds
  }

  claim if succeeds {
    result == @last_number and is_added(text, terms, old self, self)
  } else {
    identical(self, old self)
  }

  claim identical(self, Outbox {
    ..old self,
    unsent: @unsent,
    last_number: @last_number,
    next_expiry: @next_expiry,
  })

  max_bytes = longest_command(@limit)
  if not (1 <= text.size <= max_bytes) { fail BadLength { max_bytes } }
  if @size() >= max_unconfirmed { fail QueueFull {} }
  @last_number += 1
  entry = Entry { number: @last_number, text, terms }
  @next_expiry = min(@next_expiry, entry.expires_at())
  place = if terms is :urgent(_) {
    @unsent.find_where(each => each.terms is not :urgent(_))
  } else {
    none
  }

  @unsent.insert(place else @unsent.size, entry)
  @last_number
}

// The command has joined the queue under the next number, and nothing else has changed. It's last,
// unless it's urgent. Then it's behind the sent and the urgent ones, and ahead of the rest.
pub spec fn is_added(text: Str, terms: Terms, was: Outbox, outbox: Outbox) -> Bool {
  outbox.last_number == was.last_number + 1
    and outbox.sent == was.sent
    and any place, entry in outbox.unsent {
      entry.text == text
        and entry.terms == terms
        and entry.number == outbox.last_number
        and outbox.unsent.without(place) == was.unsent
        and every i, other in was.unsent {
          (i < place) == (terms is not :urgent(_) or other.terms is :urgent(_))
        }
    }
}

// Withdraws the unsent command with this number.
pub fn Outbox.cancel(edit self, number: Int) -> Withdrawal {
  claim if (old @sent).any(each => each.entry.number == number) {
    fails CannotCancel.already_sent
  } else if (old @unsent).any(entry => entry.number == number) {
    succeeds
  } else {
    fails CannotCancel.no_such_command
  }

  claim if succeeds {
    result.entry.number == number
      and not result.was_sent
      and (old @unsent).has(result.entry)
      and @unsent == (old @unsent).filter(entry => entry.number != number)
      and @sent == old @sent
  } else {
    identical(self, old self)
  }

  if @sent.any(each => each.entry.number == number) { fail CannotCancel.already_sent }
  canceled =
    @unsent.first_where(entry => entry.number == number) else fail CannotCancel.no_such_command
  @unsent.retain(entry => entry.number != number)
  Withdrawal { entry: canceled, was_sent: false }
}

// Withdraws every command. Those that follow get serials that no call has had.
pub fn Outbox.cancel_all(edit self) -> List<Withdrawal> {
  claim @queue().is_empty() and result.size == (old self).queue().size
  claim every i, entry in (old self).queue() {
    result[i].entry == entry and result[i].was_sent == (i < old @sent.size)
  }

  withdrawals(replace(edit @sent, []), replace(edit @unsent, []))
}

// Withdraws the commands whose time has passed.
pub fn Outbox.expire(edit self, now: MonotonicTime) -> List<Withdrawal> {
  claim is_expired(now, old self, self)
  claim every entry in (old self).queue() {
    entry.expires_at() > now or result.any(gone => gone.entry == entry)
  }

  claim every gone in result {
    gone.entry.expires_at() <= now and (gone.was_sent or (old @unsent).has(gone.entry))
  }

  expired = withdrawals(
    @sent.filter(each => each.entry.expires_at() <= now),
    @unsent.filter(entry => entry.expires_at() <= now),
  )
  proof serials.survives_expiry(@sent, now)
  @sent.retain(each => each.entry.expires_at() > now)
  @unsent.retain(entry => entry.expires_at() > now)
  @next_expiry = earliest_expiry(@sent, @unsent)
  expired
}

// The queue has lost the commands whose time has passed, and no others.
pub spec fn is_expired(now: MonotonicTime, was: Outbox, outbox: Outbox) -> Bool {
  outbox.sent == was.sent.filter(each => each.entry.expires_at() > now)
    and outbox.unsent == was.unsent.filter(entry => entry.expires_at() > now)
}

fn earliest_expiry(sent: [Sent], unsent: [Entry]) -> MonotonicTime {
  times = sent.map(each => each.entry.expires_at()) + unsent.map(entry => entry.expires_at())
  times.min() else MonotonicTime.distant_future()
}

fn withdrawals(sent: [Sent], unsent: [Entry]) -> List<Withdrawal> {
  sent.map(each => Withdrawal { entry: each.entry, was_sent: true })
    + unsent.map(entry => Withdrawal { entry, was_sent: false })
}

// Returns how many unsent commands may join the next call, if they fit in its packet.
fn Outbox.joinable(self) -> Size {
  if not @has_answered { return 0 }

  // The robot would skip a command whose serial had wrapped around to one that it remembers.
  min(
    serials.joinable(@sent, @unsent, @next_serial),
    @oldest_serial + distinct_serials - @next_serial,
  )
}

// Returns the packet for a new call, which carries the commands at the head of the queue.
pub fn Outbox.next_packet(edit self) -> List<u8> {
  claim @queue() == (old self).queue() and @last_number == old @last_number
  claim @sent.size >= old @sent.size
  claim @call == (old @call) +% 1 and is_latest_packet(result, self)
  claim (@sent.size != 0) == (old self).has_something_to_send()

  ready = @unconfirmed(@sent.size + @joinable())
  @call +%= 1
  @first_serial = serials.first_of(@sent) else @next_serial
  packed = pack(@call, u16.wrap(@first_serial), ready.map(entry => entry.text), @limit)

  joined = packed.command_count - @sent.size
  @sent = serials.after_call(@sent, @unsent[..joined], @first_serial)
  @unsent.remove_range(0, joined)
  @next_serial += joined
  @carried = copy ready[..packed.command_count]
  packed.bytes
}

// Takes the robot's answer to a call, and returns the commands that this confirms. Returns none
// unless it's the first answer to the latest call.
pub fn Outbox.confirm(edit self, call: u8) -> List<Entry>? {
  claim result == if call == old @call { old @carried } else { none }
  claim if result is not none {
    @sent.is_empty() and @unsent == old @unsent and @carried is none and @has_answered
  } else {
    identical(self, old self)
  }

  // A robot that answers the latest call has heard it.
  claim every robot: Listener {
    if is_in_step(robot, old self) and robot.start == @first_serial { is_in_step(robot, self) }
  }

  if call != @call { return none }
  confirmed = try @carried.take()
  @sent.clear()
  @oldest_serial = @first_serial
  @has_answered = true
  confirmed
}
