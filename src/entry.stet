// A command in a robot's queue.
import ./packet { Command }

// An urgent command has the number of the line that it was typed on, to settle which goes first.
pub type Terms = lasting | until(MonotonicTime) | urgent(line: Int)

// `number` is the one that the operator sees. Packets have their own, which are called serials.
pub data Entry { number: Int, text: Command, terms: Terms }

pub fn Entry.expires_at(self) -> MonotonicTime {
  claim every now: MonotonicTime {
    now >= MonotonicTime.distant_future() or (result <= now) == is_past_its_time(self, now)
  }

  if @terms is :until(time) { time } else { MonotonicTime.distant_future() }
}

pub spec fn is_past_its_time(entry: Entry, now: MonotonicTime) -> Bool {
  entry.terms is :until(time) and time <= now
}

// A command that has left its queue unconfirmed. If it was sent, the robot may have obeyed it.
pub data Withdrawal { entry: Entry, was_sent: Bool }
