// A command in a robot's queue.
import ./packet { Command }

// An urgent command has the number of the line that it was typed on, to settle which goes first.
pub type Terms = lasting | until(MonotonicTime) | urgent(line: Int)

// `number` is the one that the operator sees. Packets have their own, which are called serials.
pub data Entry { number: Int, text: Command, terms: Terms }

pub fn Entry.expires_at(self) -> MonotonicTime {
  if @terms is :until(time) { time } else { MonotonicTime.distant_future() }
}

// A command that has left its queue unconfirmed. If it was sent, the robot may have obeyed it.
pub data Withdrawal { entry: Entry, was_sent: Bool }
