// Numbers the commands in a packet so that none is skipped or repeated, when some that were sent
// have expired and the ship doesn't know which of its calls the robot heard.
//
// The commands that were first sent in the same call are a batch. A robot has obeyed all of a batch
// or none of it, so they can trade serials. That lets the first or the last batch close a gap,
// since a packet can begin later or end sooner. A gap in a batch between two others can't be
// closed, so a command is held back if it would allow one.
import ./entry { Entry }

// The serials from `start` up to, but not including, `end`.
pub data Span { start: Int, end: Int }

// Every call that carried the command had all the serials in its `batch`, and no earlier one had
// any.
pub data Sent { entry: Entry, batch: Span }

// Returns the command as it is after a call with these serials has carried it again.
pub fn Sent.resent(self, call: Span) -> Sent {
  Sent {
    entry: @entry,
    batch: Span { start: max(@batch.start, call.start), end: min(@batch.end, call.end) },
  }
}

// Returns the serial that the next call begins with, or none if nothing has been sent.
pub fn first(sent: [Sent]) -> Int? {
  batch = (try sent.first()).batch
  batch.end - (sent.find_where(each => each.batch != batch) else sent.size)
}

// Whether this command will expire while one in an earlier batch remains.
fn is_outlasted(command: Sent, sent: [Sent]) -> Bool {
  sent.any(
    other => other.batch.end <= command.batch.start
      and other.entry.expires_at() > command.entry.expires_at()
  )
}

// Returns how many of the `unsent` commands may be a new batch, with the serials from `next` on.
pub fn joinable(sent: [Sent], unsent: [Entry], next: Int) -> Size {
  // If the last batch has shrunk, the robot may remember the serials that come straight after it.
  if (first(sent) else next) + sent.size != next { return 0 }
  outlasted = sent.filter(each => is_outlasted(each, sent))
  gap_opens = outlasted.map(each => each.entry.expires_at()).min() else return unsent.size
  unsent.find_where(entry => entry.expires_at() > gap_opens) else unsent.size
}
