// Numbers the commands in a packet so that none is skipped or repeated, when some that were sent
// have expired and the ship doesn't know which of its calls the robot heard.
//
// The commands that were first sent in the same call are a batch. A robot has obeyed all of a batch
// or none of it, so they can trade serials. That lets the first or the last batch close a gap,
// since a packet can begin later or end sooner. A gap in a batch between two others can't be
// closed, so a command doesn't join a call if it would allow one.
import ./entry { Entry }

// The serials from `start` up to, but not including, `end`.
pub data Span { start: Int, end: Int }

// Every call that carried the command had all the serials in its `batch`, and no earlier one had
// any.
pub data Sent { entry: Entry, batch: Span }

// A call that begins with this serial gives each command one of its own batch's.
pub spec fn are_numbered(sent: [Sent], first: Int) -> Bool {
  every i, each in sent { each.batch.start <= first + i < each.batch.end }
}

// Such a call also has every serial of every batch.
pub spec fn fill_a_call(sent: [Sent], first: Int) -> Bool {
  are_numbered(sent, first) and every each in sent {
    first <= each.batch.start and each.batch.end <= first + sent.size
  }
}

spec fn are_in_batches(sent: [Sent]) -> Bool {
  every j in 0..sent.size {
    every i in 0..j {
      sent[i].batch == sent[j].batch or sent[i].batch.end <= sent[j].batch.start
    }
  }
}

// Whether `middle` would expire while both `before`, which is in an earlier batch, and `after`
// remain.
spec fn leaves_a_gap(before: Sent, middle: Sent, after: Entry) -> Bool {
  before.batch.end <= middle.batch.start
    and middle.entry.expires_at() < before.entry.expires_at()
    and middle.entry.expires_at() < after.expires_at()
}

spec fn never_leave_a_gap(sent: [Sent]) -> Bool {
  every before in sent {
    every middle in sent {
      every after in sent {
        not (middle.batch.end <= after.batch.start and leaves_a_gap(before, middle, after.entry))
      }
    }
  }
}

pub spec fn may_join(entry: Entry, sent: [Sent]) -> Bool {
  every before in sent {
    every middle in sent { not leaves_a_gap(before, middle, entry) }
  }
}

pub spec fn can_be_resent(sent: [Sent]) -> Bool {
  are_in_batches(sent) and never_leave_a_gap(sent) and any first: Int { are_numbered(sent, first) }
}

// Whatever expires, the rest can be resent.
pub proof fn survives_expiry(sent: [Sent], now: MonotonicTime) {
  require can_be_resent(sent)
  claim can_be_resent(sent.filter(each => each.entry.expires_at() > now))
  decreases sent.size

  found = sent.find_where(each => each.entry.expires_at() <= now) else {
    filter_all(sent, each => each.entry.expires_at() > now)
    return
  }

  // If neither end has expired, what has must be in the same batch as one of them.
  last = sent.size - 1
  at = if sent[last].entry.expires_at() <= now { last } else { found }
  closes_a_gap(sent, at)
  survives_expiry(sent.without(at), now)
  prove sent.without(at).filter(each => each.entry.expires_at() > now)
    == sent.filter(each => each.entry.expires_at() > now)
}

proof fn closes_a_gap(sent: [Sent], at: Int) {
  require can_be_resent(sent) and 0 <= at < sent.size
  require sent[at].batch == sent[0].batch or sent[at].batch == sent[sent.size - 1].batch
  claim can_be_resent(sent.without(at))

  shift = if sent[at].batch == sent[0].batch { 1 } else { 0 }
  prove every first: Int {
    if are_numbered(sent, first) { are_numbered(sent.without(at), first + shift) }
  }
}

// Returns the serial that the next call begins with, or none if nothing has been sent.
pub fn first_of(sent: [Sent]) -> Int? {
  proved require can_be_resent(sent)
  claim if result is some(first) {
    not sent.is_empty() and are_numbered(sent, first)
  } else {
    sent.is_empty()
  }

  batch = (try sent.first()).batch
  batch.end - (sent.find_where(each => each.batch != batch) else sent.size)
}

// Whether this command will expire while one in an earlier batch remains.
fn is_outlasted(command: Sent, sent: [Sent]) -> Bool {
  sent.any(
    other => other.batch.end <= command.batch.start
      and other.entry.expires_at() > command.entry.expires_at()
  )
}

// Returns how many of the `unsent` commands may be a new batch, with the serials from `next` on.
pub fn joinable(sent: [Sent], unsent: [Entry], next: Int) -> Size {
  proved require can_be_resent(sent)
  claim result <= unsent.size and every entry in unsent[..result] { may_join(entry, sent) }
  claim result == 0 or (first_of(sent) else next) + sent.size == next
  claim if sent.is_empty() { result == unsent.size }

  // If the last batch has shrunk, the robot may remember the serials that come straight after it.
  if (first_of(sent) else next) + sent.size != next { return 0 }
  outlasted = sent.filter(each => is_outlasted(each, sent))
  gap_opens = outlasted.map(each => each.entry.expires_at()).min() else return unsent.size
  unsent.find_where(entry => entry.expires_at() > gap_opens) else unsent.size
}

// Returns the sent commands after a call that begins with this serial, and adds those `joining`.
pub fn after_call(sent: [Sent], joining: [Entry], first: Int) -> List<Sent> {
  proved require can_be_resent(sent) and are_numbered(sent, first)
  proved require every entry in joining { may_join(entry, sent) }
  claim can_be_resent(result) and fill_a_call(result, first)

  batch = Span { start: first + sent.size, end: first + sent.size + joining.size }
  resent = sent.map(each => Sent {
    entry: each.entry,
    batch: Span { start: max(each.batch.start, first), end: min(each.batch.end, batch.start) },
  })

  carried = resent + joining.map(entry => Sent { entry, batch })
  prove are_numbered(carried, first)
  carried
}
