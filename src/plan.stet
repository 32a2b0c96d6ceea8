// Looks ahead, to see whether every robot can still be called in time.
import ./fleet { Modem }
import ./sound { Track }

// A robot that has to hear a call by `deadline`, and then again within `surfaces_after`.
pub data Need { address: u8, track: Track, deadline: MonotonicTime, surfaces_after: Duration }

pub data Slot { need: Need, start: MonotonicTime }

// Returns the robot's next need, supposing that it hears a call that begins at `start`.
pub fn Need.renewed(self, start: MonotonicTime) -> Need {
  Need { ..self, deadline: start + @surfaces_after }
}

fn Slot.is_late(self, modem: Modem) -> Bool { @need.track.arrival(modem, @start) > @need.deadline }

fn Slot.end(self, modem: Modem) -> MonotonicTime { @start + @need.track.window(modem, @start) }

// No call begins before `from` or in an earlier call's window, and each is heard by its deadline.
pub spec fn is_workable(slots: [Slot], modem: Modem, from: MonotonicTime) -> Bool {
  every slot in slots {
    from <= slot.start and slot.need.track.arrival(modem, slot.start) <= slot.need.deadline
  }
    and every i in 1..slots.size {
      slots[i - 1].start + slots[i - 1].need.track.window(modem, slots[i - 1].start)
        <= slots[i].start
    }
}

// The plan has a call for this need, and another for the one that follows from that call.
pub spec fn meets_twice(slots: [Slot], need: Need) -> Bool {
  any first in slots {
    first.need == need and slots.any(second => second.need == need.renewed(first.start))
  }
}

fn can_call_in_order(needs: [Need], modem: Modem, from: MonotonicTime) -> Bool {
  var start = from
  for need in needs {
    slot = Slot { need, start }
    if slot.is_late(modem) { return false }
    start = slot.end(modem)
  }

  true
}

// Returns calls, one straight after another, that meet every need, or none if it finds no such
// plan.
//
// One call each isn't enough. A robot with a short timeout could surface while the rest of the
// fleet is called, so it gets further calls between theirs.
pub fn find(needs: [Need], modem: Modem, from: MonotonicTime) -> List<Slot>? {
  claim if result is some(slots) { is_workable(slots, modem, from) }
  claim if result is some(slots) {
    every need in needs { slots.any(slot => slot.need == need) }
  }

  uncalled = needs.sorted_by(need => need.deadline)
  var slots = List<Slot>(), start = from
  var called = List<Need>()  // Their next needs, the earliest deadline first.
  var done = 0, repeats = 0
  while uncalled.get(done) is some(next) {
    invariant 0 <= done <= uncalled.size and from <= start and is_workable(slots, modem, from)
    invariant if slots.last() is some(last) { last.end(modem) <= start }
    invariant every i in 0..done { slots.any(slot => slot.need == uncalled[i]) }

    var slot = Slot { need: next, start }
    if can_call_in_order(called, modem, slot.end(modem)) {
      done += 1
      repeats = 0
    } else if repeats < called.size {
      slot.need = called.remove(0)
      repeats += 1
    } else {
      return none  // Those that have been called leave no gap for the next.
    }

    if slot.is_late(modem) { return none }
    slots.push(slot)
    renewed = slot.need.renewed(start)
    called.insert(called.partition_point(need => need.deadline <= renewed.deadline), renewed)
    start = slot.end(modem)
  }

  if can_call_in_order(called, modem, start) { slots } else { none }
}

// Returns calls that meet every need, and then each robot's next one too.
pub fn find_twice(needs: [Need], modem: Modem, from: MonotonicTime) -> List<Slot>? {
  claim if result is some(slots) {
    is_workable(slots, modem, from) and every need in needs { meets_twice(slots, need) }
  }

  first = try find(needs, modem, from)
  last = first.last() else return first
  next_needs = first
    .map(slot => slot.need.renewed(slot.start))
    .filter(need => not first.any(slot => slot.need == need))
  first + (try find(next_needs, modem, last.end(modem)))
}

// Returns calls that meet every need, to these addresses in order and then to any others, or none
// if that order doesn't work.
pub fn follow(order: [u8], needs: [Need], modem: Modem, from: MonotonicTime) -> List<Slot>? {
  claim if result is some(slots) { is_workable(slots, modem, from) }
  claim if result is some(slots) {
    every need in needs { slots.any(slot => slot.need == need) }
  }

  others = needs.map(need => need.address).filter(address => not order.has(address))
  var next_needs = copy needs, slots = List<Slot>(), start = from
  for address in order + others {
    invariant from <= start and is_workable(slots, modem, from)
    invariant if slots.last() is some(last) { last.end(modem) <= start }

    edit need = next_needs.first_where(need => need.address == address) else continue
    slot = Slot { need, start }
    if slot.is_late(modem) { return none }
    slots.push(slot)
    need = need.renewed(start)
    start = slot.end(modem)
  }

  if not needs.all(need => slots.any(slot => slot.need == need)) { return none }
  if can_call_in_order(next_needs.sorted_by(need => need.deadline), modem, start) {
    slots
  } else {
    none
  }
}
