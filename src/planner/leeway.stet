// Urgent and requested calls use up the time that a plan would usually have left over, and then a
// slight delay can cost a last call. So plans keep time to spare, by also meeting hurried needs.
//
// - While an urgent command waits, a plan is found as usual, and `risks_a_last_call` may turn it
//   down. That only judges a plan with a last call, so it holds up no urgent call otherwise. It
//   ends when the command is sent, since there are no searches until then.
// - Searches go on among requests, and one could take the place of a last call. So `careful_plan`
//   adds the called robot's last call, and looks for an order that has time to spare. A request is
//   gone once it's met, so `has_put_off_a_search` says how long that lasts.
//
// The two can settle on different calls, so neither can stand in for the other.
part of planner

// The ship may act this much later than it planned to.
const lateness = 500ms

// Brings a robot's deadlines forward, to allow for that.
fn hurry(need: Need) -> Need {
  Need {
    ..need,
    deadline: need.deadline - lateness,
    surfaces_after: need.surfaces_after - lateness,
  }
}

// Whether a slight delay would break a plan that has a last call, while an urgent command waits.
fn Situation.risks_a_last_call(self, slots: [Slot]) -> Bool {
  if not @is_any_urgent() { return false }
  if not @robots.any(robot => robot.is_lost and slots.any(slot => slot.need == robot.need())) {
    return false
  }

  // A delay may come between any two calls, so it counts against every deadline.
  var hurried = List<Need>()
  for Slot { need, .. } in slots {
    if hurried.any(earlier => earlier.address == need.address) { continue }
    hurried.push(hurry(need))
  }

  @plan_in_order_of(slots, hurried, slots[0].start) is none
}

// Returns what a lost robot will need, supposing that it misses one more call.
fn need_after_miss(robot: Robot) -> Need {
  var need = robot.need()
  need.track.misses += 1
  need
}

// A shut-out robot's requests don't count, since it mustn't hold up anyone's call.
fn Situation.latest_request_met_at(self) -> MonotonicTime? {
  claim if @robots.all(robot => robot.requests.met_at is none) { result is none }

  var latest: MonotonicTime? = none
  for index, robot in @robots {
    if robot.requests.met_at is some(met_at) and @standings[index] is not :shut_out {
      latest = max(latest else met_at, met_at)
    }
  }

  latest
}

// Whether a request has been met since the latest call to a robot whose last call is being planned.
// That one may have had no search for minutes, so other calls have to take the same care.
fn Situation.has_put_off_a_search(self, scope: Scope) -> Bool {
  met_at = @latest_request_met_at() else return false
  for index, robot in @robots {
    if not robot.is_lost or not @includes(index, scope) { continue }
    if (robot.called_at else met_at) <= met_at and @is_owed_last_call(index) { return true }
  }

  false
}

// Returns a plan with time to spare, for what follows a call that's made now. If the called robot
// is owed a last call at `owed_at`, the plan has that too.
fn Situation.careful_plan(self, called: Size, scope: Scope, owed_at: MonotonicTime) -> List<Slot>? {
  claim if result is some(slots) {
    can_follow(slots, called, scope, self)
      and if @robots[called].is_owed_last_call(@modem, owed_at) and @includes(called, scope) {
        slots.any(slot => slot.need == need_after_miss(@robots[called]))
      }
  }

  var needs = @needs_after(called, scope)
  if @robots[called].is_owed_last_call(@modem, owed_at) and @includes(called, scope) {
    needs.push(need_after_miss(@robots[called]))
  }

  end = @window_end(called)
  hurried = try plan.find(needs.map(need => hurry(need)), @modem, end)
  @plan_in_order_of(hurried, needs, end)
}
