// Plans set a call aside for each lost robot. Once that can be put off no longer, it's made as the
// robot's last call, which needn't leave room for a retry as other searches must.
part of planner

// Whether the robot is called now, or else in the plan.
fn Choice.has_call_for(self, index: Size, robots: [Robot]) -> Bool {
  @action == :call(index)
    or (@plan is some(slots) and slots.any(slot => slot.need == robots[index].need()))
}

// Whether the plan begins with this robot's call, and a slight delay would make someone's late.
fn Choice.cuts_it_fine(self, index: Size, robots: [Robot], modem: Modem) -> Bool {
  @plan is some(slots)
    and slots.first()?.need == robots[index].need()
    and slots.any(
      slot => slot.need.track.arrival(modem, slot.start + lateness) > slot.need.deadline
        and robots.any(robot => robot.need() == slot.need)
    )
}

// Returns a call to a lost robot that the `wanted` choice would leave without one, if there's then
// a plan for the others. That choice may be the usual one, or an urgent or a requested call.
fn Situation.last_call(self, wanted: Choice) -> Choice? {
  claim if result is some(choice) {
    choice.is_last_call
      and choice.action is :call(index)
      and index < @robots.size
      and @is_owed_last_call(index)
      and choice.plan is some(slots)
      and can_follow(slots, index, :planned, self)
  }

  claim every i in 0..@robots.size {
    if result is none and is_for_everyone(self) and can_have_last_call(i, @robots, @modem, @now) {
      wanted.has_call_for(i, @robots)
    }
  }

  // The same calls would follow one to any robot that plans leave out, so if one such robot's
  // window is too long, it's no use trying a longer one.
  var too_long: Duration = forever
  owed = @positions_where(i => @is_owed_last_call(i)).sorted_by(i => @robots[i].deadline)
  for done, index in owed {
    invariant every i in owed[..done] {
      if is_for_everyone(self) and can_have_last_call(i, @robots, @modem, @now) {
        wanted.has_call_for(i, @robots)
      }
    }

    if wanted.has_call_for(index, @robots) and not wanted.cuts_it_fine(index, @robots, @modem) {
      continue
    }

    window = @robots[index].track.window(@modem, @now)
    is_left_out = @standings[index] is not :planned
    if is_left_out and window >= too_long { continue }

    // Any plan will do, with no room for a retry and no time to spare.
    if plan.find(@needs_after(index, :planned), @modem, @now + window) is some(slots) {
      return Choice { action: :call(index), plan: slots, is_last_call: true }
    }

    if is_left_out { too_long = window }
  }

  none
}
