// Plans set a call aside for each lost robot. Once that can be put off no longer, it's made as the
// robot's last call, which needn't leave room for a retry as other searches must.
part of planner

// Whether the robot is called now, or else in the plan.
fn Choice.has_call_for(self, index: Size, robots: [Robot]) -> Bool {
  @action == :call(index)
    or (@plan is some(slots) and slots.any(slot => slot.need == robots[index].need()))
}

// Whether the plan begins with this robot's call, and a slight delay would make someone's late.
fn Choice.cuts_it_fine(self, index: Size, robots: [Robot], modem: Modem) -> Bool {
  @plan is some(slots)
    and slots.first()?.need == robots[index].need()
    and slots.any(
      slot => slot.need.track.arrival(modem, slot.start + lateness) > slot.need.deadline
        and robots.any(robot => robot.need() == slot.need)
    )
}

// Returns a call to a lost robot that the `usual` choice would leave without one, if there's then a
// plan for the others.
fn Situation.last_call(self, usual: Choice) -> Choice? {
  claim if result is some(choice) {
    choice.is_last_call
      and choice.action is :call(index)
      and index < @robots.size
      and @is_owed_last_call(index)
      and choice.plan is some(slots)
      and can_follow(slots, index, :planned, self)
  }

  claim every i in 0..@robots.size {
    if result is none and is_for_everyone(self) and can_have_last_call(i, @robots, @modem, @now) {
      usual.has_call_for(i, @robots)
    }
  }

  // The same calls would follow one to any robot that plans leave out, so if one such robot's
  // window is too long, it's no use trying a longer one.
  var too_long: Duration = forever
  owed = @positions_where(i => @is_owed_last_call(i)).sorted_by(i => @robots[i].deadline)
  for done, index in owed {
    invariant every i in owed[..done] {
      if is_for_everyone(self) and can_have_last_call(i, @robots, @modem, @now) {
        usual.has_call_for(i, @robots)
      }
    }

    if usual.has_call_for(index, @robots) and not usual.cuts_it_fine(index, @robots, @modem) {
      continue
    }

    window = @robots[index].track.window(@modem, @now)
    is_left_out = @standings[index] is not :planned
    if is_left_out and window >= too_long { continue }
    want = Want { robot: index, purpose: :last_call, since: @now }
    if @plan_after(want, :planned) is some(slots) {
      return Choice { action: :call(index), plan: slots, is_last_call: true }
    }

    if is_left_out { too_long = window }
  }

  none
}

// `plan.find` can miss even the rest of a plan that it has just found. So if `choice` gives up a
// last call that was in the latest plan, this returns that plan's next call, if it still works.
fn Situation.keep_to_plan(self, choice: Choice, order: [u8]) -> Choice? {
  claim if result is some(kept) {
    kept.action is :call(index)
      and index < @robots.size
      and kept.is_last_call == @robots[index].is_lost
      and (not @robots[index].is_lost or @is_owed_last_call(index))
      and kept.plan is some(slots)
      and can_follow(slots, index, :planned, self)
  }

  promised = @positions_where(i => @is_owed_last_call(i) and order.has(@robots[i].vehicle.address))
  is_risky = choice.plan is some(proposed) and @risks_a_last_call(proposed)
  if promised.all(i => choice.has_call_for(i, @robots) and not is_risky) { return none }
  callable = @not_shut_out().map(i => @robots[i].vehicle.address)
  rest = order.filter(address => callable.has(address))
  index = try @robots.find_where(robot => robot.vehicle.address == rest[0])
  is_lost = @robots[index].is_lost
  if is_lost and not @is_owed_last_call(index) { return none }
  left_out = promised.filter(i => i != index and @standings[i] is not :planned)
  needs = @needs_after(index, :planned) + left_out.map(i => @robots[i].need())
  slots = try plan.follow(rest[1..], needs, @modem, @window_end(index))
  Choice { action: :call(index), plan: slots, is_last_call: is_lost }
}
