// Looks for a plan for what follows a call that's made now.
part of planner

// Returns what's needed after the call. It isn't expected to find a lost robot.
fn Situation.needs_after(self, called: Size, scope: Scope) -> List<Need> {
  claim every i, robot in @robots {
    if i != called and @includes(i, scope) { result.has(robot.need()) }
  }

  var needs = List<Need>()
  for index, robot in @robots {
    if index != called {
      if @includes(index, scope) { needs.push(robot.need()) }
    } else if not robot.is_lost {
      needs.push(robot.need().renewed(@now))
    }
  }

  needs
}

// Returns a plan for what follows, supposing that this call is made now.
fn Situation.plan_after(self, want: Want, scope: Scope) -> List<Slot>? {
  claim if result is some(slots) { can_follow(slots, want.robot, scope, self) }
  claim if result is not none and want.purpose is :urgent | :request {
    may_go_out_of_turn(want.robot, self)
  }

  claim if result is some(slots)
      and want.purpose is :request
      and @is_owed_last_call(want.robot)
      and @includes(want.robot, scope) {
    slots.any(slot => slot.need == need_after_miss(@robots[want.robot]))
  }

  // Until a request has been met, every other call is planned as if there were no such thing.
  claim if want.purpose is not :request and @robots.all(robot => robot.request_met_at is none) {
    Situation.careful_plan never called
  }

  claim if result is not none and @robots[want.robot].is_lost and want.purpose is :search {
    has_room_for_retry(self, @window_end(want.robot))
  }

  if want.purpose is :urgent | :request and @must_wait_its_turn(want.robot) { return none }
  end = @window_end(want.robot)
  needs = @needs_after(want.robot, scope)
  if want.purpose is :commands | :search {
    in_contact = @needs_after(want.robot, :not_lost)
    with_retry = try plan.find(in_contact, @modem, end + retry_time(in_contact, @modem, end))
    prove if @robots[want.robot].is_lost { leaves_a_retry(with_retry, self, end) }
    if in_contact == needs { return with_retry }
  }

  needs_care =
    want.purpose is :request or (want.purpose is not :last_call and @has_put_off_a_search(scope))
  slots = if needs_care {
    try @careful_plan(want, needs, scope)
  } else {
    try plan.find(needs, @modem, end)
  }

  if want.purpose is not :last_call and @risks_a_last_call(slots) { none } else { slots }
}
