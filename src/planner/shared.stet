// What several of the planner's parts ask about the robots, and the plan that follows a call.
part of planner

fn positions(robots: [Robot]) -> List<Size> { List.filled_by(robots.size, i => i) }

fn is_answering(robot: Robot) -> Bool { not robot.is_lost and robot.track.misses == 0 }

fn is_retrying(robot: Robot) -> Bool { not robot.is_lost and robot.track.misses > 0 }

fn is_owed_last_call(robot: Robot, modem: Modem, now: MonotonicTime) -> Bool {
  robot.is_lost
    and not robot.has_had_last_call
    and robot.track.arrival(modem, now) <= robot.deadline
}

fn answering_needs(robots: [Robot]) -> List<Need> {
  claim every robot in robots { not is_answering(robot) or result.has(robot.need()) }

  robots.filter(robot => is_answering(robot)).map(robot => robot.need())
}

// Returns what's needed after a call that's made now. It isn't expected to find a lost robot.
fn needs_after(called: Size, robots: [Robot], cutoff: Cutoff, now: MonotonicTime) -> List<Need> {
  claim every i in 0..robots.size {
    if i != called and is_planned_for(robots[i], cutoff) { result.has(robots[i].need()) }
  }

  var needs = List<Need>()
  for index, robot in robots {
    if index != called {
      if is_planned_for(robot, cutoff) { needs.push(robot.need()) }
    } else if not robot.is_lost {
      needs.push(robot.need().renewed(now))
    }
  }

  needs
}

// Whether a plan for the `others` has a gap that's long enough for this robot's window.
fn has_gap_for(robot: Robot, others: [Need], modem: Modem, now: MonotonicTime) -> Bool {
  any_time = Need {
    ..robot.need(),
    deadline: MonotonicTime.distant_future(),
    surfaces_after: forever,
  }

  plan.find(others + [any_time], modem, now) is not none
}

// Returns a plan for what follows, supposing that this call is made now.
fn plan_after(
  want: Want,
  robots: [Robot],
  modem: Modem,
  cutoff: Cutoff,
  now: MonotonicTime,
) -> List<Slot>? {
  claim if result is some(slots) and robots[want.robot].is_lost {
    keeps_contact(slots, robots, modem, now + robots[want.robot].track.window(modem, now))
      and every i in 0..robots.size {
        if i != want.robot and is_planned_for(robots[i], cutoff) {
          slots.any(slot => slot.need == robots[i].need())
        }
      }
  }

  claim if result is some(slots) and robots[want.robot].track.misses > 0 {
    keeps_the_answering(slots, robots, modem, now + robots[want.robot].track.window(modem, now))
  }

  claim if result is some(slots) and want.purpose is :urgent | :request {
    spares_the_others(slots, want.robot, robots, modem, now) and every robot in robots {
      if not robots[want.robot].is_lost and robot.is_lost and is_planned_for(robot, cutoff) {
        slots.any(slot => slot.need == robot.need())
      }
    }
  }

  claim if result is not none and want.purpose is :urgent | :request {
    may_go_out_of_turn(want.robot, robots, modem, now)
  }

  claim if result is some(slots)
      and want.purpose is :request
      and is_owed_last_call(robots[want.robot], modem, now)
      and is_planned_for(robots[want.robot], cutoff) {
    slots.any(slot => slot.need == need_after_miss(robots[want.robot]))
  }

  // Until a request has been met, every other call is planned as if there were no such thing.
  claim if want.purpose is not :request and robots.all(robot => robot.request_met_at is none) {
    careful_plan never called
  }

  claim if result is some(slots) { plan.is_workable(slots, modem, now) }
  claim if result is not none and robots[want.robot].is_lost and want.purpose is :search {
    has_room_for_retry(robots, modem, now + robots[want.robot].track.window(modem, now))
  }

  if want.purpose is :urgent | :request and must_wait_its_turn(want.robot, robots, modem, now) {
    return none
  }

  end = now + robots[want.robot].track.window(modem, now)
  needs = needs_after(want.robot, robots, cutoff, now)
  if want.purpose is :commands | :search {
    in_contact = needs_after(want.robot, robots, no_lost_robots, now)
    with_retry = try plan.find(in_contact, modem, end + retry_time(in_contact, modem, end))
    prove if robots[want.robot].is_lost { leaves_a_retry(with_retry, robots, modem, end) }
    if in_contact == needs { return with_retry }
  }

  needs_care = want.purpose is :request
    or (want.purpose is not :last_call and has_put_off_a_search(robots, modem, cutoff, now))
  slots = if needs_care {
    try careful_plan(want, needs, robots, modem, cutoff, now)
  } else {
    try plan.find(needs, modem, end)
  }

  if want.purpose is not :last_call and risks_a_last_call(slots, robots, modem) {
    none
  } else {
    slots
  }
}
