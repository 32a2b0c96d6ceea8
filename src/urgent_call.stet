// A robot with an unsent urgent command gets the next call, if the others can wait for it.
part of planner

// Returns the line that the robot's earliest unsent urgent command was typed on, unless it's lost.
fn urgent_line(robot: Robot) -> Int? {
  if not robot.is_lost and robot.outbox.unsent.first()?.terms is some(:urgent(line)) {
    line
  } else {
    none
  }
}

fn is_any_urgent(robots: [Robot]) -> Bool { robots.any(robot => urgent_line(robot) is not none) }

// No lost robot gives way to an urgent or a requested call, unless it's owed no last call or fits
// in no gap.
fn Cutoff.for_last_calls(self, robots: [Robot], modem: Modem, now: MonotonicTime) -> Cutoff {
  proved require have_distinct_addresses(robots)
  claim every robot in robots {
    if is_owed_last_call(robot, modem, now) and not @passed_over.has(robot.vehicle.address) {
      is_planned_for(robot, result)
    }
  }

  not_owed = positions(robots)
    .filter(i => robots[i].is_lost and not is_owed_last_call(robots[i], modem, now))
  Cutoff { deadline: now, passed_over: @passed_over + not_owed.map(i => robots[i].vehicle.address) }
}

// Whether a slight delay would break a plan that has a last call. That's asked only while an urgent
// command is waiting, since urgent calls use up the time that would usually be left over.
fn risks_a_last_call(slots: [Slot], robots: [Robot], modem: Modem) -> Bool {
  if not is_any_urgent(robots) { return false }
  if not robots.any(robot => robot.is_lost and slots.any(slot => slot.need == robot.need())) {
    return false
  }

  // A delay may come between any two calls, so it counts against every deadline.
  var hurried = List<Need>()
  for Slot { need, .. } in slots {
    if hurried.any(earlier => earlier.address == need.address) { continue }
    hurried.push(hurry(need))
  }

  plan.follow(slots.map(slot => slot.need.address), hurried, modem, slots[0].start) is none
}

// Whether an urgent or a requested call has to let a due robot that has waited longer go first. In
// a tight fleet, overtaking it can leave time for everyone's next call, but not for the one after.
fn must_wait_its_turn(called: Size, robots: [Robot], modem: Modem, now: MonotonicTime) -> Bool {
  claim result or may_go_out_of_turn(called, robots, modem, now)

  latest = robots[called].called_at else return false
  overtakes = robots.any(
    robot => not robot.is_lost
      and robot.due_at() <= now
      and not (robot.called_at is some(time) and time >= latest)
  )
  if not overtakes { return false }
  end = now + robots[called].track.window(modem, now)
  plan.find_twice(needs_after(called, robots, no_lost_robots, now), modem, end) is none
}

// Returns a call for the earliest urgent command whose call leaves a plan for the others.
fn urgent_call(robots: [Robot], modem: Modem, cutoff: Cutoff, now: MonotonicTime) -> Choice? {
  proved require have_distinct_addresses(robots)
  claim if result is some(choice) {
    not choice.is_last_call
      and choice.action is :call(index)
      and index < robots.size
      and not robots[index].is_lost
      and choice.plan is some(slots)
      and spares_the_others(slots, index, robots, modem, now)
      and may_go_out_of_turn(index, robots, modem, now)
      and every robot in robots {
        if is_owed_last_call(robot, modem, now)
            and not cutoff.passed_over.has(robot.vehicle.address) {
          slots.any(slot => slot.need == robot.need())
        }
      }
  }

  waiting =
    positions(robots).filter_map(i => (try urgent_line(robots[i]), i)).sorted_by(each => each.0)
  planned_for = cutoff.for_last_calls(robots, modem, now)
  for (_, index) in waiting {
    want = Want { robot: index, purpose: :urgent, since: now }
    if plan_after(want, robots, modem, planned_for, now) is some(slots) {
      return Choice { action: :call(index), plan: slots }
    }
  }

  none
}

// After a call to `called` now, the plan calls every other robot that isn't lost by its deadline.
spec fn spares_the_others(
  slots: [Slot],
  called: Size,
  robots: [Robot],
  modem: Modem,
  now: MonotonicTime,
) -> Bool {
  called < robots.size
    and plan.is_workable(slots, modem, now + robots[called].track.window(modem, now))
    and every i, robot in robots {
      i == called or robot.is_lost or slots.any(slot => slot.need == robot.need())
    }
}

// A call to `called` now overtakes no due robot that has waited longer, or else there's then time
// for the next two calls to every other robot that isn't lost.
spec fn may_go_out_of_turn(
  called: Size,
  robots: [Robot],
  modem: Modem,
  now: MonotonicTime,
) -> Bool {
  latest = robots.get(called)?.called_at else return true
  end = now + robots[called].track.window(modem, now)
  (every robot in robots {
    robot.is_lost or now < robot.due_at() or (robot.called_at is some(time) and time >= latest)
  })
    or any slots: List<Slot> {
      plan.is_workable(slots, modem, end) and every i, robot in robots {
        i == called or robot.is_lost or plan.meets_twice(slots, robot.need())
      }
    }
}

pub spec fn have_distinct_addresses(robots: [Robot]) -> Bool {
  every i in 0..robots.size {
    every j in 0..i { robots[i].vehicle.address != robots[j].vehicle.address }
  }
}
