// A robot with an unsent urgent command, or one that the operator has asked for, gets the next call
// if the others can wait for it.
part of planner

// Returns the line that the robot's earliest unsent urgent command was typed on, unless it's lost.
fn urgent_line(robot: Robot) -> Int? {
  if not robot.is_lost and robot.outbox.unsent.first()?.terms is some(:urgent(line)) {
    line
  } else {
    none
  }
}

fn is_any_urgent(robots: [Robot]) -> Bool { robots.any(robot => urgent_line(robot) is not none) }

// Whether an urgent or a requested call has to let a due robot that has waited longer go first. In
// a tight fleet, overtaking it can leave time for everyone's next call, but not for the one after.
fn must_wait_its_turn(called: Size, robots: [Robot], modem: Modem, now: MonotonicTime) -> Bool {
  claim result or may_go_out_of_turn(called, robots, modem, now)

  latest = robots[called].called_at else return false
  overtakes = robots.any(
    robot => not robot.is_lost
      and robot.due_at() <= now
      and not (robot.called_at is some(time) and time >= latest)
  )
  if not overtakes { return false }
  end = now + robots[called].track.window(modem, now)
  plan.find_twice(needs_after(called, robots, no_lost_robots, now), modem, end) is none
}

// Returns a call for the earliest urgent command whose call leaves a plan for the others.
fn urgent_call(robots: [Robot], modem: Modem, cutoff: Cutoff, now: MonotonicTime) -> Choice? {
  proved require have_distinct_addresses(robots)
  claim if result is some(choice) {
    not choice.is_last_call
      and choice.action is :call(index)
      and index < robots.size
      and not robots[index].is_lost
      and choice.plan is some(slots)
      and spares_the_others(slots, index, robots, modem, now)
      and may_go_out_of_turn(index, robots, modem, now)
      and every robot in robots {
        if is_owed_last_call(robot, modem, now)
            and not cutoff.passed_over.has(robot.vehicle.address) {
          slots.any(slot => slot.need == robot.need())
        }
      }
  }

  waiting =
    positions(robots).filter_map(i => (try urgent_line(robots[i]), i)).sorted_by(each => each.0)
  planned_for = cutoff.for_last_calls(robots, modem, now)
  for (_, index) in waiting {
    want = Want { robot: index, purpose: :urgent, since: now }
    if plan_after(want, robots, modem, planned_for, now) is some(slots) {
      return Choice { action: :call(index), plan: slots }
    }
  }

  none
}

// Returns a call for the earliest request whose call leaves a plan. Urgent commands come first.
fn requested_call(robots: [Robot], modem: Modem, cutoff: Cutoff, now: MonotonicTime) -> Choice? {
  proved require have_distinct_addresses(robots)
  claim if result is some(choice) {
    not choice.is_last_call
      and not is_any_urgent(robots)
      and choice.action is :call(index)
      and index < robots.size
      and robots[index].request_line is not none
      and choice.plan is some(slots)
      and spares_the_others(slots, index, robots, modem, now)
      and may_go_out_of_turn(index, robots, modem, now)
      and (if robots[index].is_lost and cutoff == everyone(now) {
        calls_the_others(slots, robots, index, now)
      })
      and every i, robot in robots {
        if is_owed_last_call(robot, modem, now)
            and not cutoff.passed_over.has(robot.vehicle.address) {
          slots.any(
            slot => slot.need == if i == index { need_after_miss(robot) } else { robot.need() }
          )
        }
      }
  }

  waiting =
    positions(robots).filter_map(i => (try robots[i].request_line, i)).sorted_by(each => each.0)
  if waiting.is_empty() or is_any_urgent(robots) { return none }
  owed = cutoff.for_last_calls(robots, modem, now)
  for (_, index) in waiting {
    // As any search does, this leaves time for every other lost robot, if there was time for all.
    planned_for = if robots[index].is_lost and cutoff == everyone(now) { cutoff } else { owed }
    want = Want { robot: index, purpose: :request, since: now }
    if plan_after(want, robots, modem, planned_for, now) is some(slots) {
      return Choice { action: :call(index), plan: slots }
    }
  }

  none
}
