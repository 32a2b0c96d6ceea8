// A robot that the operator has asked for gets the next call, if nobody needs that time.
part of planner

// Returns what a lost robot will need, supposing that it misses one more call.
fn need_after_miss(robot: Robot) -> Need {
  var need = robot.need()
  need.track.misses += 1
  need
}

// Whether a request has been met since the latest call to a robot whose last call is being planned.
// That one may have had no search for minutes, so other calls have to take the same care.
fn has_put_off_a_search(robots: [Robot], modem: Modem, cutoff: Cutoff, now: MonotonicTime) -> Bool {
  met_at = robots.filter_map(robot => robot.request_met_at).max() else return false
  robots.any(
    robot => is_owed_last_call(robot, modem, now)
      and is_planned_for(robot, cutoff)
      and (robot.called_at else met_at) <= met_at
  )
}

// Returns a plan for `others` after a call that's made now. Requests use up the time that would
// usually be left over, so the plan keeps some to spare. It also keeps the called robot's last
// call.
fn careful_plan(
  want: Want,
  others: [Need],
  robots: [Robot],
  modem: Modem,
  cutoff: Cutoff,
  now: MonotonicTime,
) -> List<Slot>? {
  claim if result is some(slots) {
    robot = robots[want.robot]
    plan.is_workable(slots, modem, now + robot.track.window(modem, now))
      and every need in others { slots.any(slot => slot.need == need) }
      and if want.purpose is :request
          and is_owed_last_call(robot, modem, now)
          and is_planned_for(robot, cutoff) {
            slots.any(slot => slot.need == need_after_miss(robot))
          }
  }

  robot = robots[want.robot]
  end = now + robot.track.window(modem, now)
  var needs = copy others

  // A search that's too late for another call to follow it serves as the last. A request waits.
  owed_at = if want.purpose is :request { now } else { end }
  if is_owed_last_call(robot, modem, owed_at) and is_planned_for(robot, cutoff) {
    needs.push(need_after_miss(robot))
  }

  hurried = try plan.find(needs.map(need => hurry(need)), modem, end)
  plan.follow(hurried.map(slot => slot.need.address), needs, modem, end)
}

// Returns a call for the earliest request whose call leaves a plan. Urgent commands come first.
fn requested_call(robots: [Robot], modem: Modem, cutoff: Cutoff, now: MonotonicTime) -> Choice? {
  proved require have_distinct_addresses(robots)
  claim if result is some(choice) {
    not choice.is_last_call
      and not is_any_urgent(robots)
      and choice.action is :call(index)
      and index < robots.size
      and robots[index].request_line is not none
      and choice.plan is some(slots)
      and spares_the_others(slots, index, robots, modem, now)
      and may_go_out_of_turn(index, robots, modem, now)
      and (if robots[index].is_lost and cutoff == everyone(now) {
        calls_the_others(slots, robots, index, now)
      })
      and every i, robot in robots {
        if is_owed_last_call(robot, modem, now)
            and not cutoff.passed_over.has(robot.vehicle.address) {
          slots.any(
            slot => slot.need == if i == index { need_after_miss(robot) } else { robot.need() }
          )
        }
      }
  }

  waiting =
    positions(robots).filter_map(i => (try robots[i].request_line, i)).sorted_by(each => each.0)
  if waiting.is_empty() or is_any_urgent(robots) { return none }
  owed = cutoff.for_last_calls(robots, modem, now)
  for (_, index) in waiting {
    // As any search does, this leaves time for every other lost robot, if there was time for all.
    planned_for = if robots[index].is_lost and cutoff == everyone(now) { cutoff } else { owed }
    want = Want { robot: index, purpose: :request, since: now }
    if plan_after(want, robots, modem, planned_for, now) is some(slots) {
      return Choice { action: :call(index), plan: slots }
    }
  }

  none
}
