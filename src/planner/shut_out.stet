// A robot that's being retried is shut out while its window fits in no gap between the calls to
// those that answer. No plan could have it, so the calls are chosen as if it weren't there.
part of planner

// Whether this robot's window fits between two calls to the other, even with nobody else to call.
fn fits_between_calls(robot: Robot, other: Need, modem: Modem, now: MonotonicTime) -> Bool {
  next_call = now + other.track.window(modem, now) + robot.track.window(modem, now)
  other.track.arrival(modem, next_call) <= other.renewed(now).deadline
}

// If there's no plan even for those `answering`, only a window that could never fit is ruled out.
fn fits_in_a_gap(
  robot: Robot,
  answering: [Need],
  has_plan: Bool,
  modem: Modem,
  now: MonotonicTime,
) -> Bool {
  claim result or plan.find(answering, modem, now + robot.track.window(modem, now)) is none

  if plan.find(answering, modem, now + robot.track.window(modem, now)) is not none { return true }
  if has_plan { return has_gap_for(robot, answering, modem, now) }
  answering.all(other => fits_between_calls(robot, other, modem, now))
}

// Returns the robots that aren't shut out.
pub fn callable(robots: [Robot], modem: Modem, now: MonotonicTime) -> List<Robot> {
  claim every robot in result { robots.has(robot) }
  claim if have_distinct_addresses(robots) { have_distinct_addresses(result) }
  claim if has_time_for_everyone(robots, modem, now) { result == robots }
  claim has_time_for_the_answering(result, modem, now)
    == has_time_for_the_answering(robots, modem, now)

  // One is shut out only after a miss, and never while it could be retried at once.
  claim every robot in robots {
    end = now + robot.track.window(modem, now)
    result.has(robot)
      or (robot.track.misses > 0
        and not robot.is_lost
        and not has_time_for_the_answering(robots, modem, end))
  }

  everyone = Situation.of_everyone(robots, modem, now)
  if not robots.any(robot => robot.is_retrying())
      or everyone.has_plan(:not_lost)
      or everyone.has_plan(:planned) {
    return robots
  }

  answering = answering_needs(robots)
  prove every from: MonotonicTime {
    has_time_for_the_answering(robots, modem, from)
      == (plan.find(answering, modem, from) is not none)
  }

  has_plan = plan.find(answering, modem, now) is not none
  proof filter_twice(
    robots,
    robot => not robot.is_retrying() or fits_in_a_gap(robot, answering, has_plan, modem, now),
    robot => not (robot.is_lost or robot.track.misses > 0),
  )
  robots.filter(
    robot => not robot.is_retrying() or fits_in_a_gap(robot, answering, has_plan, modem, now)
  )
}

proof fn filter_twice(robots: [Robot], wide: fn(Robot) -> Bool, narrow: fn(Robot) -> Bool) {
  require every robot in robots { wide(robot) or not narrow(robot) }
  claim robots.filter(wide).filter(narrow) == robots.filter(narrow)
}
