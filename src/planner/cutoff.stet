// Chooses which lost robots the plans are for, when there isn't time for them all.
part of planner

// A plan is for the lost robots whose deadlines are no earlier than this one, apart from those
// whose addresses are passed over.
data Cutoff { deadline: MonotonicTime, passed_over: List<u8> = [] }

// With this cutoff, a plan is only for the robots that aren't lost.
const no_lost_robots = Cutoff { deadline: MonotonicTime.distant_future() }

// With this cutoff, a plan is for every robot but the lost ones that are overdue.
fn everyone(now: MonotonicTime) -> Cutoff { Cutoff { deadline: now } }

fn is_planned_for(robot: Robot, cutoff: Cutoff) -> Bool {
  not robot.is_lost
    or (robot.deadline >= cutoff.deadline and not cutoff.passed_over.has(robot.vehicle.address))
}

fn needs_of(robots: [Robot], cutoff: Cutoff) -> List<Need> {
  robots.filter(robot => is_planned_for(robot, cutoff)).map(robot => robot.need())
}

// Returns the addresses of the `lost` robots that no other should give way to. They've had their
// last calls, or their windows are too long for any gap between the calls to those `in_contact`.
fn passed_over_among(
  lost: [Robot],
  in_contact: [Need],
  modem: Modem,
  now: MonotonicTime,
) -> List<u8> {
  by_window = lost.sorted_by(robot => robot.track.window(modem, now))
  fitting = by_window.partition_point(robot => has_gap_for(robot, in_contact, modem, now))

  passed_over = lost.filter(robot => robot.has_had_last_call) + by_window[fitting..]
  passed_over.map(robot => robot.vehicle.address)
}

// Plans are for every lost robot whose deadline is still ahead, unless there's no plan for
// everyone. Then some are passed over, and after that those with the least time left are left out.
fn find_cutoff(robots: [Robot], modem: Modem, now: MonotonicTime) -> Cutoff {
  claim if has_time_for_everyone(robots, modem, now) { result == everyone(now) }

  lost = robots.filter(robot => robot.is_lost and robot.deadline >= now)
  if lost.is_empty() or plan.find(needs_of(robots, everyone(now)), modem, now) is not none {
    return everyone(now)
  }

  passed_over = passed_over_among(lost, needs_of(robots, no_lost_robots), modem, now)
  cutoffs =
    lost.map(robot => robot.deadline).sorted().map(deadline => Cutoff { deadline, passed_over })
  left_out =
    cutoffs.partition_point(cutoff => plan.find(needs_of(robots, cutoff), modem, now) is none)
  cutoffs.get(left_out) else Cutoff { ..no_lost_robots, passed_over }
}

// No lost robot gives way to an urgent or a requested call, unless it's owed no last call or fits
// in no gap.
fn Cutoff.for_last_calls(self, robots: [Robot], modem: Modem, now: MonotonicTime) -> Cutoff {
  proved require have_distinct_addresses(robots)
  claim every robot in robots {
    if is_owed_last_call(robot, modem, now) and not @passed_over.has(robot.vehicle.address) {
      is_planned_for(robot, result)
    }
  }

  not_owed = positions(robots)
    .filter(i => robots[i].is_lost and not is_owed_last_call(robots[i], modem, now))
  Cutoff { deadline: now, passed_over: @passed_over + not_owed.map(i => robots[i].vehicle.address) }
}
