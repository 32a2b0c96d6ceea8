// The terms that the planner's claims are written in. None of this runs.
part of planner

pub spec fn have_distinct_addresses(robots: [Robot]) -> Bool {
  every i in 0..robots.size {
    every j in 0..i { robots[i].vehicle.address != robots[j].vehicle.address }
  }
}

// The plan calls every robot that isn't lost by its deadline, and begins no sooner than `from`.
pub spec fn keeps_contact(
  slots: [Slot],
  robots: [Robot],
  modem: Modem,
  from: MonotonicTime,
) -> Bool {
  plan.is_workable(slots, modem, from) and every robot in robots {
    robot.is_lost or slots.any(slot => slot.need == robot.need())
  }
}

// After a call to `called` now, the plan calls every other robot that isn't lost by its deadline.
spec fn spares_the_others(
  slots: [Slot],
  called: Size,
  robots: [Robot],
  modem: Modem,
  now: MonotonicTime,
) -> Bool {
  called < robots.size
    and plan.is_workable(slots, modem, now + robots[called].track.window(modem, now))
    and every i, robot in robots {
      i == called or robot.is_lost or slots.any(slot => slot.need == robot.need())
    }
}

// The plan has a call for each robot but `called` whose deadline is `from` or later, lost or not.
pub spec fn calls_the_others(
  slots: [Slot],
  robots: [Robot],
  called: Size,
  from: MonotonicTime,
) -> Bool {
  every i in 0..robots.size {
    i == called or robots[i].deadline < from or slots.any(slot => slot.need == robots[i].need())
  }
}

// The plan has a call for each robot whose deadline is still ahead, unless it's passed over.
pub spec fn calls_those_with_time_left(
  slots: [Slot],
  robots: [Robot],
  modem: Modem,
  now: MonotonicTime,
) -> Bool {
  calls_all_but(find_cutoff(robots, modem, now).passed_over, slots, robots, now)
}

spec fn calls_all_but(addresses: [u8], slots: [Slot], robots: [Robot], now: MonotonicTime) -> Bool {
  every robot in robots {
    robot.deadline < now
      or addresses.has(robot.vehicle.address)
      or slots.any(slot => slot.need == robot.need())
  }
}

// The plan calls every robot that isn't lost and didn't miss its latest call, by its deadline.
pub spec fn keeps_the_answering(
  slots: [Slot],
  robots: [Robot],
  modem: Modem,
  from: MonotonicTime,
) -> Bool {
  plan.is_workable(slots, modem, from) and every robot in robots {
    robot.is_lost or robot.track.misses > 0 or slots.any(slot => slot.need == robot.need())
  }
}

// The plan calls this robot by its deadline.
pub spec fn calls_in_time(slots: [Slot], robot: Robot, modem: Modem, from: MonotonicTime) -> Bool {
  plan.is_workable(slots, modem, from) and slots.any(slot => slot.need == robot.need())
}

// Whether a plan can be found, starting now, for every robot but the lost ones that are overdue.
pub spec fn has_time_for_everyone(robots: [Robot], modem: Modem, now: MonotonicTime) -> Bool {
  still_down = robots.filter(robot => not (robot.is_lost and robot.deadline < now))
  plan.find(still_down.map(robot => robot.need()), modem, now) is not none
}

// Whether a plan can be found, starting now, for just those robots.
pub spec fn has_time_for_the_answering(robots: [Robot], modem: Modem, now: MonotonicTime) -> Bool {
  answering = robots.filter(robot => not (robot.is_lost or robot.track.misses > 0))
  plan.find(answering.map(robot => robot.need()), modem, now) is not none
}

// From its first miss, a silent robot gives way to those that answer, if there's time for them.
// Even if there isn't, it does when one of them is due and its own call may arrive too late.
pub spec fn must_give_way(
  silent: Robot,
  robots: [Robot],
  modem: Modem,
  now: MonotonicTime,
) -> Bool {
  is_too_late = silent.track.arrival(modem, now) > silent.deadline
  is_one_due =
    robots.any(robot => not robot.is_lost and robot.track.misses == 0 and robot.due_at() <= now)
  silent.track.misses > 0
    and (has_time_for_the_answering(robots, modem, now) or (is_too_late and is_one_due))
}

// Whether there's a plan for the robots that aren't lost, even if a call to any of them is wasted
// at `from`.
pub spec fn has_room_for_retry(robots: [Robot], modem: Modem, from: MonotonicTime) -> Bool {
  any slots: List<Slot> { leaves_a_retry(slots, robots, modem, from) }
}

spec fn leaves_a_retry(slots: [Slot], robots: [Robot], modem: Modem, from: MonotonicTime) -> Bool {
  every robot in robots {
    robot.is_lost or keeps_contact(slots, robots, modem, from + robot.track.window(modem, from))
  }
}

// Whether this robot is lost and hasn't had its last call, one made now would reach it in time, and
// a plan can be found for everyone else after that.
pub spec fn can_have_last_call(
  index: Size,
  robots: [Robot],
  modem: Modem,
  now: MonotonicTime,
) -> Bool {
  robot = robots.get(index) else return false
  others = needs_after(index, robots, everyone(now), now)
  robot.is_lost
    and not robot.has_had_last_call
    and robot.track.arrival(modem, now) <= robot.deadline
    and plan.find(others, modem, now + robot.track.window(modem, now)) is not none
}

// A call to `called` now overtakes no due robot that has waited longer, or else there's then time
// for the next two calls to every other robot that isn't lost.
spec fn may_go_out_of_turn(
  called: Size,
  robots: [Robot],
  modem: Modem,
  now: MonotonicTime,
) -> Bool {
  latest = robots.get(called)?.called_at else return true
  end = now + robots[called].track.window(modem, now)
  (every robot in robots {
    robot.is_lost or now < robot.due_at() or (robot.called_at is some(time) and time >= latest)
  })
    or any slots: List<Slot> {
      plan.is_workable(slots, modem, end) and every i, robot in robots {
        i == called or robot.is_lost or plan.meets_twice(slots, robot.need())
      }
    }
}
