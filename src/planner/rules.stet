// The terms that the planner's claims are written in. None of this runs.
part of planner

spec fn may_stand(robot: Robot, standing: Standing, now: MonotonicTime) -> Bool {
  match standing {
    :planned => not robot.is_lost or robot.deadline >= now
    :shut_out => not robot.is_lost and robot.track.misses > 0
    :gives_way | :passed_over => robot.is_lost and robot.deadline >= now
    :overdue => robot.is_lost and robot.deadline < now
  }
}

// The plans leave out only the lost robots that are overdue.
pub spec fn is_for_everyone(situation: Situation) -> Bool {
  every standing in situation.standings { standing is :planned | :overdue }
}

// After a call to `called` now, the plan calls every other robot in the `scope` by its deadline.
spec fn can_follow(slots: [Slot], called: Size, scope: Scope, situation: Situation) -> Bool {
  called < situation.robots.size
    and plan.is_workable(slots, situation.modem, end_of_call(called, situation))
    and every i, robot in situation.robots {
      i == called
        or not situation.includes(i, scope)
        or slots.any(slot => slot.need == robot.need())
    }
}

spec fn end_of_call(called: Size, situation: Situation) -> MonotonicTime {
  robot = situation.robots.get(called) else return situation.now
  situation.now + robot.track.window(situation.modem, situation.now)
}

spec fn is_lost_or_shut_out(index: Int, situation: Situation) -> Bool {
  situation.robots.get(index)?.is_lost == true or situation.standings.get(index) is some(:shut_out)
}

// The plan calls every robot that isn't lost or shut out by its deadline, and begins no sooner than
// `from`.
pub spec fn keeps_contact(slots: [Slot], situation: Situation, from: MonotonicTime) -> Bool {
  plan.is_workable(slots, situation.modem, from) and every i, robot in situation.robots {
    is_lost_or_shut_out(i, situation) or slots.any(slot => slot.need == robot.need())
  }
}

// After a call to `called` now, the plan calls every other robot by its deadline, unless it's lost
// or shut out.
spec fn spares_the_others(slots: [Slot], called: Size, situation: Situation) -> Bool {
  called < situation.robots.size
    and plan.is_workable(slots, situation.modem, end_of_call(called, situation))
    and every i, robot in situation.robots {
      i == called
        or is_lost_or_shut_out(i, situation)
        or slots.any(slot => slot.need == robot.need())
    }
}

// The plan has a call for each robot but `called` whose deadline is `from` or later, lost or not.
pub spec fn calls_the_others(
  slots: [Slot],
  robots: [Robot],
  called: Size,
  from: MonotonicTime,
) -> Bool {
  every i in 0..robots.size {
    i == called or robots[i].deadline < from or slots.any(slot => slot.need == robots[i].need())
  }
}

// The plan has a call for each robot whose deadline is still ahead, unless it's passed over or
// shut out.
pub spec fn calls_those_with_time_left(slots: [Slot], situation: Situation) -> Bool {
  every i, robot in situation.robots {
    robot.deadline < situation.now
      or situation.standings[i] is :passed_over | :shut_out
      or slots.any(slot => slot.need == robot.need())
  }
}

// The plan calls every robot that isn't lost and didn't miss its latest call, by its deadline.
pub spec fn keeps_the_answering(
  slots: [Slot],
  robots: [Robot],
  modem: Modem,
  from: MonotonicTime,
) -> Bool {
  plan.is_workable(slots, modem, from) and every robot in robots {
    robot.is_lost or robot.track.misses > 0 or slots.any(slot => slot.need == robot.need())
  }
}

// The plan calls this robot by its deadline.
pub spec fn calls_in_time(slots: [Slot], robot: Robot, modem: Modem, from: MonotonicTime) -> Bool {
  plan.is_workable(slots, modem, from) and slots.any(slot => slot.need == robot.need())
}

// The needs of every robot but the lost ones that are overdue.
spec fn needs_while_down(robots: [Robot], now: MonotonicTime) -> [Need] {
  robots.filter(robot => not (robot.is_lost and robot.deadline < now)).map(robot => robot.need())
}

// Whether a plan can be found for all of those, starting now.
pub spec fn has_time_for_everyone(robots: [Robot], modem: Modem, now: MonotonicTime) -> Bool {
  plan.find(needs_while_down(robots, now), modem, now) is not none
}

// Whether a plan can be found, starting now, for just those robots.
pub spec fn has_time_for_the_answering(robots: [Robot], modem: Modem, now: MonotonicTime) -> Bool {
  answering = robots.filter(robot => not (robot.is_lost or robot.track.misses > 0))
  plan.find(answering.map(robot => robot.need()), modem, now) is not none
}

// From its first miss, a silent robot gives way to those that answer, if there's time for them.
// Even if there isn't, it does when one of them is due and its own call may arrive too late.
pub spec fn must_give_way(
  silent: Robot,
  robots: [Robot],
  modem: Modem,
  now: MonotonicTime,
) -> Bool {
  is_too_late = silent.track.arrival(modem, now) > silent.deadline
  is_one_due =
    robots.any(robot => not robot.is_lost and robot.track.misses == 0 and robot.due_at() <= now)
  silent.track.misses > 0
    and (has_time_for_the_answering(robots, modem, now) or (is_too_late and is_one_due))
}

// Whether there's a plan for the robots that aren't lost or shut out, even if a call to any of them
// is wasted at `from`.
pub spec fn has_room_for_retry(situation: Situation, from: MonotonicTime) -> Bool {
  any slots: List<Slot> { leaves_a_retry(slots, situation, from) }
}

spec fn leaves_a_retry(slots: [Slot], situation: Situation, from: MonotonicTime) -> Bool {
  every i, robot in situation.robots {
    is_lost_or_shut_out(i, situation)
      or keeps_contact(slots, situation, from + robot.track.window(situation.modem, from))
  }
}

// Whether this robot is lost and hasn't had its last call, one made now would reach it in time, and
// a plan can be found for everyone else after that.
pub spec fn can_have_last_call(
  index: Size,
  robots: [Robot],
  modem: Modem,
  now: MonotonicTime,
) -> Bool {
  robot = robots.get(index) else return false
  others = needs_while_down(robots[..index], now) + needs_while_down(robots[index + 1..], now)
  robot.is_lost
    and not robot.has_had_last_call
    and robot.track.arrival(modem, now) <= robot.deadline
    and plan.find(others, modem, now + robot.track.window(modem, now)) is not none
}

// The plan has every other robot's last call, if it's owed one and hasn't been passed over.
spec fn keeps_the_last_calls(slots: [Slot], called: Size, situation: Situation) -> Bool {
  every i, robot in situation.robots {
    i == called
      or not robot.is_owed_last_call(situation.modem, situation.now)
      or situation.standings[i] is :passed_over
      or slots.any(slot => slot.need == robot.need())
  }
}

// The plan after a requested call has that robot's own last call, unless it's passed over. If the
// robot is lost and the plans are for everyone, it has the other lost robots too.
spec fn suits_a_request(slots: [Slot], called: Size, situation: Situation) -> Bool {
  robot = situation.robots.get(called) else return false
  (if robot.is_owed_last_call(situation.modem, situation.now)
      and situation.standings[called] is not :passed_over {
    slots.any(slot => slot.need == need_after_miss(robot))
  })
    and if robot.is_lost and is_for_everyone(situation) {
      calls_the_others(slots, situation.robots, called, situation.now)
    }
}

// The plan has a call for some robot that's owed a last call.
spec fn has_a_last_call(slots: [Slot], situation: Situation) -> Bool {
  any robot in situation.robots {
    robot.is_owed_last_call(situation.modem, situation.now)
      and slots.any(slot => slot.need.address == robot.vehicle.address)
  }
}

// A call to `called` now overtakes no due robot that has waited longer, or else there's then time
// for the next two calls to every other robot that isn't lost or shut out.
spec fn may_go_out_of_turn(called: Size, situation: Situation) -> Bool {
  latest = situation.robots.get(called)?.called_at else return true
  (every i, robot in situation.robots {
    is_lost_or_shut_out(i, situation)
      or situation.now < robot.due_at()
      or (robot.called_at is some(time) and time >= latest)
  })
    or any slots: List<Slot> {
      plan.is_workable(slots, situation.modem, end_of_call(called, situation))
        and every i, robot in situation.robots {
          i == called or is_lost_or_shut_out(i, situation) or plan.meets_twice(slots, robot.need())
        }
    }
}
