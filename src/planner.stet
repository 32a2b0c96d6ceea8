// Chooses what to do with a free channel. A call is made when it's wanted, provided that there's
// then still a plan for calling everyone in time.
import ./fleet { Modem }
import ./plan { Need, Slot }
import ./robot { Robot }

// `robot` is a position in the list of robots.
pub type Action = call(robot: Size) | rest(until: MonotonicTime)

// `plan` has the calls that can follow the action. It's none if no plan was found for any action.
pub data Choice { action: Action, plan: List<Slot>? }

type Purpose = contact | commands | search

data Want { robot: Size, purpose: Purpose, since: MonotonicTime }

// Lost robots take turns, but those that can still be kept from surfacing come first.
fn wanted_searches(robots: [Robot], searched_at: MonotonicTime, now: MonotonicTime) -> List<Want> {
  var wants = List<Want>()
  for index, robot in robots {
    if robot.is_lost {
      wants.push(Want { robot: index, purpose: :search, since: searched_at })
    }
  }

  wants.sorted_by(want => {
    robot = robots[want.robot]
    (robot.deadline < now, robot.called_at else MonotonicTime.distant_past())
  })
}

fn wanted_calls(robots: [Robot], now: MonotonicTime) -> List<Want> {
  var wants = List<Want>()
  for index, robot in robots {
    if robot.is_lost { continue }
    called_at = robot.called_at else robot.due_at()
    since = if robot.track.misses > 0 { min(robot.due_at(), called_at) } else { robot.due_at() }
    if since <= now { wants.push(Want { robot: index, purpose: :contact, since }) }
    if not robot.outbox.unconfirmed.is_empty() {
      wants.push(Want { robot: index, purpose: :commands, since: called_at })
    }
  }

  // At the start everyone is due at once, and first calls go before retries.
  wants.sorted_by(want => (robots[want.robot].track.misses, robots[want.robot].deadline))
}

fn needs_of(robots: [Robot]) -> List<Need> {
  claim every robot in robots { robot.is_lost or result.has(robot.need()) }

  var needs = List<Need>()
  for robot in robots {
    if not robot.is_lost { needs.push(robot.need()) }
  }

  needs
}

// Time is only spare if, after it's gone, one of the others' calls could still fail and be retried.
fn retry_time(needs: [Need], modem: Modem, from: MonotonicTime) -> Duration {
  claim result >= 0s

  needs.map(need => need.track.window(modem, from)).max() else 0s
}

// Returns a plan for the robots that aren't lost, supposing that this call is made now.
fn plan_after(want: Want, robots: [Robot], modem: Modem, now: MonotonicTime) -> List<Slot>? {
  claim if result is some(slots) and robots[want.robot].is_lost {
    keeps_contact(slots, robots, modem, now + robots[want.robot].track.window(modem, now))
  }

  called = robots[want.robot]
  end = now + called.track.window(modem, now)
  var needs = needs_of(robots)
  if not called.is_lost {
    needs = needs.map(need => if need.address == called.vehicle.address {
      need.renewed(now)
    } else {
      need
    })
  }

  margin = if want.purpose is :contact { 0s } else { retry_time(needs, modem, end) }
  plan.find(needs, modem, end + margin)
}

// Returns a plan for the robots that aren't lost, supposing that nobody is called before `end`.
fn plan_after_rest(robots: [Robot], modem: Modem, end: MonotonicTime) -> List<Slot>? {
  needs = needs_of(robots)
  plan.find(needs, modem, end + retry_time(needs, modem, end))
}

// Returns the positions of the robots that aren't lost, the most urgent first.
fn by_deadline(robots: [Robot]) -> List<Size> {
  claim every index in result { index < robots.size and not robots[index].is_lost }

  var indexes = List<Size>()
  for index, robot in robots {
    if not robot.is_lost { indexes.push(index) }
  }

  indexes.sorted_by(index => (robots[index].deadline, robots[index].track.misses))
}

// Chooses among the `urgent` robots when there may not be time for them all. One with a short
// timeout is nearly always the most urgent, so it has to be due, or it would take the whole
// channel.
fn last_resort(urgent: [Size], robots: [Robot], now: MonotonicTime) -> Size {
  claim urgent.has(result)

  if urgent.first_where(index => robots[index].due_at() <= now) is some(index) { return index }
  urgent.min_by(index => robots[index].called_at else now) else panic("some robot isn't lost")
}

// The plan calls every robot that isn't lost by its deadline, and begins no sooner than `from`.
pub spec fn keeps_contact(
  slots: [Slot],
  robots: [Robot],
  modem: Modem,
  from: MonotonicTime,
) -> Bool {
  plan.is_workable(slots, modem, from) and every robot in robots {
    robot.is_lost or slots.any(slot => slot.need == robot.need())
  }
}

// `planned` is the robot that's next in the latest plan, and `searched_at` is when the latest
// search began.
pub fn choose(
  robots: [Robot],
  modem: Modem,
  planned: Size?,
  searched_at: MonotonicTime,
  now: MonotonicTime,
) -> Choice {
  // A lost robot is called only if, once that window closes, there's a plan for all the others.
  claim if result.action is :call(index) and robots[index].is_lost {
    result.plan is some(slots)
      and keeps_contact(slots, robots, modem, now + robots[index].track.window(modem, now))
  }

  // Whatever has waited longest goes first. All the searches wait from the latest one, so however
  // many robots are lost, they share one place in the line.
  var wants = wanted_calls(robots, now) + wanted_searches(robots, searched_at, now)
  wants.sort_by(want => want.since)
  for want in wants {
    if plan_after(want, robots, modem, now) is some(slots) {
      return Choice { action: :call(want.robot), plan: slots }
    }
  }

  urgent = by_deadline(robots)
  next_due = urgent.map(index => robots[index].due_at()).min()
    else panic("if every robot is lost, there's always time to search")
  if wants.is_empty() and plan_after_rest(robots, modem, next_due) is some(slots) {
    return Choice { action: :rest(next_due), plan: slots }
  }

  // Either resting would be risky, or a wanted call needs more room. Calling early helps with both.
  for index in urgent {
    early = Want { robot: index, purpose: :contact, since: now }
    if plan_after(early, robots, modem, now) is some(slots) {
      return Choice { action: :call(index), plan: slots }
    }
  }

  // `plan.find` can miss a plan that exists, even the rest of one that it has just found.
  if planned is some(index) and not robots[index].is_lost {
    return Choice { action: :call(index), plan: none }
  }

  Choice { action: :call(last_resort(urgent, robots, now)), plan: none }
}
