// Chooses what to do with a free channel. A call is made when it's wanted, provided that there's
// then still a plan for calling everyone in time. That includes a lost robot, until its deadline.
import ./fleet { Modem }
import ./plan { Need, Slot }
import ./robot { Robot }

// `robot` is a position in the list of robots.
pub type Action = call(robot: Size) | rest(until: MonotonicTime)

// `plan` has the calls that can follow the action. It's none if no plan was found for any action.
// The ship `is_overloaded` if a robot that isn't lost may have to go without its call.
pub data Choice { action: Action, plan: List<Slot>?, is_overloaded: Bool = false }

type Purpose = contact | commands | search

data Want { robot: Size, purpose: Purpose, since: MonotonicTime }

// With this cutoff, a plan is only for the robots that aren't lost.
const no_lost_robots = MonotonicTime.distant_future()

// If every robot is lost and no call leaves a plan, the planner looks again after this long.
const pause = 100ms

// An overdue robot may still be down, since it may have heard its last call and only the reply was
// lost. So it lets the others go first only until halfway to the deadline that this would give it.
fn can_wait(robot: Robot, now: MonotonicTime) -> Bool {
  robot.deadline < now
    and robot.called_at is some(called_at)
    and now < called_at + robot.vehicle.surfaces_after / 2
}

// Lost robots take turns, apart from those that can wait. If plans leave out one whose deadline is
// still ahead, it goes to the head of the line, since no later call is set aside for it.
fn wanted_searches(
  robots: [Robot],
  cutoff: MonotonicTime,
  searched_at: MonotonicTime,
  now: MonotonicTime,
) -> List<Want> {
  var wants = List<Want>()
  for index, robot in robots {
    if not robot.is_lost { continue }
    since = if now <= robot.deadline < cutoff { MonotonicTime.distant_past() } else { searched_at }
    wants.push(Want { robot: index, purpose: :search, since })
  }

  wants.sorted_by(want => {
    robot = robots[want.robot]
    (can_wait(robot, now), robot.called_at else MonotonicTime.distant_past())
  })
}

fn wanted_calls(robots: [Robot], now: MonotonicTime) -> List<Want> {
  var wants = List<Want>()
  for index, robot in robots {
    if robot.is_lost { continue }
    called_at = robot.called_at else robot.due_at()
    since = if robot.track.misses > 0 { min(robot.due_at(), called_at) } else { robot.due_at() }
    if since <= now { wants.push(Want { robot: index, purpose: :contact, since }) }
    if not robot.outbox.unconfirmed.is_empty() {
      wants.push(Want { robot: index, purpose: :commands, since: called_at })
    }
  }

  // At the start everyone is due at once, and first calls go before retries.
  wants.sorted_by(want => (robots[want.robot].track.misses, robots[want.robot].deadline))
}

fn is_planned_for(robot: Robot, cutoff: MonotonicTime) -> Bool {
  not robot.is_lost or robot.deadline >= cutoff
}

fn needs_of(robots: [Robot], cutoff: MonotonicTime) -> List<Need> {
  robots.filter(robot => is_planned_for(robot, cutoff)).map(robot => robot.need())
}

// Returns the earliest deadline that a lost robot can have and still be planned for. That's `now`,
// unless there's no plan for everyone. Then the lost robots with the least time left are left out.
fn find_cutoff(robots: [Robot], modem: Modem, now: MonotonicTime) -> MonotonicTime {
  claim if has_time_for_everyone(robots, modem, now) { result == now }

  deadlines = robots
    .filter_map(robot => if robot.is_lost and robot.deadline >= now {
      robot.deadline
    } else {
      none
    })
    .sorted()
  if deadlines.is_empty() or plan.find(needs_of(robots, now), modem, now) is not none { return now }
  left_out =
    deadlines.partition_point(cutoff => plan.find(needs_of(robots, cutoff), modem, now) is none)
  deadlines.get(left_out) else no_lost_robots
}

// Returns what's needed after a call that's made now. It isn't expected to find a lost robot.
fn needs_after(
  called: Size,
  robots: [Robot],
  cutoff: MonotonicTime,
  now: MonotonicTime,
) -> List<Need> {
  claim every i in 0..robots.size {
    if i != called and is_planned_for(robots[i], cutoff) { result.has(robots[i].need()) }
  }

  var needs = List<Need>()
  for index, robot in robots {
    if index != called {
      if is_planned_for(robot, cutoff) { needs.push(robot.need()) }
    } else if not robot.is_lost {
      needs.push(robot.need().renewed(now))
    }
  }

  needs
}

// Time is only spare if, after it's gone, one of the others' calls could still fail and be retried.
fn retry_time(needs: [Need], modem: Modem, from: MonotonicTime) -> Duration {
  claim result >= 0s

  needs.map(need => need.track.window(modem, from)).max() else 0s
}

// Returns a plan for what follows, supposing that this call is made now.
fn plan_after(
  want: Want,
  robots: [Robot],
  modem: Modem,
  cutoff: MonotonicTime,
  now: MonotonicTime,
) -> List<Slot>? {
  claim if result is some(slots) and robots[want.robot].is_lost {
    keeps_contact(slots, robots, modem, now + robots[want.robot].track.window(modem, now))
      and calls_the_others(slots, robots, want.robot, cutoff)
  }

  end = now + robots[want.robot].track.window(modem, now)
  needs = needs_after(want.robot, robots, cutoff, now)
  if want.purpose is not :contact {
    in_contact = needs_after(want.robot, robots, no_lost_robots, now)
    with_retry = try plan.find(in_contact, modem, end + retry_time(in_contact, modem, end))
    if in_contact == needs { return with_retry }
  }

  plan.find(needs, modem, end)
}

// Returns a plan for the robots that aren't lost, supposing that nobody is called before `end`.
fn plan_after_rest(robots: [Robot], modem: Modem, end: MonotonicTime) -> List<Slot>? {
  needs = needs_of(robots, no_lost_robots)
  plan.find(needs, modem, end + retry_time(needs, modem, end))
}

// Returns the positions of the robots that aren't lost, the most urgent first.
fn by_deadline(robots: [Robot]) -> List<Size> {
  claim every index in result { index < robots.size and not robots[index].is_lost }

  var indexes = List<Size>()
  for index, robot in robots {
    if not robot.is_lost { indexes.push(index) }
  }

  indexes.sorted_by(index => (robots[index].deadline, robots[index].track.misses))
}

// Returns a call to the first of the `urgent` robots whose call leaves a plan.
fn early_call(
  urgent: [Size],
  robots: [Robot],
  modem: Modem,
  cutoff: MonotonicTime,
  now: MonotonicTime,
) -> Choice? {
  claim if result is some(choice) { choice.action is :call(index) and urgent.has(index) }

  for index in urgent {
    early = Want { robot: index, purpose: :contact, since: now }
    if plan_after(early, robots, modem, cutoff, now) is some(slots) {
      return Choice { action: :call(index), plan: slots }
    }
  }

  none
}

fn is_answering(robot: Robot) -> Bool { not robot.is_lost and robot.track.misses == 0 }

fn answering_needs(robots: [Robot]) -> List<Need> {
  claim every robot in robots { not is_answering(robot) or result.has(robot.need()) }

  robots.filter(robot => is_answering(robot)).map(robot => robot.need())
}

// Returns a call to the first of the `urgent` robots that leaves a plan for those that answer.
fn call_sparing_the_answering(
  urgent: [Size],
  robots: [Robot],
  modem: Modem,
  now: MonotonicTime,
) -> Choice? {
  claim if result is some(choice) {
    choice.action is :call(index)
      and urgent.has(index)
      and if robots[index].track.misses > 0 {
        choice.plan is some(slots)
          and keeps_the_answering(
            slots,
            robots,
            modem,
            now + robots[index].track.window(modem, now),
          )
      }
  }

  answering = answering_needs(robots)
  for index in urgent {
    called = robots[index].need()
    needs = answering.map(need => if need == called { need.renewed(now) } else { need })
    if plan.find(needs, modem, now + called.track.window(modem, now)) is some(slots) {
      return Choice { action: :call(index), plan: slots, is_overloaded: true }
    }
  }

  none
}

// Chooses among the `urgent` robots when no plan is found.
fn last_resort(urgent: [Size], planned: Size?, robots: [Robot], now: MonotonicTime) -> Choice {
  claim result.action is :call(index) and urgent.has(index)

  // `plan.find` can miss a plan that exists, even the rest of one that it has just found.
  if planned is some(index) and urgent.has(index) {
    return Choice { action: :call(index), plan: none }
  }

  // One with a short timeout is nearly always the most urgent, so it has to be due, or it would
  // take the whole channel.
  index = urgent.first_where(index => robots[index].due_at() <= now)
    else urgent.min_by(index => robots[index].called_at else now)
    else panic("there's a robot to choose")
  Choice { action: :call(index), plan: none, is_overloaded: true }
}

// Chooses among the `urgent` robots when no call leaves a plan for them all. Those that answer come
// before those that are being retried, unless there's no plan for them either.
fn choose_without_time_for_all(
  urgent: [Size],
  planned: Size?,
  robots: [Robot],
  modem: Modem,
  now: MonotonicTime,
) -> Choice {
  claim result.action is :call(index)
    and urgent.has(index)
    and if robots[index].track.misses > 0 and has_time_for_the_answering(robots, modem, now) {
      result.plan is some(slots)
        and keeps_the_answering(slots, robots, modem, now + robots[index].track.window(modem, now))
    }

  retried = urgent.filter(index => not is_answering(robots[index]))
  if retried.is_empty() or plan.find(answering_needs(robots), modem, now) is none {
    return last_resort(urgent, planned, robots, now)
  }

  answering = urgent.filter(index => is_answering(robots[index]))
  call_sparing_the_answering(retried + answering, robots, modem, now)
    else last_resort(answering, planned, robots, now)
}

// The plan calls every robot that isn't lost by its deadline, and begins no sooner than `from`.
pub spec fn keeps_contact(
  slots: [Slot],
  robots: [Robot],
  modem: Modem,
  from: MonotonicTime,
) -> Bool {
  plan.is_workable(slots, modem, from) and every robot in robots {
    robot.is_lost or slots.any(slot => slot.need == robot.need())
  }
}

// The plan has a call for each robot but `called` whose deadline is `from` or later, lost or not.
pub spec fn calls_the_others(
  slots: [Slot],
  robots: [Robot],
  called: Size,
  from: MonotonicTime,
) -> Bool {
  every i in 0..robots.size {
    i == called or robots[i].deadline < from or slots.any(slot => slot.need == robots[i].need())
  }
}

// Whether a plan can be found, starting now, for every robot but the lost ones that are overdue.
pub spec fn has_time_for_everyone(robots: [Robot], modem: Modem, now: MonotonicTime) -> Bool {
  still_down = robots.filter(robot => not (robot.is_lost and robot.deadline < now))
  plan.find(still_down.map(robot => robot.need()), modem, now) is not none
}

// The plan calls every robot that isn't lost and didn't miss its last call, by its deadline.
pub spec fn keeps_the_answering(
  slots: [Slot],
  robots: [Robot],
  modem: Modem,
  from: MonotonicTime,
) -> Bool {
  plan.is_workable(slots, modem, from) and every robot in robots {
    robot.is_lost or robot.track.misses > 0 or slots.any(slot => slot.need == robot.need())
  }
}

// Whether a plan can be found, starting now, for just those robots.
pub spec fn has_time_for_the_answering(robots: [Robot], modem: Modem, now: MonotonicTime) -> Bool {
  answering = robots.filter(robot => not (robot.is_lost or robot.track.misses > 0))
  plan.find(answering.map(robot => robot.need()), modem, now) is not none
}

// `planned` is the robot that's next in the latest plan, and `searched_at` is when the latest
// search began.
pub fn choose(
  robots: [Robot],
  modem: Modem,
  planned: Size?,
  searched_at: MonotonicTime,
  now: MonotonicTime,
) -> Choice {
  // A lost robot is called only if, once that window closes, there's a plan for all the others.
  claim if result.action is :call(index) and robots[index].is_lost {
    result.plan is some(slots)
      and keeps_contact(slots, robots, modem, now + robots[index].track.window(modem, now))
  }

  // That plan is for the other lost robots too, until their deadlines. One is left out only if
  // there wasn't time for everyone anyway, and never for a robot whose own deadline has passed.
  claim if result.action is :call(index)
      and robots[index].is_lost
      and (robots[index].deadline < now or has_time_for_everyone(robots, modem, now)) {
    result.plan is some(slots) and calls_the_others(slots, robots, index, now)
  }

  // From its first miss, a silent robot gives way to those that answer, if there's time for them.
  claim if result.action is :call(index)
      and robots[index].track.misses > 0
      and has_time_for_the_answering(robots, modem, now) {
    result.plan is some(slots)
      and keeps_the_answering(slots, robots, modem, now + robots[index].track.window(modem, now))
  }

  cutoff = find_cutoff(robots, modem, now)

  // Whatever has waited longest goes first. All the searches wait from the latest one, so however
  // many robots are lost, they share one place in the line.
  var wants = wanted_calls(robots, now) + wanted_searches(robots, cutoff, searched_at, now)
  wants.sort_by(want => want.since)
  for want in wants {
    if cutoff > now and robots[want.robot].deadline < now { continue }
    if plan_after(want, robots, modem, cutoff, now) is some(slots) {
      return Choice { action: :call(want.robot), plan: slots }
    }
  }

  urgent = by_deadline(robots)
  next_due = urgent.map(index => robots[index].due_at()).min()
    else return Choice { action: :rest(now + pause), plan: none }
  if wants.is_empty() and plan_after_rest(robots, modem, next_due) is some(slots) {
    return Choice { action: :rest(next_due), plan: slots }
  }

  // Either resting would be risky, or a wanted call needs more room. Calling early helps with both.
  if early_call(urgent, robots, modem, cutoff, now) is some(choice) { return choice }

  // The robots in contact come before the lost ones.
  if robots.any(robot => robot.is_lost and is_planned_for(robot, cutoff))
      and early_call(urgent, robots, modem, no_lost_robots, now) is some(choice) {
    return choice
  }

  choose_without_time_for_all(urgent, planned, robots, modem, now)
}
