// The call that's made when nothing has to go ahead of it: for contact, for commands or to search.
part of planner

type Purpose = contact | commands | urgent | request | search | last_call

data Want { robot: Size, purpose: Purpose, since: MonotonicTime }

// If every robot is lost and no call leaves a plan, the planner looks again after this long.
const pause = 100ms

fn wanted_calls(robots: [Robot], now: MonotonicTime) -> List<Want> {
  claim every want in result { want.robot < robots.size and not robots[want.robot].is_lost }

  var wants = List<Want>()
  for index, robot in robots {
    if robot.is_lost { continue }
    called_at = robot.called_at else robot.due_at()
    since = if robot.track.misses > 0 { min(robot.due_at(), called_at) } else { robot.due_at() }
    if since <= now { wants.push(Want { robot: index, purpose: :contact, since }) }
    if robot.outbox.size() > 0 {
      wants.push(Want { robot: index, purpose: :commands, since: called_at })
    }
  }

  // At the start everyone is due at once, and first calls go before retries.
  wants.sorted_by(want => (robots[want.robot].track.misses, robots[want.robot].deadline))
}

// An overdue robot may still be down, if it heard its latest call and only the reply was lost. So
// it lets the others go first only until halfway to the deadline that this would give it.
fn can_wait(robot: Robot, now: MonotonicTime) -> Bool {
  robot.deadline < now
    and robot.called_at is some(called_at)
    and now < called_at + robot.vehicle.surfaces_after / 2
}

// Lost robots take turns, apart from those that can wait. If plans leave out one whose deadline is
// still ahead, it goes to the head of the line, since no later call is set aside for it.
fn wanted_searches(
  robots: [Robot],
  cutoff: Cutoff,
  searched_at: MonotonicTime,
  now: MonotonicTime,
) -> List<Want> {
  claim every want in result { want.purpose is :search }
  claim if robots.any(robot => robot.is_lost) { not result.is_empty() }

  var wants = List<Want>()
  for index, robot in robots {
    if not robot.is_lost { continue }
    is_left_out = now <= robot.deadline and not is_planned_for(robot, cutoff)
    since = if is_left_out { MonotonicTime.distant_past() } else { searched_at }
    wants.push(Want { robot: index, purpose: :search, since })
  }

  wants.sorted_by(want => {
    robot = robots[want.robot]
    (can_wait(robot, now), robot.called_at else MonotonicTime.distant_past())
  })
}

// Time is only spare if, after it's gone, one of the others' calls could still fail and be retried.
fn retry_time(needs: [Need], modem: Modem, from: MonotonicTime) -> Duration {
  claim result >= 0s and every need in needs { result >= need.track.window(modem, from) }

  needs.map(need => need.track.window(modem, from)).max() else 0s
}

// Returns a plan for the robots that aren't lost, supposing that nobody is called before `end`.
fn plan_after_rest(robots: [Robot], modem: Modem, end: MonotonicTime) -> List<Slot>? {
  needs = needs_of(robots, no_lost_robots)
  plan.find(needs, modem, end + retry_time(needs, modem, end))
}

// Returns the positions of the robots that aren't lost, the earliest deadline first.
fn by_deadline(robots: [Robot]) -> List<Size> {
  claim every index in result { index < robots.size and not robots[index].is_lost }

  var indexes = List<Size>()
  for index, robot in robots {
    if not robot.is_lost { indexes.push(index) }
  }

  indexes.sorted_by(index => (robots[index].deadline, robots[index].track.misses))
}

// Returns a call to the first of the `candidates` whose call leaves a plan.
fn early_call(
  candidates: [Size],
  robots: [Robot],
  modem: Modem,
  cutoff: Cutoff,
  now: MonotonicTime,
) -> Choice? {
  claim if result is some(choice) { choice.action is :call(index) and candidates.has(index) }

  for index in candidates {
    early = Want { robot: index, purpose: :contact, since: now }
    if plan_after(early, robots, modem, cutoff, now) is some(slots) {
      return Choice { action: :call(index), plan: slots }
    }
  }

  none
}

// Chooses as if there were no last calls, when no urgent or requested call can be made.
fn usual_choice(
  robots: [Robot],
  modem: Modem,
  cutoff: Cutoff,
  planned: Size?,
  searched_at: MonotonicTime,
  now: MonotonicTime,
) -> Choice {
  claim not result.is_last_call and if result.action is :call(index) { index < robots.size }
  claim if result.plan is some(slots) and robots.any(robot => robot.is_lost) {
    plan.is_workable(slots, modem, now)
  }

  claim if result.action is :call(index) and robots[index].is_lost {
    end = now + robots[index].track.window(modem, now)
    result.plan is some(slots)
      and keeps_contact(slots, robots, modem, end)
      and has_room_for_retry(robots, modem, end)
      and (if cutoff == everyone(now) { calls_the_others(slots, robots, index, now) })
      and if robots[index].deadline < now { calls_all_but(cutoff.passed_over, slots, robots, now) }
  }

  claim if result.action is :call(index) and must_give_way(robots[index], robots, modem, now) {
    result.plan is some(slots)
      and keeps_the_answering(slots, robots, modem, now + robots[index].track.window(modem, now))
  }

  // Whatever has waited longest goes first. All the searches wait from the latest one, so however
  // many robots are lost, they share one place in the line.
  var wants = wanted_calls(robots, now) + wanted_searches(robots, cutoff, searched_at, now)
  wants.sort_by(want => want.since)

  // No time is spare while an urgent command has to wait. If it's waiting for last calls, a search
  // would leave its robot still owed one, which could then take the place of another's.
  has_spare_time = not is_any_urgent(robots)

  // An overdue robot waits for a lost one with time left, unless that one has been passed over.
  is_one_left_out = robots.any(
    robot => robot.deadline >= now
      and not is_planned_for(robot, cutoff)
      and not cutoff.passed_over.has(robot.vehicle.address)
  )
  for want in wants {
    if want.purpose is :search and not has_spare_time { continue }
    if is_one_left_out and robots[want.robot].deadline < now { continue }
    if plan_after(want, robots, modem, cutoff, now) is some(slots) {
      return Choice { action: :call(want.robot), plan: slots }
    }
  }

  candidates = by_deadline(robots)
  next_due = candidates.map(index => robots[index].due_at()).min()
    else return Choice { action: :rest(now + pause), plan: none }
  if wants.is_empty() and plan_after_rest(robots, modem, next_due) is some(slots) {
    return Choice { action: :rest(next_due), plan: slots }
  }

  // Either resting would be risky, or a wanted call needs more room. Calling early helps with both.
  if early_call(candidates, robots, modem, cutoff, now) is some(choice) { return choice }

  // The robots in contact come before the lost ones.
  if robots.any(robot => robot.is_lost and is_planned_for(robot, cutoff))
      and early_call(candidates, robots, modem, no_lost_robots, now) is some(choice) {
    return choice
  }

  choose_without_time_for_all(candidates, planned, robots, modem, now)
}
