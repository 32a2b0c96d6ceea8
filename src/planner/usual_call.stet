// The call that's made when nothing has to go ahead of it: for contact, for commands or to search.
part of planner

type Purpose = contact | commands | search

data Want { robot: Size, purpose: Purpose, since: MonotonicTime }

// If every robot is lost and no call leaves a plan, the planner looks again after this long.
const pause = 100ms

fn Situation.wanted_calls(self) -> List<Want> {
  claim every want in result {
    want.robot < @robots.size and @includes(want.robot, :not_lost)
  }

  var wants = List<Want>()
  for index, robot in @robots {
    if not @includes(index, :not_lost) { continue }
    called_at = robot.called_at else robot.due_at()
    since = if robot.track.misses > 0 { min(robot.due_at(), called_at) } else { robot.due_at() }
    if since <= @now { wants.push(Want { robot: index, purpose: :contact, since }) }
    if robot.outbox.size() > 0 {
      wants.push(Want { robot: index, purpose: :commands, since: called_at })
    }
  }

  // At the start everyone is due at once, and first calls go before retries.
  wants.sorted_by(want => (@robots[want.robot].track.misses, @robots[want.robot].deadline))
}

// An overdue robot may still be down, if it heard its latest call and only the reply was lost. So
// it lets the others go first only until halfway to the deadline that this would give it.
fn can_wait(robot: Robot, now: MonotonicTime) -> Bool {
  robot.deadline < now
    and robot.called_at is some(called_at)
    and now < called_at + robot.vehicle.surfaces_after / 2
}

// Lost robots take turns, apart from those that can wait. If plans leave out one whose deadline is
// still ahead, it goes to the head of the line, since no later call is set aside for it.
fn Situation.wanted_searches(self, searched_at: MonotonicTime) -> List<Want> {
  claim every want in result {
    want.purpose is :search and want.robot < @robots.size and @robots[want.robot].is_lost
  }

  claim if @robots.any(robot => robot.is_lost) { not result.is_empty() }

  var wants = List<Want>()
  for index, robot in @robots {
    if not robot.is_lost { continue }
    is_left_out = @standings[index] is :gives_way | :passed_over
    since = if is_left_out { MonotonicTime.distant_past() } else { searched_at }
    wants.push(Want { robot: index, purpose: :search, since })
  }

  wants.sorted_by(want => {
    robot = @robots[want.robot]
    (can_wait(robot, @now), robot.called_at else MonotonicTime.distant_past())
  })
}

// Time is only spare if, after it's gone, one of the others' calls could still fail and be retried.
fn retry_time(needs: [Need], modem: Modem, from: MonotonicTime) -> Duration {
  claim result >= 0s and every need in needs { result >= need.track.window(modem, from) }

  needs.map(need => need.track.window(modem, from)).max() else 0s
}

// A call that's just for commands, or to search, has to leave room for a retry as well as a plan.
fn Situation.plan_after_spare_call(self, called: Size) -> List<Slot>? {
  claim if result is some(slots) {
    can_follow(slots, called, :planned, self)
      and if @robots[called].is_lost { has_room_for_retry(self, @window_end(called)) }
  }

  end = @window_end(called)
  in_contact = @needs_after(called, :not_lost)
  with_retry = try plan.find(in_contact, @modem, end + retry_time(in_contact, @modem, end))
  prove if @robots[called].is_lost { leaves_a_retry(with_retry, self, end) }

  // That plan will do, unless another lost robot needs a call too.
  if @lost_in_plans().all(index => index == called) { return with_retry }
  @plan_after(called, :planned)
}

// Returns a plan for the robots that aren't lost, supposing that nobody is called before `end`.
fn Situation.plan_after_rest(self, end: MonotonicTime) -> List<Slot>? {
  needs = @needs(:not_lost)
  plan.find(needs, @modem, end + retry_time(needs, @modem, end))
}

// Returns the positions of the robots that aren't lost, the earliest deadline first.
fn Situation.by_deadline(self) -> List<Size> {
  claim every index in result { index < @robots.size and @includes(index, :not_lost) }

  @positions(:not_lost).sorted_by(index => (@robots[index].deadline, @robots[index].track.misses))
}

// Returns a call to the first of the `candidates` whose call leaves a plan.
fn Situation.early_call(self, candidates: [Size], scope: Scope) -> Choice? {
  claim if result is some(choice) {
    not choice.is_last_call
      and choice.action is :call(index)
      and candidates.has(index)
      and choice.plan is some(slots)
      and can_follow(slots, index, scope, self)
  }

  for index in candidates {
    if @plan_after(index, scope) is some(slots) {
      return Choice { action: :call(index), plan: slots }
    }
  }

  none
}

// Chooses as if there were no last calls, when no urgent or requested call can be made.
fn Situation.usual_choice(self, latest: [Slot], searched_at: MonotonicTime) -> Choice {
  claim not result.is_last_call
  claim if result.action is :call(index) {
    index < @robots.size and @standings[index] is not :shut_out
  }

  claim if result.plan is some(slots) and @robots.any(robot => robot.is_lost) {
    plan.is_workable(slots, @modem, @now)
  }

  claim if result.action is :call(index) and @robots[index].is_lost {
    result.plan is some(slots)
      and can_follow(slots, index, :planned, self)
      and has_room_for_retry(self, @window_end(index))
      and if @robots[index].deadline < @now { calls_those_with_time_left(slots, self) }
  }

  claim if result.action is :call(index) and must_give_way(@robots[index], @robots, @modem, @now) {
    result.plan is some(slots) and keeps_the_answering(slots, @robots, @modem, @window_end(index))
  }

  // Whatever has waited longest goes first. All the searches wait from the latest one, so however
  // many robots are lost, they share one place in the line.
  var wants = @wanted_calls() + @wanted_searches(searched_at)
  wants.sort_by(want => want.since)

  // No time is spare while an urgent command has to wait. If it's waiting for last calls, a search
  // would leave its robot still owed one, which could then take the place of another's.
  has_spare_time = not @is_any_urgent()

  // An overdue robot waits for a lost one with time left, unless that one has been passed over.
  is_one_giving_way = @standings.has(:gives_way)
  for want in wants {
    if want.purpose is :search and not has_spare_time { continue }
    if is_one_giving_way and @robots[want.robot].deadline < @now { continue }
    slots = match want.purpose {
      :contact => @plan_after(want.robot, :planned)
      :commands | :search => @plan_after_spare_call(want.robot)
    }

    if slots is not none { return Choice { action: :call(want.robot), plan: slots } }
  }

  candidates = @by_deadline()
  next_due = candidates.map(index => @robots[index].due_at()).min()
    else return Choice { action: :rest(@now + pause), plan: none }
  if wants.is_empty() and @plan_after_rest(next_due) is some(slots) {
    return Choice { action: :rest(next_due), plan: slots }
  }

  // Either resting would be risky, or a wanted call needs more room. Calling early helps with both.
  if @early_call(candidates, :planned) is some(choice) { return choice }

  // The robots in contact come before the lost ones.
  if not @lost_in_plans().is_empty() and @early_call(candidates, :not_lost) is some(choice) {
    return choice
  }

  @choose_without_time_for_all(candidates, latest)
}
