// Chooses what to do with a free channel. A call is made when it's wanted, provided that there's
// then still a plan for calling everyone in time. That includes a lost robot, until its deadline.
part last_call, requested_call, shut_out, urgent_call

import ./fleet { Modem }
import ./plan { Need, Slot }
import ./robot { Robot }

// `robot` is a position in the list of robots.
pub type Action = call(robot: Size) | rest(until: MonotonicTime)

// `plan` has the calls that can follow the action. It's none if no plan was found for any action.
// The ship `is_overloaded` if a robot that isn't lost may have to go without its call.
pub data Choice {
  action: Action,
  plan: List<Slot>?,
  is_overloaded: Bool = false,
  is_last_call: Bool = false,
}

type Purpose = contact | commands | urgent | request | search | last_call

data Want { robot: Size, purpose: Purpose, since: MonotonicTime }

// A plan is for the lost robots whose deadlines are no earlier than this one, apart from those
// whose addresses are passed over.
data Cutoff { deadline: MonotonicTime, passed_over: List<u8> = [] }

// With this cutoff, a plan is only for the robots that aren't lost.
const no_lost_robots = Cutoff { deadline: MonotonicTime.distant_future() }

// If every robot is lost and no call leaves a plan, the planner looks again after this long.
const pause = 100ms

// An overdue robot may still be down, if it heard its latest call and only the reply was lost. So
// it lets the others go first only until halfway to the deadline that this would give it.
fn can_wait(robot: Robot, now: MonotonicTime) -> Bool {
  robot.deadline < now
    and robot.called_at is some(called_at)
    and now < called_at + robot.vehicle.surfaces_after / 2
}

// Lost robots take turns, apart from those that can wait. If plans leave out one whose deadline is
// still ahead, it goes to the head of the line, since no later call is set aside for it.
fn wanted_searches(
  robots: [Robot],
  cutoff: Cutoff,
  searched_at: MonotonicTime,
  now: MonotonicTime,
) -> List<Want> {
  claim every want in result { want.purpose is :search }
  claim if robots.any(robot => robot.is_lost) { not result.is_empty() }

  var wants = List<Want>()
  for index, robot in robots {
    if not robot.is_lost { continue }
    is_left_out = now <= robot.deadline and not is_planned_for(robot, cutoff)
    since = if is_left_out { MonotonicTime.distant_past() } else { searched_at }
    wants.push(Want { robot: index, purpose: :search, since })
  }

  wants.sorted_by(want => {
    robot = robots[want.robot]
    (can_wait(robot, now), robot.called_at else MonotonicTime.distant_past())
  })
}

fn wanted_calls(robots: [Robot], now: MonotonicTime) -> List<Want> {
  claim every want in result { want.robot < robots.size and not robots[want.robot].is_lost }

  var wants = List<Want>()
  for index, robot in robots {
    if robot.is_lost { continue }
    called_at = robot.called_at else robot.due_at()
    since = if robot.track.misses > 0 { min(robot.due_at(), called_at) } else { robot.due_at() }
    if since <= now { wants.push(Want { robot: index, purpose: :contact, since }) }
    if robot.outbox.size() > 0 {
      wants.push(Want { robot: index, purpose: :commands, since: called_at })
    }
  }

  // At the start everyone is due at once, and first calls go before retries.
  wants.sorted_by(want => (robots[want.robot].track.misses, robots[want.robot].deadline))
}

// With this cutoff, a plan is for every robot but the lost ones that are overdue.
fn everyone(now: MonotonicTime) -> Cutoff { Cutoff { deadline: now } }

fn is_planned_for(robot: Robot, cutoff: Cutoff) -> Bool {
  not robot.is_lost
    or (robot.deadline >= cutoff.deadline and not cutoff.passed_over.has(robot.vehicle.address))
}

fn needs_of(robots: [Robot], cutoff: Cutoff) -> List<Need> {
  robots.filter(robot => is_planned_for(robot, cutoff)).map(robot => robot.need())
}

// Returns the addresses of the `lost` robots that no other should give way to. They've had their
// last calls, or their windows are too long for any gap between the calls to those `in_contact`.
fn passed_over_among(
  lost: [Robot],
  in_contact: [Need],
  modem: Modem,
  now: MonotonicTime,
) -> List<u8> {
  by_window = lost.sorted_by(robot => robot.track.window(modem, now))
  fitting = by_window.partition_point(robot => has_gap_for(robot, in_contact, modem, now))

  passed_over = lost.filter(robot => robot.has_had_last_call) + by_window[fitting..]
  passed_over.map(robot => robot.vehicle.address)
}

// Plans are for every lost robot whose deadline is still ahead, unless there's no plan for
// everyone. Then some are passed over, and after that those with the least time left are left out.
fn find_cutoff(robots: [Robot], modem: Modem, now: MonotonicTime) -> Cutoff {
  claim if has_time_for_everyone(robots, modem, now) { result == everyone(now) }

  lost = robots.filter(robot => robot.is_lost and robot.deadline >= now)
  if lost.is_empty() or plan.find(needs_of(robots, everyone(now)), modem, now) is not none {
    return everyone(now)
  }

  passed_over = passed_over_among(lost, needs_of(robots, no_lost_robots), modem, now)
  cutoffs =
    lost.map(robot => robot.deadline).sorted().map(deadline => Cutoff { deadline, passed_over })
  left_out =
    cutoffs.partition_point(cutoff => plan.find(needs_of(robots, cutoff), modem, now) is none)
  cutoffs.get(left_out) else Cutoff { ..no_lost_robots, passed_over }
}

// Returns what's needed after a call that's made now. It isn't expected to find a lost robot.
fn needs_after(called: Size, robots: [Robot], cutoff: Cutoff, now: MonotonicTime) -> List<Need> {
  claim every i in 0..robots.size {
    if i != called and is_planned_for(robots[i], cutoff) { result.has(robots[i].need()) }
  }

  var needs = List<Need>()
  for index, robot in robots {
    if index != called {
      if is_planned_for(robot, cutoff) { needs.push(robot.need()) }
    } else if not robot.is_lost {
      needs.push(robot.need().renewed(now))
    }
  }

  needs
}

// Time is only spare if, after it's gone, one of the others' calls could still fail and be retried.
fn retry_time(needs: [Need], modem: Modem, from: MonotonicTime) -> Duration {
  claim result >= 0s and every need in needs { result >= need.track.window(modem, from) }

  needs.map(need => need.track.window(modem, from)).max() else 0s
}

// Returns a plan for what follows, supposing that this call is made now.
fn plan_after(
  want: Want,
  robots: [Robot],
  modem: Modem,
  cutoff: Cutoff,
  now: MonotonicTime,
) -> List<Slot>? {
  claim if result is some(slots) and robots[want.robot].is_lost {
    keeps_contact(slots, robots, modem, now + robots[want.robot].track.window(modem, now))
      and every i in 0..robots.size {
        if i != want.robot and is_planned_for(robots[i], cutoff) {
          slots.any(slot => slot.need == robots[i].need())
        }
      }
  }

  claim if result is some(slots) and robots[want.robot].track.misses > 0 {
    keeps_the_answering(slots, robots, modem, now + robots[want.robot].track.window(modem, now))
  }

  claim if result is some(slots) and want.purpose is :urgent | :request {
    spares_the_others(slots, want.robot, robots, modem, now) and every robot in robots {
      if not robots[want.robot].is_lost and robot.is_lost and is_planned_for(robot, cutoff) {
        slots.any(slot => slot.need == robot.need())
      }
    }
  }

  claim if result is not none and want.purpose is :urgent | :request {
    may_go_out_of_turn(want.robot, robots, modem, now)
  }

  claim if result is some(slots)
      and want.purpose is :request
      and is_owed_last_call(robots[want.robot], modem, now)
      and is_planned_for(robots[want.robot], cutoff) {
    slots.any(slot => slot.need == need_after_miss(robots[want.robot]))
  }

  // Until a request has been met, every other call is planned as if there were no such thing.
  claim if want.purpose is not :request and robots.all(robot => robot.request_met_at is none) {
    careful_plan never called
  }

  claim if result is some(slots) { plan.is_workable(slots, modem, now) }
  claim if result is not none and robots[want.robot].is_lost and want.purpose is :search {
    has_room_for_retry(robots, modem, now + robots[want.robot].track.window(modem, now))
  }

  if want.purpose is :urgent | :request and must_wait_its_turn(want.robot, robots, modem, now) {
    return none
  }

  end = now + robots[want.robot].track.window(modem, now)
  needs = needs_after(want.robot, robots, cutoff, now)
  if want.purpose is :commands | :search {
    in_contact = needs_after(want.robot, robots, no_lost_robots, now)
    with_retry = try plan.find(in_contact, modem, end + retry_time(in_contact, modem, end))
    prove if robots[want.robot].is_lost { leaves_a_retry(with_retry, robots, modem, end) }
    if in_contact == needs { return with_retry }
  }

  needs_care = want.purpose is :request
    or (want.purpose is not :last_call and has_put_off_a_search(robots, modem, cutoff, now))
  slots = if needs_care {
    try careful_plan(want, needs, robots, modem, cutoff, now)
  } else {
    try plan.find(needs, modem, end)
  }

  if want.purpose is not :last_call and risks_a_last_call(slots, robots, modem) {
    none
  } else {
    slots
  }
}

// Returns a plan for the robots that aren't lost, supposing that nobody is called before `end`.
fn plan_after_rest(robots: [Robot], modem: Modem, end: MonotonicTime) -> List<Slot>? {
  needs = needs_of(robots, no_lost_robots)
  plan.find(needs, modem, end + retry_time(needs, modem, end))
}

// Returns the positions of the robots that aren't lost, the earliest deadline first.
fn by_deadline(robots: [Robot]) -> List<Size> {
  claim every index in result { index < robots.size and not robots[index].is_lost }

  var indexes = List<Size>()
  for index, robot in robots {
    if not robot.is_lost { indexes.push(index) }
  }

  indexes.sorted_by(index => (robots[index].deadline, robots[index].track.misses))
}

// Returns a call to the first of the `candidates` whose call leaves a plan.
fn early_call(
  candidates: [Size],
  robots: [Robot],
  modem: Modem,
  cutoff: Cutoff,
  now: MonotonicTime,
) -> Choice? {
  claim if result is some(choice) { choice.action is :call(index) and candidates.has(index) }

  for index in candidates {
    early = Want { robot: index, purpose: :contact, since: now }
    if plan_after(early, robots, modem, cutoff, now) is some(slots) {
      return Choice { action: :call(index), plan: slots }
    }
  }

  none
}

fn is_answering(robot: Robot) -> Bool { not robot.is_lost and robot.track.misses == 0 }

fn is_retrying(robot: Robot) -> Bool { not robot.is_lost and robot.track.misses > 0 }

fn answering_needs(robots: [Robot]) -> List<Need> {
  claim every robot in robots { not is_answering(robot) or result.has(robot.need()) }

  robots.filter(robot => is_answering(robot)).map(robot => robot.need())
}

// Returns a call to the first of the `candidates` that leaves a plan for those that answer.
fn call_sparing_the_answering(
  candidates: [Size],
  robots: [Robot],
  modem: Modem,
  now: MonotonicTime,
) -> Choice? {
  claim if result is some(choice) {
    choice.action is :call(index)
      and candidates.has(index)
      and if robots[index].track.misses > 0 {
        choice.plan is some(slots)
          and keeps_the_answering(
            slots,
            robots,
            modem,
            now + robots[index].track.window(modem, now),
          )
      }
  }

  answering = answering_needs(robots)
  for index in candidates {
    called = robots[index].need()
    needs = answering.map(need => if need == called { need.renewed(now) } else { need })
    if plan.find(needs, modem, now + called.track.window(modem, now)) is some(slots) {
      return Choice { action: :call(index), plan: slots, is_overloaded: true }
    }
  }

  none
}

// Chooses among the `candidates` when no plan is found.
fn last_resort(candidates: [Size], planned: Size?, robots: [Robot], now: MonotonicTime) -> Choice {
  claim result.action is :call(index) and candidates.has(index)

  // `plan.find` can miss a plan that exists, even the rest of one that it has just found.
  if planned is some(index) and candidates.has(index) {
    return Choice { action: :call(index), plan: none }
  }

  // One with a short timeout nearly always comes first, so it has to be due, or it would
  // take the whole channel.
  index = candidates.first_where(index => robots[index].due_at() <= now)
    else candidates.min_by(index => robots[index].called_at else now)
    else panic("there's a robot to choose")
  Choice { action: :call(index), plan: none, is_overloaded: true }
}

fn is_too_late_to_retry(robot: Robot, modem: Modem, now: MonotonicTime) -> Bool {
  robot.track.misses > 0 and robot.track.arrival(modem, now) > robot.deadline
}

// Chooses among the `candidates` when no call leaves a plan for them all. Those that answer come
// before those that are being retried. If there's no plan for them either, only a retry that's too
// late gives way, and only if one of them is due.
fn choose_without_time_for_all(
  candidates: [Size],
  planned: Size?,
  robots: [Robot],
  modem: Modem,
  now: MonotonicTime,
) -> Choice {
  claim result.action is :call(index)
    and candidates.has(index)
    and if must_give_way(robots[index], robots, modem, now) {
      result.plan is some(slots)
        and keeps_the_answering(slots, robots, modem, now + robots[index].track.window(modem, now))
    }

  retried = candidates.filter(index => not is_answering(robots[index]))
  if retried.is_empty() or plan.find(answering_needs(robots), modem, now) is none {
    is_one_due = robots.any(robot => is_answering(robot) and robot.due_at() <= now)
    worth_calling = candidates.filter(
      index => not (is_one_due and is_too_late_to_retry(robots[index], modem, now))
    )
    return last_resort(worth_calling, planned, robots, now)
  }

  answering = candidates.filter(index => is_answering(robots[index]))
  call_sparing_the_answering(retried + answering, robots, modem, now)
    else last_resort(answering, planned, robots, now)
}

// Chooses as if there were no last calls, when no urgent or requested call can be made.
fn usual_choice(
  robots: [Robot],
  modem: Modem,
  cutoff: Cutoff,
  planned: Size?,
  searched_at: MonotonicTime,
  now: MonotonicTime,
) -> Choice {
  claim not result.is_last_call and if result.action is :call(index) { index < robots.size }
  claim if result.plan is some(slots) and robots.any(robot => robot.is_lost) {
    plan.is_workable(slots, modem, now)
  }

  claim if result.action is :call(index) and robots[index].is_lost {
    end = now + robots[index].track.window(modem, now)
    result.plan is some(slots)
      and keeps_contact(slots, robots, modem, end)
      and has_room_for_retry(robots, modem, end)
      and (if cutoff == everyone(now) { calls_the_others(slots, robots, index, now) })
      and if robots[index].deadline < now { calls_all_but(cutoff.passed_over, slots, robots, now) }
  }

  claim if result.action is :call(index) and must_give_way(robots[index], robots, modem, now) {
    result.plan is some(slots)
      and keeps_the_answering(slots, robots, modem, now + robots[index].track.window(modem, now))
  }

  // Whatever has waited longest goes first. All the searches wait from the latest one, so however
  // many robots are lost, they share one place in the line.
  var wants = wanted_calls(robots, now) + wanted_searches(robots, cutoff, searched_at, now)
  wants.sort_by(want => want.since)

  // No time is spare while an urgent command has to wait. If it's waiting for last calls, a search
  // would leave its robot still owed one, which could then take the place of another's.
  has_spare_time = not is_any_urgent(robots)

  // An overdue robot waits for a lost one with time left, unless that one has been passed over.
  is_one_left_out = robots.any(
    robot => robot.deadline >= now
      and not is_planned_for(robot, cutoff)
      and not cutoff.passed_over.has(robot.vehicle.address)
  )
  for want in wants {
    if want.purpose is :search and not has_spare_time { continue }
    if is_one_left_out and robots[want.robot].deadline < now { continue }
    if plan_after(want, robots, modem, cutoff, now) is some(slots) {
      return Choice { action: :call(want.robot), plan: slots }
    }
  }

  candidates = by_deadline(robots)
  next_due = candidates.map(index => robots[index].due_at()).min()
    else return Choice { action: :rest(now + pause), plan: none }
  if wants.is_empty() and plan_after_rest(robots, modem, next_due) is some(slots) {
    return Choice { action: :rest(next_due), plan: slots }
  }

  // Either resting would be risky, or a wanted call needs more room. Calling early helps with both.
  if early_call(candidates, robots, modem, cutoff, now) is some(choice) { return choice }

  // The robots in contact come before the lost ones.
  if robots.any(robot => robot.is_lost and is_planned_for(robot, cutoff))
      and early_call(candidates, robots, modem, no_lost_robots, now) is some(choice) {
    return choice
  }

  choose_without_time_for_all(candidates, planned, robots, modem, now)
}

// The plan calls every robot that isn't lost by its deadline, and begins no sooner than `from`.
pub spec fn keeps_contact(
  slots: [Slot],
  robots: [Robot],
  modem: Modem,
  from: MonotonicTime,
) -> Bool {
  plan.is_workable(slots, modem, from) and every robot in robots {
    robot.is_lost or slots.any(slot => slot.need == robot.need())
  }
}

// The plan has a call for each robot but `called` whose deadline is `from` or later, lost or not.
pub spec fn calls_the_others(
  slots: [Slot],
  robots: [Robot],
  called: Size,
  from: MonotonicTime,
) -> Bool {
  every i in 0..robots.size {
    i == called or robots[i].deadline < from or slots.any(slot => slot.need == robots[i].need())
  }
}

// The plan has a call for each robot whose deadline is still ahead, unless it's passed over.
pub spec fn calls_those_with_time_left(
  slots: [Slot],
  robots: [Robot],
  modem: Modem,
  now: MonotonicTime,
) -> Bool {
  calls_all_but(find_cutoff(robots, modem, now).passed_over, slots, robots, now)
}

spec fn calls_all_but(addresses: [u8], slots: [Slot], robots: [Robot], now: MonotonicTime) -> Bool {
  every robot in robots {
    robot.deadline < now
      or addresses.has(robot.vehicle.address)
      or slots.any(slot => slot.need == robot.need())
  }
}

// Whether a plan can be found, starting now, for every robot but the lost ones that are overdue.
pub spec fn has_time_for_everyone(robots: [Robot], modem: Modem, now: MonotonicTime) -> Bool {
  still_down = robots.filter(robot => not (robot.is_lost and robot.deadline < now))
  plan.find(still_down.map(robot => robot.need()), modem, now) is not none
}

// The plan calls every robot that isn't lost and didn't miss its latest call, by its deadline.
pub spec fn keeps_the_answering(
  slots: [Slot],
  robots: [Robot],
  modem: Modem,
  from: MonotonicTime,
) -> Bool {
  plan.is_workable(slots, modem, from) and every robot in robots {
    robot.is_lost or robot.track.misses > 0 or slots.any(slot => slot.need == robot.need())
  }
}

// Whether a plan can be found, starting now, for just those robots.
pub spec fn has_time_for_the_answering(robots: [Robot], modem: Modem, now: MonotonicTime) -> Bool {
  answering = robots.filter(robot => not (robot.is_lost or robot.track.misses > 0))
  plan.find(answering.map(robot => robot.need()), modem, now) is not none
}

// From its first miss, a silent robot gives way to those that answer, if there's time for them.
// Even if there isn't, it does when one of them is due and its own call may arrive too late.
pub spec fn must_give_way(
  silent: Robot,
  robots: [Robot],
  modem: Modem,
  now: MonotonicTime,
) -> Bool {
  is_too_late = silent.track.arrival(modem, now) > silent.deadline
  is_one_due =
    robots.any(robot => not robot.is_lost and robot.track.misses == 0 and robot.due_at() <= now)
  silent.track.misses > 0
    and (has_time_for_the_answering(robots, modem, now) or (is_too_late and is_one_due))
}

// Whether there's a plan for the robots that aren't lost, even if a call to any of them is wasted
// at `from`.
pub spec fn has_room_for_retry(robots: [Robot], modem: Modem, from: MonotonicTime) -> Bool {
  any slots: List<Slot> { leaves_a_retry(slots, robots, modem, from) }
}

spec fn leaves_a_retry(slots: [Slot], robots: [Robot], modem: Modem, from: MonotonicTime) -> Bool {
  every robot in robots {
    robot.is_lost or keeps_contact(slots, robots, modem, from + robot.track.window(modem, from))
  }
}

// The plan calls this robot by its deadline.
pub spec fn calls_in_time(slots: [Slot], robot: Robot, modem: Modem, from: MonotonicTime) -> Bool {
  plan.is_workable(slots, modem, from) and slots.any(slot => slot.need == robot.need())
}

// Whether this robot is lost and hasn't had its last call, one made now would reach it in time, and
// a plan can be found for everyone else after that.
pub spec fn can_have_last_call(
  index: Size,
  robots: [Robot],
  modem: Modem,
  now: MonotonicTime,
) -> Bool {
  robot = robots.get(index) else return false
  others = needs_after(index, robots, everyone(now), now)
  robot.is_lost
    and not robot.has_had_last_call
    and robot.track.arrival(modem, now) <= robot.deadline
    and plan.find(others, modem, now + robot.track.window(modem, now)) is not none
}

// Chooses among robots of which none is shut out.
fn choose_among(
  robots: [Robot],
  modem: Modem,
  order: [u8],
  planned: Size?,
  searched_at: MonotonicTime,
  now: MonotonicTime,
) -> Choice {
  proved require have_distinct_addresses(robots)

  claim if result.action is :call(index) and must_give_way(robots[index], robots, modem, now) {
    result.plan is some(slots)
      and keeps_the_answering(slots, robots, modem, now + robots[index].track.window(modem, now))
  }

  // No call goes ahead of the usual one, whether it's urgent, requested or a last call, without a
  // plan for the robots that aren't lost. If there was time for everyone, that has the other last
  // calls too.
  claim if result.action
      != usual_choice(
        robots,
        modem,
        find_cutoff(robots, modem, now),
        planned,
        searched_at,
        now,
      ).action {
    result.action is :call(index)
      and result.plan is some(slots)
      and spares_the_others(slots, index, robots, modem, now)
      and every i, robot in robots {
        if i != index
            and is_owed_last_call(robot, modem, now)
            and has_time_for_everyone(robots, modem, now) {
          slots.any(slot => slot.need == robot.need())
        }
      }
  }

  cutoff = find_cutoff(robots, modem, now)
  usual = urgent_call(robots, modem, cutoff, now)
    else requested_call(robots, modem, cutoff, now)
    else usual_choice(robots, modem, cutoff, planned, searched_at, now)
  choice = last_call(usual, robots, modem, cutoff, now) else usual
  keep_to_plan(choice, order, robots, modem, cutoff, now) else choice
}

// `order` has the addresses that are left in the latest plan, and `planned` is the first of those
// robots that isn't lost. `searched_at` is when the latest search began.
pub fn choose(
  robots: [Robot],
  modem: Modem,
  order: [u8],
  planned: Size?,
  searched_at: MonotonicTime,
  now: MonotonicTime,
) -> Choice {
  proved require have_distinct_addresses(robots)

  // A lost robot is called only if, once that window closes, there's a plan for all the others
  // that aren't shut out.
  claim if result.action is :call(index) and robots[index].is_lost {
    result.plan is some(slots)
      and keeps_contact(
        slots,
        callable(robots, modem, now),
        modem,
        now + robots[index].track.window(modem, now),
      )
  }

  // That plan is for the other lost robots too, until their deadlines. One is left out only if
  // there wasn't time for everyone anyway. An unrequested search for an overdue robot leaves out
  // only those that are passed over.
  claim if result.action is :call(index) and robots[index].is_lost {
    result.plan is some(slots)
      and (if has_time_for_everyone(robots, modem, now) {
        calls_the_others(slots, robots, index, now)
      })
      and if robots[index].deadline < now and robots[index].request_line is none {
        calls_those_with_time_left(slots, callable(robots, modem, now), modem, now)
      }
  }

  // A robot that must give way to those that answer is called only if that leaves a plan for them.
  claim if result.action is :call(index) and must_give_way(robots[index], robots, modem, now) {
    result.plan is some(slots)
      and keeps_the_answering(slots, robots, modem, now + robots[index].track.window(modem, now))
  }

  // A last call that could be made now is made, or else put off to a plan that has it in time.
  claim every i in 0..robots.size {
    if can_have_last_call(i, robots, modem, now) and has_time_for_everyone(robots, modem, now) {
      result.action == :call(i)
        or (result.plan is some(slots) and calls_in_time(slots, robots[i], modem, now))
    }
  }

  // Only a requested call or a last call goes without room for a retry. A last call is in time, and
  // the robot hasn't had one.
  claim if result.action is :call(index) {
    robot = robots[index]
    if result.is_last_call {
      robot.is_lost
        and not robot.has_had_last_call
        and robot.track.arrival(modem, now) <= robot.deadline
    } else if robot.is_lost and robot.request_line is none {
      has_room_for_retry(callable(robots, modem, now), modem, now + robot.track.window(modem, now))
    }
  }

  // This saves copying every robot's queue.
  if not robots.any(robot => is_retrying(robot)) {
    return choose_among(robots, modem, order, planned, searched_at, now)
  }

  present = callable(robots, modem, now)
  choice = choose_among(
    present,
    modem,
    order.filter(address => present.any(robot => robot.vehicle.address == address)),
    if planned is some(index) { position_in(present, robots[index]) } else { none },
    searched_at,
    now,
  )
  action: Action = match choice.action {
    :call(index) => :call(position_in(robots, present[index]) else panic("it's in the fleet"))
    :rest(until) => :rest(until)
  }

  Choice { ..choice, action, is_overloaded: choice.is_overloaded or present.size < robots.size }
}

fn position_in(robots: [Robot], wanted: Robot) -> Size? {
  robots.find_where(robot => robot.vehicle.address == wanted.vehicle.address)
}
