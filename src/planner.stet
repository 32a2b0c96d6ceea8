// Chooses what to do with a free channel. A call is made when it's wanted, provided that there's
// then still a plan for calling everyone in time.
import ./fleet { Modem }
import ./plan { Need, Slot }
import ./robot { Robot }

// `robot` is a position in the list of robots.
pub type Action = call(robot: Size) | rest(until: MonotonicTime)

// `plan` has the calls that can follow the action. It's none if no plan was found for any action.
pub data Choice { action: Action, plan: List<Slot>? }

type Purpose = contact | commands

data Want { robot: Size, purpose: Purpose, since: MonotonicTime }

// Returns the calls that are wanted now, starting with the one that has waited longest.
fn wanted_calls(robots: [Robot], now: MonotonicTime) -> List<Want> {
  var wants = List<Want>()
  for index, robot in robots {
    if robot.is_lost { continue }
    called_at = robot.called_at else robot.due_at()
    since = if robot.track.misses > 0 { min(robot.due_at(), called_at) } else { robot.due_at() }
    if since <= now { wants.push(Want { robot: index, purpose: :contact, since }) }
    if not robot.outbox.unconfirmed.is_empty() {
      wants.push(Want { robot: index, purpose: :commands, since: called_at })
    }
  }

  wants.sort_by(want => (want.since, robots[want.robot].track.misses, robots[want.robot].deadline))
  wants
}

fn needs_of(robots: [Robot]) -> List<Need> {
  robots.filter_map(robot => if robot.is_lost { none } else { robot.need() })
}

// Time is only spare if, after it's gone, one of the others' calls could still fail and be retried.
fn plan_with_a_retry(needs: [Need], modem: Modem, from: MonotonicTime) -> List<Slot>? {
  retry = needs.map(need => need.track.window(modem, from)).max() else 0s
  plan.find(needs, modem, from + retry)
}

fn plan_after(want: Want, robots: [Robot], modem: Modem, now: MonotonicTime) -> List<Slot>? {
  called = robots[want.robot].need()
  end = now + called.track.window(modem, now)
  needs = needs_of(robots)
    .map(need => if need.address == called.address { need.renewed(now) } else { need })
  match want.purpose {
    :contact => plan.find(needs, modem, end)
    :commands => plan_with_a_retry(needs, modem, end)
  }
}

// Returns the positions of the robots that aren't lost, the most urgent first.
fn by_deadline(robots: [Robot]) -> List<Size> {
  var indexes = List<Size>()
  for index, robot in robots {
    if not robot.is_lost { indexes.push(index) }
  }

  indexes.sorted_by(index => robots[index].deadline)
}

// `planned` is the robot that's next in the latest plan.
pub fn choose(robots: [Robot], modem: Modem, planned: Size?, now: MonotonicTime) -> Choice {
  wants = wanted_calls(robots, now)
  for want in wants {
    if plan_after(want, robots, modem, now) is some(slots) {
      return Choice { action: :call(want.robot), plan: slots }
    }
  }

  urgent = by_deadline(robots)
  next_due = urgent.map(index => robots[index].due_at()).min()
    else return Choice { action: :rest(MonotonicTime.distant_future()), plan: [] }
  if wants.is_empty() and plan_with_a_retry(needs_of(robots), modem, next_due) is some(slots) {
    return Choice { action: :rest(next_due), plan: slots }
  }

  // Either resting would be risky, or a wanted call needs more room. Calling early helps with both.
  for index in urgent {
    if plan_after(Want { robot: index, purpose: :contact, since: now }, robots, modem, now)
        is some(slots) {
      return Choice { action: :call(index), plan: slots }
    }
  }

  // `plan.find` can miss a plan that exists, even the rest of one that it has just found.
  if planned is some(index) and not robots[index].is_lost {
    return Choice { action: :call(index), plan: none }
  }

  Choice { action: :call(urgent[0]), plan: none }
}
