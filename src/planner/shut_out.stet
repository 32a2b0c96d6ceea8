// A robot that's being retried is shut out while its window fits in no gap between the calls to
// those that answer. No plan could have it, so the calls are chosen as if it weren't there.
part of planner

// Whether this robot's window fits between two calls to the other, even with nobody else to call.
fn fits_between_calls(robot: Robot, other: Need, modem: Modem, now: MonotonicTime) -> Bool {
  next_call = now + other.track.window(modem, now) + robot.track.window(modem, now)
  other.track.arrival(modem, next_call) <= other.renewed(now).deadline
}

// If there's no plan even for those `answering`, only a window that could never fit is ruled out.
fn fits_in_a_gap(
  robot: Robot,
  answering: [Need],
  has_plan: Bool,
  modem: Modem,
  now: MonotonicTime,
) -> Bool {
  claim result or plan.find(answering, modem, now + robot.track.window(modem, now)) is none

  if plan.find(answering, modem, now + robot.track.window(modem, now)) is not none { return true }
  if has_plan { return has_gap_for(robot, answering, modem, now) }
  answering.all(other => fits_between_calls(robot, other, modem, now))
}

fn Situation.with_shut_out(take self) -> Situation {
  proved require is_for_everyone(self)
  claim identical(result.robots, @robots) and result.modem == @modem and result.now == @now
  claim if @has_plan(:planned) { result.standings == @standings }
  claim every i, standing in result.standings {
    if standing is :shut_out {
      not has_time_for_the_answering(@robots, @modem, @window_end(i))
    }
  }

  retrying = @positions_where(i => @robots[i].is_retrying())
  if retrying.is_empty() or @has_plan(:not_lost) or @has_plan(:planned) { return self }

  answering = answering_needs(@robots)
  prove every from: MonotonicTime {
    has_time_for_the_answering(@robots, @modem, from)
      == (plan.find(answering, @modem, from) is not none)
  }

  has_plan = plan.find(answering, @modem, @now) is not none
  too_wide = retrying.filter(i => not fits_in_a_gap(@robots[i], answering, has_plan, @modem, @now))
  @leaving_out(too_wide, :shut_out)
}
