// Chooses a call when none leaves a plan for all the robots that aren't lost.
part of planner

// Returns a call to the first of the `candidates` that leaves a plan for those that answer.
fn Situation.call_sparing_the_answering(self, candidates: [Size]) -> Choice? {
  claim if result is some(choice) {
    not choice.is_last_call and choice.plan is some(slots) and plan.is_workable(slots, @modem, @now)
  }

  claim if result is some(choice) {
    choice.action is :call(index)
      and candidates.has(index)
      and if @robots[index].track.misses > 0 {
        choice.plan is some(slots)
          and keeps_the_answering(slots, @robots, @modem, @window_end(index))
      }
  }

  answering = answering_needs(@robots)
  for index in candidates {
    called = @robots[index].need()
    needs = answering.map(need => if need == called { need.renewed(@now) } else { need })
    if plan.find(needs, @modem, @window_end(index)) is some(slots) {
      return Choice { action: :call(index), plan: slots, is_overloaded: true }
    }
  }

  none
}

// Chooses among the `candidates` when no plan is found.
fn Situation.last_resort(self, candidates: [Size], latest: [Slot]) -> Choice {
  claim result.action is :call(index) and candidates.has(index)

  if fallback_in(latest, @robots) is some((index, _)) and candidates.has(index) {
    return Choice { action: :call(index), plan: none }
  }

  // One with a short timeout nearly always comes first, so it has to be due, or it would
  // take the whole channel.
  index = candidates.first_where(index => @robots[index].due_at() <= @now)
    else candidates.min_by(index => @robots[index].called_at else @now)
    else panic("there's a robot to choose")
  Choice { action: :call(index), plan: none, is_overloaded: true }
}

fn is_too_late_to_retry(robot: Robot, modem: Modem, now: MonotonicTime) -> Bool {
  robot.track.misses > 0 and robot.track.arrival(modem, now) > robot.deadline
}

// Chooses among the `candidates` when no call leaves a plan for them all. Those that answer come
// before those that are being retried. If there's no plan for them either, only a retry that's too
// late gives way, and only if one of them is due.
fn Situation.choose_without_time_for_all(self, candidates: [Size], latest: [Slot]) -> Choice {
  claim not result.is_last_call
  claim if result.plan is some(slots) { plan.is_workable(slots, @modem, @now) }
  claim result.action is :call(index)
    and candidates.has(index)
    and if must_give_way(@robots[index], @robots, @modem, @now) {
      result.plan is some(slots) and keeps_the_answering(slots, @robots, @modem, @window_end(index))
    }

  retried = candidates.filter(index => not @robots[index].is_answering())
  if retried.is_empty() or plan.find(answering_needs(@robots), @modem, @now) is none {
    is_one_due = @robots.any(robot => robot.is_answering() and robot.due_at() <= @now)
    worth_calling = candidates.filter(
      index => not (is_one_due and is_too_late_to_retry(@robots[index], @modem, @now))
    )
    return @last_resort(worth_calling, latest)
  }

  answering = candidates.filter(index => @robots[index].is_answering())
  @call_sparing_the_answering(retried + answering) else @last_resort(answering, latest)
}
