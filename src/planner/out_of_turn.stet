// A robot with an unsent urgent command, or one that the operator has asked for, gets the next call
// if the others can wait for it.
part of planner

// Whether an urgent or a requested call has to let a due robot that has waited longer go first. In
// a tight fleet, overtaking it can leave time for everyone's next call, but not for the one after.
fn Situation.must_wait_its_turn(self, called: Size) -> Bool {
  claim result or may_go_out_of_turn(called, self)

  latest = @robots[called].called_at else return false
  overtakes = @positions(:not_lost).any(index => {
    robot = @robots[index]
    robot.due_at() <= @now and not (robot.called_at is some(time) and time >= latest)
  })

  overtakes
    and plan.find_twice(@needs_after(called, :not_lost), @modem, @window_end(called)) is none
}

// Returns a call for the earliest urgent command whose call leaves a plan for the others.
fn Situation.urgent_call(self) -> Choice? {
  claim if result is some(choice) {
    not choice.is_last_call
      and choice.action is :call(index)
      and index < @robots.size
      and not @robots[index].is_lost
      and choice.plan is some(slots)
      and can_follow(slots, index, :last_calls, self)
      and may_go_out_of_turn(index, self)
  }

  waiting = @positions(:not_lost)
    .filter_map(i => (try @robots[i].urgent_line(), i))
    .sorted_by(each => each.0)
  for (_, index) in waiting {
    if @must_wait_its_turn(index) { continue }
    if @plan_after(index, :last_calls) is some(slots) {
      return Choice { action: :call(index), plan: slots }
    }
  }

  none
}

// Returns a call for the earliest request whose call leaves a plan. Urgent commands come first.
fn Situation.requested_call(self) -> Choice? {
  claim if result is some(choice) {
    not choice.is_last_call
      and not @is_any_urgent()
      and choice.action is :call(index)
      and index < @robots.size
      and @standings[index] is not :shut_out
      and @robots[index].request_line is not none
      and choice.plan is some(slots)
      and can_follow(slots, index, :last_calls, self)
      and may_go_out_of_turn(index, self)
      and (if @robots[index].is_lost and is_for_everyone(self) {
        calls_the_others(slots, @robots, index, @now)
      })
      and if @is_owed_last_call(index) and @standings[index] is not :passed_over {
        slots.any(slot => slot.need == need_after_miss(@robots[index]))
      }
  }

  waiting =
    @not_shut_out().filter_map(i => (try @robots[i].request_line, i)).sorted_by(each => each.0)
  if waiting.is_empty() or @is_any_urgent() { return none }

  // As any search does, one leaves time for every other lost robot, if there was time for all.
  has_time_for_all = not @standings.any(standing => standing is :gives_way | :passed_over)
  for (_, index) in waiting {
    scope: Scope = if @robots[index].is_lost and has_time_for_all { :planned } else { :last_calls }
    if @must_wait_its_turn(index) { continue }
    if @careful_plan(index, scope, owed_at: @now) is some(slots) {
      return Choice { action: :call(index), plan: slots }
    }
  }

  none
}
