// A robot with an unsent urgent command, or one that the operator has asked for, gets the next call
// if the others can wait for it. Neither kind of call has to leave room for a retry, and no lost
// robot that's owed a last call gives way to one.
part of planner

// Requests wait while any urgent command does, so that none can take the gap that it's waiting for.
fn Situation.out_of_turn_call(self) -> Choice? {
  claim if result is some(choice) {
    not choice.is_last_call
      and choice.action is :call(index)
      and choice.plan is some(slots)
      and spares_the_others(slots, index, self)
      and keeps_the_last_calls(slots, index, self)
      and @standings[index] is not :shut_out
      and may_go_out_of_turn(index, self)
      and if @is_any_urgent() {
        @urgent_line(index) is not none and not @robots[index].is_lost
      } else {
        @robots[index].requests.standing is not none and suits_a_request(slots, index, self)
      }
  }

  if @is_any_urgent() {
    @earliest_that_fits(i => @urgent_line(i), i => @plan_after(i, :last_calls))
  } else {
    @earliest_that_fits(i => @robots[i].requests.standing, i => @plan_after_request(i))
  }
}

// Returns the call for the earliest typed line that needn't wait its turn, and leaves a plan.
fn Situation.earliest_that_fits(
  self,
  line_of: fn(Size) -> Int?,
  plan_after: fn(Size) -> List<Slot>?,
) -> Choice? {
  claim if result is some(choice) {
    not choice.is_last_call
      and choice.action is :call(index)
      and index < @robots.size
      and @standings[index] is not :shut_out
      and line_of(index) is not none
      and may_go_out_of_turn(index, self)
      and choice.plan is not none
      and choice.plan == plan_after(index)
  }

  waiting = @positions_where(i => @standings[i] is not :shut_out)
    .filter_map(i => (try line_of(i), i))
    .sorted_by(each => each.0)
  for (_, index) in waiting {
    if not @must_wait_its_turn(index) and plan_after(index) is some(slots) {
      return Choice { action: :call(index), plan: slots }
    }
  }

  none
}

// Whether an urgent or a requested call has to let a due robot that has waited longer go first. In
// a tight fleet, overtaking it can leave time for everyone's next call, but not for the one after.
fn Situation.must_wait_its_turn(self, called: Size) -> Bool {
  claim result or may_go_out_of_turn(called, self)

  latest = @robots[called].called_at else return false
  overtakes = @positions(:not_lost).any(index => {
    robot = @robots[index]
    robot.due_at() <= @now and not (robot.called_at is some(time) and time >= latest)
  })

  overtakes
    and plan.find_twice(@needs_after(called, :not_lost), @modem, @window_end(called)) is none
}

// Unlike an urgent call, a requested one can be to a lost robot. It then has to keep that robot's
// own last call, and as any search does, the other lost robots' calls if there was time for all.
// A request is less pressing too, so it always waits for a plan with time to spare.
fn Situation.plan_after_request(self, called: Size) -> List<Slot>? {
  claim if result is some(slots) {
    can_follow(slots, called, :last_calls, self) and suits_a_request(slots, called, self)
  }

  has_time_for_all = not @standings.any(standing => standing is :gives_way | :passed_over)
  scope: Scope = if @robots[called].is_lost and has_time_for_all { :planned } else { :last_calls }
  @careful_plan(called, scope, owed_at: @now)
}
