// Looks for a plan for what follows a call that's made now.
part of planner

// Returns what's needed after the call. It isn't expected to find a lost robot.
fn Situation.needs_after(self, called: Size, scope: Scope) -> List<Need> {
  claim every i, robot in @robots {
    if i != called and @includes(i, scope) { result.has(robot.need()) }
  }

  spec is_all_the_rest = scope is :planned
    and is_for_everyone(self)
    and called < @robots.size
    and @robots[called].is_lost
  claim if is_all_the_rest {
    result
      == needs_while_down(@robots[..called], @now) + needs_while_down(@robots[called + 1..], @now)
  }

  var needs = List<Need>()
  needs.reserve(@robots.size)
  for index, robot in @robots {
    invariant if is_all_the_rest {
      needs
        == if index <= called {
          needs_while_down(@robots[..index], @now)
        } else {
          needs_while_down(@robots[..called], @now)
            + needs_while_down(@robots[called + 1..index], @now)
        }
    }

    if index != called {
      if @includes(index, scope) { needs.push(robot.need()) }
    } else if not robot.is_lost {
      needs.push(robot.need().renewed(@now))
    }
  }

  needs
}

// Returns a plan for what follows an ordinary or an urgent call. See leeway.stet for the two cases
// in which it has to keep time to spare.
fn Situation.plan_after(self, called: Size, scope: Scope) -> List<Slot>? {
  claim if result is some(slots) { can_follow(slots, called, scope, self) }

  // Until a request has been met, the call is planned as if there were no such thing.
  claim if @robots.all(robot => robot.requests.met_at is none) {
    Situation.careful_plan never called
  }

  end = @window_end(called)
  slots = if @has_put_off_a_search(scope) {
    // A search that's too late for another call to follow it serves as the last call.
    try @careful_plan(called, scope, owed_at: end)
  } else {
    try plan.find(@needs_after(called, scope), @modem, end)
  }

  if @risks_a_last_call(slots) { none } else { slots }
}

// Returns a plan for the `needs` that calls the robots in the same order as another plan does.
fn Situation.plan_in_order_of(
  self,
  other: [Slot],
  needs: [Need],
  from: MonotonicTime,
) -> List<Slot>? {
  plan.follow(other.map(slot => slot.need.address), needs, @modem, from)
}
