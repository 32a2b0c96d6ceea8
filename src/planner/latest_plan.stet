// `plan.find` can miss a plan that exists, even the rest of one that it has just found. So the ship
// keeps its latest plan to fall back on.
part of planner

// Returns the position of the plan's first robot that's wanted, and the calls that follow that one.
fn first_call_in(slots: [Slot], robots: [Robot], is_wanted: fn(Size) -> Bool) -> (Size, [Slot])? {
  claim if result is some((index, _)) { index < robots.size and is_wanted(index) }

  for at, slot in slots {
    if position_of(robots, slot.need.address) is some(index) and is_wanted(index) {
      return (index, slots[at + 1..])
    }
  }

  none
}

// The call to fall back on when no plan is found is the next one to a robot that isn't lost.
fn fallback_in(latest: [Slot], robots: [Robot]) -> (Size, [Slot])? {
  first_call_in(latest, robots, index => not robots[index].is_lost)
}

// Returns what's left of the `latest` plan after a choice that has no plan of its own.
pub fn rest_of(latest: [Slot], robots: [Robot]) -> List<Slot> {
  (_, rest) = fallback_in(latest, robots) else return []
  rest
}

// If `choice` gives up a last call that was in the `latest` plan, this returns that plan's next
// call, if it still works.
fn Situation.keep_to_plan(self, choice: Choice, latest: [Slot]) -> Choice? {
  claim if result is some(kept) {
    kept.action is :call(index)
      and index < @robots.size
      and @standings[index] is not :shut_out
      and kept.is_last_call == @robots[index].is_lost
      and (not @robots[index].is_lost or @is_owed_last_call(index))
      and kept.plan is some(slots)
      and can_follow(slots, index, :planned, self)
      and has_a_last_call(latest, self)
  }

  promised = @positions_where(
    i => @is_owed_last_call(i)
      and latest.any(slot => slot.need.address == @robots[i].vehicle.address)
  )
  is_risky = choice.plan is some(proposed) and @risks_a_last_call(proposed)
  if promised.all(i => choice.has_call_for(i, @robots) and not is_risky) { return none }

  (index, rest) = try first_call_in(latest, @robots, i => @standings[i] is not :shut_out)
  is_lost = @robots[index].is_lost
  if is_lost and not @is_owed_last_call(index) { return none }
  left_out = promised.filter(i => i != index and @standings[i] is not :planned)
  needs = @needs_after(index, :planned) + left_out.map(i => @robots[i].need())
  slots = try @plan_in_order_of(rest, needs, @window_end(index))
  Choice { action: :call(index), plan: slots, is_last_call: is_lost }
}
