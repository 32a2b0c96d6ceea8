// Chooses what to do with a free channel. A call is made when it's wanted, provided that there's
// then still a plan for calling everyone in time. That includes a lost robot, until its deadline.
//
// Read `choose` first, and then situation.stet, which says whom the plans leave out.
part planner/situation, planner/shut_out, planner/cutoff, planner/call_plan, planner/leeway
part planner/usual_call, planner/overload, planner/out_of_turn, planner/last_call
part planner/latest_plan, planner/rules

import ./fleet { Modem }
import ./plan { Need, Slot }
import ./robot { Robot, position_of }

// `robot` is a position in the list of robots.
pub type Action = call(robot: Size) | rest(until: MonotonicTime)

// `plan` has the calls that can follow the action, or is none if no plan was found for it.
// The ship `is_overloaded` if a robot that isn't lost may have to go without its call.
pub data Choice {
  action: Action,
  plan: List<Slot>?,
  is_overloaded: Bool = false,
  is_last_call: Bool = false,
}

// `latest` is what's left of the latest plan, and `searched_at` is when the latest search began.
pub fn choose(
  robots: [Robot],
  modem: Modem,
  latest: [Slot],
  searched_at: MonotonicTime,
  now: MonotonicTime,
) -> Choice {
  spec before = Situation.new(robots, modem, now)

  // A robot that's shut out gets no call.
  claim if result.action is :call(index) { before.standings[index] is not :shut_out }

  // A lost robot is called only if, once that window closes, there's a plan for all the others
  // that aren't shut out.
  claim if result.action is :call(index) and robots[index].is_lost {
    result.plan is some(slots)
      and keeps_contact(slots, before, now + robots[index].track.window(modem, now))
  }

  // That plan is for the other lost robots too, until their deadlines. One is left out only if
  // there wasn't time for everyone anyway. An unrequested search for an overdue robot leaves out
  // only those that are passed over.
  claim if result.action is :call(index) and robots[index].is_lost {
    result.plan is some(slots)
      and (if has_time_for_everyone(robots, modem, now) {
        calls_the_others(slots, robots, index, now)
      })
      and if robots[index].deadline < now and robots[index].requests.standing is none {
        calls_those_with_time_left(slots, before)
      }
  }

  // A robot that must give way to those that answer is called only if that leaves a plan for them.
  claim if result.action is :call(index) and must_give_way(robots[index], robots, modem, now) {
    result.plan is some(slots)
      and keeps_the_answering(slots, robots, modem, now + robots[index].track.window(modem, now))
  }

  // A last call that could be made now is made, or else put off to a plan that has it in time.
  claim every i in 0..robots.size {
    if can_have_last_call(i, robots, modem, now) and has_time_for_everyone(robots, modem, now) {
      result.action == :call(i)
        or (result.plan is some(slots) and calls_in_time(slots, robots[i], modem, now))
    }
  }

  // Only a requested call or a last call goes without room for a retry. A last call is in time, and
  // the robot hasn't had one.
  claim if result.action is :call(index) {
    robot = robots[index]
    if result.is_last_call {
      robot.is_lost
        and not robot.has_had_last_call
        and robot.track.arrival(modem, now) <= robot.deadline
    } else if robot.is_lost and robot.requests.standing is none {
      has_room_for_retry(before, now + robot.track.window(modem, now))
    }
  }

  // No call goes ahead of the usual one, whether it's urgent, requested or a last call, without a
  // plan for the robots that aren't lost or shut out. If there was time for everyone, that has the
  // other last calls too.
  claim if result.action != before.usual_choice(latest, searched_at).action {
    result.action is :call(index)
      and result.plan is some(slots)
      and spares_the_others(slots, index, before)
      and every i, robot in robots {
        if i != index
            and robot.is_owed_last_call(modem, now)
            and has_time_for_everyone(robots, modem, now) {
          slots.any(slot => slot.need == robot.need())
        }
      }
  }

  // Nor does one overtake a due robot without time for two calls to each, unless it's a last call
  // or keeps to the latest plan for the sake of one.
  claim if result.action is :call(index)
      and result.action != before.usual_choice(latest, searched_at).action
      and not result.is_last_call {
    may_go_out_of_turn(index, before) or has_a_last_call(latest, before)
  }

  // Until there's been a request, every call is planned as if there were no such thing.
  claim if robots.all(robot => robot.requests.standing is none and robot.requests.met_at is none) {
    Situation.careful_plan never called
  }

  situation = Situation.new(robots, modem, now)
  wanted = situation.out_of_turn_call() else situation.usual_choice(latest, searched_at)
  proposed = situation.last_call(wanted) else wanted
  choice = situation.keep_to_plan(proposed, latest) else proposed
  Choice { ..choice, is_overloaded: choice.is_overloaded or situation.standings.has(:shut_out) }
}
