// Floods of urgent commands or requests, in fleets that barely have time for their last calls.
import ../test_fleets { BusyFleet, Crew, Slack, Strays }
import ../voyage { Voyage }

fn Voyage.owed_last_calls(self) -> List<Robot> {
  @ship.robots.filter(robot => robot.is_lost and not robot.has_had_last_call)
}

// The strays never hear, and r0 has urgent commands for the last minutes before their deadlines.
fn expect_last_calls_despite_urgent(fleet: BusyFleet) {
  var voyage = fleet.set_sail()
  _ = voyage.sail(10m)
  owed = voyage.owed_last_calls()
  calls = voyage.sail(7m, :urgent(0))
  expect owed.all(robot => calls.contains("{robot.vehicle.address}"))
  expect voyage.surfaced().size == fleet.stray_timeouts.size
}

// The strays never hear. Once they're lost, calls to one robot are requested again and again. Each
// stray still has to be called in time, in the final rounds before its deadline.
fn expect_last_calls_despite_requests(fleet: BusyFleet, requested: Int) {
  var voyage = fleet.set_sail()
  _ = voyage.sail(10m)
  var owed = voyage.owed_last_calls()
  end = voyage.now + 7m
  while voyage.now < end {
    time = voyage.now
    voyage.request(requested)
    voyage.step(end)
    called = replace(edit voyage.calls, "")
    owed.retain(robot => {
      is_near = 4.5s <= robot.deadline - time <= fleet.final_rounds()
      not (is_near and called == "{robot.vehicle.address}")
    })
  }

  expect owed.map(robot => robot.vehicle.name) == []
  expect voyage.surfaced().size == fleet.stray_timeouts.size
}

// Urgent commands

test "no flood of urgent commands takes a last call" (
  crew: Crew,
  slack: Slack,
  strays: Strays,
  wakes_late: Bool,
) {
  expect_last_calls_despite_urgent(BusyFleet(crew, slack, strays, wakes_late))
}

// A search would leave its stray still owed a last call, with no time left for the others' too.
test "while an urgent command waits for last calls, no search takes the place of one" {
  no_slack = BusyFleet { crew_ranges: [0, 0, 3918], slack: 0s, stray_timeouts: [920s, 940s] }
  room_for_a_search = BusyFleet {
    crew_ranges: [3524],
    slack: 14.2s,
    stray_timeouts: [900s, 920s, 920s],
    wakes_late: true,
  }

  expect_last_calls_despite_urgent(each(no_slack, room_for_a_search))
}

// Each fleet loses a last call unless `risks_a_last_call` counts the delay against every deadline,
// including a robot's later ones.
test "urgent calls don't leave the last calls so little time that a late wake-up loses one" {
  fleet = each(
    BusyFleet {
      crew_ranges: [99, 1314],
      slack: 6.8s,
      stray_timeouts: [960s, 960s, 900s],
      wakes_late: true,
    },
    BusyFleet {
      crew_ranges: [1695, 354, 143],
      slack: 15.4s,
      stray_timeouts: [940s, 940s, 940s],
      wakes_late: true,
    },
    BusyFleet {
      crew_ranges: [926, 490],
      slack: 6.9s,
      stray_timeouts: [900s, 900s, 940s, 940s],
      wakes_late: true,
    },
  )
  expect_last_calls_despite_urgent(fleet)
}

// Requests

test "no flood of requests takes a last call, or makes it early" (
  crew: Crew,
  slack: Slack,
  strays: Strays,
  target: u8,
  wakes_late: Bool,
) {
  requested = Int(target) % (crew.size + strays.size)
  expect_last_calls_despite_requests(BusyFleet(crew, slack, strays, wakes_late), requested)
}

// r4 loses its last call unless the plan after a search has the searched robot's last call too.
test "after requests have put off the searches, none takes the place of a last call" {
  fleet = BusyFleet { crew_ranges: [2316], slack: 23s, stray_timeouts: [920s, 960s, 960s, 940s] }
  expect_last_calls_despite_requests(fleet, requested: 1)
}

// r3 loses its last call if only the requested calls are planned with care.
test "after requests have put off the searches, the calls that follow take the same care" {
  fleet = BusyFleet { crew_ranges: [0, 524, 0], slack: 3.2s, stray_timeouts: [900s, 920s, 920s] }
  expect_last_calls_despite_requests(fleet, requested: 4)
}

// Each fleet loses a last call unless `careful_plan` keeps time to spare.
test "after requests have put off the searches, plans have time for a late wake-up" {
  one_in_contact = BusyFleet {
    crew_ranges: [3395],
    slack: 5.7s,
    stray_timeouts: [920s, 920s, 940s],
    wakes_late: true,
  }

  three_in_contact = BusyFleet {
    crew_ranges: [206, 3618, 2650],
    slack: 2.9s,
    stray_timeouts: [920s, 900s],
    wakes_late: true,
  }

  expect_last_calls_despite_requests(one_in_contact, requested: 3)
  expect_last_calls_despite_requests(three_in_contact, requested: 1)
}
