import ../test_fleets {
  BusyFleet, Crew, Range, Rivals, Strays, Timeout, among_rivals, with_narrow_gaps,
}
import ../voyage { Voyage }

type Tenths = Int where 0 <= it <= 100

// Makes r0 deaf from just after it answers a call until 14 s before its deadline. If the
// channel were all its own, a call would begin within 10 s of that, and reach it in 4 s more.
fn Voyage.deafen_until_last_moment(edit self) {
  while not @sail(1s).contains("0") {}
  deadline = @ship.robots[0].deadline
  @sea.swimmers[0].is_deaf = true
  _ = @sail(deadline - @now - 14s)
  @sea.swimmers[0].is_deaf = false
}

// Returns who surfaces if each stray hears again only for the final rounds before its deadline.
fn surfaced_among(fleet: BusyFleet, were_heard: Bool) -> List<Text> {
  var voyage = fleet.set_sail(were_heard)
  end = voyage.now + 17m
  while voyage.now < end {
    for edit swimmer in voyage.sea.swimmers[fleet.crew_ranges.size..] {
      time_left = swimmer.heard_at + swimmer.vehicle.surfaces_after - voyage.now
      if time_left < fleet.final_rounds() { swimmer.is_deaf = false }
    }

    voyage.step(end)
  }

  voyage.surfaced()
}

test "a robot that can hear again just before its deadline stays down" (
  extra: Timeout,
  range: Range,
  rivals: Rivals,
) {
  var voyage = among_rivals(3m + 1s * extra, range, rivals)
  _ = voyage.sail(2m)
  voyage.deafen_until_last_moment()
  _ = voyage.sail(1m)
  expect not voyage.surfaced().has("r0")
}

test "commands don't take a lost robot's last chance, even if that call may arrive late" {
  // One of r0's windows closes 4.494 s before its deadline, and a call may take 4.5 s to arrive.
  var voyage = Voyage.new([(3m, 1692), (10h, 2000)])
  _ = voyage.sail(1m)
  for _ in 0..200 { _ = voyage.ship.add_command("r1", "goto 12 70") }
  _ = voyage.sail(2m)
  voyage.deafen_until_last_moment()
  _ = voyage.sail(1m)
  expect voyage.surfaced().is_empty()
}

test "lost robots with close deadlines each get a call in time, while another stays down" {
  // The first four are due to surface from 200 s to 230 s, and can hear again from 175 s.
  var voyage = Voyage.new(List.filled(4, (3m, 500)) + [(90s, 500), (1h, 500), (1h, 500)])
  _ = voyage.sail(80s)
  for i in [0, 1, 2, 3, 5, 6] { voyage.sea.swimmers[i].is_deaf = true }
  _ = voyage.sail(95s)
  for i in 0..4 { voyage.sea.swimmers[i].is_deaf = false }
  _ = voyage.sail(2m)
  expect voyage.surfaced().is_empty()
}

test "however busy the fleet, lost robots that hear again near their deadlines stay down" (
  crew: Crew,
  spare: Tenths,
  strays: Strays,
  were_heard: Bool,
) {
  expect surfaced_among(BusyFleet(crew, spare, strays), were_heard) == []
}

test "a robot that its last call finds gets another before its next deadline" {
  var voyage = Voyage.new([(20s, 1000), (5m, 2000)])
  for edit swimmer in voyage.sea.swimmers { swimmer.is_still = true }
  _ = voyage.sail(1m)
  for _ in 0..3 { expect voyage.calls_in_final(12s, 1) == 1 }
  expect voyage.surfaced() == []
}

// How late a last call is made

test "a last call is kept when the planner can't find the rest of its own plan" {
  fleet = BusyFleet {
    crew_ranges: [4188, 0],
    slack: 1.5s,
    stray_timeouts: [940s, 900s, 920s, 900s],
    stray_ranges: [0, 854, 0, 0],
  }

  expect surfaced_among(fleet, were_heard: false) == []
}

test "a last call isn't put off so far that the next one has no time to spare" {
  fleet = BusyFleet {
    crew_ranges: [0],
    slack: 3.6s,
    stray_timeouts: [920s, 940s, 900s, 940s],
    stray_ranges: [2255, 3981, 1248, 3199],
  }

  expect surfaced_among(fleet, were_heard: true) == []
}

test "a last call isn't put off so far that a late wake-up loses it" {
  // These put the deadline at every point in one of r0's windows.
  var voyage = Voyage.new([(20s, 1000), (5m + 100ms * each(0..60), 2000)])
  for edit swimmer in voyage.sea.swimmers { swimmer.is_still = true }
  voyage.oversleep = 300ms
  _ = voyage.sail(1m)
  expect voyage.calls_in_final(12s, 1) == 1
}

// When there isn't time for them all

test "a last call doesn't give way to a lost robot that there's no time for anyway" {
  // After three misses, r2's calls are too long for the gaps.
  var voyage = with_narrow_gaps(17s, [(8m, 100), (12m, 1400)])
  voyage.sea.swimmers[2].is_deaf = true
  expect voyage.calls_in_final(12s, 1) == 1
  expect voyage.ship.robots[2].is_lost and voyage.ship.robots[2].track.misses == 3
  expect voyage.surfaced() == []
}

test "when there's no time for every last call, those that fit are made" {
  // There are 24 gaps between r0's calls before the deadline, and 21 go on losing the others.
  var voyage = Voyage.new([(20s, 1000)] + List.filled(7, (400s, 2000)))
  for edit swimmer in voyage.sea.swimmers { swimmer.is_still = true }
  for edit swimmer in voyage.sea.swimmers[1..] { swimmer.is_deaf = true }
  _ = voyage.sail(20m)
  expect not voyage.surfaced().has("r0")
  expect voyage.sea.swimmers[1..].map(swimmer => swimmer.calls).sorted() == [3, 3, 3, 3, 4, 4, 4]
}
