import ../fleet { Fleet, Vehicle }
import ../test_fleets { Range, Rivals, Robots, Timeout, among_rivals, fleet_that_fits }
import ../voyage { Voyage }

// Calls for contact

test "after listening for one window, it calls everyone, and then each halfway to its deadline" {
  var voyage = Voyage.new([(10m, 500), (4m, 3000)])
  expect voyage.sail(10s) == ""
  expect voyage.sail(20s) == "10"
  expect voyage.sail(100s) == ""
  expect voyage.sail(200s) == "110"
}

test "a lost call is retried at once" {
  var voyage = Voyage.new([(4m, 500)])
  _ = voyage.sail(130s)
  voyage.sea.swimmers[0].is_deaf = true
  expect voyage.sail(1s) == "0"
  voyage.sea.swimmers[0].is_deaf = false
  expect voyage.sail(10s) == "0"
  expect voyage.sail(100s) == ""
}

test "a robot that doesn't answer at the start is retried after the others' first calls" {
  var voyage = Voyage.new([(5m, 500), (10m, 500), (10m, 500)])
  voyage.sea.swimmers[0].is_deaf = true
  expect voyage.sail(60s) == "01200"
}

test "a short timeout is met among many long ones" {
  var voyage = Voyage.new([(35s, 4000)] + List.filled(8, (5m, 4000)))
  _ = voyage.sail(6h)
  expect voyage.surfaced().is_empty()
}

test "if a plain round of calls would keep everyone down, nobody surfaces" (robots: Robots) {
  var voyage = fleet_that_fits(robots)
  _ = voyage.sail(1h)
  expect voyage.surfaced().is_empty()
}

// Calls for commands

test "a command goes out at once, and is sent again until it's confirmed" {
  var voyage = Voyage.new([(10m, 500), (10m, 500)])
  _ = voyage.sail(1m)
  voyage.sea.swimmers[1].is_mute = true
  expect voyage.ship.add_command("r1", "dive") == 1
  expect voyage.sail(1s) == "1"
    and voyage.ship.robots[1].outbox.unconfirmed().map(entry => entry.text) == ["dive"]
  voyage.sea.swimmers[1].is_mute = false
  expect voyage.sail(1m) == "1" and voyage.ship.robots[1].outbox.unconfirmed().is_empty()
  expect voyage.sea.swimmers[1].obeyed == ["dive"]
}

test "a flood of commands for one robot makes nobody surface, and holds up nobody's commands" {
  var voyage = Voyage.new([(1m, 4000), (1m, 4000), (10m, 500)])
  for i in 0..500 { _ = voyage.ship.add_command("r2", "goto {i}") }
  _ = voyage.sail(5m)
  _ = voyage.ship.add_command("r0", "abort")
  _ = voyage.sail(30s)
  expect voyage.sea.swimmers[0].obeyed == ["abort"]
  _ = voyage.sail(3h)
  expect voyage.surfaced().is_empty() and voyage.sea.swimmers[2].obeyed.size == 500
}

// Searches

test "lost robots are searched for in turn, and found when they come back" {
  var voyage = Voyage.new([(10m, 500), (1m, 500), (1m, 500)])
  _ = voyage.sail(1m)
  for i in 1..3 { voyage.sea.swimmers[i].is_deaf = true }
  _ = voyage.sail(5m)
  expect voyage.sail(40s) is "1212" | "2121"
  expect voyage.ship.robots.map(robot => robot.is_lost) == [false, true, true]

  for i in 1..3 { voyage.sea.swimmers[i].is_deaf = false }
  _ = voyage.sail(30s)
  expect voyage.ship.robots.all(robot => not robot.is_lost)
}

test "an overdue robot lets a lost one with time left go first, for half its timeout" {
  var voyage = Voyage.new([(1m, 500), (10m, 500)])
  _ = voyage.sail(1m)
  for edit swimmer in voyage.sea.swimmers { swimmer.is_deaf = true }
  _ = voyage.sail(6m)
  expect voyage.sail(90s) == "011011011"
}

test "an overdue robot is found while another is lost with hours to go" {
  // The program starts while both are on deck, and only r0 is then launched.
  var voyage = Voyage.new([(1m, 500), (10h, 500)])
  for edit swimmer in voyage.sea.swimmers { swimmer.is_deaf = true }
  _ = voyage.sail(5m)
  voyage.sea.swimmers[0].is_deaf = false
  _ = voyage.sail(1m)
  expect voyage.ship.robots.map(robot => robot.is_lost) == [false, true]
}

test "every lost robot goes on being searched for" (range: Range, rivals: Rivals, is_deaf: Bool) {
  var voyage = among_rivals(3m, range, rivals)
  voyage.sea.swimmers[0].is_deaf = is_deaf
  _ = voyage.sail(10m)
  calls = voyage.sail(10m)
  for i, robot in voyage.ship.robots {
    if robot.is_lost { expect calls.contains("{i}") }
  }
}

test "while the whole fleet is lost, the calls never pause" (robots: Robots) {
  var voyage = fleet_that_fits(robots)
  _ = voyage.sail(5m)
  for edit swimmer in voyage.sea.swimmers { swimmer.is_deaf = true }
  end = voyage.now + 10m
  while voyage.now < end {
    voyage.step(end)
    if voyage.ship.robots.all(robot => robot.is_lost) { expect voyage.now <= voyage.window_end }
  }
}

test "a robot that hears every call stays down, however long its replies are lost" (
  extra: Timeout,
  range: Range,
  rivals: Rivals,
) {
  var voyage = among_rivals(3m + 1s * extra, range, rivals)
  voyage.sea.swimmers[0].is_mute = true
  _ = voyage.sail(1h)
  expect not voyage.surfaced().has("r0")
}

// What a search has to leave time for

test "there's no search if it would leave no time to retry another's call" {
  // A call to r0 takes about 6 s and a search 10 s, so 20 s has room for a search but not a retry.
  (timeout, is_searched_for) = each((20s, false), (35s, true))
  var voyage = Voyage.new([(timeout, 1000), (1m, 500)])
  voyage.sea.swimmers[1].is_deaf = true
  _ = voyage.sail(2m)
  expect voyage.sail(2m).contains("1") == is_searched_for
  expect voyage.surfaced() == ["r1"]
}

test "a search never displaces a call that another robot needs" (robots: Robots, dead: List<Bool>) {
  var voyage = fleet_that_fits(robots)
  _ = voyage.sail(5m)
  for i, edit swimmer in voyage.sea.swimmers { swimmer.is_deaf = dead.get(i) == true }
  _ = voyage.sail(1h)
  expect voyage.sea.swimmers.all(swimmer => swimmer.is_deaf or not swimmer.has_surfaced(voyage.now))
}

test "a search doesn't take the last call of a lost robot whose deadline is still ahead" {
  // A window takes up to 3.1 s. The first call is answered, which puts the deadline at 37.1 s.
  quick = Modem { packet_bytes: 16, call_time: 50ms, reply_time: 50ms, max_range: 1400 }
  var vehicles: List<Vehicle> = [
    Vehicle { name: "r0", address: 0, top_speed: 0, surfaces_after: 34s },
  ]
  for i in 1..=each(0..4) {
    vehicles.push(Vehicle { name: "r{i}", address: u8(i), top_speed: 0, surfaces_after: 1h })
  }

  var voyage = Voyage.of(Fleet { ship_speed: 0, modem: quick, robots: vehicles }, [100; 4])
  for i in 1..vehicles.size { voyage.sea.swimmers[i].is_deaf = true }
  _ = voyage.sail(6s)
  voyage.sea.swimmers[0].is_deaf = true
  _ = voyage.sail(27s)
  expect voyage.ship.robots[0].is_lost or vehicles.size == 4  // Three rivals slow its retries.
  voyage.sea.swimmers[0].is_deaf = false
  _ = voyage.sail(1m)
  expect voyage.surfaced().is_empty()
}

test "a robot in contact keeps its retry while more lost ones are due than can be called" (
  extra: Timeout,
  range: Range,
  count: u8,
) {
  lost = List.filled(1 + Int(count) % 12, (30m, 100))
  var voyage = Voyage.new([(35s + 1s * (extra % 60), range)] + lost)
  _ = voyage.sail(5m)
  for edit swimmer in voyage.sea.swimmers[1..] { swimmer.is_deaf = true }
  while not voyage.ship.robots[1..].all(robot => robot.is_lost) { _ = voyage.sail(1s) }

  // From here on, every other call to r0 is lost, unless it's the first since a last call.
  end = voyage.now + 20m
  var last_calls = 0
  while voyage.now < end {
    calls = voyage.sea.swimmers[0].calls
    so_far = voyage.ship.robots.count(robot => robot.has_had_last_call)
    voyage.sea.swimmers[0].is_deaf = calls % 2 == 0 and so_far == last_calls
    voyage.step(end)
    if voyage.sea.swimmers[0].calls > calls { last_calls = so_far }
  }

  expect not voyage.surfaced().has("r0")
}

test "a search doesn't bunch up the long timeouts so that a short one is missed" (
  short: Timeout,
  long: Timeout,
  count: u8,
) {
  // The short one is met if it's called after each of the others, which takes 20 s for each.
  others = 1 + Int(count) % 6
  relaxed = List.filled(others, (20s * others + 35s + 1s * long, 4000))
  var voyage = Voyage.new([(25s + 1s * (short % 60), 4000), (1h, 500)] + relaxed)
  voyage.sea.swimmers[1].is_deaf = true
  _ = voyage.sail(2h)
  expect voyage.surfaced() == ["r1"]
}
