import random
import ../test_fleets {
  Crew, Range, Rivals, Robots, Slack, Timeout, among_rivals, fleet_that_fits, with_narrow_gaps,
}
import ../voyage { Voyage }

// r0 has to be called so often that there's no search for r1, which is lost.
fn busy_voyage() -> Voyage {
  var voyage = Voyage.new([(20s, 1000), (5m, 2000), (1h, 100)])
  for edit swimmer in voyage.sea.swimmers { swimmer.is_still = true }
  _ = voyage.sail(1m)
  voyage.sea.swimmers[1].is_deaf = true
  while not voyage.ship.robots[1].is_lost { _ = voyage.sail(1s) }
  voyage
}

// Urgent commands

test "urgent commands get the next calls, in the order they were typed" {
  var voyage = Voyage.new(List.filled(4, (10m, 500)))
  _ = voyage.sail(1m)
  for _ in 0..20 { _ = voyage.ship.add_command("r0", "goto 12 70") }
  for index in [2, 3, 1, 2] { voyage.add_urgent(index) }
  expect voyage.sail(30s).starts_with("2310")
}

test "an urgent command waits for its robot's first answer, and gets it the first call" {
  var voyage = Voyage.new([(5m, 500), (10m, 500)])
  voyage.add_urgent(1)
  expect voyage.sail(15s) == "1" and voyage.sea.swimmers[1].obeyed == []
  expect voyage.sail(30s) == "10" and voyage.sea.swimmers[1].obeyed == ["abort"]
}

test "an urgent call needn't leave room for a retry, as a call for a plain command must" {
  var voyage = Voyage.new([(20s, 1000), (10m, 4000)])
  for edit swimmer in voyage.sea.swimmers { swimmer.is_still = true }
  _ = voyage.sail(1m)
  _ = voyage.ship.add_command("r1", "up")
  expect not voyage.sail(1m).contains("1")
  voyage.add_urgent(1)
  expect voyage.sail(1m).starts_with("1") and voyage.surfaced() == []
  expect voyage.sea.swimmers[1].obeyed == ["abort", "up"]
}

test "an urgent command for a lost robot changes no search" (range: Range, rivals: Rivals) {
  var plain = among_rivals(3m, range, rivals)
  plain.sea.swimmers[0].is_deaf = true
  while not plain.ship.robots[0].is_lost { _ = plain.sail(1s) }
  var urgent = copy plain
  urgent.add_urgent(0)
  expect urgent.sail(10m) == plain.sail(10m)
}

test "an urgent call doesn't wait for a lost robot that fits in no gap" {
  // After three misses, r2's calls are too long for the gaps.
  var voyage = with_narrow_gaps(17s, [(1h, 100), (12m, 1400)])
  voyage.sea.swimmers[2].is_deaf = true
  _ = voyage.sail(5m)
  expect voyage.ship.robots[2].is_lost and not voyage.ship.robots[2].has_had_last_call
  voyage.add_urgent(1)
  expect voyage.sail(20s).starts_with("1")
}

test "no flood of urgent commands makes anyone surface" (
  robots: Robots,
  targets: [u8; 4],
  wakes_late: Bool,
) {
  var voyage = fleet_that_fits(robots)
  if wakes_late { voyage.oversleep = 20ms }
  for target in targets { _ = voyage.sail(8m, :urgent(Int(target) % robots.size)) }
  expect voyage.surfaced() == []
}

test "urgent commands don't bunch up the long timeouts so that a short one is missed" (
  short: Timeout,
  long: Timeout,
  count: u8,
  range: Range,
) {
  others = 1 + Int(count) % 6
  relaxed = List.filled(others, (20s * others + 55s + 1s * long, 4000))
  var voyage = Voyage.new([(25s + 1s * (short % 60), 4000), (1h, range)] + relaxed)
  _ = voyage.sail(1h, :urgent(1))
  expect voyage.surfaced() == []
}

// Requests

test "requests get the next calls, the earliest first, and after urgent commands" {
  var voyage = Voyage.new(List.filled(5, (10m, 500)))
  _ = voyage.sail(1m)
  _ = voyage.ship.add_command("r0", "up")
  for index in [3, 1, 2, 3] { voyage.request(index) }
  voyage.add_urgent(4)
  expect voyage.sail(2m) == "43120"
}

test "one call serves for a robot's request and its commands" {
  var voyage = Voyage.new(List.filled(2, (10m, 500)))
  _ = voyage.sail(1m)
  for index in [0, 1] { voyage.request(index) }
  _ = voyage.ship.add_command("r0", "up")
  voyage.add_urgent(1)
  expect voyage.sail(2m) == "10"
  expect voyage.sea.swimmers.map(swimmer => swimmer.obeyed) == [["up"], ["abort"]]
}

test "a request gets the next call, whether its robot is unheard, retrying, lost or overdue" {
  (time, misses, is_lost) = each((0s, 0, false), (35s, 1, false), (100s, 3, true), (11m, 20, true))
  var voyage = Voyage.new([(8m, 500), (9m, 500), (10m, 500)])
  for edit swimmer in voyage.sea.swimmers { swimmer.is_deaf = true }
  _ = voyage.sail(time)

  // The others' turns would come first.
  while time > 0s and not voyage.sail(1s).contains("2") {}
  robot = voyage.ship.robots[2]
  expect robot.track.misses >= misses and robot.is_lost == is_lost
  voyage.request(2)
  expect voyage.sail(11s).starts_with("2")
}

test "a requested call needn't leave room for a retry, and doesn't use up the last call" {
  var voyage = busy_voyage()
  expect not voyage.sail(30s).contains("1")
  voyage.request(1)
  expect voyage.sail(12s).count("1") == 1 and not voyage.ship.robots[1].has_had_last_call
  expect voyage.calls_in_final(12s, 1) == 1 and voyage.surfaced() == []
}

test "a request doesn't bring a last call forward" {
  var voyage = busy_voyage()
  _ = voyage.sail(voyage.ship.robots[1].deadline - voyage.now - 12s - 1s * each(0..25))
  voyage.request(1)
  expect voyage.calls_in_final(12s, 1) == 1 and voyage.surfaced() == []
}

test "a request that fits in no gap stands, and holds up no other call" {
  // The gaps have no time for a call to the edge of the modem's range.
  var plain = with_narrow_gaps(15s, [(1h, 100), (12m, 100)])
  plain.sea.swimmers[2].is_deaf = true
  _ = plain.sail(20m)
  var requested = copy plain
  requested.request(2)
  expect requested.sail(10m) == plain.sail(10m) and requested.ship.robots[2].requests.standing == 1
}

test "a request for an overdue robot doesn't wait for a lost one that fits in no gap" {
  // After their misses, r2's calls are too long for the gaps, and r1's aren't.
  var voyage = with_narrow_gaps(17s, [(4m, 100), (1h, 1550)])
  for edit swimmer in voyage.sea.swimmers[1..] { swimmer.is_deaf = true }
  for _ in 0..3 {
    voyage.request(2)
    _ = voyage.sail(20s)
  }

  _ = voyage.sail(4m)
  expect voyage.ship.robots[2].is_lost and not voyage.ship.robots[2].has_had_last_call
  expect voyage.ship.robots[1].deadline < voyage.now
  for index in [2, 1] { voyage.request(index) }
  calls = voyage.sail(15s)
  expect calls.contains("1") and not calls.contains("2")
}

test "no flood of requests makes anyone surface, even if it's for robots that are dead" (
  robots: Robots,
  dead: List<Bool>,
  targets: [(u8, u8); 4],
  wakes_late: Bool,
) {
  var voyage = fleet_that_fits(robots)
  if wakes_late { voyage.oversleep = 20ms }
  _ = voyage.sail(5m)
  for i, edit swimmer in voyage.sea.swimmers { swimmer.is_deaf = dead.get(i) == true }
  for (a, b) in targets {
    _ = voyage.sail(8m, :requests([Int(a) % robots.size, Int(b) % robots.size]))
  }

  expect voyage.sea.swimmers.all(swimmer => swimmer.is_deaf or not swimmer.has_surfaced(voyage.now))
}

test "a request is met within a round, if a round has time for one search" (
  crew: Crew,
  slack: Slack,
  is_lost: Bool,
  after: Timeout,
) {
  round = 10s * (crew.size + 1)
  var voyage = Voyage.new(crew.map(range => (round + 5s + 100ms * slack, range)) + [(10h, 100)])
  voyage.sea.swimmers[crew.size].is_deaf = is_lost
  for _ in 0..200 { _ = voyage.ship.add_command("r0", "goto 12 70") }
  _ = voyage.sail(5m + 1s * after)
  voyage.request(crew.size)
  expect voyage.sail(round + 1s).contains("{crew.size}")
}

// When either waits its turn

test "with time to spare, an urgent or a requested call is next, even if others are due" (
  robots: Robots,
  after: Timeout,
  target: u8,
  is_urgent: Bool,
) {
  var voyage =
    Voyage.new(robots.map(((extra, range)) => (20s * robots.size + 30s + 1s * extra, range)))
  _ = voyage.sail(1s * after)
  index = Int(target) % robots.size
  voyage.type_line(if is_urgent { :urgent } else { :request }, index)
  expect voyage.sail(11s).starts_with("{index}")
}

// Each fleet has one robot that needs every other call, and three that share the rest.
test "a tight fleet that stays down still does after one line, which gets its call" {
  var rng = random.new(1), fleets = 0
  while fleets < 200 {
    var untyped = Voyage.new(
      [27s, 47s, 74s, 125s].map(timeout => (timeout + 1s * rng.below(5), 1 + rng.below(4200)))
    )
    for edit swimmer in untyped.sea.swimmers { swimmer.is_still = true }
    var whole = copy untyped
    _ = whole.sail(7m)
    if whole.surfaced() != [] { continue }
    fleets += 1
    for _ in 0..12 {
      _ = untyped.sail(10s)
      for index in 0..4 {
        var voyage = copy untyped
        voyage.type_line(if rng.chance(0.5) { :urgent } else { :request }, index)
        expect voyage.sail(2m).contains("{index}")
        _ = voyage.sail(3m)
        expect voyage.surfaced() == []
      }
    }
  }
}
