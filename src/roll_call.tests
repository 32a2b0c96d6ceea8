// Windows, ranges and whole voyages. The tests of each kind of call are in planner/.
import random
import ./fleet { Vehicle }
import ./test_fleets { Robots, fleet_that_fits }
import ./voyage { Voyage, modem }

// Returns the ship as it would be with only the first `count` robots in its fleet.
pub fn with_only(ship: RollCall, count: Size) -> RollCall {
  RollCall {
    ..ship,
    robots: copy ship.robots[..count],
    plan: ship.plan.filter(slot => slot.need.address < count),
  }
}

type Overstated = Meters where it > 4200

type Answer = measured | unmeasured | lost

// Lets the time pass, and adds whom each call is to, and when, to the checksum.
fn Voyage.record(edit self, time: Duration, edit checksum: u64) {
  end = @now + time
  while @now < end {
    began = u64((@now - @sea.began).micros())
    @step(end)
    for address in replace(edit @calls, "").bytes {
      checksum = checksum *% 1_000_003 +% began *% 256 +% u64(address)
    }
  }
}

test "a call that begins late gets the window that it would have had if it were made then" {
  vehicle = Vehicle { name: "r0", address: 0, top_speed: 100, surfaces_after: 1h }
  var ship = RollCall.new(Fleet { ship_speed: 40, modem, robots: [vehicle] }, Clock.monotonic())
  _ = ship.next_step(ship.reserved_until)
  _ = ship.hear(Reply { address: 0, range: 1, call: 1 }, ship.reserved_until)
  _ = ship.add_command("r0", "stop")
  now = ship.reserved_until
  :transmit(call) = ship.next_step(now) else panic("a command is waiting")
  ship.note_start(call.window, now + 500ms)
  expect ship.reserved_until == now + call.window

  // In 1 s the robot can go 140 m, which takes sound 0.1 s each way.
  ship.note_start(call.window, now + 1.5s)
  expect ship.reserved_until == now + 1s + call.window + 200ms
}

test "one impossible range from the modem makes nobody surface" {
  var voyage = Voyage.new(List.filled(3, (1m, 500)))
  voyage.false_range = 65_535
  _ = voyage.sail(10m)
  expect voyage.surfaced() == []
}

test "however the modem overstates ranges, nobody surfaces" (
  robots: Robots,
  ranges: List<Overstated>,
) {
  // An answer takes under 9 s, so it's from within 7,200 m. A window for that is under 15 s.
  var voyage =
    Voyage.new(robots.map(((extra, range)) => (15s * robots.size + 8s + 1s * extra, range)))
  for range in ranges {
    voyage.false_range = range
    _ = voyage.sail(30s)
  }

  _ = voyage.sail(20m)
  expect voyage.surfaced() == []
}

// The sea fails the test if a call goes out before a reply from anywhere in range has had its time.
test "however ranges come and go, no call goes out over a reply, and commands get through" (
  robots: Robots,
  answers: List<Answer>,
) {
  var voyage = fleet_that_fits(robots)
  for answer in answers + [:unmeasured] {
    for edit swimmer in voyage.sea.swimmers {
      swimmer.is_unmeasured = answer is :unmeasured
      swimmer.is_mute = answer is :lost
    }

    _ = voyage.ship.add_command("r0", "up")
    _ = voyage.sail(30s)
  }

  // A call carries four of these commands, and a busy fleet makes one only when the robot is due.
  _ = voyage.sail(1h + 1m * voyage.ship.robots[0].outbox.size())
  if not answers.has(:lost) {
    expect voyage.surfaced() == [] and voyage.ship.robots.all(robot => not robot.is_lost)
  }

  // Lost replies can leave a robot overdue, and a busy fleet has no time to search for it.
  if not voyage.ship.robots[0].is_lost {
    expect voyage.ship.robots[0].outbox.unconfirmed().is_empty()
    expect voyage.sea.swimmers[0].obeyed.size == answers.size + 1
  }
}

test "with a fifth of calls and replies lost, everyone stays down and gets their commands" {
  var rng = random.new(each(1, 2, 3))
  var voyage = Voyage.new([(5m, 500), (5m, 4000), (10m, 2000), (5m, 100)])
  commands = List.filled_by(100, i => "goto {i}")
  for command in commands {
    for i in 0..4 { _ = voyage.ship.add_command("r{i}", command) }
    end = voyage.now + 5m
    while voyage.now < end {
      for i, edit swimmer in voyage.sea.swimmers {
        swimmer.is_deaf = i == 3 or rng.chance(0.1)
        swimmer.is_mute = rng.chance(0.1)
      }

      voyage.step(end)
    }
  }

  expect voyage.surfaced() == ["r3"] and voyage.sea.swimmers[3].calls > 1000
  expect voyage.sea.swimmers[..3].all(swimmer => swimmer.obeyed == commands)
}

// A change to `/call` mustn't alter this checksum.
test "with no request, every call is as it was recorded" {
  var rng = random.new(1), checksum: u64 = 0
  for _ in 0..100 {
    timeouts = List.filled_by(1 + rng.below(7), _ => 15s + 1s * rng.below(60 << rng.below(5)))
    var voyage = Voyage.new(timeouts.map(timeout => (timeout, rng.below(4201))))
    voyage.oversleep = 20ms * rng.below(2)
    for _ in 0..30 {
      index = rng.below(timeouts.size)
      voyage.sea.swimmers[index].is_deaf = rng.chance(0.4)
      if rng.chance(0.2) { _ = voyage.ship.add_command("r{index}", "goto 12 70") }
      if rng.chance(0.2) { voyage.add_urgent(index) }
      voyage.record(1s * rng.below(100), edit checksum)
    }
  }

  expect checksum == 8_008_686_026_639_987_570
}

// r0 leaves narrow gaps, so robots are often shut out or lost, and their last calls compete.
// Voyage 139 changes if a request that was met for a shut-out robot affects the others' calls.
test "with requests in tight fleets, every call is as it was recorded" {
  var checksum: u64 = 0
  for seed in 0..200 {
    var rng = random.new(u64(seed))
    others = List.filled_by(2 + rng.below(5), _ => (4m + 5s * rng.below(8), rng.below(4201)))
    var voyage = Voyage.new([(17s + 100ms * rng.below(120), rng.below(4201))] + others)
    voyage.oversleep = 20ms * rng.below(2)
    for _ in 0..40 {
      voyage.sea.swimmers[1 + rng.below(others.size)].is_deaf = rng.chance(0.6)
      if rng.chance(0.5) { voyage.request(rng.below(1 + others.size)) }
      if rng.chance(0.1) { voyage.add_urgent(rng.below(1 + others.size)) }
      voyage.record(1s * rng.below(40), edit checksum)
    }
  }

  expect checksum == 6_326_635_798_735_807_790
}
