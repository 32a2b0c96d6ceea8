// These tests run the roll call against the simulated sea, with no tasks or sockets.
import random
import ./fleet { Vehicle }
import ./sea { Sea }

// The longest window is 10 s.
const modem = Modem { packet_bytes: 16, call_time: 1s, reply_time: 2s, max_range: 4200 }

type Voyage { ship: RollCall, sea: Sea, now: MonotonicTime, calls: Text = "" }

// Each robot is its timeout and its first range. They're named r0, r1 and so on.
fn Voyage.new(robots: [(Duration, Int)]) -> Voyage {
  var vehicles = List<Vehicle>()
  for i, (surfaces_after, _) in robots {
    vehicles.push(Vehicle { name: "r{i}", address: u8(i), top_speed: 2, surfaces_after })
  }

  fleet = Fleet { ship_speed: 1, modem, robots: vehicles }
  now = Clock.monotonic()
  Voyage {
    ship: RollCall.new(fleet, now),
    sea: Sea.new(fleet, robots.map(robot => robot.1), now),
    now,
  }
}

// Makes one call and takes its reply, or else waits, though not past `end`.
fn Voyage.step(edit self, end: MonotonicTime) {
  _ = @ship.advance(@now)
  match @ship.next_step(@now) {
    :wait(until) => {
      expect until > @now
      @now = min(until, end)
    }
    :transmit(call) => {
      @calls.add("{call.address}")
      echo = @sea.carry(call.address, call.packet, @now) else return
      _ = @ship.hear(Reply { address: echo.address, range: echo.range, call: echo.call })
    }
  }
}

// Lets the time pass, and returns the addresses that were called.
fn Voyage.sail(edit self, time: Duration) -> Text {
  end = @now + time
  while @now < end { @step(end) }
  replace(edit @calls, "")
}

fn Voyage.surfaced(self) -> List<Text> {
  @sea.swimmers.filter(swimmer => swimmer.has_surfaced(@now)).map(swimmer => swimmer.vehicle.name)
}

test "after listening for one window, it calls everyone, and then each halfway to its deadline" {
  var voyage = Voyage.new([(10m, 500), (4m, 3000)])
  expect voyage.sail(10s) == ""
  expect voyage.sail(20s) == "10"
  expect voyage.sail(100s) == ""
  expect voyage.sail(200s) == "110"
}

test "a lost call is retried at once" {
  var voyage = Voyage.new([(4m, 500)])
  _ = voyage.sail(130s)
  voyage.sea.swimmers[0].is_deaf = true
  expect voyage.sail(1s) == "0"
  voyage.sea.swimmers[0].is_deaf = false
  expect voyage.sail(10s) == "0"
  expect voyage.sail(100s) == ""
}

test "a robot that doesn't answer at the start is retried after the others' first calls" {
  var voyage = Voyage.new([(5m, 500), (10m, 500), (10m, 500)])
  voyage.sea.swimmers[0].is_deaf = true
  expect voyage.sail(60s) == "01200"
}

test "a command goes out at once, and is sent again until it's confirmed" {
  var voyage = Voyage.new([(10m, 500), (10m, 500)])
  _ = voyage.sail(1m)
  voyage.sea.swimmers[1].is_mute = true
  expect voyage.ship.add_command("r1", "dive") == 1
  expect voyage.sail(1s) == "1" and voyage.ship.robots[1].outbox.unconfirmed == ["dive"]
  voyage.sea.swimmers[1].is_mute = false
  expect voyage.sail(1m) == "1" and voyage.ship.robots[1].outbox.unconfirmed.is_empty()
  expect voyage.sea.swimmers[1].obeyed == ["dive"]
}

test "a flood of commands for one robot makes nobody surface, and holds up nobody's commands" {
  var voyage = Voyage.new([(1m, 4000), (1m, 4000), (10m, 500)])
  for i in 0..500 { _ = voyage.ship.add_command("r2", "goto {i}") }
  _ = voyage.sail(5m)
  _ = voyage.ship.add_command("r0", "abort")
  _ = voyage.sail(30s)
  expect voyage.sea.swimmers[0].obeyed == ["abort"]
  _ = voyage.sail(3h)
  expect voyage.surfaced().is_empty() and voyage.sea.swimmers[2].obeyed.size == 500
}

test "a short timeout is met among many long ones" {
  var voyage = Voyage.new([(35s, 4000)] + List.filled(8, (5m, 4000)))
  _ = voyage.sail(6h)
  expect voyage.surfaced().is_empty()
}

type Timeout = Int where 0 <= it <= 300
type Range = Int where 0 <= it <= 4200
type Robots = List<(Timeout, Range)> where 1 <= it.size <= 6

// Every timeout is just long enough, or more, for a plain round of calls at the longest window.
fn fleet_that_fits(robots: Robots) -> Voyage {
  Voyage.new(robots.map(((extra, range)) => (10s * robots.size + 5s + 1s * extra, range)))
}

test "if a plain round of calls would keep everyone down, nobody surfaces" (robots: Robots) {
  var voyage = fleet_that_fits(robots)
  _ = voyage.sail(1h)
  expect voyage.surfaced().is_empty()
}
