// These tests run the roll call against the simulated sea, with no tasks or sockets.
import random
import ./fleet { Vehicle }
import ./sea { Sea }

// The longest window is 10 s.
const modem = Modem { packet_bytes: 16, call_time: 1s, reply_time: 2s, max_range: 4200 }

type Voyage {
  ship: RollCall,
  sea: Sea,
  now: MonotonicTime,
  window_end: MonotonicTime = MonotonicTime.distant_past(),
  calls: Text = "",
  oversleep: Duration = 0s,     // Each wait lasts this much too long.
  false_range: Meters? = none,  // The modem gives this for the next reply.
  lines_typed: Int = 0,
}

// Each robot is its timeout and its first range. They're named r0, r1 and so on.
fn Voyage.new(robots: [(Duration, Int)], max_range: Meters = modem.max_range) -> Voyage {
  var vehicles = List<Vehicle>()
  for i, (surfaces_after, _) in robots {
    vehicles.push(Vehicle { name: "r{i}", address: u8(i), top_speed: 2, surfaces_after })
  }

  fleet = Fleet { ship_speed: 1, modem: Modem { ..modem, max_range }, robots: vehicles }
  Voyage.of(fleet, robots.map(robot => robot.1))
}

fn Voyage.of(fleet: Fleet, ranges: [Int]) -> Voyage {
  now = Clock.monotonic()
  Voyage { ship: RollCall.new(fleet, now), sea: Sea.new(fleet, ranges, now), now }
}

// Makes one call and takes its reply, or else waits, though not past `end`.
fn Voyage.step(edit self, end: MonotonicTime) {
  _ = @ship.advance(@now)
  match @ship.next_step(@now) {
    :wait(until) => {
      expect until > @now
      @now = min(until + @oversleep, end)
    }
    :transmit(call) => {
      expect @now >= @window_end
      @window_end = @now + call.window
      @calls.add("{call.address}")
      echo = @sea.carry(call.address, call.packet, @now) else return
      range = @false_range.take() else echo.range
      _ = @ship.hear(Reply { address: echo.address, range, call: echo.call }, echo.at)
    }
  }
}

// What the operator keeps typing: an urgent command whenever this robot has none that's unsent, or
// a request for each of these robots.
type Flood = nothing | urgent(Int) | requests(List<Int>)

// Lets the time pass, and returns the addresses that were called.
fn Voyage.sail(edit self, time: Duration, flood: Flood = :nothing) -> Text {
  end = @now + time
  while @now < end {
    match flood {
      :nothing => {}
      :urgent(index) => if @ship.robots[index].outbox.unsent.is_empty() { @add_urgent(index) }
      :requests(indexes) => for index in indexes { @request(index) }
    }

    @step(end)
  }

  replace(edit @calls, "")
}

fn Voyage.stop_at(edit self, index: Int, range: Int) {
  @sea.swimmers[index].start_range = range
  @sea.swimmers[index].is_still = true
}

// The `others` are heard from, and then r0 stops where it leaves only narrow gaps between its
// calls. With a timeout of 17 s, those have time for a call out to 3,600 m.
fn with_narrow_gaps(timeout: Duration, others: [(Duration, Int)]) -> Voyage {
  var voyage = Voyage.new([(timeout, 100)] + others)
  for edit swimmer in voyage.sea.swimmers[1..] { swimmer.is_still = true }
  _ = voyage.sail(5m)
  voyage.stop_at(0, 1000)
  voyage
}

fn Voyage.surfaced(self) -> List<Text> {
  @sea.swimmers.filter(swimmer => swimmer.has_surfaced(@now)).map(swimmer => swimmer.vehicle.name)
}

test "after listening for one window, it calls everyone, and then each halfway to its deadline" {
  var voyage = Voyage.new([(10m, 500), (4m, 3000)])
  expect voyage.sail(10s) == ""
  expect voyage.sail(20s) == "10"
  expect voyage.sail(100s) == ""
  expect voyage.sail(200s) == "110"
}

test "a call that begins late gets the window that it would have had if it were made then" {
  vehicle = Vehicle { name: "r0", address: 0, top_speed: 100, surfaces_after: 1h }
  var ship = RollCall.new(Fleet { ship_speed: 40, modem, robots: [vehicle] }, Clock.monotonic())
  _ = ship.next_step(ship.reserved_until)
  _ = ship.hear(Reply { address: 0, range: 1, call: 1 }, ship.reserved_until)
  _ = ship.add_command("r0", "stop")
  now = ship.reserved_until
  :transmit(call) = ship.next_step(now) else panic("a command is waiting")
  ship.note_start(call.window, now + 500ms)
  expect ship.reserved_until == now + call.window

  // In 1 s the robot can go 140 m, which takes sound 0.1 s each way.
  ship.note_start(call.window, now + 1.5s)
  expect ship.reserved_until == now + 1s + call.window + 200ms
}

test "a lost call is retried at once" {
  var voyage = Voyage.new([(4m, 500)])
  _ = voyage.sail(130s)
  voyage.sea.swimmers[0].is_deaf = true
  expect voyage.sail(1s) == "0"
  voyage.sea.swimmers[0].is_deaf = false
  expect voyage.sail(10s) == "0"
  expect voyage.sail(100s) == ""
}

test "a robot that doesn't answer at the start is retried after the others' first calls" {
  var voyage = Voyage.new([(5m, 500), (10m, 500), (10m, 500)])
  voyage.sea.swimmers[0].is_deaf = true
  expect voyage.sail(60s) == "01200"
}

test "a command goes out at once, and is sent again until it's confirmed" {
  var voyage = Voyage.new([(10m, 500), (10m, 500)])
  _ = voyage.sail(1m)
  voyage.sea.swimmers[1].is_mute = true
  expect voyage.ship.add_command("r1", "dive") == 1
  expect voyage.sail(1s) == "1"
    and voyage.ship.robots[1].outbox.unconfirmed().map(entry => entry.text) == ["dive"]
  voyage.sea.swimmers[1].is_mute = false
  expect voyage.sail(1m) == "1" and voyage.ship.robots[1].outbox.unconfirmed().is_empty()
  expect voyage.sea.swimmers[1].obeyed == ["dive"]
}

test "a flood of commands for one robot makes nobody surface, and holds up nobody's commands" {
  var voyage = Voyage.new([(1m, 4000), (1m, 4000), (10m, 500)])
  for i in 0..500 { _ = voyage.ship.add_command("r2", "goto {i}") }
  _ = voyage.sail(5m)
  _ = voyage.ship.add_command("r0", "abort")
  _ = voyage.sail(30s)
  expect voyage.sea.swimmers[0].obeyed == ["abort"]
  _ = voyage.sail(3h)
  expect voyage.surfaced().is_empty() and voyage.sea.swimmers[2].obeyed.size == 500
}

test "a short timeout is met among many long ones" {
  var voyage = Voyage.new([(35s, 4000)] + List.filled(8, (5m, 4000)))
  _ = voyage.sail(6h)
  expect voyage.surfaced().is_empty()
}

type Timeout = Int where 0 <= it <= 300
type Range = Int where 0 <= it <= 4200
type Robots = List<(Timeout, Range)> where 1 <= it.size <= 6

// Every timeout is just long enough, or more, for a plain round of calls at the longest window.
fn fleet_that_fits(robots: Robots) -> Voyage {
  Voyage.new(robots.map(((extra, range)) => (10s * robots.size + 5s + 1s * extra, range)))
}

test "if a plain round of calls would keep everyone down, nobody surfaces" (robots: Robots) {
  var voyage = fleet_that_fits(robots)
  _ = voyage.sail(1h)
  expect voyage.surfaced().is_empty()
}

test "one impossible range from the modem makes nobody surface" {
  var voyage = Voyage.new(List.filled(3, (1m, 500)))
  voyage.false_range = 65_535
  _ = voyage.sail(10m)
  expect voyage.surfaced() == []
}

type Overstated = Meters where it > 4200

test "however the modem overstates ranges, nobody surfaces" (
  robots: Robots,
  ranges: List<Overstated>,
) {
  // An answer takes under 9 s, so it's from within 7,200 m. A window for that is under 15 s.
  var voyage =
    Voyage.new(robots.map(((extra, range)) => (15s * robots.size + 8s + 1s * extra, range)))
  for range in ranges {
    voyage.false_range = range
    _ = voyage.sail(30s)
  }

  _ = voyage.sail(20m)
  expect voyage.surfaced() == []
}

type Answer = measured | unmeasured | lost

// The sea fails the test if a call goes out before a reply from anywhere in range has had its time.
test "however ranges come and go, no call goes out over a reply, and commands get through" (
  robots: Robots,
  answers: List<Answer>,
) {
  var voyage = fleet_that_fits(robots)
  for answer in answers + [:unmeasured] {
    for edit swimmer in voyage.sea.swimmers {
      swimmer.is_unmeasured = answer is :unmeasured
      swimmer.is_mute = answer is :lost
    }

    _ = voyage.ship.add_command("r0", "up")
    _ = voyage.sail(30s)
  }

  // A call carries four of these commands, and a busy fleet makes one only when the robot is due.
  _ = voyage.sail(1h + 1m * voyage.ship.robots[0].outbox.size())
  if not answers.has(:lost) {
    expect voyage.surfaced() == [] and voyage.ship.robots.all(robot => not robot.is_lost)
  }

  // Lost replies can leave a robot overdue, and a busy fleet has no time to search for it.
  if not voyage.ship.robots[0].is_lost {
    expect voyage.ship.robots[0].outbox.unconfirmed().is_empty()
    expect voyage.sea.swimmers[0].obeyed.size == answers.size + 1
  }
}

test "lost robots are searched for in turn, and found when they come back" {
  var voyage = Voyage.new([(10m, 500), (1m, 500), (1m, 500)])
  _ = voyage.sail(1m)
  for i in 1..3 { voyage.sea.swimmers[i].is_deaf = true }
  _ = voyage.sail(5m)
  expect voyage.sail(40s) is "1212" | "2121"
  expect voyage.ship.robots.map(robot => robot.is_lost) == [false, true, true]

  for i in 1..3 { voyage.sea.swimmers[i].is_deaf = false }
  _ = voyage.sail(30s)
  expect voyage.ship.robots.all(robot => not robot.is_lost)
}

test "an overdue robot lets a lost one with time left go first, for half its timeout" {
  var voyage = Voyage.new([(1m, 500), (10m, 500)])
  _ = voyage.sail(1m)
  for edit swimmer in voyage.sea.swimmers { swimmer.is_deaf = true }
  _ = voyage.sail(6m)
  expect voyage.sail(90s) == "011011011"
}

test "an overdue robot is found while another is lost with hours to go" {
  // The program starts while both are on deck, and only r0 is then launched.
  var voyage = Voyage.new([(1m, 500), (10h, 500)])
  for edit swimmer in voyage.sea.swimmers { swimmer.is_deaf = true }
  _ = voyage.sail(5m)
  voyage.sea.swimmers[0].is_deaf = false
  _ = voyage.sail(1m)
  expect voyage.ship.robots.map(robot => robot.is_lost) == [false, true]
}

test "there's no search if it would leave no time to retry another's call" {
  // A call to r0 takes about 6 s and a search 10 s, so 20 s has room for a search but not a retry.
  (timeout, is_searched_for) = each((20s, false), (35s, true))
  var voyage = Voyage.new([(timeout, 1000), (1m, 500)])
  voyage.sea.swimmers[1].is_deaf = true
  _ = voyage.sail(2m)
  expect voyage.sail(2m).contains("1") == is_searched_for
  expect voyage.surfaced() == ["r1"]
}

test "a search never displaces a call that another robot needs" (robots: Robots, dead: List<Bool>) {
  var voyage = fleet_that_fits(robots)
  _ = voyage.sail(5m)
  for i, edit swimmer in voyage.sea.swimmers { swimmer.is_deaf = dead.get(i) == true }
  _ = voyage.sail(1h)
  expect voyage.sea.swimmers.all(swimmer => swimmer.is_deaf or not swimmer.has_surfaced(voyage.now))
}

test "a search doesn't take the last call of a lost robot whose deadline is still ahead" {
  // A window takes up to 3.1 s. The first call is answered, which puts the deadline at 37.1 s.
  quick = Modem { packet_bytes: 16, call_time: 50ms, reply_time: 50ms, max_range: 1400 }
  var vehicles: List<Vehicle> = [
    Vehicle { name: "r0", address: 0, top_speed: 0, surfaces_after: 34s },
  ]
  for i in 1..=each(0..4) {
    vehicles.push(Vehicle { name: "r{i}", address: u8(i), top_speed: 0, surfaces_after: 1h })
  }

  var voyage = Voyage.of(Fleet { ship_speed: 0, modem: quick, robots: vehicles }, [100; 4])
  for i in 1..vehicles.size { voyage.sea.swimmers[i].is_deaf = true }
  _ = voyage.sail(6s)
  voyage.sea.swimmers[0].is_deaf = true
  _ = voyage.sail(27s)
  expect voyage.ship.robots[0].is_lost or vehicles.size == 4  // Three rivals slow its retries.
  voyage.sea.swimmers[0].is_deaf = false
  _ = voyage.sail(1m)
  expect voyage.surfaced().is_empty()
}

// Makes r0 deaf from just after it answers a call until 14 s before its deadline. If the
// channel were all its own, a call would begin within 10 s of that, and reach it in 4 s more.
fn Voyage.deafen_until_last_moment(edit self) {
  while not @sail(1s).contains("0") {}
  deadline = @ship.robots[0].deadline
  @sea.swimmers[0].is_deaf = true
  _ = @sail(deadline - @now - 14s)
  @sea.swimmers[0].is_deaf = false
}

// The others are dead, with deadlines that have passed or are far ahead, or have many commands.
type Rival = overdue | dead | busy
type Rivals = List<Rival> where it.size <= 5

fn among_rivals(timeout: Duration, range: Range, rivals: Rivals) -> Voyage {
  others = rivals.map(rival => (if rival is :overdue { 1m } else { 10h }, 2000))
  var voyage = Voyage.new([(timeout, range)] + others)
  _ = voyage.sail(1m)
  for i, rival in rivals {
    voyage.sea.swimmers[i + 1].is_deaf = rival is not :busy
    for _ in 0..200 { _ = voyage.ship.add_command("r{i + 1}", "goto 12 70") }
  }

  voyage
}

test "a robot that can hear again just before its deadline stays down" (
  extra: Timeout,
  range: Range,
  rivals: Rivals,
) {
  var voyage = among_rivals(3m + 1s * extra, range, rivals)
  _ = voyage.sail(2m)
  voyage.deafen_until_last_moment()
  _ = voyage.sail(1m)
  expect not voyage.surfaced().has("r0")
}

type Crew = List<Range> where 1 <= it.size <= 3
type Tenths = Int where 0 <= it <= 100
type Stagger = Int where 0 <= it <= 3
type Strays = List<(Stagger, Range)> where 1 <= it.size <= 4

// A crew that answers, and strays whose deadlines nearly coincide. A round of calls to the crew has
// time for one search, with `slack` left over, and often for no retry.
data BusyFleet {
  crew_ranges: List<Int>,
  slack: Duration,
  stray_timeouts: List<Duration>,
  stray_ranges: List<Int> = [0, 0, 0, 0],
  wakes_late: Bool = false,
}

fn BusyFleet.new(crew: Crew, slack: Slack, strays: Strays, wakes_late: Bool = false) -> BusyFleet {
  BusyFleet {
    crew_ranges: crew.map(range => Int(range)),
    slack: 100ms * slack,
    stray_timeouts: strays.map(((stagger, _)) => 15m + 20s * stagger),
    stray_ranges: strays.map(((_, range)) => Int(range)),
    wakes_late,
  }
}

fn BusyFleet.round(self) -> Duration { 10s * (@crew_ranges.size + 1) }

// Returns the time for one round for each stray, and one more.
fn BusyFleet.final_rounds(self) -> Duration { @round() * (@stray_timeouts.size + 1) }

// The strays are deaf from the start, unless they `were_heard` for the first five minutes.
fn BusyFleet.set_sail(self, were_heard: Bool = false) -> Voyage {
  crew = @crew_ranges.map(range => (@round() + 5s + @slack, range))
  strays = List.filled_by(@stray_timeouts.size, i => (@stray_timeouts[i], @stray_ranges[i]))
  var voyage = Voyage.new(crew + strays)
  if @wakes_late { voyage.oversleep = 20ms }
  if were_heard { _ = voyage.sail(5m) }
  for edit swimmer in voyage.sea.swimmers[crew.size..] { swimmer.is_deaf = true }
  voyage
}

// Returns who surfaces if each stray hears again only for the final rounds before its deadline.
fn surfaced_among(fleet: BusyFleet, were_heard: Bool) -> List<Text> {
  var voyage = fleet.set_sail(were_heard)
  end = voyage.now + 17m
  while voyage.now < end {
    for edit swimmer in voyage.sea.swimmers[fleet.crew_ranges.size..] {
      time_left = swimmer.heard_at + swimmer.vehicle.surfaces_after - voyage.now
      if time_left < fleet.final_rounds() { swimmer.is_deaf = false }
    }

    voyage.step(end)
  }

  voyage.surfaced()
}

test "however busy the fleet, lost robots that hear again near their deadlines stay down" (
  crew: Crew,
  spare: Tenths,
  strays: Strays,
  were_heard: Bool,
) {
  expect surfaced_among(BusyFleet(crew, spare, strays), were_heard) == []
}

test "a last call is kept when the planner can't find the rest of its own plan" {
  fleet = BusyFleet {
    crew_ranges: [4188, 0],
    slack: 1.5s,
    stray_timeouts: [940s, 900s, 920s, 900s],
    stray_ranges: [0, 854, 0, 0],
  }

  expect surfaced_among(fleet, were_heard: false) == []
}

test "a last call isn't put off so far that the next one has no time to spare" {
  fleet = BusyFleet {
    crew_ranges: [0],
    slack: 3.6s,
    stray_timeouts: [920s, 940s, 900s, 940s],
    stray_ranges: [2255, 3981, 1248, 3199],
  }

  expect surfaced_among(fleet, were_heard: true) == []
}

// Makes a robot deaf until `time_left` before its deadline, and returns how many calls it then gets
// by that deadline.
fn Voyage.calls_in_final(edit self, time_left: Duration, index: Size) -> Int {
  deadline = @ship.robots[index].deadline
  @sea.swimmers[index].is_deaf = true
  _ = @sail(deadline - @now - time_left)
  @sea.swimmers[index].is_deaf = false
  @sail(time_left).count("{index}")
}

test "a robot that its last call finds gets another before its next deadline" {
  var voyage = Voyage.new([(20s, 1000), (5m, 2000)])
  for edit swimmer in voyage.sea.swimmers { swimmer.is_still = true }
  _ = voyage.sail(1m)
  for _ in 0..3 { expect voyage.calls_in_final(12s, 1) == 1 }
  expect voyage.surfaced() == []
}

test "a last call isn't put off so far that a late wake-up loses it" {
  // These put the deadline at every point in one of r0's windows.
  var voyage = Voyage.new([(20s, 1000), (5m + 100ms * each(0..60), 2000)])
  for edit swimmer in voyage.sea.swimmers { swimmer.is_still = true }
  voyage.oversleep = 300ms
  _ = voyage.sail(1m)
  expect voyage.calls_in_final(12s, 1) == 1
}

test "a last call doesn't give way to a lost robot that there's no time for anyway" {
  // After three misses, r2's calls are too long for the gaps.
  var voyage = with_narrow_gaps(17s, [(8m, 100), (12m, 1400)])
  voyage.sea.swimmers[2].is_deaf = true
  expect voyage.calls_in_final(12s, 1) == 1
  expect voyage.ship.robots[2].is_lost and voyage.ship.robots[2].track.misses == 3
  expect voyage.surfaced() == []
}

test "when there's no time for every last call, those that fit are made" {
  // There are 24 gaps between r0's calls before the deadline, and 21 go on losing the others.
  var voyage = Voyage.new([(20s, 1000)] + List.filled(7, (400s, 2000)))
  for edit swimmer in voyage.sea.swimmers { swimmer.is_still = true }
  for edit swimmer in voyage.sea.swimmers[1..] { swimmer.is_deaf = true }
  _ = voyage.sail(20m)
  expect not voyage.surfaced().has("r0")
  expect voyage.sea.swimmers[1..].map(swimmer => swimmer.calls).sorted() == [3, 3, 3, 3, 4, 4, 4]
}

test "a robot that hears every call stays down, however long its replies are lost" (
  extra: Timeout,
  range: Range,
  rivals: Rivals,
) {
  var voyage = among_rivals(3m + 1s * extra, range, rivals)
  voyage.sea.swimmers[0].is_mute = true
  _ = voyage.sail(1h)
  expect not voyage.surfaced().has("r0")
}

test "every lost robot goes on being searched for" (range: Range, rivals: Rivals, is_deaf: Bool) {
  var voyage = among_rivals(3m, range, rivals)
  voyage.sea.swimmers[0].is_deaf = is_deaf
  _ = voyage.sail(10m)
  calls = voyage.sail(10m)
  for i, robot in voyage.ship.robots {
    if robot.is_lost { expect calls.contains("{i}") }
  }
}

test "commands don't take a lost robot's last chance, even if that call may arrive late" {
  // One of r0's windows closes 4.494 s before its deadline, and a call may take 4.5 s to arrive.
  var voyage = Voyage.new([(3m, 1692), (10h, 2000)])
  _ = voyage.sail(1m)
  for _ in 0..200 { _ = voyage.ship.add_command("r1", "goto 12 70") }
  _ = voyage.sail(2m)
  voyage.deafen_until_last_moment()
  _ = voyage.sail(1m)
  expect voyage.surfaced().is_empty()
}

test "lost robots with close deadlines each get a call in time, while another stays down" {
  // The first four are due to surface from 200 s to 230 s, and can hear again from 175 s.
  var voyage = Voyage.new(List.filled(4, (3m, 500)) + [(90s, 500), (1h, 500), (1h, 500)])
  _ = voyage.sail(80s)
  for i in [0, 1, 2, 3, 5, 6] { voyage.sea.swimmers[i].is_deaf = true }
  _ = voyage.sail(95s)
  for i in 0..4 { voyage.sea.swimmers[i].is_deaf = false }
  _ = voyage.sail(2m)
  expect voyage.surfaced().is_empty()
}

test "a robot in contact keeps its retry while more lost ones are due than can be called" (
  extra: Timeout,
  range: Range,
  count: u8,
) {
  lost = List.filled(1 + Int(count) % 12, (30m, 100))
  var voyage = Voyage.new([(35s + 1s * (extra % 60), range)] + lost)
  _ = voyage.sail(5m)
  for edit swimmer in voyage.sea.swimmers[1..] { swimmer.is_deaf = true }
  while not voyage.ship.robots[1..].all(robot => robot.is_lost) { _ = voyage.sail(1s) }

  // From here on, every other call to r0 is lost, unless it's the first since a last call.
  end = voyage.now + 20m
  var last_calls = 0
  while voyage.now < end {
    calls = voyage.sea.swimmers[0].calls
    so_far = voyage.ship.robots.count(robot => robot.has_had_last_call)
    voyage.sea.swimmers[0].is_deaf = calls % 2 == 0 and so_far == last_calls
    voyage.step(end)
    if voyage.sea.swimmers[0].calls > calls { last_calls = so_far }
  }

  expect not voyage.surfaced().has("r0")
}

test "retries for two robots that fall silent together don't take a call from one that answers" {
  (max_range, robots, silent_from) = each(
    (4200, [(15s, 50), (30s, 4000), (35s, 2000)], 5m),
    (7000, [(24s, 50), (50s, 7000), (55s, 4000)], 6m),
    (14_000, [(40s, 50), (105s, 8000), (70s, 12_000)], 3m),
  )
  var vehicles = List<Vehicle>()
  for i, (surfaces_after, _) in robots {
    vehicles.push(Vehicle { name: "r{i}", address: u8(i), top_speed: 0, surfaces_after })
  }

  quick = Modem { packet_bytes: 16, call_time: 200ms, reply_time: 300ms, max_range }
  fleet = Fleet { ship_speed: 0, modem: quick, robots: vehicles }
  var voyage = Voyage.of(fleet, robots.map(robot => robot.1))
  _ = voyage.sail(silent_from)
  expect voyage.surfaced().is_empty()
  for i in 1..3 { voyage.sea.swimmers[i].is_deaf = true }
  _ = voyage.sail(4m)
  expect voyage.surfaced() == ["r1", "r2"]
}

test "while the whole fleet is lost, the calls never pause" (robots: Robots) {
  var voyage = fleet_that_fits(robots)
  _ = voyage.sail(5m)
  for edit swimmer in voyage.sea.swimmers { swimmer.is_deaf = true }
  end = voyage.now + 10m
  while voyage.now < end {
    voyage.step(end)
    if voyage.ship.robots.all(robot => robot.is_lost) { expect voyage.now <= voyage.window_end }
  }
}

test "a search doesn't bunch up the long timeouts so that a short one is missed" (
  short: Timeout,
  long: Timeout,
  count: u8,
) {
  // The short one is met if it's called after each of the others, which takes 20 s for each.
  others = 1 + Int(count) % 6
  relaxed = List.filled(others, (20s * others + 35s + 1s * long, 4000))
  var voyage = Voyage.new([(25s + 1s * (short % 60), 4000), (1h, 500)] + relaxed)
  voyage.sea.swimmers[1].is_deaf = true
  _ = voyage.sail(2h)
  expect voyage.surfaced() == ["r1"]
}

test "with a fifth of calls and replies lost, everyone stays down and gets their commands" {
  var rng = random.new(each(1, 2, 3))
  var voyage = Voyage.new([(5m, 500), (5m, 4000), (10m, 2000), (5m, 100)])
  commands = List.filled_by(100, i => "goto {i}")
  for command in commands {
    for i in 0..4 { _ = voyage.ship.add_command("r{i}", command) }
    end = voyage.now + 5m
    while voyage.now < end {
      for i, edit swimmer in voyage.sea.swimmers {
        swimmer.is_deaf = i == 3 or rng.chance(0.1)
        swimmer.is_mute = rng.chance(0.1)
      }

      voyage.step(end)
    }
  }

  expect voyage.surfaced() == ["r3"] and voyage.sea.swimmers[3].calls > 1000
  expect voyage.sea.swimmers[..3].all(swimmer => swimmer.obeyed == commands)
}

test "when there isn't time for everyone, a short timeout doesn't take the whole channel" {
  // With a call to r0 after each, there's only time for 13 of the 14 others. So one robot has to
  // go.
  var voyage = Voyage.new([(25s, 4200)] + List.filled(14, (270s, 4200)))
  _ = voyage.sail(280s)
  expect voyage.surfaced().size == 1
}

fn Voyage.add_urgent(edit self, index: Int) {
  @lines_typed += 1
  _ = @ship.add_command("r{index}", "abort", :urgent(@lines_typed))
}

test "urgent commands get the next calls, in the order they were typed" {
  var voyage = Voyage.new(List.filled(4, (10m, 500)))
  _ = voyage.sail(1m)
  for _ in 0..20 { _ = voyage.ship.add_command("r0", "goto 12 70") }
  for index in [2, 3, 1, 2] { voyage.add_urgent(index) }
  expect voyage.sail(30s).starts_with("2310")
}

test "an urgent command waits for its robot's first answer, and gets it the first call" {
  var voyage = Voyage.new([(5m, 500), (10m, 500)])
  voyage.add_urgent(1)
  expect voyage.sail(15s) == "1" and voyage.sea.swimmers[1].obeyed == []
  expect voyage.sail(30s) == "10" and voyage.sea.swimmers[1].obeyed == ["abort"]
}

test "an urgent call needn't leave room for a retry, as a call for a plain command must" {
  var voyage = Voyage.new([(20s, 1000), (10m, 4000)])
  for edit swimmer in voyage.sea.swimmers { swimmer.is_still = true }
  _ = voyage.sail(1m)
  _ = voyage.ship.add_command("r1", "up")
  expect not voyage.sail(1m).contains("1")
  voyage.add_urgent(1)
  expect voyage.sail(1m).starts_with("1") and voyage.surfaced() == []
  expect voyage.sea.swimmers[1].obeyed == ["abort", "up"]
}

test "an urgent command for a lost robot changes no search" (range: Range, rivals: Rivals) {
  var plain = among_rivals(3m, range, rivals)
  plain.sea.swimmers[0].is_deaf = true
  while not plain.ship.robots[0].is_lost { _ = plain.sail(1s) }
  var urgent = copy plain
  urgent.add_urgent(0)
  expect urgent.sail(10m) == plain.sail(10m)
}

test "no flood of urgent commands makes anyone surface" (
  robots: Robots,
  targets: [u8; 4],
  wakes_late: Bool,
) {
  var voyage = fleet_that_fits(robots)
  if wakes_late { voyage.oversleep = 20ms }
  for target in targets { _ = voyage.sail(8m, :urgent(Int(target) % robots.size)) }
  expect voyage.surfaced() == []
}

test "urgent commands don't bunch up the long timeouts so that a short one is missed" (
  short: Timeout,
  long: Timeout,
  count: u8,
  range: Range,
) {
  others = 1 + Int(count) % 6
  relaxed = List.filled(others, (20s * others + 55s + 1s * long, 4000))
  var voyage = Voyage.new([(25s + 1s * (short % 60), 4000), (1h, range)] + relaxed)
  _ = voyage.sail(1h, :urgent(1))
  expect voyage.surfaced() == []
}

type Slack = Int where 0 <= it <= 1000  // In tenths of a second.

fn Voyage.owed_last_calls(self) -> List<Robot> {
  @ship.robots.filter(robot => robot.is_lost and not robot.has_had_last_call)
}

// The strays never hear, and r0 has urgent commands for the last minutes before their deadlines.
fn expect_last_calls_despite_urgent(fleet: BusyFleet) {
  var voyage = fleet.set_sail()
  _ = voyage.sail(10m)
  owed = voyage.owed_last_calls()
  calls = voyage.sail(7m, :urgent(0))
  expect owed.all(robot => calls.contains("{robot.vehicle.address}"))
  expect voyage.surfaced().size == fleet.stray_timeouts.size
}

test "no flood of urgent commands takes a last call" (
  crew: Crew,
  slack: Slack,
  strays: Strays,
  wakes_late: Bool,
) {
  expect_last_calls_despite_urgent(BusyFleet(crew, slack, strays, wakes_late))
}

// A search would leave its stray still owed a last call, with no time left for the others' too.
test "while an urgent command waits for last calls, no search takes the place of one" {
  no_slack = BusyFleet { crew_ranges: [0, 0, 3918], slack: 0s, stray_timeouts: [920s, 940s] }
  room_for_a_search = BusyFleet {
    crew_ranges: [3524],
    slack: 14.2s,
    stray_timeouts: [900s, 920s, 920s],
    wakes_late: true,
  }

  expect_last_calls_despite_urgent(each(no_slack, room_for_a_search))
}

// Each fleet loses a last call unless `risks_a_last_call` counts the delay against every deadline,
// including a robot's later ones.
test "urgent calls don't leave the last calls so little time that a late wake-up loses one" {
  fleet = each(
    BusyFleet {
      crew_ranges: [99, 1314],
      slack: 6.8s,
      stray_timeouts: [960s, 960s, 900s],
      wakes_late: true,
    },
    BusyFleet {
      crew_ranges: [1695, 354, 143],
      slack: 15.4s,
      stray_timeouts: [940s, 940s, 940s],
      wakes_late: true,
    },
    BusyFleet {
      crew_ranges: [926, 490],
      slack: 6.9s,
      stray_timeouts: [900s, 900s, 940s, 940s],
      wakes_late: true,
    },
  )
  expect_last_calls_despite_urgent(fleet)
}

test "an urgent call doesn't wait for a lost robot that fits in no gap" {
  // After three misses, r2's calls are too long for the gaps.
  var voyage = with_narrow_gaps(17s, [(1h, 100), (12m, 1400)])
  voyage.sea.swimmers[2].is_deaf = true
  _ = voyage.sail(5m)
  expect voyage.ship.robots[2].is_lost and not voyage.ship.robots[2].has_had_last_call
  voyage.add_urgent(1)
  expect voyage.sail(20s).starts_with("1")
}

fn Voyage.request(edit self, index: Int) {
  @lines_typed += 1
  _ = @ship.request_call("r{index}", @lines_typed)
}

test "requests get the next calls, the earliest first, and after urgent commands" {
  var voyage = Voyage.new(List.filled(5, (10m, 500)))
  _ = voyage.sail(1m)
  _ = voyage.ship.add_command("r0", "up")
  for index in [3, 1, 2, 3] { voyage.request(index) }
  voyage.add_urgent(4)
  expect voyage.sail(2m) == "43120"
}

test "one call serves for a robot's request and its commands" {
  var voyage = Voyage.new(List.filled(2, (10m, 500)))
  _ = voyage.sail(1m)
  for index in [0, 1] { voyage.request(index) }
  _ = voyage.ship.add_command("r0", "up")
  voyage.add_urgent(1)
  expect voyage.sail(2m) == "10"
  expect voyage.sea.swimmers.map(swimmer => swimmer.obeyed) == [["up"], ["abort"]]
}

test "a request gets the next call, whether its robot is unheard, retrying, lost or overdue" {
  (time, misses, is_lost) = each((0s, 0, false), (35s, 1, false), (100s, 3, true), (11m, 20, true))
  var voyage = Voyage.new([(8m, 500), (9m, 500), (10m, 500)])
  for edit swimmer in voyage.sea.swimmers { swimmer.is_deaf = true }
  _ = voyage.sail(time)

  // The others' turns would come first.
  while time > 0s and not voyage.sail(1s).contains("2") {}
  robot = voyage.ship.robots[2]
  expect robot.track.misses >= misses and robot.is_lost == is_lost
  voyage.request(2)
  expect voyage.sail(11s).starts_with("2")
}

// r0 has to be called so often that there's no search for r1, which is lost.
fn busy_voyage() -> Voyage {
  var voyage = Voyage.new([(20s, 1000), (5m, 2000), (1h, 100)])
  for edit swimmer in voyage.sea.swimmers { swimmer.is_still = true }
  _ = voyage.sail(1m)
  voyage.sea.swimmers[1].is_deaf = true
  while not voyage.ship.robots[1].is_lost { _ = voyage.sail(1s) }
  voyage
}

test "a requested call needn't leave room for a retry, and doesn't use up the last call" {
  var voyage = busy_voyage()
  expect not voyage.sail(30s).contains("1")
  voyage.request(1)
  expect voyage.sail(12s).count("1") == 1 and not voyage.ship.robots[1].has_had_last_call
  expect voyage.calls_in_final(12s, 1) == 1 and voyage.surfaced() == []
}

test "a request doesn't bring a last call forward" {
  var voyage = busy_voyage()
  _ = voyage.sail(voyage.ship.robots[1].deadline - voyage.now - 12s - 1s * each(0..25))
  voyage.request(1)
  expect voyage.calls_in_final(12s, 1) == 1 and voyage.surfaced() == []
}

test "a request that fits in no gap stands, and holds up no other call" {
  // The gaps have no time for a call to the edge of the modem's range.
  var plain = with_narrow_gaps(15s, [(1h, 100), (12m, 100)])
  plain.sea.swimmers[2].is_deaf = true
  _ = plain.sail(20m)
  var requested = copy plain
  requested.request(2)
  expect requested.sail(10m) == plain.sail(10m) and requested.ship.robots[2].requests.standing == 1
}

test "a request for an overdue robot doesn't wait for a lost one that fits in no gap" {
  // After their misses, r2's calls are too long for the gaps, and r1's aren't.
  var voyage = with_narrow_gaps(17s, [(4m, 100), (1h, 1550)])
  for edit swimmer in voyage.sea.swimmers[1..] { swimmer.is_deaf = true }
  for _ in 0..3 {
    voyage.request(2)
    _ = voyage.sail(20s)
  }

  _ = voyage.sail(4m)
  expect voyage.ship.robots[2].is_lost and not voyage.ship.robots[2].has_had_last_call
  expect voyage.ship.robots[1].deadline < voyage.now
  for index in [2, 1] { voyage.request(index) }
  calls = voyage.sail(15s)
  expect calls.contains("1") and not calls.contains("2")
}

test "no flood of requests makes anyone surface, even if it's for robots that are dead" (
  robots: Robots,
  dead: List<Bool>,
  targets: [(u8, u8); 4],
  wakes_late: Bool,
) {
  var voyage = fleet_that_fits(robots)
  if wakes_late { voyage.oversleep = 20ms }
  _ = voyage.sail(5m)
  for i, edit swimmer in voyage.sea.swimmers { swimmer.is_deaf = dead.get(i) == true }
  for (a, b) in targets {
    _ = voyage.sail(8m, :requests([Int(a) % robots.size, Int(b) % robots.size]))
  }

  expect voyage.sea.swimmers.all(swimmer => swimmer.is_deaf or not swimmer.has_surfaced(voyage.now))
}

test "a request is met within a round, if a round has time for one search" (
  crew: Crew,
  slack: Slack,
  is_lost: Bool,
  after: Timeout,
) {
  round = 10s * (crew.size + 1)
  var voyage = Voyage.new(crew.map(range => (round + 5s + 100ms * slack, range)) + [(10h, 100)])
  voyage.sea.swimmers[crew.size].is_deaf = is_lost
  for _ in 0..200 { _ = voyage.ship.add_command("r0", "goto 12 70") }
  _ = voyage.sail(5m + 1s * after)
  voyage.request(crew.size)
  expect voyage.sail(round + 1s).contains("{crew.size}")
}

// The strays never hear. Once they're lost, calls to one robot are requested again and again. Each
// stray still has to be called in time, in the final rounds before its deadline.
fn expect_last_calls_despite_requests(fleet: BusyFleet, requested: Int) {
  var voyage = fleet.set_sail()
  _ = voyage.sail(10m)
  var owed = voyage.owed_last_calls()
  end = voyage.now + 7m
  while voyage.now < end {
    time = voyage.now
    voyage.request(requested)
    voyage.step(end)
    called = replace(edit voyage.calls, "")
    owed.retain(robot => {
      is_near = 4.5s <= robot.deadline - time <= fleet.final_rounds()
      not (is_near and called == "{robot.vehicle.address}")
    })
  }

  expect owed.map(robot => robot.vehicle.name) == []
  expect voyage.surfaced().size == fleet.stray_timeouts.size
}

test "no flood of requests takes a last call, or makes it early" (
  crew: Crew,
  slack: Slack,
  strays: Strays,
  target: u8,
  wakes_late: Bool,
) {
  requested = Int(target) % (crew.size + strays.size)
  expect_last_calls_despite_requests(BusyFleet(crew, slack, strays, wakes_late), requested)
}

// r4 loses its last call unless the plan after a search has the searched robot's last call too.
test "after requests have put off the searches, none takes the place of a last call" {
  fleet = BusyFleet { crew_ranges: [2316], slack: 23s, stray_timeouts: [920s, 960s, 960s, 940s] }
  expect_last_calls_despite_requests(fleet, requested: 1)
}

// r3 loses its last call if only the requested calls are planned with care.
test "after requests have put off the searches, the calls that follow take the same care" {
  fleet = BusyFleet { crew_ranges: [0, 524, 0], slack: 3.2s, stray_timeouts: [900s, 920s, 920s] }
  expect_last_calls_despite_requests(fleet, requested: 4)
}

// Each fleet loses a last call unless `careful_plan` keeps time to spare.
test "after requests have put off the searches, plans have time for a late wake-up" {
  one_in_contact = BusyFleet {
    crew_ranges: [3395],
    slack: 5.7s,
    stray_timeouts: [920s, 920s, 940s],
    wakes_late: true,
  }

  three_in_contact = BusyFleet {
    crew_ranges: [206, 3618, 2650],
    slack: 2.9s,
    stray_timeouts: [920s, 900s],
    wakes_late: true,
  }

  expect_last_calls_despite_requests(one_in_contact, requested: 3)
  expect_last_calls_despite_requests(three_in_contact, requested: 1)
}

type Line = plain | urgent | request
type Lines = List<(Line, u8)> where it.size <= 8
type Few = Int where 1 <= it <= 3

fn Voyage.type_line(edit self, line: Line, index: Int) {
  match line {
    :plain => _ = @ship.add_command("r{index}", "up")
    :urgent => @add_urgent(index)
    :request => @request(index)
  }
}

// Returns the ship as it would be with only the first `count` robots in its fleet.
fn RollCall.with_only(self, count: Size) -> RollCall {
  RollCall {
    ..self,
    robots: copy @robots[..count],
    plan: @plan.filter(slot => slot.need.address < count),
  }
}

// Takes a step, which has to make any call that such a ship would.
fn Voyage.step_as_if_only(edit self, count: Size, end: MonotonicTime) {
  _ = @ship.advance(@now)
  var alone = @ship.with_only(count)
  expected = alone.next_step(@now)
  @calls = ""
  @step(end)
  if expected is :transmit(call) { expect @calls == "{call.address}" }
}

test "silent robots that fit in no gap hold up no call to the others, whatever is typed" (
  crew: Crew,
  silent: Few,
  are_lost: Bool,
  lines: Lines,
) {
  // r0 leaves time for the longest window as far out as 2,500 m, and it ends up at 3,000 m.
  var voyage = Voyage.new(
    [(21s, if are_lost { 1200 } else { 3000 })]
      + crew.map(range => (10m, range))
      + List.filled(silent, (1h, 2000))
  )
  count = 1 + crew.size
  for i, edit swimmer in voyage.sea.swimmers {
    swimmer.is_still = i > 0 or not are_lost
    swimmer.is_deaf = i >= count
  }

  _ = voyage.sail(10m)
  voyage.stop_at(0, 3000)
  expect voyage.ship.robots[count..].all(
    robot => robot.track.misses > 0 and (robot.is_lost or not are_lost)
  )

  for (line, target) in lines + [(:urgent, 1)] {
    voyage.type_line(line, Int(target) % (count + silent))
    end = voyage.now + 2m
    while voyage.now < end { voyage.step_as_if_only(count, end) }
    expect voyage.ship.is_overloaded or are_lost
  }
}

// Each fleet has one robot that needs every other call, and three that share the rest.
test "a tight fleet that stays down still does after one line, which gets its call" {
  var rng = random.new(1), fleets = 0
  while fleets < 200 {
    var untyped = Voyage.new(
      [27s, 47s, 74s, 125s].map(timeout => (timeout + 1s * rng.below(5), 1 + rng.below(4200)))
    )
    for edit swimmer in untyped.sea.swimmers { swimmer.is_still = true }
    var whole = copy untyped
    _ = whole.sail(7m)
    if whole.surfaced() != [] { continue }
    fleets += 1
    for _ in 0..12 {
      _ = untyped.sail(10s)
      for index in 0..4 {
        var voyage = copy untyped
        voyage.type_line(if rng.chance(0.5) { :urgent } else { :request }, index)
        expect voyage.sail(2m).contains("{index}")
        _ = voyage.sail(3m)
        expect voyage.surfaced() == []
      }
    }
  }
}

test "with time to spare, an urgent or a requested call is next, even if others are due" (
  robots: Robots,
  after: Timeout,
  target: u8,
  is_urgent: Bool,
) {
  var voyage =
    Voyage.new(robots.map(((extra, range)) => (20s * robots.size + 30s + 1s * extra, range)))
  _ = voyage.sail(1s * after)
  index = Int(target) % robots.size
  voyage.type_line(if is_urgent { :urgent } else { :request }, index)
  expect voyage.sail(11s).starts_with("{index}")
}

test "after an outage, squid is found within a minute, however long silent manta has left" {
  vehicles: List<Vehicle> = [
    Vehicle { name: "orca", address: 0, top_speed: 1.5, surfaces_after: 30s },
    Vehicle { name: "manta", address: 1, top_speed: 1.5, surfaces_after: each(400s, 3600s) },
    Vehicle { name: "squid", address: 2, top_speed: 1.5, surfaces_after: 90s },
  ]
  far = Modem { packet_bytes: 32, call_time: 1s, reply_time: 1.5s, max_range: 10_000 }
  var voyage = Voyage.of(Fleet { ship_speed: 1.5, modem: far, robots: vehicles }, [3000, 3000, 500])
  for edit swimmer in voyage.sea.swimmers { swimmer.is_still = true }
  voyage.sea.swimmers[1].is_deaf = true
  voyage.ship.note_connection(voyage.now + 5s)
  _ = voyage.sail(120s)
  for _ in 120..325 {
    _ = voyage.sail(1s)
    voyage.sea.swimmers[0].start_range += 3
  }

  voyage.now += 100s  // The modem is down.
  voyage.sea.swimmers[0].start_range = 3700
  expect voyage.sail(1m).contains("2") and not voyage.ship.robots[2].is_lost
}

type Outages = List<Timeout> where it.size <= 5

test "silent robots that fit in no gap hold up no search" (
  crew: Crew,
  silent: Few,
  outages: Outages,
) {
  var voyage = Voyage.new(
    [(25s, 1000)] + crew.map(range => (3m, range)) + List.filled(silent, (10h, 2000)),
    max_range: 10_000,
  )
  count = 1 + crew.size
  for i, edit swimmer in voyage.sea.swimmers {
    swimmer.is_still = true
    swimmer.is_deaf = i >= count
  }

  _ = voyage.sail(5m)
  for outage in outages {
    voyage.now += 1s * outage
    end = voyage.now + 5m

    // While r0 answers, it leaves no time for the longest window.
    while voyage.now < end {
      is_tight = voyage.now <= voyage.ship.robots[0].deadline
      have_missed = voyage.ship.robots[count..].all(robot => robot.track.misses > 0)
      if is_tight and have_missed { voyage.step_as_if_only(count, end) } else { voyage.step(end) }
    }
  }
}

// Lets the time pass, and adds whom each call is to, and when, to the checksum.
fn Voyage.record(edit self, time: Duration, edit checksum: u64) {
  end = @now + time
  while @now < end {
    began = u64((@now - @sea.began).micros())
    @step(end)
    for address in replace(edit @calls, "").bytes {
      checksum = checksum *% 1_000_003 +% began *% 256 +% u64(address)
    }
  }
}

// A change to `/call` mustn't alter this checksum.
test "with no request, every call is as it was recorded" {
  var rng = random.new(1), checksum: u64 = 0
  for _ in 0..100 {
    timeouts = List.filled_by(1 + rng.below(7), _ => 15s + 1s * rng.below(60 << rng.below(5)))
    var voyage = Voyage.new(timeouts.map(timeout => (timeout, rng.below(4201))))
    voyage.oversleep = 20ms * rng.below(2)
    for _ in 0..30 {
      index = rng.below(timeouts.size)
      voyage.sea.swimmers[index].is_deaf = rng.chance(0.4)
      if rng.chance(0.2) { _ = voyage.ship.add_command("r{index}", "goto 12 70") }
      if rng.chance(0.2) { voyage.add_urgent(index) }
      voyage.record(1s * rng.below(100), edit checksum)
    }
  }

  expect checksum == 8_008_686_026_639_987_570
}

// r0 leaves narrow gaps, so robots are often shut out or lost, and their last calls compete.
// Voyage 139 changes if a request that was met for a shut-out robot affects the others' calls.
test "with requests in tight fleets, every call is as it was recorded" {
  var checksum: u64 = 0
  for seed in 0..200 {
    var rng = random.new(u64(seed))
    others = List.filled_by(2 + rng.below(5), _ => (4m + 5s * rng.below(8), rng.below(4201)))
    var voyage = Voyage.new([(17s + 100ms * rng.below(120), rng.below(4201))] + others)
    voyage.oversleep = 20ms * rng.below(2)
    for _ in 0..40 {
      voyage.sea.swimmers[1 + rng.below(others.size)].is_deaf = rng.chance(0.6)
      if rng.chance(0.5) { voyage.request(rng.below(1 + others.size)) }
      if rng.chance(0.1) { voyage.add_urgent(rng.below(1 + others.size)) }
      voyage.record(1s * rng.below(40), edit checksum)
    }
  }

  expect checksum == 6_326_635_798_735_807_790
}
