// Runs the roll call against the simulated sea, with no tasks or sockets, for the tests in
// roll_call.tests and planner/.
import ./fleet { Fleet, Meters, Modem, Vehicle }
import ./roll_call { Reply, RollCall }
import ./sea { Sea }

// The longest window is 10 s.
pub const modem = Modem { packet_bytes: 16, call_time: 1s, reply_time: 2s, max_range: 4200 }

pub data Voyage {
  ship: RollCall,
  sea: Sea,
  now: MonotonicTime,
  window_end: MonotonicTime = MonotonicTime.distant_past(),
  calls: Text = "",
  oversleep: Duration = 0s,     // Each wait lasts this much too long.
  false_range: Meters? = none,  // The modem gives this for the next reply.
  lines_typed: Int = 0,
}

// Each robot is its timeout and its first range. They're named r0, r1 and so on.
pub fn Voyage.new(robots: [(Duration, Int)], max_range: Meters = modem.max_range) -> Voyage {
  var vehicles = List<Vehicle>()
  for i, (surfaces_after, _) in robots {
    vehicles.push(Vehicle { name: "r{i}", address: u8(i), top_speed: 2, surfaces_after })
  }

  fleet = Fleet { ship_speed: 1, modem: Modem { ..modem, max_range }, robots: vehicles }
  Voyage.of(fleet, robots.map(robot => robot.1))
}

pub fn Voyage.of(fleet: Fleet, ranges: [Int]) -> Voyage {
  now = Clock.monotonic()
  Voyage { ship: RollCall.new(fleet, now), sea: Sea.new(fleet, ranges, now), now }
}

// Makes one call and takes its reply, or else waits, though not past `end`.
pub fn Voyage.step(edit self, end: MonotonicTime) {
  _ = @ship.advance(@now)
  match @ship.next_step(@now) {
    :wait(until) => {
      expect until > @now
      @now = min(until + @oversleep, end)
    }
    :transmit(call) => {
      expect @now >= @window_end
      @window_end = @now + call.window
      @calls.add("{call.address}")
      echo = @sea.carry(call.address, call.packet, @now) else return
      range = @false_range.take() else echo.range
      _ = @ship.hear(Reply { address: echo.address, range, call: echo.call }, echo.at)
    }
  }
}

pub fn Voyage.add_urgent(edit self, index: Int) {
  @lines_typed += 1
  _ = @ship.add_command("r{index}", "abort", :urgent(@lines_typed))
}

pub fn Voyage.request(edit self, index: Int) {
  @lines_typed += 1
  _ = @ship.request_call("r{index}", @lines_typed)
}

pub type Line = plain | urgent | request

pub fn Voyage.type_line(edit self, line: Line, index: Int) {
  match line {
    :plain => _ = @ship.add_command("r{index}", "up")
    :urgent => @add_urgent(index)
    :request => @request(index)
  }
}

// What the operator keeps typing: an urgent command whenever this robot has none that's unsent, or
// a request for each of these robots.
pub type Flood = nothing | urgent(Int) | requests(List<Int>)

// Lets the time pass, and returns the addresses that were called.
pub fn Voyage.sail(edit self, time: Duration, flood: Flood = :nothing) -> Text {
  end = @now + time
  while @now < end {
    match flood {
      :nothing => {}
      :urgent(index) => if @ship.robots[index].outbox.unsent.is_empty() { @add_urgent(index) }
      :requests(indexes) => for index in indexes { @request(index) }
    }

    @step(end)
  }

  replace(edit @calls, "")
}

pub fn Voyage.stop_at(edit self, index: Int, range: Int) {
  @sea.swimmers[index].start_range = range
  @sea.swimmers[index].is_still = true
}

pub fn Voyage.surfaced(self) -> List<Text> {
  @sea.swimmers.filter(swimmer => swimmer.has_surfaced(@now)).map(swimmer => swimmer.vehicle.name)
}

// Makes a robot deaf until `time_left` before its deadline, and returns how many calls it then gets
// by that deadline.
pub fn Voyage.calls_in_final(edit self, time_left: Duration, index: Size) -> Int {
  deadline = @ship.robots[index].deadline
  @sea.swimmers[index].is_deaf = true
  _ = @sail(deadline - @now - time_left)
  @sea.swimmers[index].is_deaf = false
  @sail(time_left).count("{index}")
}
