// A simulated sea for tests. It's written from the spec, README.md and NOTES.md, and calls none of
// the program's code. Every call that goes through it is checked against the rules of the channel.
import ./fleet { Fleet, Modem, Vehicle }

const sound_speed = 1450

// A range that a reply gave, and when the robot was there.
pub data Sighting { range: Int, at: MonotonicTime }

// A robot as it really is. Unless it's still, it goes out to the edge of the modem's range and
// back, as fast as it can.
pub data Swimmer {
  vehicle: Vehicle,
  start_range: Int,
  heard_at: MonotonicTime,
  is_still: Bool = false,
  is_deaf: Bool = false,
  is_mute: Bool = false,
  is_unmeasured: Bool = false,  // The modem can't measure its range, and gives 0.
  longest_silence: Duration = 0s,
  calls: Int = 0,
  sighting: Sighting? = none,
  unanswered: Int = 0,  // The calls since that sighting.
  previous_numbers: List<Int> = [],
  obeyed: List<Text> = [],
}

// A reply, and when the last of it reaches the ship.
pub data Echo { at: MonotonicTime, address: u8, range: Int, call: u8 }

pub data Sea {
  fleet: Fleet,
  began: MonotonicTime,
  swimmers: List<Swimmer>,
  busy_until: MonotonicTime,
  reserved_until: MonotonicTime,
}

pub fn Sea.new(fleet: Fleet, ranges: [Int], now: MonotonicTime) -> Sea {
  var swimmers = List<Swimmer>()
  for i, vehicle in fleet.robots {
    swimmers.push(Swimmer { vehicle, start_range: ranges[i], heard_at: now })
  }

  Sea { fleet, began: now, swimmers, busy_until: now, reserved_until: now }
}

fn Sea.range_of(self, swimmer: Swimmer, now: MonotonicTime) -> Int {
  if swimmer.is_still { return swimmer.start_range }
  speed = swimmer.vehicle.top_speed.units + @fleet.ship_speed.units
  edge = @fleet.modem.max_range
  along = (swimmer.start_range + speed * (now - @began).ms() / 100_000) % (2 * edge)
  if along <= edge { along } else { 2 * edge - along }
}

// Returns the least time that the ship has to keep free from the start of a call, wherever the
// robot really is. Half of a window's 1 s of margin may have gone before the call starts.
fn Sea.time_owed(self, swimmer: Swimmer, now: MonotonicTime) -> Duration {
  edge = @fleet.modem.max_range
  speed = swimmer.vehicle.top_speed.units + @fleet.ship_speed.units
  farthest = if swimmer.sighting is some(seen) {
    min(seen.range + speed * (now - seen.at).ms() / 100_000 + swimmer.unanswered * edge / 10, edge)
  } else {
    edge
  }

  @fleet.modem.call_time + 2s * farthest / 1400 + @fleet.modem.reply_time + 500ms
}

fn Swimmer.obey(edit self, packet: [u8]) {
  var number = Int(packet[1]) * 256 + packet[2], at = 3, numbers = List<Int>()
  while at < packet.size {
    end = at + 1 + packet[at]
    expect end <= packet.size  // Commands are packed whole.
    if not @previous_numbers.has(number) { @obeyed.push(packet[at + 1..end].utf8_lossy()) }
    numbers.push(number)
    number = (number + 1) % 65_536
    at = end
  }

  @previous_numbers = numbers
}

// Carries a call that the ship starts to transmit now, and returns the reply if there is one.
pub fn Sea.carry(edit self, address: u8, packet: [u8], now: MonotonicTime) -> Echo? {
  expect now >= @busy_until      // The ship never transmits while a reply could be on its way.
  expect now >= @reserved_until  // Nor does it in the rest of that reply's window.
  expect packet.size <= @fleet.modem.packet_bytes

  index = @swimmers.find_where(swimmer => swimmer.vehicle.address == address)
    else panic("nobody has that address")
  range = @range_of(@swimmers[index], now + @fleet.modem.call_time)
  travel = 1s * range / sound_speed
  heard_at = now + @fleet.modem.call_time + travel
  @busy_until = heard_at + @fleet.modem.reply_time + travel
  @reserved_until = now + @time_owed(@swimmers[index], now)

  edit swimmer = @swimmers[index]
  swimmer.calls += 1
  swimmer.unanswered += 1
  if swimmer.is_deaf { return none }
  swimmer.longest_silence = max(swimmer.longest_silence, heard_at - swimmer.heard_at)
  swimmer.heard_at = heard_at
  swimmer.obey(packet)
  if swimmer.is_mute { return none }
  reported = if swimmer.is_unmeasured { 0 } else { range }
  swimmer.sighting = if reported == 0 {
    none
  } else {
    Sighting { range, at: now + @fleet.modem.call_time }
  }

  swimmer.unanswered = 0
  Echo { at: @busy_until, address, range: reported, call: packet[0] }
}

pub fn Swimmer.has_surfaced(self, now: MonotonicTime) -> Bool {
  max(@longest_silence, now - @heard_at) > @vehicle.surfaces_after
}

test "the sea holds the ship to a whole window, long after a near robot's reply" {
  vehicle = Vehicle { name: "orca", address: 1, top_speed: 5, surfaces_after: 1h }
  modem = Modem { packet_bytes: 16, call_time: 1s, reply_time: 2s, max_range: 7000 }
  start = Clock.monotonic()
  var sea = Sea.new(Fleet { ship_speed: 2, modem, robots: [vehicle] }, [693], start)
  expect sea.carry(1, [1, 0, 1], start)?.range == 700
  expect sea.busy_until < start + 4s and sea.reserved_until == start + 13.5s

  // The robot may have gone 700 m in each 100 s, and a miss adds 700 m more.
  sea.swimmers[0].is_deaf = true
  for (time, owed) in [(101s, 5.5s), (201s, 7.5s), (1h, 13.5s)] {
    _ = sea.carry(1, [2, 0, 1], start + time)
    expect sea.reserved_until == start + time + owed
  }
}
