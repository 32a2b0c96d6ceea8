// The fleet file, which describes the modem and the robots. Its numbers are checked as it's read.
import json { Json }
import time

// These bounds are far beyond any real equipment. They catch a number in the wrong unit.
pub type Meters = Int where 0 <= it <= 10_000_000
pub type MetersPerSecond = Decimal(2)
pub type Speed = MetersPerSecond where 0 <= it <= 100
pub type Seconds = time.Seconds where 0s < it <= 8760h, "must be more than 0, and at most a year"

// The smallest packet has room for a command of one byte.
pub type PacketBytes = Int where 5 <= it <= 65_535

// An operator types the name as the first word of a line.
pub type Name = Text where is_name(it), "must be ASCII letters, digits, - or _"

fn is_name(text: Str) -> Bool {
  not text.is_empty() and text.bytes.all(c => c.is_letter() or c.is_digit() or c is '-' | '_')
}

pub data Modem {
  packet_bytes: PacketBytes,
  call_time: Seconds,   // How long the ship takes to transmit a full packet.
  reply_time: Seconds,  // From the end of a call at the robot to the end of its reply.
  max_range: Meters,    // Nothing is heard from farther away.
}

pub Modem is Json {
  call_time as "call_seconds"
  reply_time as "reply_seconds"
}

pub data Vehicle { name: Name, address: u8, top_speed: Speed, surfaces_after: Seconds }

pub Vehicle is Json { surfaces_after as "surfaces_after_seconds" }

pub type Vehicles = List<Vehicle>
  where not it.is_empty(), "must list at least one robot",
    Set.of(it.map(robot => robot.name)).size == it.size, "two robots have the same name",
    Set.of(it.map(robot => robot.address)).size == it.size, "two robots have the same address"

pub data Fleet { ship_speed: Speed, modem: Modem, robots: Vehicles }

pub Fleet is Json
