// The bytes of a call. README.md describes them for whoever programs the robots.
import ./fleet { PacketBytes }

// The call's number, and then the number of its first command in two bytes.
const header_bytes = 3

// One byte gives each command's length.
pub type Command = Text where 1 <= it.size <= 255

pub data Packet { bytes: List<u8>, command_count: Size }

pub fn longest_command(limit: PacketBytes) -> Int { min(limit - header_bytes - 1, 255) }

// Each command's length, followed by all of its bytes.
pub spec fn framed(commands: [Command]) -> [u8] {
  claim result.size == commands.sum(command => 1 + command.size)

  last = commands.last() else return []
  framed(commands[..commands.size - 1]) + [u8(last.size)] + last.bytes
}

// Packs as many of the commands as fit. A short one never overtakes a longer one before it.
pub fn pack(call: u8, first: u16, commands: [Command], limit: PacketBytes) -> Packet {
  claim result.bytes.size <= limit
  claim result.command_count <= commands.size
  claim result.bytes
    == [call, u8(first / 256), u8(first % 256)] + framed(commands[..result.command_count])
  claim if commands.get(result.command_count) is some(next) {
    result.bytes.size + 1 + next.size > limit
  }

  var bytes: List<u8> = [call, u8(first / 256), u8(first % 256)]
  for count, command in commands {
    if bytes.size + 1 + command.size > limit { return Packet { bytes, command_count: count } }
    bytes.push(u8(command.size))
    bytes.extend(command)
  }

  Packet { bytes, command_count: commands.size }
}

test "a packet is filled to its last byte, and no further" {
  expect pack(7, 258, ["up", "go"], 9)
    == Packet { bytes: [7, 1, 2, 2, 'u', 'p', 2, 'g', 'o'], command_count: 2 }
  expect pack(7, 258, ["up", "go"], 8) == Packet { bytes: [7, 1, 2, 2, 'u', 'p'], command_count: 1 }
}

test "a short command waits behind a long one" {
  expect pack(0, 0, ["up", "surface", "x"], 12).command_count == 1
}
