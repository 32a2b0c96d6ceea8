// The connection to the modem, and the lines that go over it. README.md describes them.
import codec
import error
import net
import settings
import streams
import tasks
import ./fleet { Meters }
import ./roll_call { Call, Reply }

const connect_limit = 5s

// This has room for the largest packet, in hex.
const max_line_bytes = 1 << 18

pub type Message = sending | reply(Reply) | unknown(Text) | too_long

pub type Link { connection: net.Conn, lines: streams.LineReader }

pub fn Link.open(address: settings.Peer) -> Link {
  connection = net.connect_within(address.host, address.port, connect_limit)

  // Otherwise a call that's stuck in the network could reach the modem long after we gave up on it.
  Net.reset_on_close(connection)
  Link { connection, lines: streams.LineReader.new(max_line_bytes) }
}

pub fn Link.send(self, call: Call) {
  claim before net.Conn.add(_, line) {
    line == "CALL {call.address} {codec.hex(call.packet)}\n".bytes
  }

  claim net.Conn.add.calls.size == 1

  @connection.add("CALL {call.address} {codec.hex(call.packet)}\n")
}

// Returns the modem's next message, or none if the wait is canceled or takes longer than `limit`.
pub fn Link.receive(edit self, limit: Duration) -> Message? {
  claim if succeeds and result is some(:reply(_)) { parse(@lines.line().utf8_lossy()) == result }

  has_line = tasks.limit_waits(limit, () => @connection.next_line(edit @lines)) catch e {
    match e.cause {
      :timed_out | :stopped => return none
      :long_line(_) => return :too_long
      else => fail e
    }
  }

  if not has_line { fail error.other("it closed the connection") }
  parse(@lines.line().utf8_lossy()) else :unknown(@lines.line().utf8_lossy())
}

fn parse(line: Str) -> Message? {
  claim if result is some(:reply(reply)) {
    line.word_list() is [_, address, range, packet]
      and parsed_int(address) == reply.address
      and parsed_int(range) == reply.range
      and codec.hex_decoded(packet)?.first() == reply.call
  }

  match line.words().list() {
    ["SENDING"] => :sending
    ["REPLY", address, range, packet] => :reply(Reply {
      address: try u8.of(try address.to_int()),
      range: try Meters.of(try range.to_int()),
      call: try (try codec.from_hex(packet)).first(),
    })
    else => none
  }
}

test parse {
  "SENDING"             => :sending
  "REPLY 3 1520 0A"     => :reply(Reply { address: 3, range: 1520, call: 10 })
  "REPLY 3 0 ff0102"    => :reply(Reply { address: 3, range: 0, call: 255 })
  "REPLY 256 1520 0a"   => none
  "REPLY 3 -1 0a"       => none
  "REPLY 3 10000001 0a" => none
  "REPLY 3 1520 a"      => none
  "REPLY 3 1520"        => none
}
