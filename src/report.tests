import json
import ./fleet { Fleet }
import ./roll_call { Reply }

const example: [u8] = embed "../fleet.example.json"

// Makes the next call, answers it if there's a range, and returns when its window has closed.
fn exchange(edit ship: RollCall, range: Int?) -> List<Text> {
  :transmit(call) = ship.next_step(ship.reserved_until) else panic("a call is wanted")
  var events = List<Event>()
  if range is some(meters) {
    events = ship.hear(
      Reply { address: call.address, range: meters, call: call.packet[0] },
      ship.reserved_until,
    )
  }

  (events + ship.advance(ship.reserved_until)).map(event => event_line(event))
}

test "the table shows ranges, contact ages and unconfirmed commands" {
  var ship = RollCall.new(json.decode<Fleet>(example), Clock.monotonic())
  expect exchange(edit ship, 1520) == ["orca: in contact at 1520 m"]
  expect exchange(edit ship, none) == ["manta: no reply (1 in a row)"]
  _ = ship.add_command("orca", "dive 40")
  for text in ["a", "b", "c", "d", "e"] { _ = ship.add_command("squid", text) }

  expect status_table(ship, ship.reserved_until) == """
    ROBOT  STATE        RANGE  CONTACT AGE  TIME LEFT  LAST CALL  WINDOW  UNCONFIRMED
    orca   in contact  1520 m         18 s       41 s       18 s   5.8 s  #1 dive 40
    manta  retrying         -            -          -        9 s   9.2 s  -
    squid  unheard          -            -          -          -   9.2 s  #1 a; #2 b; #3 c; and 2 more

    """
  expect unconfirmed_lines(ship).lines().last() == "squid: never confirmed #5 e"
}

test "the table marks a robot whose deadline has passed" {
  start = Clock.monotonic()
  var ship = RollCall.new(json.decode<Fleet>(example), start)
  expect ship.advance(start + 61s).map(event => event_line(event))
    == ["orca: LOST, and will be searched for in the spare time"]
  expect status_table(ship, start + 61s).lines()[1].words().list()
    == ["orca", "LOST", "-", "-", "overdue", "-", "9.2", "s", "-"]
}

test "the table warns of a channel that's too slow for the fleet, and of a range that's too great" {
  fleet = json.decode<Fleet>(example.replace(": 60", ": 20").replace(": 90", ": 20"))
  var ship = RollCall.new(fleet, Clock.monotonic())
  _ = exchange(edit ship, 4001)
  expect status_table(ship, ship.reserved_until).lines()[4..] == [
    "warning: there may not be time to call every robot by its deadline",
    "warning: orca is beyond max_range, so its windows may be too short",
  ]
}

test "an impossible range is reported, and the robot counts as anywhere in range" {
  var ship = RollCall.new(json.decode<Fleet>(example), Clock.monotonic())
  expect exchange(edit ship, 65_535) == [
    "orca: ignored a range of 65535 m, which is too far for so quick an answer",
    "orca: in contact",
  ]
  expect status_table(ship, ship.reserved_until).lines()[1].words().list().join(" ")
    == "orca in contact - 9 s 50 s 9 s 9.2 s -"
}

type Padding = Int where 0 <= it <= 22
type Move = urgent(Padding) | plain(Padding) | brief | cancel(u8) | cancel_all | call | answer
type Moves = List<Move> where it.size <= 60

// The model knows which commands were sent only by reading the packets.
test "whenever an unanswered call leaves out an urgent command, the operator is told" (
  moves: Moves,
) {
  whole = json.decode<Fleet>(example)
  var ship = RollCall.new(Fleet { ..whole, robots: [whole.robots[0]] }, Clock.monotonic())
  var unsent = List<(Int, Text)>(), left_out = List<Int>(), told = List<Int>()
  var latest_call: u8? = none
  for line, move in moves {
    now = ship.reserved_until
    match move {
      :urgent(padding) => {
        text = "<{line}>{"x".repeat(padding)}"
        unsent.push((ship.add_command("orca", text, :urgent(line)), text))
      }
      :plain(padding) => _ = ship.add_command("orca", "up{"x".repeat(padding)}")
      :brief => _ = ship.add_command("orca", "left", :until(now + 1s))
      :cancel(choice) => if not unsent.is_empty() {
        _ = ship.cancel("orca", :one(unsent.remove(Int(choice) % unsent.size).0))
      }
      :cancel_all => {
        _ = ship.cancel("orca", :all)
        unsent.clear()
      }
      :answer => if latest_call is some(call) {
        _ = ship.hear(Reply { address: 1, range: 1000, call }, now)
        left_out.clear()
      }
      :call => {
        var expected = List<Text>()
        if unsent.first_where(each => left_out.has(each.0)) is some((number, text))
            and not told.has(number) {
          told.push(number)
          expected.push("orca: held back #{number} {text}")
        }

        log = ship.advance(now).map(event => event_line(event))
        expect log.filter(text => text.contains("held back")) == expected
        left_out.clear()
        _ = ship.request_call("orca", line)
        :transmit(call) = ship.next_step(now) else continue
        latest_call = call.packet[0]
        unsent.retain(each => not call.packet.contains(each.1))
        left_out = unsent.map(each => each.0)
      }
    }

    expect status_table(ship, now).lines().filter(text => text.contains("held back")).join("")
      == unsent
        .filter(each => told.has(each.0))
        .map(each => "warning: orca's urgent #{each.0} is held back, and hasn't been sent")
        .join("")
  }
}
