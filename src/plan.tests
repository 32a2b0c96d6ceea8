// With no range known, a call is heard within 4.5 s, and its window is 10 s.
const modem = Modem { packet_bytes: 32, call_time: 1s, reply_time: 2s, max_range: 4200 }

// Each robot is its time left and its timeout. Returns the robots' positions in calling order.
fn order(robots: [(Duration, Duration)]) -> Text? {
  now = Clock.monotonic()
  var needs = List<Need>()
  for i, (left, surfaces_after) in robots {
    needs.push(Need {
      address: u8(i),
      track: Track { speed: 0 },
      deadline: now + left,
      surfaces_after,
    })
  }

  (try find(needs, modem, now)).map(slot => "{slot.need.address}").join(" ")
}

expect order([]) == ""

test "the earliest deadline goes first, and a tie keeps the fleet's order" {
  expect order([(90s, 5m), (20s, 5m), (90s, 5m)]) == "1 0 2"
}

test "a call has to arrive by the deadline, and not just begin" {
  expect order([(4.5s, 5m), (14.5s, 5m)]) == "0 1"
  expect order([(4.5s, 5m), (14.499s, 5m)]) is none
}

test "a robot with a short timeout is called again between the others" {
  expect order([(10s, 35s), (60s, 5m), (60s, 5m), (60s, 5m), (60s, 5m)]) == "0 1 2 0 3 4"
}

test "there's no plan if one call each would fit, but that robot would surface meanwhile" {
  expect order([(10s, 35s), (45s, 5m), (45s, 5m), (45s, 5m), (45s, 5m)]) is none
}

test "there's no plan if one robot needs the whole channel, however long the other can wait" {
  expect order([(10s, 20s), (8000h, 8000h)]) is none
}

test "an earlier plan's order is followed only if it still meets every need" {
  now = Clock.monotonic()
  needs = List.filled_by(3, i => Need {
    address: u8(i),
    track: Track { speed: 0 },
    deadline: now + 15s + 10s * i,
    surfaces_after: 5m,
  })

  expect follow([1, 7, 0, 1], needs, modem, now)?.map(slot => slot.need.address) == [1, 0, 1, 2]
  expect follow([1, 2, 0], needs, modem, now) is none
}
