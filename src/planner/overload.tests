import ../fleet { Fleet, Vehicle }
import ../voyage { Voyage }

test "retries for two robots that fall silent together don't take a call from one that answers" {
  (max_range, robots, silent_from) = each(
    (4200, [(15s, 50), (30s, 4000), (35s, 2000)], 5m),
    (7000, [(24s, 50), (50s, 7000), (55s, 4000)], 6m),
    (14_000, [(40s, 50), (105s, 8000), (70s, 12_000)], 3m),
  )
  var vehicles = List<Vehicle>()
  for i, (surfaces_after, _) in robots {
    vehicles.push(Vehicle { name: "r{i}", address: u8(i), top_speed: 0, surfaces_after })
  }

  quick = Modem { packet_bytes: 16, call_time: 200ms, reply_time: 300ms, max_range }
  fleet = Fleet { ship_speed: 0, modem: quick, robots: vehicles }
  var voyage = Voyage.of(fleet, robots.map(robot => robot.1))
  _ = voyage.sail(silent_from)
  expect voyage.surfaced().is_empty()
  for i in 1..3 { voyage.sea.swimmers[i].is_deaf = true }
  _ = voyage.sail(4m)
  expect voyage.surfaced() == ["r1", "r2"]
}

test "when there isn't time for everyone, a short timeout doesn't take the whole channel" {
  // With a call to r0 after each, there's only time for 13 of the 14 others. So one robot has to
  // go.
  var voyage = Voyage.new([(25s, 4200)] + List.filled(14, (270s, 4200)))
  _ = voyage.sail(280s)
  expect voyage.surfaced().size == 1
}
