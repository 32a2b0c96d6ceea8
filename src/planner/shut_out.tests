// Silent robots that fit in no gap, whether they're shut out, or lost and passed over.
import ../fleet { Fleet, Vehicle }
import ../roll_call
import ../test_fleets { Crew, Timeout }
import ../voyage { Line, Voyage }

type Lines = List<(Line, u8)> where it.size <= 8
type Few = Int where 1 <= it <= 3
type Outages = List<Timeout> where it.size <= 5

// Takes a step, which has to make any call that such a ship would.
fn Voyage.step_as_if_only(edit self, count: Size, end: MonotonicTime) {
  _ = @ship.advance(@now)
  var alone = roll_call.with_only(@ship, count)
  expected = alone.next_step(@now)
  @calls = ""
  @step(end)
  if expected is :transmit(call) { expect @calls == "{call.address}" }
}

test "silent robots that fit in no gap hold up no call to the others, whatever is typed" (
  crew: Crew,
  silent: Few,
  are_lost: Bool,
  lines: Lines,
) {
  // r0 leaves time for the longest window as far out as 2,500 m, and it ends up at 3,000 m.
  var voyage = Voyage.new(
    [(21s, if are_lost { 1200 } else { 3000 })]
      + crew.map(range => (10m, range))
      + List.filled(silent, (1h, 2000))
  )
  count = 1 + crew.size
  for i, edit swimmer in voyage.sea.swimmers {
    swimmer.is_still = i > 0 or not are_lost
    swimmer.is_deaf = i >= count
  }

  _ = voyage.sail(10m)
  voyage.stop_at(0, 3000)
  expect voyage.ship.robots[count..].all(
    robot => robot.track.misses > 0 and (robot.is_lost or not are_lost)
  )

  for (line, target) in lines + [(:urgent, 1)] {
    voyage.type_line(line, Int(target) % (count + silent))
    end = voyage.now + 2m
    while voyage.now < end { voyage.step_as_if_only(count, end) }
    expect voyage.ship.is_overloaded or are_lost
  }
}

test "silent robots that fit in no gap hold up no search" (
  crew: Crew,
  silent: Few,
  outages: Outages,
) {
  var voyage = Voyage.new(
    [(25s, 1000)] + crew.map(range => (3m, range)) + List.filled(silent, (10h, 2000)),
    max_range: 10_000,
  )
  count = 1 + crew.size
  for i, edit swimmer in voyage.sea.swimmers {
    swimmer.is_still = true
    swimmer.is_deaf = i >= count
  }

  _ = voyage.sail(5m)
  for outage in outages {
    voyage.now += 1s * outage
    end = voyage.now + 5m

    // While r0 answers, it leaves no time for the longest window.
    while voyage.now < end {
      is_tight = voyage.now <= voyage.ship.robots[0].deadline
      have_missed = voyage.ship.robots[count..].all(robot => robot.track.misses > 0)
      if is_tight and have_missed { voyage.step_as_if_only(count, end) } else { voyage.step(end) }
    }
  }
}

test "after an outage, squid is found within a minute, however long silent manta has left" {
  vehicles: List<Vehicle> = [
    Vehicle { name: "orca", address: 0, top_speed: 1.5, surfaces_after: 30s },
    Vehicle { name: "manta", address: 1, top_speed: 1.5, surfaces_after: each(400s, 3600s) },
    Vehicle { name: "squid", address: 2, top_speed: 1.5, surfaces_after: 90s },
  ]
  far = Modem { packet_bytes: 32, call_time: 1s, reply_time: 1.5s, max_range: 10_000 }
  var voyage = Voyage.of(Fleet { ship_speed: 1.5, modem: far, robots: vehicles }, [3000, 3000, 500])
  for edit swimmer in voyage.sea.swimmers { swimmer.is_still = true }
  voyage.sea.swimmers[1].is_deaf = true
  voyage.ship.note_connection(voyage.now + 5s)
  _ = voyage.sail(120s)
  for _ in 120..325 {
    _ = voyage.sail(1s)
    voyage.sea.swimmers[0].start_range += 3
  }

  voyage.now += 100s  // The modem is down.
  voyage.sea.swimmers[0].start_range = 3700
  expect voyage.sail(1m).contains("2") and not voyage.ship.robots[2].is_lost
}
