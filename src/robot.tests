const modem = Modem { packet_bytes: 32, call_time: 1s, reply_time: 2s, max_range: 4200 }

fn orca(now: MonotonicTime) -> Robot {
  vehicle = Vehicle { name: "orca", address: 1, top_speed: 2.5, surfaces_after: 60s }
  Robot.new(Fleet { ship_speed: 1, modem, robots: [vehicle] }, vehicle, now)
}

test "an answer moves the deadline on from the start of its call" {
  start = Clock.monotonic()
  var robot = orca(start)
  expect robot.due_at() == start and robot.track.speed == 350
  expect robot.hear(robot.call(start + 10s)[0], 900, modem, start + 15s) == [:found(900)]
  expect robot.close_window().is_empty()
  expect robot.deadline == start + 70s and robot.due_at() == start + 40s
}

test "a robot is lost at the third miss in a row, and a late answer finds it" {
  start = Clock.monotonic()
  var robot = orca(start), news = List<News>()
  for _ in 0..4 {
    _ = robot.call(start)
    news.append(robot.close_window())
  }

  expect news == [:missed(1), :missed(2), :missed(3), :lost] and robot.track.misses == 4
  expect robot.hear(3, 900, modem, start + 15s).is_empty() and robot.is_lost
  expect robot.hear(4, 900, modem, start + 15s) == [:found(900)]
    and not robot.is_lost
    and robot.track.misses == 0
}

test "a robot is lost once its deadline has passed" {
  start = Clock.monotonic()
  var robot = orca(start)
  expect robot.check_deadline(start + 60s).is_empty()
  expect robot.check_deadline(start + 61s) == [:lost]
  expect robot.check_deadline(start + 62s).is_empty() and robot.is_lost
}

test "commands are confirmed under the numbers that they were given" {
  start = Clock.monotonic()
  var robot = orca(start)
  expect robot.add_command("up") == 1 and robot.add_command("go") == 2
  expect robot.hear(robot.call(start)[0], 900, modem, start + 15s) == [:found(900)]
  expect robot.hear(robot.call(start)[0], 900, modem, start + 15s)
    == [:confirmed(1, "up"), :confirmed(2, "go")]
  expect robot.add_command("stop") == 3
}

test "a range beyond max_range is believed only if sound had time to go there and back" {
  (reported, delay, believed) = each<(Meters, Duration, Meters?)>(
    (4200, 0s, 4200),
    (4201, 0s, none),
    (8000, 10s, 8000),
    (8001, 10s, none),
  )
  start = Clock.monotonic()
  var robot = orca(start)
  _ = robot.hear(robot.call(start)[0], reported, modem, start + delay)
  expect robot.track.fix == Fix { range: believed, at: start }
}

test "an answer with a range of 0 counts in full but gives no range, and one of 1 m is believed" {
  (reported, believed) = each<(Meters, Meters?)>((0, none), (1, 1))
  start = Clock.monotonic()
  var robot = orca(start)
  _ = robot.hear(robot.call(start)[0], 900, modem, start + 5s)
  _ = robot.add_command("up")
  expect robot.check_deadline(start + 61s) == [:lost]
  expect robot.hear(robot.call(start + 70s)[0], reported, modem, start + 75s)
    == [:found(believed), :confirmed(1, "up")]
  expect robot.track.fix == Fix { range: believed, at: start + 70s }
  expect robot.deadline == start + 130s and not robot.is_lost
}

test "a request is met by the next call, and not by one that's under way" {
  start = Clock.monotonic()
  var robot = orca(start)
  under_way = robot.call(start)[0]
  expect robot.request_call(1) == :call_requested and robot.request_call(2) == :already_requested
  expect robot.hear(under_way, 900, modem, start + 5s) == [:found(900)]
  expect robot.close_window() == [] and robot.requests.standing == 1

  requested = robot.call(start + 10s)[0]
  expect robot.request_call(3) == :call_requested
  expect robot.hear(under_way, 900, modem, start + 11s) == []
  expect robot.hear(requested, 950, modem, start + 15s) == [:request_answered(950)]
  expect robot.hear(requested, 950, modem, start + 16s) == [] and robot.close_window() == []
  expect robot.hear(robot.call(start + 20s)[0], 990, modem, start + 25s) == [:request_answered(990)]
  expect robot.hear(robot.call(start + 30s)[0], 999, modem, start + 35s) == []
}

test "a requested call that gives no range doesn't report the one before" {
  start = Clock.monotonic()
  var robot = orca(start)
  _ = robot.hear(robot.call(start)[0], 900, modem, start + 5s)
  _ = robot.request_call(1)
  expect robot.hear(robot.call(start + 10s)[0], each(0, 65_535), modem, start + 15s).last()
    == :request_answered(none)
}

test "a requested call counts as a miss, and a late answer gives it no second outcome" {
  start = Clock.monotonic()
  var robot = orca(start), news = List<List<News>>()
  for line in 0..4 {
    _ = robot.request_call(line)
    _ = robot.call(start)
    news.push(robot.close_window())
  }

  expect news == [
    [:missed(1), :request_missed],
    [:missed(2), :request_missed],
    [:missed(3), :lost, :request_missed],
    [:request_missed],
  ]
  expect robot.hear(4, 900, modem, start + 15s) == [:found(900)]
}
