// The longest window is 14 s: 4 s for the modems and the margins, and 5 s each way.
const modem = Modem { packet_bytes: 32, call_time: 1s, reply_time: 2s, max_range: 7000 }

test "a robot that has never answered may be anywhere in range" {
  now = Clock.monotonic()
  track = Track { speed: 200 }
  expect track.window(modem, now) == 14s and longest_window(modem) == 14s
  expect track.arrival(modem, now) == now + 6.5s
}

test "the wait grows with the age of the last range, up to the modem's limit" {
  now = Clock.monotonic()
  track = Track { speed: 200, fix: Fix { range: 1372, at: now } }
  expect track.reach(modem, now) == 1400 and track.window(modem, now) == 6s
  expect track.arrival(modem, now) == now + 2.5s
  expect track.reach(modem, now + 700s) == 2800 and track.window(modem, now + 700s) == 8s
  expect track.window(modem, now + 100_000h) == 14s
}

test "each unanswered call widens the wait by a tenth of the modem's range" {
  now = Clock.monotonic()
  (misses, window) = each((0, 4s), (1, 5s), (2, 6s), (10, 14s), (1_000_000, 14s))
  expect Track { speed: 0, fix: Fix { range: 0, at: now }, misses }.window(modem, now) == window
}

test "a robot that was heard from beyond the modem's range gets time to answer from there" {
  now = Clock.monotonic()
  expect Track { speed: 200, fix: Fix { range: 8400, at: now } }.window(modem, now) == 16s
}
