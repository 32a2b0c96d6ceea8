// These tests run the real main on a simulated machine, with a modem that's in the simulated sea.
import codec
import json
import net
import queue
import streams
import server/scenarios { HostProcess, becomes_true, run_command, start_command, wait }
import ./fleet_files { example, fleet_with }
import ./sea { Echo, Sea, Swimmer }

const arguments = "fleet.json --modem 127.0.0.1:7000"

// What the modem does with a call. It begins a `slow` or `silent` one after 4.9 s, and never says
// that it has begun a `silent` one. If it's `cut_off`, it hangs up first, and begins after 4.9 s.
// If it's `noisy`, it sends that line before each of its own.
type Mood = prompt | slow | silent | hangs_up | cut_off | chatty | noisy(List<u8>)

data World { sea: Sea? = none, mood: Mood = :prompt, calls_taken: Int = 0, is_in_use: Bool = false }

shared port Ocean = World {
  launch,
  carry,
  swimmers,
  set_hearing,
  mute,
  set_measured,
  take_call,
  call_count,
  set_mood,
  admit,
  release,
}

fn World.launch(edit self, take sea: Sea) { @sea = sea }

fn World.carry(edit self, address: u8, packet: [u8], now: MonotonicTime) -> Echo? {
  edit sea = @sea else panic("the robots are launched first")
  sea.carry(address, packet, now)
}

fn World.swimmers(self) -> List<Swimmer> { @sea?.swimmers else [] }

fn World.set_hearing(edit self, index: Size, can_hear: Bool) {
  if edit @sea is some(sea) { sea.swimmers[index].is_deaf = not can_hear }
}

fn World.mute(edit self, index: Size) {
  if edit @sea is some(sea) { sea.swimmers[index].is_mute = true }
}

fn World.set_measured(edit self, index: Size, is_measured: Bool) {
  if edit @sea is some(sea) { sea.swimmers[index].is_unmeasured = not is_measured }
}

fn World.take_call(edit self) -> Mood {
  @calls_taken += 1
  @mood
}

fn World.call_count(self) -> Int { @calls_taken }
fn World.set_mood(edit self, mood: Mood) { @mood = mood }

// The modem serves one connection at a time, and hangs up on any other.
fn World.admit(edit self) -> Bool { not replace(edit @is_in_use, true) }
fn World.release(edit self) { @is_in_use = false }

// Makes one call. The ship's next line is read meanwhile, so the sea can tell if it's too soon.
fn make_call(ship: net.Conn, line: Str) {
  ["CALL", address, hex] = line.words().list() else panic("that isn't a call")
  mood = Ocean.take_call()
  if mood is :cut_off { Net.shutdown(ship) }
  if mood is :slow | :silent | :cut_off { _ = tasks.sleep(4.9s) }
  echo = Ocean.carry(
    u8(address.to_int() else panic("that isn't an address")),
    codec.from_hex(hex) else panic("that isn't hex"),
    Clock.monotonic(),
  )
  if mood is :hangs_up { return Net.shutdown(ship) }
  if mood is :cut_off { return }
  if mood is :chatty { ship.add("BATTERY \u{1b}[2J low\nREPLY 99 10 01\n") }
  noise = if mood is :noisy(junk) { concat([junk, "\n"]) } else { [] }
  if mood is not :silent { ship.add(concat([noise, "SENDING\n"])) }
  if echo is some(reply) {
    _ = tasks.sleep(reply.at - Clock.monotonic())
    ship.add(concat([noise, "REPLY {reply.address} {reply.range} {codec.hex([reply.call])}\n"]))
  }
}

fn serve_ship(ship: net.Conn) {
  if not Ocean.admit() { return }
  var lines = streams.LineReader.new(1000)
  queue.Queue<Text>.new(8).feed_workers(
    start => {
      while (ship.next_line(edit lines) catch _ { false }) { _ = start(lines.line().utf8_lossy()) }
      Ocean.release()
    },
    line => make_call(ship, line) catch _ {},  // The ship may have hung up.
  ) catch _ {}
}

fn fake_modem() {
  listener = net.listen("127.0.0.1", 7000) catch e { panic("can't listen: {e}") }
  tasks.workers(() => listener.next_client(), serve_ship)
}

with Ocean = World {}

fn sail(
  fleet_file: Str,
  ranges: [Int],
  are_still: Bool,
  scene: fn(HostProcess),
  options: Str = "",
) {
  fleet = json.try_decode<Fleet>(fleet_file) else panic("the fleet file is valid")
  scenarios.run(
    main,
    autostart: false,
    files: [("fleet.json", fleet_file)],
    beside: fake_modem,
    () => {
      var sea = Sea.new(fleet, ranges, Clock.monotonic())
      for edit swimmer in sea.swimmers { swimmer.is_still = are_still }
      Ocean.launch(sea)
      scene(start_command("{arguments} {options}"))
    },
  )
}

fn at_sea(scene: fn(HostProcess), options: Str = "") {
  sail(example(), [1500, 3600, 300], are_still: false, scene, options)
}

fn without_modem(scene: fn(HostProcess), options: Str = "") {
  scenarios.run(main, autostart: false, files: [("fleet.json", example())], () => {
    scene(start_command("{arguments} {options}"))
  })
}

fn surfaced() -> List<Text> {
  Ocean.swimmers()
    .filter(swimmer => swimmer.has_surfaced(Clock.monotonic()))
    .map(swimmer => swimmer.vehicle.name)
}

fn prints(ship: HostProcess, text: Str) -> Bool {
  becomes_true(2m, () => ship.stdout().contains(text))
}

// Returns the log's lines that begin with this after their time, without either.
fn logged(ship: HostProcess, prefix: Str) -> List<Text> {
  ship.stdout().lines().filter_map(line => copy try (try line.cut(' ').1).strip_prefix(prefix))
}

// Returns the robot's row of the latest table, with one space between its words.
fn last_row(ship: HostProcess, name: Str) -> Text? {
  (try ship.stdout().lines().last_where(line => line.starts_with("{name} "))).words()
    .list()
    .join(" ")
}

test "it keeps the fleet down, prints the table, and stops at a signal" with scenarios {
  at_sea(ship => {
    wait(5m)
    expect surfaced().is_empty() and not ship.stdout().contains("no reply")
    expect ship.stdout().contains("09:00:18 orca: in contact at 1558 m\n")
    ship.signal(each(:int, :term))
    expect ship.wait_for_exit(1s) == 0 and ship.stderr() == ""
    expect ship.stdout().count("CONTACT AGE") >= 10
    expect ship.stdout().lines().last_items(3).all(row => row.contains("in contact"))
  })
}

test "a robot is lost and found again, and the others stay down" with scenarios {
  at_sea(ship => {
    wait(1m)
    Ocean.set_hearing(1, false)
    expect prints(ship, "manta: LOST")
    wait(4m)
    Ocean.set_hearing(1, true)
    expect becomes_true(1m, () => ship.stdout().count("manta: in contact at") == 2)
    expect surfaced() == ["manta"]
  })
}

test "a lost robot in a busy fleet gets a last call, shortly before its deadline" with scenarios {
  comes_back = each(true, false)

  // orca has to be called so often that a search leaves it no retry.
  sail(fleet_with([20s, 120s], top_speeds: [2.5, 1.5]), [1000, 2000], are_still: true, ship => {
    Ocean.set_hearing(1, false)
    wait(70s)
    expect ship.stdout().contains("manta: LOST")
    Ocean.set_hearing(1, comes_back)
    wait(40s)
    expect Ocean.swimmers()[1].calls == 3
    wait(10s)
    expect Ocean.swimmers()[1].calls == 4
    wait(10m)
    if comes_back {
      expect surfaced() == []
    } else {
      expect surfaced() == ["manta"] and Ocean.swimmers()[1].calls == 4
    }
  })
}

test "a robot whose range is given as 0 stays in contact, and no call goes out over its reply"
    with scenarios {
  sail(fleet_with([60s, 60s], top_speeds: [2.5, 0.5]), [1000, 3000], are_still: true, ship => {
    Ocean.set_measured(1, false)
    ship.type_text("manta up\n")
    wait(5m)
    expect ship.stdout().contains("manta: in contact\n")
      and ship.stdout().contains("manta: confirmed #1 up\n")
    expect ["ignored", "no reply", "LOST"].filter(word => ship.stdout().contains(word)) == []
    expect last_row(ship, "manta") is some(row)
      and row.starts_with("manta in contact - ")
      and row.ends_with(" 9.2 s -")

    Ocean.set_measured(1, true)
    wait(1m)
    expect last_row(ship, "manta") is some(row)
      and row.starts_with("manta in contact 3000 m ")
      and row.ends_with(" 7.9 s -")
    expect surfaced() == []
  })
}

test "no call goes out over a reply when the modem is slow, silent or hangs up" with scenarios {
  (mood, message) = each(
    (Mood.slow, "orca: in contact"),
    (:silent, "modem: DOWN, and will be retried: it didn't begin a call within 5s"),
    (:hangs_up, "modem: DOWN, and will be retried: it closed the connection"),
    (:cut_off, "modem: DOWN, and will be retried: it closed the connection"),
    (:chatty, "modem: ignored \"BATTERY "),
  )
  Ocean.set_mood(mood)
  at_sea(ship => {
    wait(2m)
    expect ship.stdout().contains(message) and not ship.stdout().contains("\u{1b}")
    Ocean.set_mood(:prompt)
    expect prints(ship, "squid: in contact")
  })
}

test "a line from the modem that's too long is ignored, and the reply after it is heard"
    with scenarios {
  Ocean.set_mood(:noisy(List.filled(300_000, 'x')))
  at_sea(ship => {
    expect prints(ship, "squid: in contact")
    expect ship.stdout().contains("modem: ignored") and not ship.stdout().contains("DOWN")
  })
}

type Padding = Int where 0 <= it <= 600_000

test "no line of noise costs the connection or a reply" (junk: List<u8>, padding: Padding)
    with scenarios {
  // The line's end would be a message if it were read alone.
  noise = concat(["?", junk.replace("\n", ""), " ".repeat(padding), "REPLY 1 7 01"])
  Ocean.set_mood(:noisy(noise))
  at_sea(ship => {
    wait(40s)  // Each robot has been called once by then.
    news = ship.stdout().lines().filter_map(line => (try line.cut(' ').1).strip_prefix("modem: "))
    expect news.map(line => line.cut(' ').0).join(" ") == "connected" + " ignored".repeat(6)
    expect ship.stdout().contains("orca: in contact at 1558 m\n")
    expect ship.stdout().contains("squid: in contact at 366 m\n")
  })
}

test "no call goes out over one that the modem begins after it has hung up" with scenarios {
  Ocean.set_mood(:cut_off)
  at_sea(ship => {
    expect prints(ship, "modem: DOWN")
    Ocean.set_mood(:prompt)
    expect prints(ship, "squid: in contact")
  })
}

test "asking for the table while the modem is slow to begin a call doesn't count a miss"
    with scenarios {
  at_sea(ship => {
    expect prints(ship, "squid: in contact")
    Ocean.set_mood(:slow)
    ship.type_text("squid up\n")  // Its window is about 4.1 s.
    for _ in 0..150 {
      ship.type_text("status\n")
      wait(100ms)
    }

    expect ship.stdout().contains("squid: confirmed #1 up")
    expect ship.stdout().lines().filter(line => line.contains("no reply")) == []
  })
}

test "after a restart, no call goes out over the reply to the last run's" with scenarios {
  at_sea(ship => {
    expect becomes_true(1m, () => Ocean.swimmers()[1].calls == 1)
    ship.signal(:kill)
    expect prints(start_command(arguments), "squid: in contact")
  })
}

test "after a restart, no call goes out over one that the modem was still holding" with scenarios {
  Ocean.set_mood(:slow)
  at_sea(ship => {
    expect becomes_true(1m, () => Ocean.call_count() == 1)
    ship.signal(:kill)
    Ocean.set_mood(:prompt)
    expect prints(start_command(arguments), "squid: in contact")
  })
}

type Tenths = Int where 0 <= it <= 150

// The sea fails the test if either run's call goes out in the other's window.
test "no call goes out in a reserved window, however one run gives way to the next" (
  stops_after: Tenths,
  is_started_early: Bool,
  is_slow: Bool,
  is_killed: Bool,
) with scenarios {
  if is_slow { Ocean.set_mood(:slow) }
  at_sea(ship => {
    expect becomes_true(1m, () => Ocean.call_count() == 1)
    early = if is_started_early { start_command(arguments) } else { none }
    expect becomes_true(1m, () => Ocean.call_count() == 3)
    wait(100ms * stops_after)
    ship.signal(if is_killed { :kill } else { :term })
    Ocean.set_mood(:prompt)
    expect prints(early else start_command(arguments), "squid: in contact")
  })
}

test "a command is sent without waiting for the robot to be due, and confirmed" with scenarios {
  at_sea(ship => {
    expect prints(ship, "squid: in contact")
    wait(2s)
    ship.type_text("squid dive 40\nstatus\n")
    expect becomes_true(15s, () => ship.stdout().contains("squid: confirmed #1 dive 40\n"))
    expect ship.stdout().contains("squid: queued #1 dive 40\n")
      and ship.stdout().contains(" s  #1 dive 40\n")
    expect Ocean.swimmers()[2].obeyed == ["dive 40"]
  })
}

test "commands, a search and a modem that hangs up, all at once" with scenarios {
  at_sea(ship => {
    commands = List.filled_by(30, i => "goto {i}")
    _ = tasks.all(
      () => for command in commands {
        ship.type_text("orca {command}\nsquid {command}\nstatus\n")
        wait(7s)
      },
      () => {
        wait(40s)
        Ocean.set_hearing(1, false)
      },
      () => {
        wait(2m)
        Ocean.set_mood(:hangs_up)
        expect prints(ship, "modem: DOWN")
        Ocean.set_mood(:prompt)
      },
    )

    ship.close_input()
    wait(3m)
    expect surfaced() == ["manta"]
    expect Ocean.swimmers().map(swimmer => swimmer.obeyed) == [commands, [], commands]
    expect ship.stdout().count(": confirmed #") == 60
  })
}

test "a line with a mistake is refused, and what was never confirmed is listed at the end"
    with scenarios {
  at_sea(ship => {
    ship.type_text(
      "whale up\norca {"x".repeat(29)}\norca\n{"x".repeat(70_000)}\norca up\norca dive 4"
    )
    ship.close_input()
    wait(1s)
    ship.signal(:int)
    expect ship.wait_for_exit(1s) == 0
    for line in [
      `REFUSED "whale up": no robot has that name`,
      `x": a command can have at most 28 bytes`,
      `REFUSED "orca": expected a robot's name and a command, or the word status`,
      `REFUSED line 4: it's too long`,
      `REFUSED "orca dive 4": the input ended before the line did`,
    ] {
      expect ship.stdout().contains(line)
    }

    expect ship.stdout().ends_with("-\norca: never confirmed #1 up\n")
  })
}

test "a robot's 1,001st unconfirmed command is refused, until one is confirmed" with scenarios {
  at_sea(ship => {
    ship.type_text("orca dive 40\n".repeat(1001) + "orca {"x".repeat(29)}\nsquid up\n")
    expect prints(ship, "squid: queued #1 up\n")
    expect ship.stdout().count("orca: queued") == 1000
    expect ship.stdout().lines().filter_map(line => line.cut_text(" REFUSED ").1) == [
      `"orca dive 40": that robot already has 1000 unconfirmed commands`,
      "\"orca {"x".repeat(29)}\": a command can have at most 28 bytes",
    ]

    // A call carries three of them.
    expect prints(ship, "orca: confirmed #3 ")
    ship.type_text("orca up\n".repeat(4))
    expect prints(ship, `REFUSED "orca up": that robot already has 1000 unconfirmed commands`)
    expect ship.stdout().contains("orca: queued #1001 up\n")
    expect ship.stdout().count("orca: queued") == 1003
  })
}

test "an unsent command is withdrawn by its number, and a sent one only with all the rest"
    with scenarios {
  at_sea(ship => {
    ship.type_text("/cancel squid all\nsquid up\nsquid dive 40\nsquid left\n/cancel squid 2\n")
    expect becomes_true(1m, () => Ocean.swimmers()[2].obeyed.size > 0)
    ship.type_text("squid right\n/cancel squid 1\n/cancel squid 2\n/cancel whale all\n/stop\n")
    ship.type_text("/cancel squid all\nsquid abort\n")
    wait(1m)
    expect logged(ship, "squid: ").filter(line => not line.starts_with("queued")) == [
      "nothing to withdraw",
      "withdrawn #2 dive 40",
      "in contact at 366 m",
      "withdrawn (may have been obeyed) #1 up",
      "withdrawn (may have been obeyed) #3 left",
      "withdrawn #4 right",
      "confirmed #1 up",
      "confirmed #3 left",
      "confirmed #5 abort",
    ]
    expect logged(ship, "REFUSED ") == [
      `"/cancel squid 1": that command has been sent, so only all can withdraw it`,
      `"/cancel squid 2": that robot has no such unconfirmed command`,
      `"/cancel whale all": no robot has that name`,
      `"/stop": expected /cancel ROBOT NUMBER, /cancel ROBOT all, `
        + "/within DURATION ROBOT COMMAND, /urgent ROBOT COMMAND or /call ROBOT",
    ]
    expect Ocean.swimmers()[2].obeyed == ["up", "left", "abort"]
  })
}

test "a lost robot doesn't obey the commands that expired while it was away" with scenarios {
  at_sea(ship => {
    wait(1m)
    Ocean.set_hearing(1, false)
    ship.type_text("manta up\n/within 1h manta left\n/within 45.5s manta dive 40\nstatus\n")
    wait(3m)
    expect ship.stdout()
      .contains("  #1 (120 s left) up; #2 (3600 s left) left; #3 (45 s left) dive 40\n")
    expect logged(ship, "manta: expired ")
      == ["(may have been obeyed) #3 dive 40", "(may have been obeyed) #1 up"]
    Ocean.set_hearing(1, true)
    expect prints(ship, "manta: confirmed")
    expect logged(ship, "manta: confirmed ") == ["#2 left"]
      and Ocean.swimmers()[1].obeyed == ["left"]
  }, options: "--expire-after 2m")
}

test "plain commands share a packet under --expire-after, and an answer confirms them after all"
    with scenarios {
  at_sea(ship => {
    wait(1m)
    calls = Ocean.swimmers()[2].calls

    // The first goes out at once, and the others are typed during its window of about 4.3 s.
    for pause in [3s, 200ms, 200ms, 10s] {
      ship.type_text("squid up\n")
      wait(pause)
    }

    sent = logged(ship, "squid: expired (may have been obeyed) ")
    expect sent.size == 4 and logged(ship, "squid: confirmed ") == sent
    expect Ocean.swimmers()[2].obeyed.size == 4 and Ocean.swimmers()[2].calls == calls + 2
  }, options: "--expire-after 2.5s")
}

test "a command expires on time while the modem is down" with scenarios {
  without_modem(ship => {
    ship.type_text("orca up\n/within 1h orca left\n/within 90 orca right\n")
    wait(5s)
    ship.type_text("/within 90s orca dive 40\n")
    wait(89.9s)
    expect logged(ship, "orca: expired ") == []
    wait(200ms)
    expect logged(ship, "orca: expired ") == ["#3 dive 40"]
    expect logged(ship, "orca: queued ") == ["#1 up", "#2 left", "#3 dive 40"]
    expect logged(ship, `REFUSED "/within 90 orca right": expected a duration`).size == 1
  })
}

test "an urgent abort overtakes a survey, while others are withdrawn and expire" with scenarios {
  at_sea(ship => {
    wait(1m)
    legs = List.filled_by(12, i => "goto 1200 700 leg {i + 1}")
    for leg in legs { ship.type_text("orca {leg}\n/within 20s squid {leg}\n") }
    expect becomes_true(30s, () => Ocean.swimmers()[0].obeyed.size == 1)
    ship.type_text("/urgent orca abort\n/cancel orca 2\n")
    expect becomes_true(12s, () => ship.stdout().contains("orca: confirmed #13 abort\n"))
    wait(3m)
    expect Ocean.swimmers()[0].obeyed == [legs[0], "abort"] + legs[2..] and surfaced() == []
    never_sent = logged(ship, "squid: expired #").size
    expect never_sent > 0 and Ocean.swimmers()[2].obeyed == legs[..12 - never_sent]
  })
}

test "an urgent command is marked, never expires, and is refused as any other is" with scenarios {
  without_modem(ship => {
    form = each("/urgent", "/within 1h")
    ship.type_text("orca up\n".repeat(998) + "/urgent orca stop\n/urgent orca abort\nstatus\n")
    ship.type_text("{form} whale up\n{form} orca {"x".repeat(29)}\n{form} orca up\n")
    wait(1m)
    expect logged(ship, "orca: queued ").last() == "#1000 abort"
    expect ship.stdout()
      .contains("  #999 (urgent) stop; #1000 (urgent) abort; #1 (45 s left) up; and 997 more\n")
    expect logged(ship, "REFUSED ").filter_map(line => line.cut_text(": ").1) == [
      "no robot has that name",
      "a command can have at most 28 bytes",
      "that robot already has 1000 unconfirmed commands",
    ]
    ship.signal(:int)
    expect ship.wait_for_exit(1s) == 0 and logged(ship, "orca: expired ").size == 998
    expect ship.stdout()
      .ends_with("-\norca: never confirmed #999 stop\norca: never confirmed #1000 abort\n")
  }, options: "--expire-after 45.5s")
}

test "a command expires on time while the modem holds a call" with scenarios {
  Ocean.set_mood(:silent)
  at_sea(ship => {
    expect becomes_true(1m, () => Ocean.call_count() == 1)
    ship.type_text("/within 1s orca up\n")
    wait(1.1s)
    expect logged(ship, "orca: expired ") == ["#1 up"]
  })
}

test "a request is no command, and stands while the modem is down" with scenarios {
  without_modem(ship => {
    ship.type_text("/call squid\nstatus\n/cancel squid all\n/call whale\n/call\n/call squid now\n")
    wait(1s)
    expect last_row(ship, "squid") == "squid unheard - - - - 9.2 s -"
    wait(1m)
    ship.type_text("/call squid\nsquid up\n")
    wait(1s)
    expect logged(ship, "squid: ")
      == ["call requested", "nothing to withdraw", "call already requested", "queued #1 up"]
    forms = "expected /cancel ROBOT NUMBER, /cancel ROBOT all, /within DURATION ROBOT COMMAND, "
      + "/urgent ROBOT COMMAND or /call ROBOT"
    expect logged(ship, "REFUSED ") == [
      `"/call whale": no robot has that name`,
      `"/call": ` + forms,
      `"/call squid now": ` + forms,
    ]
  })
}

test "on an idle channel, a robot that isn't due is called within a second of a request"
    with scenarios {
  sail(example(), [1500, 2000, 3000], are_still: true, ship => {
    wait(1m)
    expect becomes_true(1m, () => Ocean.swimmers()[0].calls == 3)
    wait(6s)
    ship.type_text("/call squid\n")
    wait(1s)
    expect Ocean.swimmers()[2].calls == 2
    wait(10s)
    expect logged(ship, "squid: ")
      == ["in contact at 3000 m", "call requested", "answered the requested call at 3000 m"]
  })
}

test "a request has one outcome, from a call that's made after it" with scenarios {
  (can_hear, is_measured, outcome) = each(
    (true, true, "answered the requested call at 3000 m"),
    (true, false, "answered the requested call, range unknown"),
    (false, true, "no reply to the requested call"),
  )
  sail(example(), [1500, 2000, 3000], are_still: true, ship => {
    expect becomes_true(1m, () => Ocean.swimmers()[2].calls == 1)
    Ocean.set_hearing(2, can_hear)
    Ocean.set_measured(2, is_measured)
    ship.type_text("/call squid\n")
    wait(5m)
    news = logged(ship, "squid: ")
    expect news[..2] == ["call requested", "in contact at 3000 m"]
    expect news[2..].filter(line => line.contains("requested")) == [outcome]
  })
}

test "a requested call's window closes on time, even if the modem has gone for good"
    with scenarios {
  scenarios.run(
    main,
    autostart: false,
    files: [("fleet.json", example())],
    beside: () => {
      listener = net.listen("127.0.0.1", 7000) catch e { panic("can't listen: {e}") }
      :ok(connection) = listener.next_client() else return
      var lines = streams.LineReader.new(1000)
      _ = connection.next_line(edit lines) catch _ { false }
      connection.add("SENDING\n") catch _ {}
    },
    () => {
      ship = start_command(arguments)
      ship.type_text("/call squid\n")
      expect becomes_true(1m, () => ship.stdout().contains("it closed the connection"))
      wait(8.9s)  // The window is 9.2 s.
      expect logged(ship, "squid: ") == ["call requested"]
      wait(400ms)
      expect logged(ship, "squid: ") == ["call requested", "no reply to the requested call"]
      wait(1m)
      expect logged(ship, "squid: ").size == 2
    },
  )
}

test "every request has one outcome, amid commands, a search and a modem that fails"
    with scenarios {
  mood = each(Mood.slow, :silent, :hangs_up, :cut_off)
  at_sea(ship => {
    _ = tasks.all(
      () => for i in 0..100 {
        ship.type_text("/call {["orca", "manta", "squid"][i % 3]}\n")
        wait(3s)
      },
      () => for i in 0..10 {
        ship.type_text("/urgent squid goto {i}\nstatus\n")
        wait(29s)
      },
      () => {
        wait(40s)
        Ocean.set_hearing(1, false)
        wait(80s)
        Ocean.set_mood(mood)
        wait(12s)
        Ocean.set_mood(:prompt)
      },
    )

    wait(2m)
    for name in ["orca", "manta", "squid"] {
      news = logged(ship, "{name}: ")
      requests = news.count(line => line == "call requested")
      expect requests > 3 and news.count(line => line.contains("the requested call")) == requests
    }

    expect Ocean.swimmers()[2].obeyed == List.filled_by(10, i => "goto {i}")
  })
}

test "one lost call to manta doesn't hold up squid's abort or request" with scenarios {
  (line, outcome) = each(
    ("/urgent squid abort", "confirmed #1 abort"),
    ("/call squid", "answered the requested call at 500 m"),
  )
  sail(fleet_with([20s, 600s, 600s]), [3000, 3000, 500], are_still: true, ship => {
    wait(148s)
    Ocean.set_hearing(1, false)
    wait(1s)
    Ocean.set_hearing(1, true)
    wait(71s)
    calls = Ocean.call_count()
    ship.type_text("{line}\n")
    wait(12s)
    expect Ocean.call_count() == calls + 1 and logged(ship, "squid: ").last() == outcome
    ship.type_text("status\n")
    wait(1s)
    expect last_row(ship, "manta") is some(row) and row.starts_with("manta retrying")
    expect ship.stdout()
      .ends_with("warning: there may not be time to call every robot by its deadline\n")
    wait(10m)
    expect surfaced() == ["manta"]
  })
}

test "one typed line makes nobody in a tight fleet surface, and gets its call" with scenarios {
  (timeouts, ranges, time, line, outcome) = each(
    ([70s, 45s, 120s, 25s], [1300, 3700, 3600, 3400], 40s, "/call manta", "manta: answered the"),
    ([70s, 45s, 120s, 25s], [1300, 3700, 3600, 3400], 40s, "/urgent manta abort", "confirmed #1"),
    ([50s, 120s, 25s, 70s], [3800, 2400, 3300, 300], 15s, "/urgent squid abort", "confirmed #1"),
  )
  sail(fleet_with(timeouts), ranges, are_still: true, ship => {
    wait(time)
    ship.type_text("{line}\n")
    wait(30s)
    expect ship.stdout().contains(outcome)
    wait(10m)
    expect surfaced() == [] and not ship.stdout().contains("LOST")
  })
}

test "a retry that's too late for orca doesn't take the call that squid needs" with scenarios {
  sail(fleet_with([25s, 50s, 35s]), [3100, 3600, 3400], are_still: true, _ => {
    wait(110s)
    Ocean.set_hearing(0, false)
    wait(14s)
    calls = Ocean.swimmers()[2].calls
    wait(1s)
    expect Ocean.swimmers()[2].calls == calls + 1
    wait(5m)
    expect surfaced() == ["orca"]
  })
}

test "the log and the table say when an abort is held back from a robot that can't reply"
    with scenarios {
  warning = "\nwarning: orca's urgent #1 is held back, and hasn't been sent\n"
  sail(fleet_with([60s]), [1000], are_still: true, ship => {
    Ocean.mute(0)
    wait(20s)
    ship.type_text("/urgent orca abort\n")
    wait(105s)
    expect ship.stdout().contains("\n09:00:32 orca: held back #1 abort\n")
    expect ship.stdout().count(warning) == 3 and Ocean.swimmers()[0].obeyed == []
    ship.type_text("/cancel orca 1\n")
    wait(1m)
    expect ship.stdout().count(warning) == 3 and logged(ship, "orca: held back ").size == 1
    expect surfaced() == []
  })
}

test "calls go on when the output is closed" with scenarios {
  at_sea(ship => {
    ship.close_output()
    wait(3m)
    expect surfaced().is_empty() and ship.stderr().contains("the output is lost")
    ship.signal(:term)
    expect ship.wait_for_exit(1s) == 3
  })
}

test "a modem that's down is reported once, and the robots' deadlines are still watched"
    with scenarios {
  without_modem(ship => {
    expect prints(ship, "orca: LOST") and ship.stdout().count("modem: DOWN") == 1
  })
}

// The start is refused with this reason, before any line is taken.
fn expect_refused(fleet_file: Str, command_line: Str, reason: Str) {
  input = each(
    "",
    "orca dive 40\n",
    "/urgent orca abort\n",
    "/cancel orca all\n",
    "/call squid\n",
    "/call call\n",
  )
  scenarios.run(main, autostart: false, files: [("fleet.json", fleet_file)], () => {
    refused = run_command(command_line, input)
    expect refused.exit_code == 2 and refused.stdout == ""
    expect refused.stderr.contains(reason)
  })
}

// The rows are in the order of the file.
test "a fleet file with a mistake is refused, with the reason" with scenarios {
  (field, value, reason) = each<(Str, Str?, Str)>(
    ("ship_speed", none, "ship_speed"),
    ("ship_speed", "1.505", "ship_speed"),
    ("modem.packet_bytes", "4", ":3: packet_bytes must be 5 to 65535"),
    ("modem.packet_bytes", "65536", ":3: packet_bytes must be 5 to 65535"),
    ("modem.call_seconds", "0", "call_seconds"),
    ("modem.max_range", none, "max_range"),
    ("modem.max_range", `"unknown"`, "max_range"),
    ("modem.max_range", "10000001", "max_range"),
    ("robots", "[]", "robots"),
    ("orca.name", `"/call"`, "name"),
    ("orca.name", `"/cancel"`, "name"),
    ("orca.top_speed", "-2.5", ":5: top_speed must be"),
    ("orca.top_speed", "100.01", ":5: top_speed must be"),
    ("orca.surfaces_after_seconds", "0", "must be more than 0"),
    ("orca.surfaces_after_seconds", "31536001", "surfaces_after_seconds"),
    ("manta.name", `"man ta"`, "must be ASCII letters"),
    ("manta.name", `"orca"`, "two robots have the same name"),
    ("manta.address", "1", "two robots have the same address"),
    ("manta.address", "256", ":6: address must be 0 to 255"),
    ("manta.surfaces_after_seconds", "0", "surfaces_after_seconds"),
  )
  expect_refused(example([(field, value)]), arguments, reason)
}

// The rows are in the order of --help.
test "a command line with a mistake is refused, and names what's wrong" with scenarios {
  (command_line, reason) = each<(Text, Text)>(
    ("missing.json --modem 127.0.0.1:7000", "missing.json"),
    ("fleet.json", "--modem"),
    ("fleet.json --modem 127.0.0.1", "--modem"),
    ("{arguments} --status-every 0s", "--status-every"),
    ("{arguments} --expire-after 0s", "--expire-after"),
    ("{arguments} --expire-after 90", "--expire-after"),
    ("{arguments} --expire-after 8761h", "--expire-after"),
    ("{arguments} --call squid", "--call"),
  )
  expect_refused(example(), command_line, reason)
}

test "a refusal blames the mistake, and not an unusual option or name beside it" with scenarios {
  no_range = example([("modem.max_range", none)])
  named_call = example([("orca.name", `"call"`), ("manta.address", "1")])
  (fleet_file, options, reason) = each<(Text, Str, Str)>(
    (no_range, "--expire-after 8760h", "max_range"),
    (no_range, "--expire-after 1h30m --status-every 10s", "max_range"),
    (named_call, "", "same address"),
  )
  expect_refused(fleet_file, "{arguments} {options}", reason)
}

test "--help describes the lines that can be typed, and the options" with scenarios {
  scenarios.run(main, autostart: false, () => {
    help = run_command("--help")
    expect help.exit_code == 0 and help.stdout == """
      usage: rollcall [options] FLEET
      Keeps contact with underwater robots over one acoustic modem. On standard input, type a
      robot's name and a command to send it one, or `status` for the table. You can also type
      `/cancel ROBOT NUMBER`, `/cancel ROBOT all`, `/within DURATION ROBOT COMMAND`,
      `/urgent ROBOT COMMAND` or `/call ROBOT`.
        FLEET                    a JSON file that describes the modem and the robots
        --modem HOST:PORT        where the modem listens (required)
        --status-every DURATION  how often to print the status table (30s by default)
        --expire-after DURATION  withdraw a plain command that's unconfirmed after this long
        -h, --help

      """
  })
}
