// The state of the channel and of every robot. It's told the time, and does no input or output.
import ./entry { Terms, is_past_its_time }
import ./fleet { Fleet, Meters, Modem }
import ./outbox {
  BadLength, CannotCancel, Outbox, QueueFull, is_added, is_expired, is_latest_packet,
}
import ./plan { Slot }
import ./planner
import ./robot { News, Robot, Selection, position_of }
import ./sound

pub data Call { address: u8, packet: List<u8>, window: Duration }

pub type Step = transmit(Call) | wait(until: MonotonicTime)

// `call` is the number of the call that the robot is answering.
pub data Reply { address: u8, range: Meters, call: u8 }

pub data Event { robot: Text, news: News }

pub data NoSuchRobot {}

pub type RollCall {
  pub readonly modem: Modem,
  pub readonly robots: List<Robot>,
  pub readonly reserved_until: MonotonicTime,
  // Whether the latest choice may cost a robot that isn't lost its call. Lost ones don't count.
  pub readonly is_overloaded: Bool = false,
  awaited: Size? = none,  // The robot that the channel is reserved for.
  plan: List<Slot> = [],  // What's left of the latest plan.
  searched_at: MonotonicTime,
}
  claim every robot in @robots { robot.outbox.limit == @modem.packet_bytes }
  claim if @awaited is some(index) { index < @robots.size }
  claim every i in 0..@robots.size {
    every j in 0..i {
      @robots[i].vehicle.address != @robots[j].vehicle.address
        and @robots[i].vehicle.name != @robots[j].vehicle.name
    }
  }

  // A window is never cut short, even by its reply.
  claim every method { @reserved_until >= old @reserved_until }

  // What the fleet file said never changes.
  claim every method { @modem == old @modem and @robots.size == old @robots.size }
  claim every method {
    every i in 0..@robots.size {
      was = (old @robots)[i]
      @robots[i].vehicle == was.vehicle and @robots[i].track.speed == was.track.speed
    }
  }

  // Only an answer changes a robot's range or its deadline.
  claim every method except [hear] {
    every i in 0..@robots.size {
      was = (old @robots)[i]
      @robots[i].track.fix == was.track.fix and @robots[i].deadline == was.deadline
    }
  }

  // Only a call changes which call is the latest.
  claim every method except [next_step] {
    every i in 0..@robots.size {
      was = (old @robots)[i]
      @robots[i].called_at == was.called_at and @robots[i].outbox.call == was.outbox.call
    }
  }

  // Only the operator adds to a queue, and only an answer or a withdrawal takes from it.
  claim every method except [add_command, cancel, expire, advance, hear] {
    every i in 0..@robots.size {
      was = (old @robots)[i]
      @robots[i].outbox.queue() == was.outbox.queue()
    }
  }

  // No number is used twice.
  claim every method except [add_command] {
    every i in 0..@robots.size {
      @robots[i].outbox.last_number == (old @robots)[i].outbox.last_number
    }
  }

  claim every method except [next_step, hear] {
    every i in 0..@robots.size { @robots[i].outbox.carried == (old @robots)[i].outbox.carried }
  }

  // Only the passing of time counts a miss, or marks a robot as lost.
  claim every method except [advance, check_deadlines] {
    every i in 0..@robots.size {
      was = (old @robots)[i]
      @robots[i].track.misses <= was.track.misses and (was.is_lost or not @robots[i].is_lost)
    }
  }

  // Only an answer, which brings a new deadline, gives a robot another last call.
  claim every method except [hear] {
    every i in 0..@robots.size {
      @robots[i].has_had_last_call or not (old @robots)[i].has_had_last_call
    }
  }

  // A request stands until a call meets it, and only that gives it an outcome to report.
  claim every method except [request_call, next_step] {
    every i in 0..@robots.size {
      @robots[i].requests.standing == (old @robots)[i].requests.standing
    }
  }

  claim every method except [next_step] {
    every i in 0..@robots.size {
      (old @robots)[i].requests.owes_outcome or not @robots[i].requests.owes_outcome
    }
  }

  claim every method except [advance, next_step] { @awaited == old @awaited }

// An earlier run may have made a call just before it ended, so this one begins by listening.
// `note_connection` extends that.
pub fn RollCall.new(fleet: Fleet, now: MonotonicTime) -> RollCall {
  claim result.reserved_until == now + sound.longest_window(fleet.modem)
  claim result.modem == fleet.modem and result.awaited is none

  // Each robot is unheard, and can draw away at its own top speed plus the ship's.
  claim result.robots.size == fleet.robots.size and every i, vehicle in fleet.robots {
    robot = result.robots[i]
    robot.vehicle == vehicle
      and robot.track.speed == (vehicle.top_speed + fleet.ship_speed).units
      and robot.track.fix is none
      and robot.track.misses == 0
      and robot.deadline == now + vehicle.surfaces_after
      and not robot.is_lost
      and not robot.has_had_last_call
      and robot.requests.standing is none
      and not robot.requests.owes_outcome
      and identical(robot.outbox, Outbox.new(fleet.modem.packet_bytes))
  }

  RollCall {
    modem: fleet.modem,
    robots: fleet.robots.map(vehicle => Robot.new(fleet, vehicle, now)),
    reserved_until: now + sound.longest_window(fleet.modem),
    searched_at: now,
  }
}

fn events_of(robot: Robot, news: [News]) -> List<Event> {
  news.map(each => Event { robot: robot.vehicle.name, news: each })
}

// Notes the deadlines that have passed.
pub fn RollCall.check_deadlines(edit self, now: MonotonicTime) -> List<Event> {
  claim every i in 0..@robots.size {
    was = (old @robots)[i]
    @robots[i].is_lost == (was.is_lost or was.deadline < now)
      and @robots[i].track.misses == was.track.misses
  }

  var events = List<Event>()
  for edit robot in @robots {
    news = robot.check_deadline(now)
    events.append(events_of(robot, news))
  }

  events
}

// Withdraws the commands whose time has passed.
pub fn RollCall.expire(edit self, now: MonotonicTime) -> List<Event> {
  claim every i in 0..@robots.size { is_expired(now, (old @robots)[i].outbox, @robots[i].outbox) }

  var events = List<Event>()
  for edit robot in @robots {
    if now < robot.outbox.next_expiry { continue }  // This runs for every line that's typed.
    news = robot.expire(now)
    events.append(events_of(robot, news))
  }

  events
}

// Returns a time that no command expires before.
pub fn RollCall.next_expiry(self) -> MonotonicTime {
  @robots.map(robot => robot.outbox.next_expiry).min() else MonotonicTime.distant_future()
}

// Notes the window, the deadlines and the time limits that have passed. Call this before
// `next_step`, and not between that and `note_start`, when the window may yet be extended.
pub fn RollCall.advance(edit self, now: MonotonicTime) -> List<Event> {
  // A miss is a call whose window has closed with no answer. A robot is lost at its third miss in a
  // row, or once its deadline has passed, and for no other reason.
  claim every i in 0..@robots.size {
    was = (old @robots)[i]
    is_missed = old @awaited == i and now >= @reserved_until and was.outbox.carried is not none
    @robots[i].track.misses == was.track.misses + (if is_missed { 1 } else { 0 })
      and @robots[i].is_lost
        == (was.is_lost or was.deadline < now or (is_missed and @robots[i].track.misses >= 3))
  }

  claim every i in 0..@robots.size { is_expired(now, (old @robots)[i].outbox, @robots[i].outbox) }

  claim every robot in @robots { robot.outbox.is_current(now) }

  // No window is counted twice.
  claim @awaited == if now >= @reserved_until { none } else { old @awaited }

  var events = List<Event>()
  if now >= @reserved_until and @awaited.take() is some(index) {
    news = @robots[index].close_window()
    events = events_of(@robots[index], news)
  }

  events + @check_deadlines(now) + @expire(now)
}

pub fn RollCall.window_end(self) -> MonotonicTime { @reserved_until }

// Reports a requested call whose window has closed, as `advance` would, but counts no miss yet.
pub fn RollCall.miss_request(edit self, now: MonotonicTime) -> List<Event> {
  if now < @reserved_until { return [] }
  index = @awaited else return []
  news = @robots[index].miss_request()
  events_of(@robots[index], news)
}

// Says what to do now. If that's a call, the channel is reserved for it and its reply.
pub fn RollCall.next_step(edit self, now: MonotonicTime) -> Step {
  claim if result is :transmit(call) {
    now >= old @reserved_until and @reserved_until == now + call.window
  } else {
    @awaited == old @awaited
  }

  spec situation = planner.Situation.new(old @robots, old @modem, now)

  // The window is the one for that robot.
  claim if result is :transmit(call) {
    any i in 0..old @robots.size {
      robot = (old @robots)[i]
      call.address == robot.vehicle.address
        and @awaited == i
        and call.window == robot.track.window(@modem, now)
        and call.packet.size <= @modem.packet_bytes
    }
  }

  // If it's lost, the ship now has a plan for all the others that aren't shut out.
  claim every i, robot in old @robots {
    if result is :transmit(call) and call.address == robot.vehicle.address and robot.is_lost {
      planner.keeps_contact(@plan, situation, @reserved_until)
        and (if planner.has_time_for_everyone(old @robots, @modem, now) {
          planner.calls_the_others(@plan, old @robots, i, now)
        })
        and if robot.deadline < now and robot.requests.standing is none {
          planner.calls_those_with_time_left(@plan, situation)
        }
    }
  }

  // If the robot missed its latest call, the ship now has a plan for those that answer. That holds
  // only if there was a plan for them before, or if one of them is due and this call may be late.
  claim every robot in old @robots {
    if result is :transmit(call)
        and call.address == robot.vehicle.address
        and planner.must_give_way(robot, old @robots, @modem, now) {
      planner.keeps_the_answering(@plan, old @robots, @modem, @reserved_until)
    }
  }

  // A lost robot's last call isn't given up. If it could be made now, it's made or still planned.
  claim every i, robot in old @robots {
    if now >= old @reserved_until
        and planner.can_have_last_call(i, old @robots, @modem, now)
        and planner.has_time_for_everyone(old @robots, @modem, now) {
      (result is :transmit(call) and call.address == robot.vehicle.address)
        or planner.calls_in_time(@plan, robot, @modem, now)
    }
  }

  // No call carries a command whose time has passed, if `advance` has just withdrawn those.
  claim every i, was in old @robots {
    if result is :transmit(call)
        and call.address == was.vehicle.address
        and was.outbox.is_current(now) {
      @robots[i].outbox.carried is some(entries)
        and every entry in entries { not is_past_its_time(entry, now) }
    }
  }

  // Unless it was requested, a search with no room for a retry uses up that robot's one last call,
  // and reaches it in time.
  claim every i, was in old @robots {
    if result is :transmit(call)
        and call.address == was.vehicle.address
        and was.is_lost
        and was.requests.standing is none
        and not planner.has_room_for_retry(situation, @reserved_until) {
      not was.has_had_last_call
        and @robots[i].has_had_last_call
        and was.track.arrival(@modem, now) <= was.deadline
    }
  }

  // The call meets a request that was standing when it was chosen, and no other.
  claim every i, was in old @robots {
    if result is :transmit(call) and call.address == was.vehicle.address {
      @robots[i].requests.standing is none
        and @robots[i].requests.owes_outcome == (was.requests.standing is not none)
    }
  }

  // The packet is a new one from that robot's own queue. It notes when, and no other robot changes.
  claim every i, was in old @robots {
    if result is :transmit(call) and call.address == was.vehicle.address {
      robot = @robots[i]
      robot.called_at == now
        and is_latest_packet(call.packet, robot.outbox)
        and robot.outbox.call == was.outbox.call +% 1
        and (robot.outbox.sent.size != 0) == was.outbox.has_something_to_send()
    } else {
      identical(@robots[i], was)
    }
  }

  if now < @reserved_until { return :wait(@reserved_until) }
  choice = planner.choose(@robots, @modem, @plan, @searched_at, now)
  @is_overloaded = choice.is_overloaded
  @plan = choice.plan else planner.rest_of(@plan, @robots)
  match choice.action {
    :rest(until) => :wait(until)
    :call(index) => {
      edit robot = @robots[index]
      window = robot.track.window(@modem, now)
      @reserved_until = now + window
      @awaited = index
      if robot.is_lost { @searched_at = now }
      if choice.is_last_call { robot.note_last_call() }
      :transmit(Call { address: robot.vehicle.address, packet: robot.call(now), window })
    }
  }
}

// Notes that the modem begins the latest call no later than `start`. If that's slow, the
// reservation is extended, so that the reply still has all of its time, even from a robot that has
// moved on.
pub fn RollCall.note_start(edit self, window: Duration, start: MonotonicTime) {
  claim @reserved_until >= start - sound.handover + window
  claim if @awaited is some(index) {
    as_if_at = start - sound.handover
    @reserved_until >= as_if_at + @robots[index].track.window(@modem, as_if_at)
  }

  as_if_at = start - sound.handover
  needed = if @awaited is some(index) { @robots[index].track.window(@modem, as_if_at) } else { 0s }
  @reserved_until = max(@reserved_until, as_if_at + max(window, needed))
}

// Notes that the modem has just been reached. If this run hasn't made a call yet, an earlier one
// may have had the modem until now, and left it a call that begins as late as `start`.
pub fn RollCall.note_connection(edit self, start: MonotonicTime) {
  claim if @robots.all(robot => robot.called_at is none) {
    @reserved_until >= start - sound.handover + sound.longest_window(@modem)
  } else {
    @reserved_until == old @reserved_until
  }

  if @robots.all(robot => robot.called_at is none) {
    @reserved_until = max(@reserved_until, start - sound.handover + sound.longest_window(@modem))
  }
}

// Whether this is the robot's first answer to its latest call.
spec fn answers(reply: Reply, robot: Robot) -> Bool {
  reply.address == robot.vehicle.address
    and reply.call == robot.outbox.call
    and robot.outbox.carried is not none
}

// A reply from an address that isn't in the fleet is ignored.
pub fn RollCall.hear(edit self, reply: Reply, now: MonotonicTime) -> List<Event> {
  // An answer records any range that it gave, dated from the start of its call. So is the deadline.
  claim every i, was in old @robots {
    robot = @robots[i]
    if answers(reply, was) {
      was.called_at is some(began)
        and robot.track.fix is some(fix)
        and fix.at == began
        and if reply.range == 0 {
          fix.range is none
        } else {
          fix.range == reply.range or (fix.range is none and reply.range > @modem.max_range)
        }
        and robot.deadline == began + was.vehicle.surfaces_after
        and robot.track.misses == 0
        and not robot.is_lost
        and not robot.has_had_last_call
    } else {
      identical(robot, was)
    }
  }

  // A range beyond `max_range` is kept if, and only if, sound at 1,600 m/s had time for the trip.
  claim every i, was in old @robots {
    if answers(reply, was) and reply.range > @modem.max_range and was.called_at is some(began) {
      (@robots[i].track.fix?.range is not none)
        == (Duration.from_ms(reply.range * 5 / 4) <= now - began)
    }
  }

  // If the modem doesn't know the range, it gives 0. Every window then has time for sound at
  // 1,400 m/s to go to the edge of the modem's range and back.
  claim every i, was in old @robots {
    every start: MonotonicTime {
      if answers(reply, was) and reply.range == 0 {
        travel = @robots[i].track.window(@modem, start) - @modem.call_time - @modem.reply_time - 1s
        travel.micros() * 1400 >= 2 * @modem.max_range * 1_000_000
      }
    }
  }

  // A range is reported for a request only from the answer to the call that met it, and only once.
  claim every event in result {
    if event.news is :request_answered(range) {
      any i, was in old @robots {
        event.robot == was.vehicle.name
          and answers(reply, was)
          and was.requests.owes_outcome
          and not @robots[i].requests.owes_outcome
          and range == @robots[i].track.fix?.range
      }
    }
  }

  claim every was in old @robots {
    if answers(reply, was) and was.requests.owes_outcome {
      result.any(event => event.news is :request_answered(_))
    }
  }

  // It confirms just the commands that its call carried.
  claim every i, was in old @robots {
    if answers(reply, was) {
      outbox = @robots[i].outbox
      outbox.sent.is_empty() and outbox.unsent == was.outbox.unsent and outbox.carried is none
    }
  }

  edit robot = @robots[position_of(@robots, reply.address) else return []]
  news = robot.hear(reply.call, reply.range, @modem, now)
  events_of(robot, news)
}

// Queues a command for the robot with this name, and returns its number.
pub fn RollCall.add_command(edit self, name: Str, text: Str, terms: Terms = :lasting) -> Int
    fails NoSuchRobot | BadLength | QueueFull {
  claim if not (old @robots).any(robot => robot.vehicle.name == name) {
    fails NoSuchRobot
  } else if text.is_empty() or text.size > 255 or 4 + text.size > @modem.packet_bytes {
    fails BadLength
  } else if (old @robots).any(robot => robot.vehicle.name == name and robot.outbox.size() == 1000) {
    fails QueueFull
  } else {
    succeeds
  }

  claim every i, was in old @robots {
    if succeeds and was.vehicle.name == name {
      result == @robots[i].outbox.last_number
        and is_added(text, terms, was.outbox, @robots[i].outbox)
    } else {
      identical(@robots[i], was)
    }
  }

  index = @robots.find_where(robot => robot.vehicle.name == name) else fail NoSuchRobot {}
  @robots[index].add_command(text, terms)
}

// Withdraws one or all of the commands of the robot with this name.
pub fn RollCall.cancel(edit self, name: Str, selection: Selection) -> List<Event>
    fails NoSuchRobot | CannotCancel {
  claim every i, was in old @robots {
    outbox = @robots[i].outbox
    if fails or was.vehicle.name != name {
      identical(@robots[i], was)
    } else if selection is :one(number) {
      outbox.sent == was.outbox.sent
        and outbox.unsent == was.outbox.unsent.filter(entry => entry.number != number)
    } else {
      outbox.queue().is_empty()
    }
  }

  index = @robots.find_where(robot => robot.vehicle.name == name) else fail NoSuchRobot {}
  news = @robots[index].cancel(selection)
  events_of(@robots[index], news)
}

// Asks for a call to the robot with this name. `line` settles which request goes first.
pub fn RollCall.request_call(edit self, name: Str, line: Int) -> Event fails NoSuchRobot {
  claim succeeds == (old @robots).any(robot => robot.vehicle.name == name)

  // A request that's standing keeps its place, and nothing else changes.
  claim every i, was in old @robots {
    if was.vehicle.name == name and was.requests.standing is none {
      @robots[i].requests.standing == line and identical(@robots[i].outbox, was.outbox)
    } else {
      identical(@robots[i], was)
    }
  }

  index = @robots.find_where(robot => robot.vehicle.name == name) else fail NoSuchRobot {}
  Event { robot: name, news: @robots[index].request_call(line) }
}

pub fn RollCall.snapshot(self) -> RollCall { self }
