// What a choice is made from: the robots, the time, and whom the plans leave out. Every part of the
// planner refers to a robot by its position in `robots`.
part of planner

// Whether the plans are for a robot, or else why they leave it out.
pub type Standing =
  | planned
  | shut_out     // It's being retried, but fits in no gap. It gets no call, and holds up none.
  | gives_way    // It's lost, and there's only time for the lost ones that have longer left.
  | passed_over  // It's lost, and has had its last call or fits in no gap. None gives way to it.
  | overdue      // It's lost, and its deadline has passed.

// Which lost robots one plan has to have. Every plan has the rest, unless they're shut out.
type Scope =
  | not_lost    // None of them.
  | planned     // Those that the plans are for.
  | last_calls  // Those that are owed a last call, even if they'd give way, unless passed over.

pub type Situation {
  pub readonly robots: [Robot],
  pub readonly modem: Modem,
  pub readonly now: MonotonicTime,
  pub readonly standings: List<Standing>,
}
  claim @standings.size == @robots.size
  claim every i, robot in @robots { may_stand(robot, @standings[i], @now) }

pub fn Situation.new(robots: [Robot], modem: Modem, now: MonotonicTime) -> Situation {
  claim identical(result.robots, robots) and result.modem == modem and result.now == now
  claim if has_time_for_everyone(robots, modem, now) { is_for_everyone(result) }

  // A robot is never shut out while it could be retried at once.
  claim every i, robot in robots {
    if result.standings[i] is :shut_out {
      not has_time_for_the_answering(robots, modem, now + robot.track.window(modem, now))
    }
  }

  Situation.of_everyone(robots, modem, now).with_shut_out().with_cutoff()
}

// Leaves out only the lost robots that are overdue.
fn Situation.of_everyone(robots: [Robot], modem: Modem, now: MonotonicTime) -> Situation {
  claim identical(result.robots, robots) and result.modem == modem and result.now == now
  claim is_for_everyone(result)

  standings = robots.map(robot => if robot.is_lost and robot.deadline < now {
    Standing.overdue
  } else {
    :planned
  })

  Situation { robots, modem, now, standings }
}

fn Situation.leaving_out(take self, indexes: [Size], reason: Standing) -> Situation {
  proved require every i in indexes { i < @robots.size and may_stand(@robots[i], reason, @now) }
  claim identical(result.robots, @robots) and result.modem == @modem and result.now == @now
  claim every i, standing in result.standings {
    standing == if indexes.has(i) { reason } else { @standings[i] }
  }

  var standings = @standings
  for i in indexes { standings[i] = reason }
  Situation { robots: @robots, modem: @modem, now: @now, standings }
}

fn Situation.includes(self, index: Size, scope: Scope) -> Bool {
  robot = @robots[index]
  standing = @standings[index]
  if not robot.is_lost { return standing is :planned }
  match scope {
    :not_lost => false
    :planned => standing is :planned
    :last_calls => standing is :planned | :gives_way and @is_owed_last_call(index)
  }
}

fn Situation.positions_where(self, is_wanted: fn(Size) -> Bool) -> List<Size> {
  claim every index in result { index < @robots.size and is_wanted(index) }
  claim every index in 0..@robots.size { not is_wanted(index) or result.has(index) }

  var indexes = List<Size>()
  for index in 0..@robots.size {
    if is_wanted(index) { indexes.push(index) }
  }

  indexes
}

fn Situation.positions(self, scope: Scope) -> List<Size> {
  @positions_where(index => @includes(index, scope))
}

fn Situation.lost_in_plans(self) -> List<Size> {
  @positions_where(index => @robots[index].is_lost and @standings[index] is :planned)
}

fn Situation.needs(self, scope: Scope) -> List<Need> {
  claim if scope is :planned and is_for_everyone(self) { result == needs_while_down(@robots, @now) }

  var needs = List<Need>()
  for index, robot in @robots {
    if @includes(index, scope) { needs.push(robot.need()) }
  }

  needs
}

fn Situation.has_plan(self, scope: Scope) -> Bool {
  plan.find(@needs(scope), @modem, @now) is not none
}

// Returns when the window would close, if this robot were called now.
fn Situation.window_end(self, index: Size) -> MonotonicTime {
  @now + @robots[index].track.window(@modem, @now)
}

fn Situation.is_owed_last_call(self, index: Size) -> Bool {
  @robots[index].is_owed_last_call(@modem, @now)
}

// Returns the line that the robot's earliest unsent urgent command was typed on. A lost robot's
// doesn't count, since it can stay unsent however many calls are made.
fn Situation.urgent_line(self, index: Size) -> Int? {
  if not @includes(index, :not_lost) { return none }
  if @robots[index].outbox.unsent.first()?.terms is some(:urgent(line)) { line } else { none }
}

fn Situation.is_any_urgent(self) -> Bool {
  not @positions_where(index => @urgent_line(index) is not none).is_empty()
}

fn answering_needs(robots: [Robot]) -> List<Need> {
  claim every robot in robots { not robot.is_answering() or result.has(robot.need()) }

  robots.filter(robot => robot.is_answering()).map(robot => robot.need())
}

// Whether a plan for the `others` has a gap that's long enough for this robot's window.
fn has_gap_for(robot: Robot, others: [Need], modem: Modem, now: MonotonicTime) -> Bool {
  any_time = Need {
    ..robot.need(),
    deadline: MonotonicTime.distant_future(),
    surfaces_after: forever,
  }

  plan.find(others + [any_time], modem, now) is not none
}
