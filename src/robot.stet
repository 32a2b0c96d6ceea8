// What the ship knows about one robot, and how calls, replies and silence change that.
import ./entry { Terms, Withdrawal }
import ./fleet { Fleet, Meters, Modem, Vehicle }
import ./outbox { Outbox }
import ./packet { Command }
import ./plan { Need }
import ./requests { Requests }
import ./sound { Fix, Track }

// A robot is lost once this many calls in a row go unanswered.
const max_attempts = 3

// The modem gives this for a range that it couldn't measure.
const unknown_range = 0

pub type News =
  | missed(in_a_row: Int)
  | lost
  | found(range: Meters?)
  | impossible_range(range: Meters)
  | confirmed(number: Int, command: Command)
  | held_back(number: Int, command: Command)
  | withdrawn(Withdrawal)
  | expired(Withdrawal)
  | nothing_to_withdraw
  | call_requested
  | already_requested
  | request_answered(range: Meters?)
  | request_missed

// Which of a robot's commands to cancel.
pub type Selection = one(number: Int) | all

pub type Robot {
  pub readonly vehicle: Vehicle,
  pub readonly track: Track,
  pub readonly outbox: Outbox,
  pub readonly deadline: MonotonicTime,
  pub readonly called_at: MonotonicTime? = none,
  pub readonly is_lost: Bool = false,
  pub readonly has_had_last_call: Bool = false,  // For this deadline.
  pub readonly requests: Requests = Requests.new(),
  // The number of the last command that was queued before the latest call.
  queued_before_call: Size = 0,
  // The number of the last command that was reported as held back.
  last_held_back: Int? = none,
}
  claim if @outbox.carried is not none { @called_at is not none }

// Nothing says when the robot last heard the ship, so its first deadline counts from `now`.
pub fn Robot.new(fleet: Fleet, vehicle: Vehicle, now: MonotonicTime) -> Robot {
  Robot {
    vehicle,
    track: Track { speed: vehicle.top_speed.units + fleet.ship_speed.units },
    outbox: Outbox.new(fleet.modem.packet_bytes),
    deadline: now + vehicle.surfaces_after,
  }
}

pub fn position_of(robots: [Robot], address: u8) -> Size? {
  robots.find_where(robot => robot.vehicle.address == address)
}

pub fn Robot.need(self) -> Need {
  // The planner's claims read a robot's deadline through this.
  claim result.deadline == @deadline and result.track == @track

  Need {
    address: @vehicle.address,
    track: @track,
    deadline: @deadline,
    surfaces_after: @vehicle.surfaces_after,
  }
}

// A robot is due halfway to its deadline, which leaves the other half for retries. One that has
// never answered is due from the start.
pub fn Robot.due_at(self) -> MonotonicTime {
  @deadline - if @track.fix is none { @vehicle.surfaces_after } else { @vehicle.surfaces_after / 2 }
}

pub fn Robot.is_answering(self) -> Bool { not @is_lost and @track.misses == 0 }

pub fn Robot.is_retrying(self) -> Bool { not @is_lost and @track.misses > 0 }

// Whether it's lost and has yet to have its last call, and one at `start` would reach it in time.
pub fn Robot.is_owed_last_call(self, modem: Modem, start: MonotonicTime) -> Bool {
  @is_lost and not @has_had_last_call and @track.arrival(modem, start) <= @deadline
}

pub fn Robot.add_command(edit self, text: Str, terms: Terms = :lasting) -> Int {
  @outbox.add(text, terms)
}

pub fn Robot.cancel(edit self, selection: Selection) -> List<News> {
  match selection {
    :one(number) => [:withdrawn(@outbox.cancel(number))]
    :all if @outbox.size() == 0 => [:nothing_to_withdraw]
    :all => @outbox.cancel_all().map(withdrawal => News.withdrawn(withdrawal))
  }
}

pub fn Robot.expire(edit self, now: MonotonicTime) -> List<News> {
  @outbox.expire(now).map(withdrawal => News.expired(withdrawal))
}

pub fn Robot.request_call(edit self, line: Int) -> News {
  if @requests.add(line) { :call_requested } else { :already_requested }
}

// Returns the packet for a call that begins now.
pub fn Robot.call(edit self, now: MonotonicTime) -> List<u8> {
  // Only an answer shows that the robot has heard the ship.
  claim @deadline == old @deadline

  @called_at = now
  @queued_before_call = @outbox.last_number
  @requests.note_call(now)
  @outbox.next_packet()
}

pub fn Robot.note_last_call(edit self) { @has_had_last_call = true }

// Notes that a call's window has closed, and counts a miss if there was no answer in it.
pub fn Robot.close_window(edit self) -> List<News> {
  if @outbox.carried is none { return [] }
  @track.misses += 1
  var news = List<News>()
  if not @is_lost {
    news.push(:missed(@track.misses))
    @is_lost = @track.misses >= max_attempts
    if @is_lost { news.push(:lost) }
  }

  news + @report_held_back() + @miss_request()
}

// An urgent command is held back if an unanswered call left it out, for whatever reason. This
// reports the first that the latest call left out, unless that's been done before.
fn Robot.report_held_back(edit self) -> List<News> {
  entry = @outbox.unsent.first() else return []
  was_left_out = entry.terms is :urgent(_) and entry.number <= @queued_before_call
  if not was_left_out or @last_held_back == entry.number { return [] }
  @last_held_back = entry.number
  [:held_back(entry.number, entry.text)]
}

// Returns the number of the command that was reported as held back, until it's sent or withdrawn.
// It stays the first of the unsent, since nothing is queued ahead of an urgent command.
pub fn Robot.held_back(self) -> Int? {
  if @outbox.unsent.first()?.number == @last_held_back { @last_held_back } else { none }
}

// Reports that the latest call went unanswered, if it met a request that has had no outcome.
pub fn Robot.miss_request(edit self) -> List<News> {
  if @requests.take_outcome() { [:request_missed] } else { [] }
}

// A robot whose deadline has passed is lost too, so that chasing it can't make the others late.
pub fn Robot.check_deadline(edit self, now: MonotonicTime) -> List<News> {
  if @is_lost or now <= @deadline { return [] }
  @is_lost = true
  [:lost]
}

// Takes a reply, even one that's late for its window. Only an answer to the latest call counts.
pub fn Robot.hear(
  edit self,
  call: u8,
  reported: Meters,
  modem: Modem,
  now: MonotonicTime,
) -> List<News> {
  // The new deadline counts from when the call began, since the robot can't have heard it sooner.
  claim @deadline == old @deadline
    or (old @called_at is some(began) and @deadline == began + @vehicle.surfaces_after)

  began = @called_at else return []
  entries = @outbox.confirm(call) else return []

  // A window for an impossible range could keep the channel from every robot for hours.
  is_possible = sound.is_possible(reported, modem, now - began)
  range = if is_possible and reported != unknown_range { reported } else { none }
  var news = List<News>()
  if not is_possible { news.push(:impossible_range(reported)) }
  if @is_lost or @track.fix is none { news.push(:found(range)) }
  for entry in entries { news.push(:confirmed(entry.number, entry.text)) }
  if @requests.take_outcome() { news.push(:request_answered(range)) }
  @track = Track { speed: @track.speed, fix: Fix { range, at: began } }
  @deadline = began + @vehicle.surfaces_after
  @is_lost = false
  @has_had_last_call = false
  news
}
