// The fleets that several files of tests sail with, and the types that they're generated from.
import ./voyage { Voyage }

pub type Timeout = Int where 0 <= it <= 300
pub type Range = Int where 0 <= it <= 4200
pub type Robots = List<(Timeout, Range)> where 1 <= it.size <= 6

// Every timeout is just long enough, or more, for a plain round of calls at the longest window.
pub fn fleet_that_fits(robots: Robots) -> Voyage {
  Voyage.new(robots.map(((extra, range)) => (10s * robots.size + 5s + 1s * extra, range)))
}

// The others are dead, with deadlines that have passed or are far ahead, or have many commands.
pub type Rival = overdue | dead | busy
pub type Rivals = List<Rival> where it.size <= 5

pub fn among_rivals(timeout: Duration, range: Range, rivals: Rivals) -> Voyage {
  others = rivals.map(rival => (if rival is :overdue { 1m } else { 10h }, 2000))
  var voyage = Voyage.new([(timeout, range)] + others)
  _ = voyage.sail(1m)
  for i, rival in rivals {
    voyage.sea.swimmers[i + 1].is_deaf = rival is not :busy
    for _ in 0..200 { _ = voyage.ship.add_command("r{i + 1}", "goto 12 70") }
  }

  voyage
}

// The `others` are heard from, and then r0 stops where it leaves only narrow gaps between its
// calls. With a timeout of 17 s, those have time for a call out to 3,600 m.
pub fn with_narrow_gaps(timeout: Duration, others: [(Duration, Int)]) -> Voyage {
  var voyage = Voyage.new([(timeout, 100)] + others)
  for edit swimmer in voyage.sea.swimmers[1..] { swimmer.is_still = true }
  _ = voyage.sail(5m)
  voyage.stop_at(0, 1000)
  voyage
}

pub type Crew = List<Range> where 1 <= it.size <= 3
pub type Stagger = Int where 0 <= it <= 3
pub type Strays = List<(Stagger, Range)> where 1 <= it.size <= 4
pub type Slack = Int where 0 <= it <= 1000  // In tenths of a second.

// A crew that answers, and strays whose deadlines nearly coincide. A round of calls to the crew has
// time for one search, with `slack` left over, and often for no retry.
pub data BusyFleet {
  crew_ranges: List<Int>,
  slack: Duration,
  stray_timeouts: List<Duration>,
  stray_ranges: List<Int> = [0, 0, 0, 0],
  wakes_late: Bool = false,
}

pub fn BusyFleet.new(
  crew: Crew,
  slack: Slack,
  strays: Strays,
  wakes_late: Bool = false,
) -> BusyFleet {
  BusyFleet {
    crew_ranges: crew.map(range => Int(range)),
    slack: 100ms * slack,
    stray_timeouts: strays.map(((stagger, _)) => 15m + 20s * stagger),
    stray_ranges: strays.map(((_, range)) => Int(range)),
    wakes_late,
  }
}

pub fn BusyFleet.round(self) -> Duration { 10s * (@crew_ranges.size + 1) }

// Returns the time for one round for each stray, and one more.
pub fn BusyFleet.final_rounds(self) -> Duration { @round() * (@stray_timeouts.size + 1) }

// The strays are deaf from the start, unless they `were_heard` for the first five minutes.
pub fn BusyFleet.set_sail(self, were_heard: Bool = false) -> Voyage {
  crew = @crew_ranges.map(range => (@round() + 5s + @slack, range))
  strays = List.filled_by(@stray_timeouts.size, i => (@stray_timeouts[i], @stray_ranges[i]))
  var voyage = Voyage.new(crew + strays)
  if @wakes_late { voyage.oversleep = 20ms }
  if were_heard { _ = voyage.sail(5m) }
  for edit swimmer in voyage.sea.swimmers[crew.size..] { swimmer.is_deaf = true }
  voyage
}
