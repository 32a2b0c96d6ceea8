// Works out how far away a robot can be, and so how long a call to it and its reply can take.
import ./fleet { Meters, Modem }

// In meters per second. Sound is faster than this in any sea or lake, so no wait is too short.
const slowest_sound = 1400

// And it's slower than this, so no true range is doubted.
const fastest_sound = 1600

// The time that's allowed between deciding on a call and the modem starting to transmit it.
pub const handover = 500ms

// The time that's allowed for the modem to report a reply, and for its echoes to fade.
const settling = 500ms

// After this many calls in a row go unanswered, the wait covers the modem's whole range.
const widening_steps = 10

// In centimeters per second. It's the robot's top speed plus the ship's.
pub type PartingSpeed = Int where 0 <= it <= 20_000

// A range that the modem measured, and when the call that it came from began. The range is none if
// the modem didn't know it, or gave an impossible one.
pub data Fix { range: Meters?, at: MonotonicTime }

// What's known about where a robot is. `misses` counts the calls in a row that it hasn't answered.
pub data Track { speed: PartingSpeed, fix: Fix? = none, misses: Size = 0 }

fn travel_time(distance: Meters) -> Duration {
  Duration.from_ms((distance * 1000).ceil_div(slowest_sound))
}

fn window_at(modem: Modem, distance: Meters) -> Duration {
  handover + modem.call_time + travel_time(distance) * 2 + modem.reply_time + settling
}

// Returns the window for a robot at the edge of the modem's range.
pub fn longest_window(modem: Modem) -> Duration { window_at(modem, modem.max_range) }

// Whether an answer that came `delay` after its call began can be from this far away. Beyond
// `max_range`, sound has to have had time to go there and back.
pub fn is_possible(range: Meters, modem: Modem, delay: Duration) -> Bool {
  range <= modem.max_range or Duration.from_ms(2 * range * 1000 / fastest_sound) <= delay
}

// Returns the farthest that the robot can be, and still be heard, during a call at `start`.
pub fn Track.reach(self, modem: Modem, start: MonotonicTime) -> Meters {
  fix = @fix else return modem.max_range
  range = fix.range else return modem.max_range
  age = max(start + longest_window(modem) - fix.at, 0s)
  drift = (@speed * age.micros().ceil_div(1_000_000)).ceil_div(100)

  // Silence may mean that the fix was wrong, or that a current has carried the robot off.
  doubt = (modem.max_range * min(@misses, widening_steps)).ceil_div(widening_steps)
  min(range + drift + doubt, max(modem.max_range, range))
}

// Returns the latest time at which the robot will have heard all of a call that begins at `start`.
pub fn Track.arrival(self, modem: Modem, start: MonotonicTime) -> MonotonicTime {
  claim result >= start

  start + (handover + modem.call_time + travel_time(@reach(modem, start)))
}

// Returns how long the channel is reserved for a call that begins at `start`, and for its reply.
pub fn Track.window(self, modem: Modem, start: MonotonicTime) -> Duration {
  claim result > 0s

  window_at(modem, @reach(modem, start))
}

// Whether a robot that kept to its top speed could be this far away at `time`, and be heard.
spec fn could_be_at(track: Track, modem: Modem, distance: Meters, time: MonotonicTime) -> Bool {
  distance <= modem.max_range
    and if track.fix is some(fix) and fix.range is some(range) {
      fix.at <= time and (distance - range) * 100_000_000 <= track.speed * (time - fix.at).micros()
    }
}

// Wherever the robot has got to, there's time for sound at 1,400 m/s to go there and back.
pub proof fn no_reply_is_cut_off(
  track: Track,
  modem: Modem,
  start: MonotonicTime,
  distance: Meters,
  time: MonotonicTime,
) {
  require time <= start + track.window(modem, start) and could_be_at(track, modem, distance, time)
  claim (track.window(modem, start) - modem.call_time - modem.reply_time - 1s).micros() * 1400
    >= 2 * distance * 1_000_000

  // The call's arrival allows for that too, unless the clock is about to run out, in 18,000 years.
  claim if start <= MonotonicTime.distant_future() - 100_000h {
    (track.arrival(modem, start) - start - modem.call_time - 500ms).micros() * 1400
      >= distance * 1_000_000
  }

  reach_covers(track, modem, start, distance, time)
}

proof fn reach_covers(
  track: Track,
  modem: Modem,
  start: MonotonicTime,
  distance: Meters,
  time: MonotonicTime,
) {
  require time <= start + track.window(modem, start) and could_be_at(track, modem, distance, time)
  claim distance <= track.reach(modem, start)

  if track.fix is some(fix) and track.reach(modem, start) <= modem.max_range {
    // So the age that `reach` allows for lasts until this window has closed.
    prove track.window(modem, start) <= longest_window(modem)
    age = max(start + longest_window(modem) - fix.at, 0s)
    prove (time - fix.at).micros() <= age.micros().ceil_div(1_000_000) * 1_000_000
  }
}

// An unanswered call never shortens the wait for the next one.
pub proof fn silence_widens_the_wait(
  track: Track,
  modem: Modem,
  start: MonotonicTime,
  misses: Size,
) {
  require misses >= track.misses
  claim Track { ..track, misses }.window(modem, start) >= track.window(modem, start)
}
