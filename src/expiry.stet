// Withdraws commands when their time has passed, whatever the modem is doing.
import tasks
import ./caller { Ship }

pub type TimeLimit = Duration where 0s < it <= 8760h, "must be more than 0, and at most 8760h"

// Wake this when a command with a time limit has been queued.
pub const has_new_limit = tasks.Notify.new()

pub fn withdraw_expired(now: MonotonicTime) { caller.log_events(Ship.expire(now)) }

// Runs until it's canceled.
pub fn keep_watch() {
  while not tasks.is_canceled() {
    withdraw_expired(Clock.monotonic())
    _ = has_new_limit.wait(Ship.next_expiry() - Clock.monotonic())
  }
}
