// The operator's requests for calls to one robot. A request stands, is met by the next call, and
// then has one outcome. Another can already stand while that outcome is awaited.

pub type Requests {
  pub readonly standing: Int? = none,  // The line that it was typed on.
  pub readonly owes_outcome: Bool = false,
  // When a call last met one. This is kept for each robot, and not once for the fleet, because the
  // planner ignores it while the robot is shut out.
  pub readonly met_at: MonotonicTime? = none,
}

pub fn Requests.new() -> Requests { Requests {} }

// Returns false if a request is still standing. That one keeps its place.
pub fn Requests.add(edit self, line: Int) -> Bool {
  if @standing is not none { return false }
  @standing = line
  true
}

// Notes a call that begins now, which meets the request that's standing.
pub fn Requests.note_call(edit self, now: MonotonicTime) {
  @owes_outcome = @standing.take() is not none
  if @owes_outcome { @met_at = now }
}

// Returns whether the latest call's outcome is to be reported, which is so at most once.
pub fn Requests.take_outcome(edit self) -> Bool { replace(edit @owes_outcome, false) }
