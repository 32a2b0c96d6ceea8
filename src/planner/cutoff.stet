// Chooses which lost robots the plans are for, when there isn't time for them all.
part of planner

// Returns the `lost` robots that no other should give way to. They've had their last calls, or
// their windows are too long for any gap between the calls to those that aren't lost.
fn Situation.passed_over_among(self, lost: [Size]) -> List<Size> {
  claim every index in result { lost.has(index) }

  others = @needs(:not_lost)
  by_window = lost.sorted_by(i => @robots[i].track.window(@modem, @now))
  fitting = by_window.partition_point(i => has_gap_for(@robots[i], others, @modem, @now))
  lost.filter(i => @robots[i].has_had_last_call) + by_window[fitting..]
}

// Has the lost robots whose deadlines are before the `cutoff` give way.
fn Situation.cut_off_at(take self, cutoff: MonotonicTime) -> Situation {
  claim identical(result.robots, @robots) and result.modem == @modem and result.now == @now
  claim every i, standing in result.standings { @robots[i].is_lost or standing == @standings[i] }

  @leaving_out(@lost_in_plans().filter(i => @robots[i].deadline < cutoff), :gives_way)
}

// Plans are for every lost robot whose deadline is still ahead, unless there's no plan for
// everyone. Then some are passed over, and after that those with the least time left give way.
fn Situation.with_cutoff(take self) -> Situation {
  claim identical(result.robots, @robots) and result.modem == @modem and result.now == @now
  claim if @has_plan(:planned) { result.standings == @standings }
  claim every i, standing in result.standings { @robots[i].is_lost or standing == @standings[i] }

  lost = @lost_in_plans()
  if lost.is_empty() or @has_plan(:planned) { return self }

  rest = @leaving_out(@passed_over_among(lost), :passed_over)
  cutoffs = lost.map(i => @robots[i].deadline).sorted()
  too_early =
    cutoffs.partition_point(cutoff => not (copy rest).cut_off_at(cutoff).has_plan(:planned))
  rest.cut_off_at(cutoffs.get(too_early) else MonotonicTime.distant_future())
}
