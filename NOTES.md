# Notes

## Rules that must always hold
1. The ship never transmits during a window reserved for a reply. The window is long enough for the
   reply, wherever the robot can have got to at its top speed, and even if its range is unknown.
2. A silent robot never takes a call that another needs to meet its deadline:
   - No search does, even if it's a last call. The other robot may also be lost, as long as its deadline
     is still ahead, it fits in a gap and it hasn't had its last call.
   - No retry takes one from a robot that answers, if there's time for all of those.
   - One that fits in no gap never even holds up a call to a robot that answers.
3. Nothing that I type, even an urgent command or a request, and no output that I leave unread, holds
   up or displaces a call that a robot needs.
4. Commands are packed whole, and never exceed the packet's byte limit.
5. A robot obeys the commands that aren't withdrawn once each, in the queue's order. Each shows as
   unconfirmed until the robot has answered a call that carried it, and none is confirmed unless it was
   obeyed.
6. No call that's made after a command is withdrawn or its time has passed carries it. One that's
   reported without "may have been obeyed" is never obeyed.
7. No robot ever has more than 1,000 unconfirmed commands, and none is refused for want of room while
   it has fewer.
8. The range that's reported for a request comes from a call made after I typed it.
9. I'm told whenever an unanswered call leaves out an urgent command.

## Other rules
### Windows and the modem
- The program begins by listening for the longest window and 4.5 s more, in case the modem is holding
  an earlier run's call. That counts from when it connects, and begins again if it has to reconnect
  before its first call. Then it calls everyone, the shortest timeout first.
- A window stays reserved to its end, even after the reply. It has 1 s of margin. Each miss widens it by
  a tenth of `max_range`, up to the whole of it.
- A range beyond `max_range` is believed, with a warning in the table, if sound at 1,600 m/s had time to
  go there and back before the answer came. If not, it's reported and ignored. The answer still counts,
  and the robot's next window covers all of `max_range`. After that or a range of 0, the window covers
  no more than `max_range`, even if the robot was last heard from beyond it.
- If the modem fails, the program says so and tries again every second. It ignores, and reports, lines
  that it can't read. It ignores replies from addresses that aren't in the fleet.

### Retries and overload
- While a robot is shut out, these rules apply as if it weren't in the fleet, even if it has an urgent
  command or a request. If there's no plan even for those that answer, it's shut out only if its window
  is too long to go between two calls to one of them.
- A robot that still answers is never shut out. If it fits in no gap, there's no plan until it's called,
  and urgent and requested calls wait.
- If there's no plan even for the robots that aren't lost, searches stop, and those that answer come
  before retries. If there's no plan even for those, the due robot with the earliest deadline is called,
  whether it missed or not. A retry then gives way only if it can't be sure to arrive by its deadline,
  from the farthest that the robot can be, and a robot that answers is due.

### Lost robots
- Any answer to a lost robot's latest call finds it, even a late one.
- Lost robots are searched for in turn. An overdue one lets the others go first, until half its timeout
  has passed since its latest call. While a search doesn't fit, the ship calls the others early instead
  of idling.
- A last call is made once no other call can go first and still leave time for it, with 0.5 s to spare in
  the plan. The ship doesn't idle to make it later. If the planner sees no later gap, it goes out at
  once, even minutes before the deadline.
- When there isn't time for everyone, lost robots give way, and the one with the least time left is the
  first to be left out of the plan. It's still called whenever that costs the rest nothing. So a search
  for one lost robot can take the last call of another, when both don't fit. None gives way to one that
  has had its last call, or whose window is too long for any gap.

### Urgent and requested calls
- Either kind waits while it would displace a last call, even the requested robot's own, unless that
  lost robot can't be reached in time or fits in no gap. If the earliest line's call doesn't fit, a later
  one's may go first.
- While a robot that isn't lost has an unsent urgent command, no time is spare. So all requests wait, the
  only searches are last calls, and the ship looks for plans that keep 0.5 s to spare around those.
- Searches don't pause for a request. A requested call has to leave a plan with 0.5 s to spare, and time
  for the robot's own last call. So do the calls after it, apart from last calls, until each robot whose
  last call is planned has been called again. A search that's too late for another call to follow it
  needn't leave time for one.
- A request's outcome is logged after the usual lines. But if the modem is down when the window closes,
  the outcome is logged then, and the miss once it's back. Nothing is logged while a request waits.
- `held back` is logged after the lines for the miss, even for a lost robot. A command that's withdrawn
  before the miss isn't named, but the next that the call left out is. Nothing is held back from a robot
  that gets no call, so its urgent command shows only in its row of the table.

### Commands
- A call that's made just for commands needs spare time, as a search does, unless one is urgent and
  unsent. But every call carries them. A retry carries all that it safely can, even if an urgent command
  then has to wait for an answer.
- A call counts as made when the ship chooses it, for whatever reason, even if the modem then begins it
  late or fails. So its commands count as sent, and it meets any request.
- A time limit counts from when the line is read. A lost robot gets its commands that have none whenever
  it's found, however old they are.
- Only the table marks a command as urgent or shows its time left, which is rounded down.
- The duration after `/within` is one word, and a bad one is refused before the name is looked at. The
  number after `/cancel` is just digits. Whatever follows the robot's name in any other line is the
  command, even if it begins with `/`.
- A command has at most `packet_bytes` minus 4 bytes, and at most 255. A longer one is refused, and so is
  a line with a control character, or a last line with no newline, which may have been cut short. A
  refused line uses no number.

### Starting and stopping
- A fleet file's speeds go up to 100 m/s, its range to 10,000 km, its times to a year, and its packets
  from 5 to 65,535 bytes. A bad option or fleet file exits with 2.
- The end of the input doesn't stop the program, and nor does closed output. Once a megabyte of output
  is unread, further lines are dropped and counted. Times are in UTC.
- SIGINT, SIGTERM or SIGHUP prints the table and every unconfirmed command, and exits with 0, or with 3
  if they can't be printed.
