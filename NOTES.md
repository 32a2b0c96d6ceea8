# Notes

## Rules that must always hold
1. The ship never transmits during a window reserved for a reply. The window is long enough for the
   reply, wherever the robot can have got to at its top speed, and even if its range is unknown.
2. A silent robot never takes a call that another needs to meet its deadline:
   - No search does, even if it's a last call. The other robot may also be lost, as long as its deadline
     is still ahead, it fits in a gap and it hasn't had its last call.
   - No retry takes one from a robot that answers, if there's time for all of those.
   - One that fits in no gap never even holds up a call to a robot that answers.
3. Nothing that I type, even an urgent command or a request, and no output that I leave unread, holds
   up or displaces a call that a robot needs.
4. Commands are packed whole, and never exceed the packet's byte limit.
5. A robot obeys the commands that aren't withdrawn once each, in the queue's order. Each shows as
   unconfirmed until the robot has answered a call that carried it, and none is confirmed unless it was
   obeyed.
6. No call that's made after a command is withdrawn or its time has passed carries it. One that's
   reported without "may have been obeyed" is never obeyed.
7. No robot ever has more than 1,000 unconfirmed commands, and none is refused for want of room while
   it has fewer.
8. The range that's reported for a request comes from a call made after I typed it.
9. I'm told whenever an unanswered call leaves out an urgent command.

## Other rules
- The program speaks README.md's line protocol, so a real modem needs an adapter, and the robots have
  to read this program's packets.
- A deadline counts from the start of the last call that the robot answered. Before its first answer,
  it counts from the start of the program.
- The program begins by listening for the longest window and 4.5 s more, in case the modem is holding
  an earlier run's call. That counts from when it connects, and begins again if it has to reconnect
  before its first call. Then it calls everyone, the shortest timeout first.
- A window stays reserved to its end, even after the reply. It has 1 s of margin.
- If the modem fails before it says that it has begun a call, the ship allows for it to begin in the
  next 5 s, and keeps the channel free for the reply.
- A range beyond `max_range` is believed, with a warning in the table, if sound at 1,600 m/s had time to
  go there and back before the answer came. If not, it's reported and ignored. The answer still counts,
  and the robot's next window covers all of `max_range`. After that or a range of 0, the window covers
  no more than `max_range`, even if the robot was last heard from beyond it.
- Each miss widens a robot's window by a tenth of `max_range`, up to the whole of it.
- A robot is called halfway to its deadline, and sooner if it has commands or the channel is busy.
- A missed call is retried as soon as the others' deadlines allow. A robot is lost after three misses
  in a row, or once its deadline has passed. Any answer to its latest call, even a late one, finds it.
- A robot that's being retried is shut out while its window fits in no gap between the calls to those
  that answer. The rules below then apply as if it weren't in the fleet, even if it has an urgent command
  or a request, and the table warns. If there's no plan even for those that answer, it's shut out only if
  its window is too long to go between two calls to one of them.
- A robot that still answers is never shut out. If it fits in no gap, there's no plan until it's called,
  and urgent and requested calls wait.
- While a lost robot's search doesn't fit, the ship calls the others early instead of idling.
- Lost robots are searched for in turn. An overdue one lets the others go first, until half its timeout
  has passed since its last call. One that isn't overdue yet has time for one more call set aside,
  however many it has missed.
- A search has to leave room for one retry of a robot in contact, as well as for everyone's next call.
  The exceptions are a requested call, and a lost robot's last call, which it gets at most once for each
  deadline. That's the call that's set aside for it. It's made once no other call can go first and still
  leave time for it, with 0.5 s to spare in the plan. The ship doesn't idle to make it later. If the
  planner sees no later gap, it goes out at once, even minutes before the deadline.
- When there isn't time for everyone, lost robots give way, and the one with the least time left is the
  first to be left out of the plan. It's still called whenever that costs the rest nothing. So a search
  for one lost robot can take the last call of another, when both don't fit. None gives way to one that
  has had its last call, or whose window is too long for any gap.
- A call that's made just for commands needs spare time, as a search does, unless one is urgent and
  unsent. But every call carries them.
- No lost robot gives way to an urgent or a requested call, unless it has had its last call, can't be
  reached in time, or fits in no gap. If the earliest urgent command's call doesn't fit, a later one's
  may go first.
- While a robot that isn't lost has an unsent urgent command, no time is spare. So the only searches
  are last calls, and the ship looks for plans that keep 0.5 s to spare around those.
- A retry carries all that it safely can, even if an urgent command then has to wait for an answer.
- `held back` is logged after the lines for the miss, even for a lost robot. A command that's withdrawn
  before the miss isn't named, but the next that the call left out is. Nothing is held back from a robot
  that gets no call, so its urgent command shows only in its row of the table.
- If the earliest request's call doesn't fit, a later one's may go first. All of them wait while a robot
  that isn't lost has an unsent urgent command. Searches don't pause for a request.
- A request waits while it would displace any lost robot's last call, even the requested robot's own. One
  for a silent robot that fits in no gap stands, with nothing more in the log, until there is a gap.
- A requested call has to leave a plan with 0.5 s to spare, and time for the robot's own last call. So
  do the calls after it, apart from last calls, until each robot whose last call is planned has been
  called again. A search that's too late for another call to follow it needn't leave time for one.
- A request is met by the next call that the ship chooses for that robot, for whatever reason, even if
  the modem then fails. Its outcome is logged after the usual lines. But if the modem is down when the
  window closes, the outcome is logged then, and the miss once it's back. A stop forgets requests.
- Commands wait for a robot's first answer in this run, since it might take them for an earlier run's
  and skip them. So after a restart, a robot that hears but can't reply gets no `abort`.
- A lost robot gets its commands that have no time limit whenever it's found, however old they are.
  Commands don't outlast a restart. They're kept in memory, and a clean stop lists them.
- A time limit counts from when the line is read. A call counts as made, and its commands as sent, when
  the ship chooses it, even if the modem then begins it late or fails.
- An expired command is confirmed after all in the same way as a canceled one.
- Only the table marks a command as urgent or shows its time left, which is rounded down.
- The duration after `/within` is one word, and a bad one is refused before the name is looked at. The
  number after `/cancel` is just digits. Whatever follows the robot's name in any other line is the
  command, even if it begins with `/`.
- A command has at most `packet_bytes` minus 4 bytes, and at most 255. A longer one is refused, and so is
  a line with a control character, or a last line with no newline, which may have been cut short.
- A line is refused for a full queue only if there's no other reason to. A refused line uses no number.
- If there's no plan even for the robots that aren't lost, the table says so, and searches stop. Those
  that didn't miss their latest calls then come before retries. If there's no plan even for those, the
  due robot with the earliest deadline is called, whether it missed or not. But while a robot that
  answers is due, a retry that can't arrive by its deadline is made only if it leaves a plan for those
  that answer. Its arrival is worked out as its window is, for the farthest that the robot can be. A
  retry that can arrive in time doesn't give way.
- If the modem fails, the program says so and tries again every second. It ignores, and reports, lines
  that it can't read. It ignores replies from addresses that aren't in the fleet.
- The end of the input doesn't stop the program, and nor does closed output. Once a megabyte of output
  is unread, further lines are dropped and counted. Times are in UTC.
- SIGINT, SIGTERM or SIGHUP prints the table and every unconfirmed command, and exits with 0, or with 3
  if they can't be printed. A bad option or fleet file exits with 2.
- A fleet file's speeds go up to 100 m/s, its range to 10,000 km, its times to a year, and its packets
  from 5 to 65,535 bytes.
