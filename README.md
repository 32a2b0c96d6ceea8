# Acoustic Roll Call
`rollcall` keeps contact with several underwater robots over one acoustic modem, so that none of them
surfaces for lack of a call. It times each call from the robot's last range and top speed, fits your
commands into the calls, retries losses, and searches for silent robots in the spare time.

A lost robot also gets a last call before its deadline, as late as the other calls allow, provided that
the others' next calls can still meet their deadlines. Unlike other searches, it needn't leave room to
retry one of those. A busy fleet may have time for no other search.

Each miss widens a robot's window. One that's being retried is *shut out* while its window fits in no gap
between the calls to those that answer. It gets no call and holds up none, and the table has a warning.

## Try it
Build tmp/main with `stet build`. With no modem at hand, start the practice one in another terminal:

    python3 test/practice_modem.py fleet.example.json 7000 --silent manta

Then run this, and stop it with Ctrl-C:

    tmp/main fleet.example.json --modem 127.0.0.1:7000

Type `orca dive 40` to send orca the command `dive 40`, or `status` for the table. The table is also
printed every 30 s, which `--status-every 10s` changes.

    ROBOT  STATE        RANGE  CONTACT AGE  TIME LEFT  LAST CALL  WINDOW  UNCONFIRMED
    orca   in contact  1000 m          4 s       55 s        4 s   5.0 s  -
    manta  LOST             -            -          -       13 s   9.2 s  #1 abort
    squid  in contact  3000 m         32 s      147 s       32 s   7.9 s  #1 goto 12 70

CONTACT AGE counts from the last call that the robot answered, and TIME LEFT is until it may surface.
WINDOW is how long a call to it would reserve the channel now.

A robot may have at most 1,000 unconfirmed commands, counting those in a call that awaits its answer.
More are refused, until a confirmation or a withdrawal makes room.

## Withdrawing, time limits and urgent commands
A command is *sent* once any call has carried it. Its number is never reused. These lines can't be combined:

| Line | What it does |
|-|-|
| `/cancel orca 3` | Withdraws #3, if it's unsent |
| `/cancel orca all` | Withdraws all of orca's unconfirmed commands, sent or not |
| `/within 90s orca dive 40` | Queues a command that expires after 90 s, sent or not |
| `/urgent orca abort` | Queues a command behind orca's sent and urgent ones, and ahead of the rest. It never expires |

`--expire-after 10m` gives every plain command a time limit. A limit is above 0, and at most 8760h. The
table marks commands like `#4 (urgent) abort` and `#2 (45 s left) dive 40`.

A sent command that's withdrawn or expires is logged with `(may have been obeyed)`. If the robot's
latest call carried it and is then answered, it's logged as confirmed after all.

A robot that isn't lost and has an unsent urgent command gets the next call, provided that the others'
next calls, including last calls, can still meet their deadlines. That call needn't leave room for a
retry, but in a tight fleet it may wait its turn, as below. Between robots, the earliest typed goes first.

A robot remembers only the numbers in the previous call that it heard. So while its calls go unanswered,
a new command, even an urgent one, is held back wherever the robot could otherwise skip or repeat one:
- Commands joined the packet in different calls, and one that joined later has expired while an earlier
  one remains.
- The later one is going to expire before both that earlier one and the new one.
- 65,536 commands have been sent since the start of the last call that it answered.

An answer ends the wait. In the first two cases, so does `/cancel orca all`, for what you type after it.

A command also waits for its robot's first answer, and for room in the packet. Whatever the reason, if a
call leaves out an urgent command that was already queued, and then counts as a miss, the log names the
first that it left out, once for each command. The table then warns until that one is sent or withdrawn:

    orca: held back #1 abort
    warning: orca's urgent #1 is held back, and hasn't been sent

## Calling a robot now
`/call squid` logs `squid: call requested`, and gives squid the next call, whether it's unheard, in
contact, retrying or lost. That's an ordinary call, which carries its commands and counts as an answer
or a miss. One of these is logged for it, the last when its window closes unanswered:

    squid: answered the requested call at 3000 m
    squid: answered the requested call, range unknown
    squid: no reply to the requested call

A request stands until the next call to that robot, even while the modem is down. A call that's under
way doesn't meet it, and asking again adds nothing. It isn't a command, so the table doesn't show it and
`/cancel` leaves it alone. Urgent commands go first, and then the earliest request.

A request waits while its call would make another robot's next call late, or cost a lost robot its last
call, and it may have to wait its turn. In a fleet that never has a long enough gap, it goes on waiting. It
needn't leave room for a retry, so don't have a script request calls without a pause.

## When an urgent or a requested call waits its turn
Such a call **goes ahead of a due robot that has waited longer only if there's then time for everyone's
next two calls.** A robot is due halfway to its deadline, or from the start if it has never answered.
Waits count from each robot's latest call, and lost robots aren't waited for. So in a fleet with time to
spare, the call is next. In a tight one, this rule lets each other robot hold it up once at most, which
can still take minutes if the gaps are few.

The rule's limit is that it looks only two calls ahead, and only when a due robot is overtaken. In a very
tight fleet, one line can still make a robot surface later on. That happened in 2 of about 900,000
simulated voyages of busy fleets that stayed down with nothing typed.

## The fleet file
See fleet.example.json. Every field is required. Speeds are in m/s, with up to two decimal places.

| Field | Meaning |
|-|-|
| `ship_speed` | The ship's top speed while it works |
| `modem.packet_bytes` | The most that one call may carry |
| `modem.call_seconds` | How long the ship takes to transmit a full packet |
| `modem.reply_seconds` | From the end of a call at the robot to the end of its reply |
| `modem.max_range` | In meters. Nothing is heard from farther away |
| `name`, `address` | What you call a robot, and what the modem calls it (0 to 255) |
| `top_speed` | The robot's top speed, including any current |
| `surfaces_after_seconds` | How long it stays down without hearing a call addressed to it |

## The modem and the robots
The modem, or an adapter in front of it, speaks lines over TCP. Packets are in hex.

| From | Line | Meaning |
|-|-|-|
| Ship | `CALL ADDRESS PACKET` | Transmit this now |
| Modem | `SENDING` | It has begun. This should take under 0.5 s. After 5 s, drop the call instead |
| Modem | `REPLY ADDRESS RANGE PACKET` | A robot answered, from this many whole meters away |

An adapter must give a range of 0 when it doesn't know, since every range from 1 to `max_range` is
believed. An answer with 0 counts in full. RANGE then shows `-`, and the robot's windows cover all of
`max_range` until an answer gives a range.

A call's packet has its number (one byte), the number of its first command (two bytes, high first),
and then each command as a length byte and UTF-8 text. The commands' numbers count up, and wrap after
65535. They needn't match those in the log, and a command's may change from one call to the next. A robot
obeys each command whose number wasn't in the previous call that it heard. It answers every call
addressed to it, with a packet whose first byte is the call's number.

## What's proved
**It isn't proved that the robots stay down.** Several rules below say that a call leaves a *plan* for
some robots: an order of calls in which each hears its next call by its deadline. It's only tested that
the ship finds plans and then meets those deadlines, and a plan promises nothing about later ones.

Those plans leave out any robot that's shut out. It's proved that such a robot missed its latest call, and
that the ship found no plan for everyone, nor one for those that answer after retrying it at once. It's
only tested that it fits in no later gap, and that it holds up no call.

Reading the fleet file and what you type is only tested, and so is what the log and the table say.

- **No call in a reserved window.** The modem gets only calls that the channel has been reserved for.
  None is granted before the last reservation ends by the clock, and no reservation is ever shortened.
  If the modem begins a call late, the window is counted again from then. If it fails without saying
  that it has begun, the window is counted from 5 s later. Before its first call, a run keeps the
  channel free in the same way for a call from an earlier run. That this is enough for a restart is only
  tested, and nothing stops two runs from calling at once if the modem serves them both.
- **Windows are long enough.** Sound at 1,400 m/s has time to go there and back, wherever in range a
  robot can have got to. That starts from the range in its latest answer, at the time when that call
  began, and allows for its top speed plus the ship's. More misses never shorten the window. After
  a range of 0, it covers all of `max_range`. Every range from 1 to `max_range` is believed, and the
  proof supposes that it's true. Cutting the modem's bytes into lines is only tested. So is that a
  window isn't too long.
- **A search leaves time for the others' next calls.** Any call to a lost robot, even a last call,
  leaves a plan for every robot that isn't lost. The plan also covers the other lost robots whose
  deadlines are still ahead, if the ship could find a plan for everyone before the search. Even if it
  couldn't, an unrequested search for an overdue robot leaves a plan for those too, apart from any that
  the ship has passed over. It's only tested that those have had their last calls or fit in no gap, and
  that no search waits for one that fits in no gap.
- **A search leaves room for a retry, unless it's a last call or requested.** There's then time to waste
  a call on any robot that isn't lost, and still call them all by their deadlines. A robot gets at most
  one last call until it next answers, and only if the call can reach it by its deadline.
- **A last call that's still owed isn't given up** while the ship can find a plan for everyone. If it
  could be made now and leave a plan for the others, then either it's made or it stays in the plan.
  It's only tested that it counts as owed until it's made, that it's made late, and what happens when
  there's no plan for everyone.
- **An urgent or a requested call leaves time for the others' next calls.** It goes out of turn only if
  it leaves a plan for every other robot that isn't lost. If the ship could find a plan for everyone
  beforehand, this one also has the last calls that the others are owed. What happens to last calls
  otherwise is only tested. So is that urgent and requested calls are made, and their order.
- **Neither overtakes a due robot that has waited longer,** unless it leaves a plan for the next two calls
  to every other robot that isn't lost. That doesn't cover an ordinary call that happens to carry an
  urgent command or meet a request.
- **A request's range comes from a call that was chosen after it.** A request stands until the next call
  to its robot. An answer reports its range for the request only if it's the first with that call's
  number. This supposes that such an answer is to that call. That each request has exactly one outcome
  is only tested.
- **A retry leaves a plan for the robots that answer,** meaning those that aren't lost and didn't miss
  their latest call. That holds if the ship could find a plan for them beforehand, or if one of them is
  due and the retry can't be sure to arrive by its deadline. Any other retry can take a call that one of
  them needs.
- **A robot is lost only at its third miss in a row, or once its deadline has passed,** which can be
  because the ship didn't call it in time. A miss is counted only when the window of a call to it has
  closed with no answer taken, and at most once for each call.
- **Commands are packed whole,** in the queue's order, and no packet exceeds `packet_bytes`. A command
  joins the queue of the robot that it names: at the end, or if it's urgent, just behind the sent and
  urgent ones. The `CALL` line that's written to the modem has that robot's address, a packet from that
  queue, and the right number for its first command. Apart from withdrawals, a queue gives up just the
  commands that its latest call carried, and only at that robot's answer with that call's number.
- **No call carries a command that was withdrawn, or whose time had passed, when the call was chosen.**
  A withdrawal takes no other command with it, and one that counts as unsent is never obeyed. Working
  out a command's time from its line or the option is only tested.
- **No robot has more than 1,000 unconfirmed commands.** A command is refused for want of room only if
  that robot has 1,000, and its name and length are right. A refusal changes no queue and uses no number.
- **The remaining commands are obeyed once each and in the queue's order,** whichever calls and replies
  are lost and whatever is withdrawn, and none is confirmed before it's obeyed. This supposes that a
  robot follows the rule above, and that an answer with the latest call's number is to that call. That
  commands get through at all is only tested, and so is that none is held back needlessly.
- **The task that makes the calls never reads your input or writes the output,** so it can't be stuck
  on either. That the other tasks leave it enough time is only tested.

## What's only tested
The rest is tested against a simulated sea, which checks every call for its size, for a collision, and
for starting in a reserved window, whose length it works out for itself. That covers generated fleets,
lost calls and replies, robots that hear again just before their deadlines or can't reply, last calls in
busy fleets, the table, restarts, and a modem that's slow, hangs up, sends noise, overstates ranges or
can't measure them. With silent robots that fit in no gap, the ship has to make every call that it would
make without them, and what's reported as held back is checked against the packets. It also covers floods
of urgent commands or requests, which must make nobody surface and cost no last call in the fleets that
are tried, and checks that with no request, the calls match a recording of them. test/voyages.py runs the
built program in real time, with 256 robots whose queues are full, are filled and then withdrawn, or have
a flood of requests, and with a constant flood of commands and output that nobody reads. It has never
been tried with a real modem.

When several lost robots' deadlines nearly coincide in a tight fleet, one can still go without its last
call, with or without requests. Under floods of requests, that happened in 8 of 400,000 such voyages.

The proofs don't rule out a crash. Indexes and arithmetic are checked as the program runs, and the
fleet file's limits as it's read.
