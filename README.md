# Acoustic Roll Call
Underwater robots surface if they go too long without hearing from their ship, and they all share one
slow acoustic channel. `rollcall` runs on the ship and calls each robot in time to keep it down. It fits
the commands that you type into those calls, retries the calls that go unanswered, and searches for
silent robots in the spare time. A table shows how each robot is doing.

Read [Limits](#limits) before you rely on it at sea.

## Try it
You need `stet` and Python 3, but no modem. Build the program, and start the practice modem. It plays the
three robots in fleet.example.json, and `--silent manta` keeps one of them from answering.

    stet build
    python3 test/practice_modem.py fleet.example.json 7000 --silent manta

In another terminal, start the roll call:

    tmp/main fleet.example.json --modem 127.0.0.1:7000

It listens for about 14 s before its first call. In that time, type these two lines. Each is a robot's
name and then a command for it.

    orca dive 40
    manta abort

The program logs what happens, and prints the table every 30 s. Leaving out the tables, the log looks like
this after a little over a minute:

    01:35:14 modem: connected
    01:35:17 orca: queued #1 dive 40
    01:35:20 manta: queued #1 abort
    01:35:31 orca: in contact at 1000 m
    01:35:46 manta: no reply (1 in a row)
    01:35:53 squid: in contact at 3000 m
    01:36:05 manta: no reply (2 in a row)
    01:36:14 manta: no reply (3 in a row)
    01:36:14 manta: LOST, and will be searched for in the spare time
    01:36:18 orca: confirmed #1 dive 40

The practice modem has now printed `orca obeys: dive 40`. Type `status` to see the table again. The times
depend on when you type it.

    ROBOT  STATE        RANGE  CONTACT AGE  TIME LEFT  LAST CALL  WINDOW  UNCONFIRMED
    orca   in contact  1000 m          4 s       55 s        4 s   5.0 s  -
    manta  LOST             -            -          -       13 s   9.2 s  #1 abort
    squid  in contact  3000 m         31 s      148 s       31 s   7.9 s  -

- CONTACT AGE counts from the latest call that the robot answered, and TIME LEFT is until it may surface.
- LAST CALL counts from the latest call to it, answered or not.
- WINDOW is how long a call to it would reserve the channel now, to leave time for the reply.
- UNCONFIRMED lists the commands that it isn't yet known to have heard.

Press Ctrl-C to stop. The program lists the commands that were never confirmed, and the practice modem
stops too.

At sea, give it your own [fleet file](#the-fleet-file) and the address of your
[modem](#the-modem-and-the-robots). `--status-every 10s` changes how often the table is printed.

## How the calls are chosen
A robot's *deadline* is when it may surface. It counts from the start of the latest call that the robot
answered, or from the start of the program until there is one. A robot is *due* halfway to its deadline,
or from the start if it has never answered. The ship calls it then, or sooner if it has commands or the
channel is busy. Each window is worked out from the robot's last range and its top speed.

Before a call, the ship looks for a *plan* for what follows, which is an order of calls in which each
robot hears its next call by its deadline. If a robot that isn't lost may have to go without its call,
the table has a warning.

A call that goes unanswered is a *miss*. It widens that robot's window, and is retried as soon as the
others' deadlines allow. A robot that's being retried is *shut out* while its window fits in no gap
between the calls to those that answer. It then gets no call and holds up none, and the table warns.

A robot is *lost* at its third miss in a row, or once its deadline has passed, when it's also *overdue*.
The ship searches for lost robots in the spare time, so a search has to leave room to retry another
robot's call.

A lost robot also gets one *last call* before its deadline, as late as the other calls allow, provided
that the others' next calls can still meet their deadlines. That call needn't leave room for a retry.

## Withdrawing, time limits and urgent commands
A command is *sent* once any call has carried it. Its number is never reused. You can also type these
lines, but you can't combine them:

| Line | What it does |
|-|-|
| `/cancel orca 3` | Withdraws #3, if it's unsent |
| `/cancel orca all` | Withdraws all of orca's unconfirmed commands, sent or not |
| `/within 90s orca dive 40` | Queues a command that expires after 90 s, sent or not |
| `/urgent orca abort` | Queues a command behind orca's sent and urgent ones, and ahead of the rest. It never expires |

`--expire-after 10m` gives every plain command a time limit. A limit is above 0, and at most 8760h. The
table marks commands like `#4 (urgent) abort` and `#2 (45 s left) dive 40`.

A sent command that's withdrawn or expires is logged with `(may have been obeyed)`. If the robot's
latest call carried it and is then answered, it's logged as confirmed after all.

A robot that isn't lost and has an unsent urgent command gets the next call, provided that the others'
next calls, including last calls, can still meet their deadlines. That call needn't leave room for a
retry, but in a tight fleet it may wait its turn, as below. Between robots, the earliest typed goes first.

A robot remembers only the numbers in the previous call that it heard. So while its calls go unanswered,
a new command, even an urgent one, has to wait wherever the robot could otherwise skip or repeat one:
- Commands joined the packet in different calls, and one that joined later has expired while an earlier
  one remains.
- The later one is going to expire before both that earlier one and the new one.
- 65,536 commands have been sent since the start of the last call that it answered.

An answer ends the wait. In the first two cases, so does `/cancel orca all`, for what you type after it.

A command also waits for its robot's first answer, and for room in the packet. Whatever the reason, an
urgent command is *held back* if a call leaves it out after it was queued, and then counts as a miss. The
log names the first that the call left out, once for each command, and the table warns until that one is
sent or withdrawn:

    orca: held back #1 abort
    warning: orca's urgent #1 is held back, and hasn't been sent

## Calling a robot now
`/call squid` logs `squid: call requested`, and gives squid the next call, whether it's unheard, in
contact, retrying or lost. That's an ordinary call, which carries its commands and counts as an answer
or a miss. One of these is logged for it, the last when its window closes unanswered:

    squid: answered the requested call at 3000 m
    squid: answered the requested call, range unknown
    squid: no reply to the requested call

A request stands until the next call to that robot, even while the modem is down. A call that's under
way doesn't meet it, and asking again adds nothing. It isn't a command, so the table doesn't show it and
`/cancel` leaves it alone. Urgent commands go first, and then the earliest request.

A request waits while its call would make another robot's next call late, or cost a lost robot its last
call, and it may have to wait its turn. It needn't leave room for a retry.

## When an urgent or a requested call waits its turn
Such a call **goes ahead of a due robot that has waited longer only if there's then time for everyone's
next two calls.** Waits count from each robot's latest call, and lost robots aren't waited for. So in a
fleet with time to spare, the call is next. In a tight one, this rule lets each other robot hold it up
once at most.

## The fleet file
The fleet file is JSON, and fleet.example.json is one to copy. Every field is required. Speeds are in m/s,
with up to two decimal places.

| Field | Meaning |
|-|-|
| `ship_speed` | The ship's top speed while it works |
| `modem.packet_bytes` | The most that one call may carry |
| `modem.call_seconds` | How long the ship takes to transmit a full packet |
| `modem.reply_seconds` | From the end of a call at the robot to the end of its reply |
| `modem.max_range` | In meters. Nothing is heard from farther away |
| `name`, `address` | What you call a robot, and what the modem calls it (0 to 255) |
| `top_speed` | The robot's top speed, including any current |
| `surfaces_after_seconds` | How long it stays down without hearing a call addressed to it |

## The modem and the robots
The program speaks these lines over TCP, with packets in hex. So a real modem needs an adapter in front of
it, and the robots have to read the packets that are described below.

| From | Line | Meaning |
|-|-|-|
| Ship | `CALL ADDRESS PACKET` | Transmit this now |
| Modem | `SENDING` | It has begun. This should take under 0.5 s. After 5 s, drop the call instead |
| Modem | `REPLY ADDRESS RANGE PACKET` | A robot answered, from this many whole meters away |

An adapter must give a range of 0 when it doesn't know, since every range from 1 to `max_range` is
believed. An answer with 0 counts in full. RANGE then shows `-`, and the robot's windows cover all of
`max_range` until an answer gives a range.

A call's packet has its number (one byte), the number of its first command (two bytes, high first),
and then each command as a length byte and UTF-8 text. The commands' numbers count up, and wrap after
65535. They needn't match those in the log, and a command's may change from one call to the next. A robot
obeys each command whose number wasn't in the previous call that it heard. It answers every call
addressed to it, with a packet whose first byte is the call's number.

## What's proved
**It isn't proved that the robots stay down.** Several rules below say that a call leaves a plan for
some robots. It's only tested that the ship finds plans and then meets those deadlines, and a plan
promises nothing about later ones.

Those plans leave out any robot that's shut out. It's proved that such a robot gets no call, that it
missed its latest one, and that the ship found no plan for everyone, nor one for those that answer after
retrying it at once. It's only tested that it fits in no later gap, and that it holds up no call.

Reading the fleet file and what you type is only tested, and so is what the log and the table say.

- **No call goes out in a reserved window.** The modem gets only calls that the channel has been reserved
  for. None is granted before the last reservation ends by the clock, and no reservation is ever
  shortened. If the modem begins a call late, the window is counted again from then. If it fails without
  saying that it has begun, the window is counted from 5 s later. Before its first call, a run keeps the
  channel free in the same way for a call from an earlier run. It's only tested that this is enough for a
  restart.
- **Windows are long enough.** Sound at 1,400 m/s has time to go there and back, wherever in range a
  robot can have got to. That starts from the range in its latest answer, at the time when that call
  began, and allows for its top speed plus the ship's. More misses never shorten the window. After
  a range of 0, it covers all of `max_range`. Every range from 1 to `max_range` is believed, and the
  proof supposes that it's true. It's only tested that the modem's bytes are cut into the right lines,
  and that a window isn't too long.
- **A search leaves time for the others' next calls.** Any call to a lost robot, even a last call,
  leaves a plan for every robot that isn't lost. The plan also covers the other lost robots whose
  deadlines are still ahead, if the ship could find a plan for everyone before the search. Even if it
  couldn't, an unrequested search for an overdue robot leaves a plan for those too, apart from any that
  the ship has passed over. It's only tested that those have had their last calls or fit in no gap, and
  that no search waits for one that fits in no gap.
- **A search leaves room for a retry, unless it's a last call or requested.** There's then time to waste
  a call on any robot that isn't lost, and still call them all by their deadlines. A robot gets at most
  one last call until it next answers, and only if the call can reach it by its deadline.
- **A last call that's still owed isn't given up** while the ship can find a plan for everyone. If it
  could be made now and leave a plan for the others, then either it's made or it stays in the plan.
  It's only tested that it counts as owed until it's made, that it's made late, and what happens when
  there's no plan for everyone.
- **An urgent or a requested call leaves time for the others' next calls.** It goes out of turn only if
  it leaves a plan for every other robot that isn't lost. If the ship could find a plan for everyone
  beforehand, this one also has the last calls that the others are owed. It's only tested what
  happens to last calls otherwise, and that urgent and requested calls are made, in the right order.
- **Neither overtakes a due robot that has waited longer,** unless it leaves a plan for the next two calls
  to every other robot that isn't lost. That doesn't cover a call that just happens to carry an urgent
  command or meet a request, such as an ordinary call, or one that's made for the sake of a last call.
- **A request's range comes from a call that was chosen after it.** A request stands until the next call
  to its robot. An answer reports its range for the request only if it's the first with that call's
  number. This supposes that such an answer is to that call. That each request has exactly one outcome
  is only tested.
- **A retry leaves a plan for the robots that answer,** meaning those that aren't lost and didn't miss
  their latest call. That holds if the ship could find a plan for them beforehand, or if one of them is
  due and the retry can't be sure to arrive by its deadline.
- **A robot is lost only at its third miss in a row, or once its deadline has passed,** which can be
  because the ship didn't call it in time. A miss is counted only when the window of a call to it has
  closed with no answer taken, and at most once for each call.
- **Commands are packed whole,** in the queue's order, and no packet exceeds `packet_bytes`. A command
  joins the queue of the robot that it names: at the end, or if it's urgent, just behind the sent and
  urgent ones. The `CALL` line that's written to the modem has that robot's address, a packet from that
  queue, and the right number for its first command. Apart from withdrawals, a queue gives up just the
  commands that its latest call carried, and only at that robot's answer with that call's number.
- **No call carries a command that was withdrawn, or whose time had passed, when the call was chosen.**
  A withdrawal takes no other command with it, and one that counts as unsent is never obeyed. Working
  out a command's time from its line or the option is only tested.
- **No robot has more than 1,000 unconfirmed commands.** A command is refused for want of room only if
  that robot has 1,000, and its name and length are right. A refusal changes no queue and uses no number.
- **The remaining commands are obeyed once each and in the queue's order,** whichever calls and replies
  are lost and whatever is withdrawn, and none is confirmed before it's obeyed. This supposes that a
  robot follows the rule above, and that an answer with the latest call's number is to that call. That
  commands get through at all is only tested, and so is that none is held back needlessly.
- **The task that makes the calls never reads your input or writes the output,** so it can't be stuck
  on either. That the other tasks leave it enough time is only tested.

## What's only tested
The rest is tested against a simulated sea. It checks every call for its size, for a collision, and for
starting in a reserved window, whose length it works out for itself. The tests cover these things:
- Generated fleets stay down through lost calls and replies, and so do robots that can't reply, or that
  hear again just before their deadlines. Lost robots in busy fleets get their last calls.
- The program copes with restarts, and with a modem that's slow, hangs up, sends noise, overstates ranges
  or can't measure them.
- With silent robots that fit in no gap, the ship makes every call that it would make without them.
- Floods of urgent commands or requests make nobody surface and cost no last call, in the fleets that are
  tried.
- The table and the log say the right things, and what's reported as held back matches the packets.
- The calls match two recordings of them, one with requests and one without.

test/voyages.py also runs the built program in real time. It tries 256 robots whose queues are full, are
filled and then withdrawn, or have a flood of requests. It also tries a constant flood of commands, with
output that nobody reads.

To check all of this, run `stet prove --thorough` and then `stet test --thorough --scripts`.

## Limits
The program has never been tried with a real modem. The proofs don't rule out a crash, since indexes and
arithmetic are checked as it runs.

**A robot can still surface, or stay lost.**
- A restart can surface robots, since the new run doesn't know their deadlines and counts them from its
  own start. Some of those robots are never logged as LOST.
- One lost call can shut a robot out until it surfaces, because the miss widens its window.
- If a busy fleet has no room for a retry, an overdue robot is never searched for, and nothing warns you.
  `/call` doesn't need that room.
- If there's no plan even for the robots that answer, a retry can take a call that one of them needs.
- An urgent or a requested call looks only two calls ahead, and only when it overtakes a due robot. So in
  a very tight fleet, one line can make a robot surface later on. That happened in 2 of about 900,000
  simulated voyages of busy fleets that stayed down with nothing typed.
- Requests use up the time for retries, so don't have a script request calls without a pause.
- When several lost robots' deadlines nearly coincide in a tight fleet, one can go without its last call,
  with or without requests. Under floods of requests, that happened in 8 of 400,000 such voyages.

**A call can go out over a reply.**
- Every range from 1 to `max_range` is believed, so one that's too short can lead to calls over replies.
- Nothing stops two runs from calling at once, if the modem serves them both.

**Commands and requests may not do what you expect.**
- The rest of a queue still follows an urgent `abort`, unless you type `/cancel ROBOT all` first.
- A row of the table begins with a robot's name, so one that you paste is taken as a command.
- A robot may have at most 1,000 unconfirmed commands, counting those in a call that awaits its answer.
  More are refused, until a confirmation or a withdrawal makes room.
- An urgent or a requested call can wait for minutes if the gaps are few. If there's never a long enough
  gap, it goes on waiting.
- Commands and requests don't outlast a restart. After one, a robot that hears but can't reply gets no
  commands, not even `abort`.

**The log and the terminal can surprise you.**
- A robot can be logged as LOST while its answer to a timely call is on the way.
- A run that's started with `&` is stopped when it reads the terminal, and then makes no calls. Redirect
  its input to avoid that, as with `< /dev/null`.
