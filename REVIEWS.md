# Reviews

## 2027-01-07, after `/call` was added
I ran the built program against a stand-in modem, with odd and oversized lines, bad fleet files and
durations, floods of expiring and withdrawn commands, a paused terminal, replies that arrive in pieces,
and a hang-up during a requested call. I also ran the planner through several hundred thousand simulated
voyages, with and without typed lines, and a few with 256 robots. That found one bug. Every case below
was seen in the built program, in real time, with robots that stay still and sound at 1,500 m/s.

### Bug: one `/call` or `/urgent` makes another robot surface, and it isn't called again
Use this fleet. orca is at 1,300 m, manta at 3,700 m, squid at 3,600 m and eel at 3,400 m. Every call is
heard and answered.

    {
      "ship_speed": 1.5,
      "modem": { "packet_bytes": 32, "call_seconds": 1, "reply_seconds": 1.5, "max_range": 4000 },
      "robots": [
        { "name": "orca", "address": 0, "top_speed": 1.5, "surfaces_after_seconds": 70 },
        { "name": "manta", "address": 1, "top_speed": 1.5, "surfaces_after_seconds": 45 },
        { "name": "squid", "address": 2, "top_speed": 1.5, "surfaces_after_seconds": 120 },
        { "name": "eel", "address": 3, "top_speed": 1.5, "surfaces_after_seconds": 25 }
      ]
    }

**Input.** 40 s after the start, type `/call manta`, and nothing else.

**Right answer.** All four stay down, even if the request has to wait. NOTES.md's rule 6 says that nothing
typed holds up a call that a robot needs, and rule 9 says so of urgent commands. The fleet has time for
everyone: with nothing typed, or with a plain `manta abort` at 40 s, all four stayed down for the whole
560 s run, and no table had a warning.

**What it did.** manta was called at 40.6 s, in orca's place. orca was called at 58.0 s and answered, so
its deadline was 128.0 s. The next calls were:

    eel 67.2, manta 75.7, eel 84.7, squid 93.2, eel 102.4, manta 110.9, eel 119.9, eel 128.3

The table at 120 s warned that there might not be time. At 128.3 s the log said `orca: LOST, and will be
searched for in the spare time`, and orca surfaced at 130 s. It had missed no call, and it got no other in
the rest of the run. At 560 s its LAST CALL was 501 s, and the warning had gone.

`/urgent manta abort` at 40 s does the same. For a second case, give orca, manta, squid and eel timeouts
of 50, 120, 25 and 70 s, at 3,800, 2,400, 3,300 and 300 m. With nothing typed, all stay down. After
`/urgent squid abort` at 15 s, eel is called only at 57.1 s, and surfaces at 128 s.

It's rare, and I saw it only in busy fleets. In simulation it also came from one line typed minutes into
a run, in fleets that already had the warning at times but otherwise stayed down.

### For the owner to decide
README.md or NOTES.md allows each of these, but they could hurt.

1. **A retry that's already too late can surface a robot that answers.** With the modem and speeds above,
   orca, manta and squid have timeouts of 25, 50 and 35 s, at 3,100, 3,600 and 3,400 m. The table warns,
   but all stay down. If orca goes deaf at 110 s, it's retried at 124.4 s, 0.1 s before its deadline.
   That takes squid's call, and squid hears nothing for 42 s.
2. **A request can stand for good, with no outcome and no warning.** orca has 20 s at 3,000 m, and manta
   has 120 s at 2,000 m and is deaf for 100 s. manta's only call was at 22.9 s. After `/call manta` at
   150 s, nothing more was logged for it by 300 s, and the table's warning had gone.
3. **An urgent `abort` can be left out of every call, and nothing says so.** A robot that never answered
   got 36 empty calls in a minute. It's also left out after `orca dive` and `/within 3s orca left` have
   joined different unanswered calls, and the second has expired. There, `/cancel orca all` and typing it
   again sent it.
4. **One range that's too short leads to calls over replies.** A robot at 3,000 m was reported at 1 m. It
   was then called at 43.7 s and 47.4 s, with its reply on the way, and was soon LOST.
5. **Constant requests use up the time for retries.** With `/call squid` every second, orca was called
   10 s before its deadline, and not 30 s. One retry still fitted in that run.
6. **Two runs call over each other** if the modem serves both. Their first calls were 0.3 s apart.
7. **A row of the table is a valid command.** Pasting `orca   in contact  1000 m` sent orca the command
   `in contact  1000 m`.

I didn't try to reproduce the rare loss of a last call that README.md reports.

## 2027-01-07, a second look at the same code
I looked where the review above didn't: long modem outages, a restart while busy, a process that's stopped
and resumed, and one silent robot among good ones with long timeouts. I tried a modem that's slow, replies
late, repeats or echoes lines, floods noise or says nothing. I also tried `nohup`, a background job, closed
and full streams, the program piped into itself, and overloaded fleets of 256, where calls went out up to
about 1 s late. That found two more bugs. Every case below was seen in the built program, in real time,
with sound at 1,500 m/s. The modem and speeds are those in the fleet file above, unless I say otherwise.

### Bug: one robot's missed call holds up another's `/urgent` or `/call` for minutes
| Robot | Timeout | Range |
|-|-|-|
| orca | 20 s | 3,000 m |
| manta | 600 s | 3,000 m |
| squid | 600 s | 500 m |

**Input.** Lose just one call, the one to manta at 148.4 s. At 220 s, type `/urgent squid abort`. In
another run, type `/call squid` in its place.

**Right answer.** squid gets the next call, at 227.6 s, as the abort does if no call is lost. That
displaces nothing. squid's window of under 5 s fits between orca's calls, and manta gets no call either
way. TICKET.md promises a request the next call, and README.md and NOTES.md let it wait only while it would
make another call late or cost a last call. README.md's proviso for urgent commands can be read to allow
the wait, but no owner would want an abort held back when that helps nobody.

**What it did.** It called orca 51 times in a row, every 7.9 s. squid was "in contact", and the table
warned only about deadlines. squid got its abort at 628.7 s, **409 s after it was typed**, once manta's
deadline had passed. The requested call waited just as long. A plain `squid abort` was still unsent when I
stopped that run at 560 s.

In simulation, one robot that was deaf for four minutes held up another's urgent command for over two
minutes in 62 of about 98,000 fleets, with timeouts from 30 s to 20 minutes.

### Bug: a lost robot isn't searched for while another, which fits in no gap, has time left
`max_range` is 10,000 here.

| Robot | Timeout | Range |
|-|-|-|
| orca | 30 s | 3,000 m. From 120 s, it draws away at 3 m/s, as far as 3,700 m |
| manta | 3,600 s | It never answers |
| squid | 90 s | 500 m |

**Input.** Type nothing. The modem hangs up at 325 s, and refuses connections until 425 s.

**Right answer.** squid is searched for and found soon after the modem is back. NOTES.md says that no lost
robot gives way to one "whose window is too long for any gap", as manta's is by then. There's spare time,
even with room for a retry: if manta's timeout is 400 s, squid is called at 452.1 s and answers.

**What it did.** It called manta once, and then orca 52 times in a row, until I stopped it at 900 s. squid
had missed no call and would have answered, but it stayed LOST, with a LAST CALL of 579 s and no warning.
The wait follows manta's timeout: with 600 s, squid was called at 603.5 s. `/call squid` finds it at once.

README.md's "A search for an overdue robot always leaves a plan for those too" conflicts with that line of
NOTES.md here. I count it as a bug because the wait gets manta no call.

### For the owner to decide
README.md or NOTES.md allows the first three, and the last is the shell's usual way, but they could hurt.

1. **One lost call can surface a robot that has nearly eight minutes left.** In this review's first fleet,
   with nothing typed, manta's second call waits until 148.4 s, when its window barely fits between orca's
   calls. The miss widens it, so it's never retried, and it surfaces at 626 s.
2. **A restart can surface most of a fleet that was being kept down.** Eight robots have 60 s each, at 300
   to 650 m, and were each called about every 35 s. After an immediate restart, five surfaced. Two of those
   were never logged as LOST, so the operator wouldn't know. Three surfaced at the first start, too.
3. **After an outage, the first robot that's found can shut out the other for good.** With a `max_range`
   of 2,000, orca has 20 s at 1,600 m and manta 35 s at 1,300 m, and both stay down with no warning. After
   an outage from 130 to 180 s, orca got all 72 calls up to 600 s, still with no warning. After one from
   143 to 187 s, manta was tried first, and both were found within 11 s.
4. **A run that's started with `&` is stopped when you next type at that terminal,** since it reads its
   input. The shell says "Stopped", and no more calls are made.
