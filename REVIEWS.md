# Reviews

## 2027-01-07, after `/call` was added
I ran the built program against a stand-in modem, with odd and oversized lines, bad fleet files and
durations, floods of expiring and withdrawn commands, a paused terminal, replies that arrive in pieces,
and a hang-up during a requested call. I also ran the planner through several hundred thousand simulated
voyages, with and without typed lines, and a few with 256 robots. That found one bug. Every case below
was seen in the built program, in real time, with robots that stay still and sound at 1,500 m/s.

### Bug: one `/call` or `/urgent` makes another robot surface, and it isn't called again
Use this fleet. orca is at 1,300 m, manta at 3,700 m, squid at 3,600 m and eel at 3,400 m. Every call is
heard and answered.

    {
      "ship_speed": 1.5,
      "modem": { "packet_bytes": 32, "call_seconds": 1, "reply_seconds": 1.5, "max_range": 4000 },
      "robots": [
        { "name": "orca", "address": 0, "top_speed": 1.5, "surfaces_after_seconds": 70 },
        { "name": "manta", "address": 1, "top_speed": 1.5, "surfaces_after_seconds": 45 },
        { "name": "squid", "address": 2, "top_speed": 1.5, "surfaces_after_seconds": 120 },
        { "name": "eel", "address": 3, "top_speed": 1.5, "surfaces_after_seconds": 25 }
      ]
    }

**Input.** 40 s after the start, type `/call manta`, and nothing else.

**Right answer.** All four stay down, even if the request has to wait. NOTES.md's rule 6 says that nothing
typed holds up a call that a robot needs, and rule 9 says so of urgent commands. The fleet has time for
everyone: with nothing typed, or with a plain `manta abort` at 40 s, all four stayed down for the whole
560 s run, and no table had a warning.

**What it did.** manta was called at 40.6 s, in orca's place. orca was called at 58.0 s and answered, so
its deadline was 128.0 s. The next calls were:

    eel 67.2, manta 75.7, eel 84.7, squid 93.2, eel 102.4, manta 110.9, eel 119.9, eel 128.3

The table at 120 s warned that there might not be time. At 128.3 s the log said `orca: LOST, and will be
searched for in the spare time`, and orca surfaced at 130 s. It had missed no call, and it got no other in
the rest of the run. At 560 s its LAST CALL was 501 s, and the warning had gone.

`/urgent manta abort` at 40 s does the same. For a second case, give orca, manta, squid and eel timeouts
of 50, 120, 25 and 70 s, at 3,800, 2,400, 3,300 and 300 m. With nothing typed, all stay down. After
`/urgent squid abort` at 15 s, eel is called only at 57.1 s, and surfaces at 128 s.

It's rare, and I saw it only in busy fleets. In simulation it also came from one line typed minutes into
a run, in fleets that already had the warning at times but otherwise stayed down.

### For the owner to decide
README.md or NOTES.md allows each of these, but they could hurt.

1. **A retry that's already too late can surface a robot that answers.** With the modem and speeds above,
   orca, manta and squid have timeouts of 25, 50 and 35 s, at 3,100, 3,600 and 3,400 m. The table warns,
   but all stay down. If orca goes deaf at 110 s, it's retried at 124.4 s, 0.1 s before its deadline.
   That takes squid's call, and squid hears nothing for 42 s.
2. **A request can stand for good, with no outcome and no warning.** orca has 20 s at 3,000 m, and manta
   has 120 s at 2,000 m and is deaf for 100 s. manta's only call was at 22.9 s. After `/call manta` at
   150 s, nothing more was logged for it by 300 s, and the table's warning had gone.
3. **An urgent `abort` can be left out of every call, and nothing says so.** A robot that never answered
   got 36 empty calls in a minute. It's also left out after `orca dive` and `/within 3s orca left` have
   joined different unanswered calls, and the second has expired. There, `/cancel orca all` and typing it
   again sent it.
4. **One range that's too short leads to calls over replies.** A robot at 3,000 m was reported at 1 m. It
   was then called at 43.7 s and 47.4 s, with its reply on the way, and was soon LOST.
5. **Constant requests use up the time for retries.** With `/call squid` every second, orca was called
   10 s before its deadline, and not 30 s. One retry still fitted in that run.
6. **Two runs call over each other** if the modem serves both. Their first calls were 0.3 s apart.
7. **A row of the table is a valid command.** Pasting `orca   in contact  1000 m` sent orca the command
   `in contact  1000 m`.

I didn't try to reproduce the rare loss of a last call that README.md reports.
