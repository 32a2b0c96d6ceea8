# Notes

## Open questions
- **Which modem is it?** The spec names none. The program speaks a small line protocol over TCP, so
  a real modem needs an adapter, and the robots have to read this program's packets.
- **Is a retry "a call that another needs"?** I took it to be. A search has to leave room for one
  retry as well as for everyone's next call. So if the robots in contact fill the channel, a lost one
  isn't searched for at all.

## Rules that must always hold
1. The ship never transmits during a window reserved for a reply.
2. The window is long enough for the reply, wherever the robot can have got to at its top speed.
3. Searching for a lost robot never displaces a call that another needs to meet its deadline.
4. Commands are packed whole, and never exceed the packet's byte limit.
5. A robot gets my commands once each and in order, and each shows as unconfirmed until the robot
   has answered a call that carried it.
6. Nothing that I type, and no output that I leave unread, holds up a call that a robot needs.
