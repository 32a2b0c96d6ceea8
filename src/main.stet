// rollcall FLEET --modem HOST:PORT [--status-every DURATION] [--expire-after DURATION]
import cli
import io
import net
import settings
import sockets
import tasks
import ./caller { Ship }
import ./expiry { TimeLimit }
import ./fleet { Fleet }
import ./modem
import ./operator
import ./output { Backlog, Output }
import ./report
import ./roll_call { RollCall }

// Keeps contact with underwater robots over one acoustic modem. On standard input, type a
// robot's name and a command to send it one, or `status` for the table. You can also type
// `/cancel ROBOT NUMBER`, `/cancel ROBOT all`, `/within DURATION ROBOT COMMAND`,
// `/urgent ROBOT COMMAND` or `/call ROBOT`.
data Options {
  fleet: cli.File,               // a JSON file that describes the modem and the robots
  modem: settings.Peer,          // where the modem listens
  status_every: Interval = 30s,  // how often to print the status table
  expire_after: TimeLimit?,      // withdraw a plain command that's unconfirmed after this long
}

Options is cli.Cli {
  fleet as "FLEET",
  modem as "--modem HOST:PORT",
  status_every as "--status-every DURATION",
  expire_after as "--expire-after DURATION"
}

// Only the task that works the modem makes a call, takes its reply, or closes its window.
claim never uses net.Conn.add except [modem.Link.send]
claim never uses modem.Link.send except [caller.make_calls]
claim never uses Ship.next_step except [caller.make_calls]
claim never uses Ship.hear except [caller.make_calls]
claim never uses Ship.advance except [caller.make_calls]
claim never uses Ship.miss_request except [caller.keep_contact]

// A print blocks every task while nobody is reading.
claim never uses Stdout except [io.write_stdout, cli.read, cli.report]

type Interval = Duration where it > 0s, "must be more than 0"

fn show_status_every(interval: Duration) {
  while tasks.sleep(interval) is :woke { operator.show_status() }
}

// The robots still need their calls if the output can't be written.
fn write_output() {
  output.keep_writing() catch e {
    if not tasks.is_canceled() {
      Log.line("rollcall: calls go on, but the output is lost: {e}")
    }
  }
}

// Runs until it's canceled, and then prints what's still unconfirmed.
fn work(options: Options) -> u8 {
  _ = tasks.all(
    () => caller.keep_contact(options.modem),
    () => show_status_every(options.status_every),
    () => operator.take_lines(options.expire_after),
    expiry.keep_watch,
    write_output,
  )

  // The backlog is emptied first, since a full one would drop the table.
  backlog = Output.take_all() else ""
  operator.show_status()
  last_words = backlog + (Output.take_all() else "") + report.unconfirmed_lines(Ship.snapshot())
  as_cleanup(() => io.write_stdout(last_words)) catch e {
    return io.report(3, "rollcall: the final status was lost: {e}")
  }

  0
}

fn main() -> u8 {
  options = cli.read<Options>("rollcall") catch e { return cli.report(e) }
  fleet = settings.json_file<Fleet>(options.fleet.path()) catch e {
    return io.report(2, "rollcall: {e}")
  }

  with Ship = RollCall.new(fleet, Clock.monotonic()), Output = Backlog {} {
    (exit_code, _) = sockets.until_signal([:int, :term, :hup], 10s, () => work(options))
    exit_code
  }
}
