import cli
import io
import settings
import ./fleet { Fleet }

// Keeps contact with underwater robots over one acoustic modem.
data Options {
  fleet: cli.File,  // a JSON file that describes the modem and the robots
}

Options is cli.Cli { fleet as "FLEET" }

fn main() -> u8 {
  options = cli.read<Options>("rollcall") catch e { return cli.report(e) }
  fleet = settings.json_file<Fleet>(options.fleet.path()) catch e {
    return io.report(2, "rollcall: {e}")
  }

  Console.print(fleet.robots.map(robot => robot.name).join(" "))
  0
}
