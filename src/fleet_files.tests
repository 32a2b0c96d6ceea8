// Writes the fleet files for main.tests.

// A field, such as `ship_speed` or `orca.address`, and its JSON, or none to leave it out.
type Change = (Str, Str?)

fn fields(prefix: Str, usual: [(Text, Text)], changes: [Change]) -> List<Text> {
  usual.filter_map(((field, value)) => {
    change = changes.first_where(change => change.0 == "{prefix}{field}")
    "\"{field}\": {if change is some((_, changed)) { try changed } else { value }}"
  })
}

// Returns a file like fleet.example.json, with a robot for each timeout. They're orca, manta, squid
// and eel, in that order.
pub fn fleet_with(
  timeouts: [Duration],
  top_speeds: [F64] = [1.5, 1.5, 1.5, 1.5],
  changes: [Change] = [],
) -> Text {
  modem = fields(
    "modem.",
    [
      ("packet_bytes", "32"),
      ("call_seconds", "1"),
      ("reply_seconds", "1.5"),
      ("max_range", "4000"),
    ],
    changes,
  )
  robots = List.filled_by(timeouts.size, i => {
    (name, address) = [("orca", 1), ("manta", 2), ("squid", 3), ("eel", 0)][i]
    robot = fields(
      "{name}.",
      [
        ("name", "\"{name}\""),
        ("address", "{address}"),
        ("top_speed", "{top_speeds[i]}"),
        ("surfaces_after_seconds", "{timeouts[i].seconds()}"),
      ],
      changes,
    )
    "    \{ {robot.join(", ")} }"
  })

  whole = fields(
    "",
    [
      ("ship_speed", "1.5"),
      ("modem", "\{ {modem.join(", ")} }"),
      ("robots", "[\n{robots.join(",\n")}\n  ]"),
    ],
    changes,
  )
  "\{\n  {whole.join(",\n  ")}\n}\n"
}

pub fn example(changes: [Change] = []) -> Text {
  fleet_with([60s, 90s, 180s], top_speeds: [2.5, 1.5, 0.5], changes)
}

const example_file: [u8] = embed "../fleet.example.json"

expect example() == example_file.utf8_lossy()
