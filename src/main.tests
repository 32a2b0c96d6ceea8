// These tests run the real main on a simulated machine.
import server/scenarios { CommandResult, run_command }

const example: [u8] = embed "../fleet.example.json"

test "the example fleet is read" with scenarios {
  scenarios.run(main, autostart: false, files: [("fleet.json", example)], () => {
    expect run_command("fleet.json") == CommandResult { stdout: "orca manta squid\n" }
  })
}

test "a fleet file with a mistake is refused, with the reason" with scenarios {
  (right, wrong, reason) = each(
    (`"manta"`, `"orca"`, "two robots have the same name"),
    (`"manta"`, `"man ta"`, "must be ASCII letters"),
    (`"address": 2`, `"address": 1`, "two robots have the same address"),
    (`"address": 2`, `"address": 256`, ":6: address must be 0 to 255"),
    (`2.5`, `-2.5`, ":5: top_speed must be"),
    (`: 60`, `: 0`, "must be more than 0"),
    (`: 32`, `: 4`, ":3: packet_bytes must be 5 to 65535"),
    (`"ship_speed": 1.5,`, "", "ship_speed"),
  )
  scenarios.run(
    main,
    autostart: false,
    files: [("fleet.json", example.replace(right, wrong))],
    () => {
      refused = run_command("fleet.json")
      expect refused.exit_code == 2 and refused.stdout == ""
      expect refused.stderr.contains(reason)
    },
  )
}
