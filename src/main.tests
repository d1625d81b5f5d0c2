// These tests run the real main on a simulated machine.
import server/scenarios { CommandResult, run_command }

fn with_tool(scene: fn()) { scenarios.run(main, autostart: false, scene) }

test "it says what each letter becomes" with scenarios {
  with_tool(() => {
    expect run_command("'rO?'") == CommandResult {
      stdout: "r  a ruffle\nO  a round stretch of belly, swollen\n"
        + "?  a swirl, and a curl in the tail\n",
    }
  })
}

test "an empty spelling is refused" with scenarios {
  with_tool(() => {
    refused = run_command("''")
    expect refused.exit_code == 2 and refused.stdout == ""
    expect refused.stderr.contains("needs at least one letter")
  })
}
