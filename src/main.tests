// These tests run the real main on a simulated machine.
import server/scenarios { CommandResult, read_file_bytes, run_command }

fn with_tool(scene: fn()) { scenarios.run(main, autostart: false, scene) }

test "it says what each letter becomes" with scenarios {
  with_tool(() => {
    expect run_command("'rO?' --parts") == CommandResult {
      stdout: "r  a ruffle\nO  a round stretch of belly, swollen\n"
        + "?  a swirl, and a curl in the tail\n",
    }
  })
}

test "an empty spelling is refused" with scenarios {
  with_tool(() => {
    refused = run_command("''")
    expect refused.exit_code == 2 and refused.stdout == ""
    expect refused.stderr.contains("needs at least one letter")
  })
}

test "it saves the sheet for the spelling and the seed" with scenarios {
  with_tool(() => {
    expect run_command("grrrp --seed 4 -o grrrp.ppm") == CommandResult {}
    expect read_file_bytes("grrrp.ppm") == sheet.render(spelling.read("grrrp"), 4)
  })
}

test "it says why it can't deliver a sheet" with scenarios {
  with_tool(() => {
    expect run_command("o -o missing/o.ppm") == CommandResult {
      exit_code: 1,
      stderr: "growl: \"missing/o.ppm\": no such file or folder\n",
    }

    expect run_command("o --seed -1").exit_code == 2
    on_terminal = run_command("o", has_terminal: true)
    expect on_terminal.exit_code == 2
    expect (on_terminal.stdout + on_terminal.stderr).contains("add --out FILE.ppm")
  })
}
