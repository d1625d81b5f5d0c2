// These tests run the real main on a simulated machine.
import server/scenarios {
  CommandResult, check_all_or_nothing, main_host, read_file, read_file_bytes, run_command,
  write_file,
}

fn with_tool(scene: fn()) { scenarios.run(main, autostart: false, scene) }

test "it says what each letter becomes" with scenarios {
  with_tool(() => {
    expect run_command("'rO?' --parts") == CommandResult {
      stdout: "r  a ruffle\nO  a round stretch of belly, swollen\n"
        + "?  a swirl, and a curl in the tail\n",
    }
  })
}

test "an empty spelling is refused" with scenarios {
  with_tool(() => {
    refused = run_command("''")
    expect refused.exit_code == 2 and refused.stdout == ""
    expect refused.stderr.contains("needs at least one letter")
  })
}

test "it saves the sheet for the spelling and the seed" with scenarios {
  with_tool(() => {
    expect run_command("grrrp --seed 4 -o grrrp.ppm") == CommandResult {}
    expect read_file_bytes("grrrp.ppm") == sheet.render(spelling.read("grrrp"), 4)
  })
}

test "it says why it can't deliver a sheet" with scenarios {
  with_tool(() => {
    expect run_command("o -o missing/o.ppm") == CommandResult {
      exit_code: 1,
      stderr: "growl: \"missing/o.ppm\": no such file or folder\n",
    }

    expect run_command("o --seed -1").exit_code == 2
    on_terminal = run_command("o", has_terminal: true)
    expect on_terminal.exit_code == 2
    expect (on_terminal.stdout + on_terminal.stderr).contains("add --out FILE.ppm")
  })
}

test "a full disk leaves the old picture, and says so" with scenarios {
  with_tool(() => {
    write_file("o.ppm", "the old one")
    main_host().edit_disk(disk => { disk.free_bytes = 1_000_000 })
    expect run_command("o -o o.ppm")
      == CommandResult { exit_code: 1, stderr: "growl: \"o.ppm\": the disk is full\n" }

    expect read_file("o.ppm") == "the old one"
  })
}

// The list is saved by the same line as the sheet, and is quick enough to make for every fault.
test "a kill or a power loss leaves the old file or the new one" with scenarios {
  with_tool(() => {
    write_file("out", "the old one")
    check_all_or_nothing("grrrp --parts -o out")
  })
}

test "the list of parts passes no control character to the terminal" with scenarios {
  with_tool(() => {
    expect run_command("'\u{1b}' --parts")
      == CommandResult { stdout: "\u{fffd}  a sewn-on patch\n" }
  })
}
