// These tests run the real main on a simulated machine.
import server/scenarios { CommandResult, run_command }

fn with_tool(scene: fn()) { scenarios.run(main, autostart: false, scene) }

test "a run prints its summary" with scenarios {
  summary = """
    2 days in 2 counties, with seed 1

    Registrations  10 completed, 0 cancelled
    Moves          1 completed, 1 cancelled
    Retirements    0 completed, 0 cancelled
    Voters         9 active, 0 retired
    Duplicates     1 merged
    Messages       96 written, 17 dropped, 8 repeated
    Crashes        2

    Nobody was active in two precincts at any of 191 steps.
    Every form was completed or cancelled, and the offices agree on every record.

    """

  with_tool(() => {
    expect run_command("--days 2 --forms 6 --counties 2") == CommandResult { stdout: summary }
  })
}

test "an option that's out of range is refused" with scenarios {
  with_tool(() => {
    expect run_command("--drop 101") == CommandResult {
      exit_code: 2,
      stderr: "voter-rolls: --drop must be 0 to 100 (see --help)\n",
    }

    for arguments in ["--counties 0", "--forms -1", "--days 65536", "--delay -1", "extra"] {
      expect run_command(arguments).exit_code == 2
    }
  })
}
