// The command's options, summary and exit codes. Its other tests are in end_to_end/, by subject.
import server/scenarios { CommandResult, run_command }
import ./runs
import ./end_to_end/commands { expect_output, play }

// Runs the scene on a simulated machine that has the real main.
pub fn with_tool(scene: fn()) { scenarios.run(main, autostart: false, scene) }

test "a run prints its summary" with scenarios {
  summary = """
    2 days in 2 counties, with seed 1

    Registrations  10 completed, 0 cancelled
    Moves          2 completed, 0 cancelled
    Retirements    0 completed, 0 cancelled
    Voters         9 active, 0 retired
    Duplicates     1 merged
    Messages       90 written, 17 dropped, 8 repeated
    Crashes        2

    Nobody was active in two precincts at any of 185 steps.
    Every form was completed or cancelled, and the offices agree on every record.

    """

  expect_output("--days 2 --forms 6 --counties 2", summary)
}

test "a seed gives the same faults to made-up voters" with scenarios {
  summary = """
    5 days in 6 counties, with seed 7

    Registrations  100 completed, 0 cancelled
    Moves          56 completed, 29 cancelled
    Retirements    15 completed, 0 cancelled
    Voters         71 active, 5 retired
    Duplicates     24 merged
    Messages       16,204 written, 9,174 dropped, 2,333 repeated
    Crashes        24

    Nobody was active in two precincts at any of 8,057 steps.
    Every form was completed or cancelled, and the offices agree on every record.

    """

  options = "--seed 7 --days 5 --counties 6 --drop 60 --repeat 40 --delay 600 --crashes 5"
  expect_output(options, summary)
}

test "an option that's out of range is refused" with scenarios {
  with_tool(() => {
    expect run_command("--drop 101") == CommandResult {
      exit_code: 2,
      stderr: "voter-rolls: --drop must be 0 to 100 (see --help)\n",
    }

    for arguments in ["--counties 0", "--forms -1", "--days 65536", "--delay -1", "extra"] {
      expect run_command(arguments).exit_code == 2
    }
  })
}

test "--counties goes from 1 to 1,000, and --forms from 0 to 65,535" with scenarios {
  with_tool(() => {
    for option in ["--counties 1", "--counties 1000", "--forms 0", "--forms 65535"] {
      expect run_command("{option} --days 0").exit_code == 0
    }

    expect run_command("--counties 1001 --days 0") == CommandResult {
      exit_code: 2,
      stderr: "voter-rolls: --counties must be 1 to 1000 (see --help)\n",
    }

    expect run_command("--forms 65536 --days 0") == CommandResult {
      exit_code: 2,
      stderr: "voter-rolls: --forms must be from 0 to 65535 (see --help)\n",
    }
  })
}

test "a voter who is active twice is reported, with exit code 1 and no summary" with scenarios {
  scenarios.run(() => drive(runs.briefly_active_twice()), autostart: false, () => {
    expect run_command("") == CommandResult {
      exit_code: 1,
      stderr: "voter-rolls: a rule was broken: ann lee (1970-01-01) is active in two precincts\n",
    }
  })
}

test "what the audit finds is reported, with exit code 1 and no summary" with scenarios {
  problem = "ann lee (1970-01-01) has a form that was neither completed nor cancelled"
  scenarios.run(() => drive(runs.stranded()), autostart: false, () => {
    expect run_command("")
      == CommandResult { exit_code: 1, stderr: "voter-rolls: a rule was broken: {problem}\n" }
  })
}

test "--days and --forms can't go with --play, even at their defaults" with scenarios {
  with_tool(() => {
    for (option, value) in [("--days", 30), ("--forms", 40)] {
      expect play("2027-03-01 09:00|1|look", "{option} {value}") == CommandResult {
        exit_code: 2,
        stderr: "voter-rolls: {option} can't be used with --play (see --help)\n",
      }
    }
  })
}
