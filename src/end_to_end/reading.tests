// How the command reads a script, and how it refuses a bad one.
import server/scenarios { CommandResult, run_command }
import ../main { with_tool }
import ./commands { expect_played, play }

test "a script with nothing to play has just the counts" with scenarios {
  counts = """
    Registrations  0 completed, 0 cancelled
    Moves          0 completed, 0 cancelled
    Retirements    0 completed, 0 cancelled
    Voters         0 active, 0 retired
    Duplicates     0 merged

    """

  expect_played(each("# Nothing yet.", "\u{feff}# Nothing yet.\n"), "--trace", counts)
}

test "a bad script isn't played, and each bad line is named" with scenarios {
  script = """
    # County 5 doesn't exist, and neither does 29 February 2027.
    2027-03-01 09:00|1|look
    2027-03-01 09:10|5|register|Ann Lee|1990-08-06|2|12 Elm St

    2027-02-29 09:20|1|retire|Ann Lee|1990-08-06
    """

  stderr = """
    line 3: COUNTY must be a number from 1 to --counties
    line 5: TIME must be a real time like 2027-03-01 09:41, from 2000 through 2099

    """

  with_tool(() => expect play(script, "--trace") == CommandResult { exit_code: 2, stderr })
}

test "a script's lines may end in a bare carriage return, even after a comment" with scenarios {
  script = "# March\r"
    + "2027-03-01 09:00|1|register|Ann Lee|1990-08-06|2|12 Elm St\r"
    + "2027-03-02 09:00|2|register|Bo Ng|1984-01-15|1|7 Oak Ave\r"

  output = """
    Ann Lee (1990-08-06): active at 12 Elm St, precinct 1-2
      registered 2027-03-01
      address 12 Elm St, precinct 1-2
      line 2: registration completed

    Bo Ng (1984-01-15): active at 7 Oak Ave, precinct 2-1
      registered 2027-03-02
      address 7 Oak Ave, precinct 2-1
      line 3: registration completed

    Registrations  2 completed, 0 cancelled
    Moves          0 completed, 0 cancelled
    Retirements    0 completed, 0 cancelled
    Voters         2 active, 0 retired
    Duplicates     0 merged

    """

  expect_played(script, "", output)
}

test "a script may mix its line ends, and LINE counts them all" with scenarios {
  script = "# March\r"
    + "2027-03-01 09:00|1|register|Ann Lee|1990-08-06|2|12 Elm St\n\r\n"
    + "2027-03-02 10:00|2|move|Ann Lee|1990-08-06|1|5 Oak Ave\r\r\n"
    + "2027-03-03 10:00|3|move|Ann Lee|1990-08-06|3|9 River Way\r\n"
    + "#\tThe lease fell through.\r"
    + "2027-03-03 11:00|3|withdraw|6"

  output = """
    Ann Lee (1990-08-06): active at 5 Oak Ave, precinct 2-1
      registered 2027-03-01
      address 12 Elm St, precinct 1-2
      address 5 Oak Ave, precinct 2-1
      address 9 River Way, precinct 3-3
      line 2: registration completed
      line 4: move completed
      line 6: move cancelled, as it was withdrawn

    Registrations  1 completed, 0 cancelled
    Moves          1 completed, 1 cancelled
    Retirements    0 completed, 0 cancelled
    Voters         1 active, 0 retired
    Duplicates     0 merged

    """

  expect_played(script, "", output)
}

test "a comment that hides a form behind a line separator is refused" with scenarios {
  script = "2027-03-01 08:00|1|look\r"
    + "# March\u{2028}2027-03-01 09:00|1|register|Ann Lee|1990-08-06|2|12 Elm St\n"

  stderr = "line 2: it has a vertical tab, a form feed, U+0085, U+2028 or U+2029\n"
  with_tool(() => expect play(script) == CommandResult { exit_code: 2, stderr })
}

test "a mistyped withdraw gets a reason that lists it" with scenarios {
  stderr =
    "line 1: expected TIME|COUNTY| and then register, move, retire, withdraw, down, cut or look\n"
  with_tool(
    () => expect play("2027-03-01 09:00|1|withdrw|3\n") == CommandResult { exit_code: 2, stderr }
  )
}

test "a script that can't be read is refused" with scenarios {
  stderr = "voter-rolls: \"missing.txt\": no such file or folder\n"
  with_tool(
    () => expect run_command("--play missing.txt") == CommandResult { exit_code: 2, stderr }
  )
}

test "a withdrawal has to name an earlier move in its own county" with scenarios {
  registration = "2027-03-01 09:00|1|register|Ann Lee|1990-08-06|2|12 Elm St\n"
  forms = registration + "2027-03-02 10:00|2|move|Ann Lee|1990-08-06|1|5 Oak Ave\n"
  cases: [(Text, Text)] = [
    (
      registration + "2027-03-01 10:00|1|withdraw|1\n",
      "line 2: LINE must be the number of a good move line\n",
    ),
    (forms + "2027-03-02 11:00|1|withdraw|2\n", "line 3: the move on LINE has another COUNTY\n"),
    ("2027-03-02 10:00|2|withdraw|3\n" + forms, "line 1: the move on LINE isn't before TIME\n"),
  ]

  with_tool(() => {
    for (script, stderr) in cases {
      expect play(script, "--counties 2") == CommandResult { exit_code: 2, stderr }
    }
  })
}

test "a form feed in a name is refused as a control character" with scenarios {
  script = "2027-03-01 08:00|1|look\n2027-03-01 09:00|1|retire|Ann\u{c}Lee|1990-08-06\n"
  stderr = "line 2: it has a control character, such as a tab\n"
  with_tool(() => expect play(script) == CommandResult { exit_code: 2, stderr })
}
