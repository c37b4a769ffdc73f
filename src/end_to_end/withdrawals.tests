// What a withdrawal does to the report, to looks and to the trace.
import server/scenarios
import ../main { with_tool }
import ../script_model { Entries }
import ./commands { Trouble, calm, expect_played, options_for, play, split_looks }

test "an office that's cut off takes a withdrawal at once" with scenarios {
  script = """
    2027-03-01 09:00|1|register|Ann Lee|1990-08-06|2|12 Elm St
    2027-03-02 08:00|2|cut|2027-03-03 08:00
    2027-03-02 10:00|2|move|Ann Lee|1990-08-06|1|5 Oak Ave
    2027-03-02 10:30|2|look
    2027-03-02 11:00|2|withdraw|3
    2027-03-02 11:00|2|look
    2027-03-02 11:00|1|look
    """

  output = """
    2027-03-02 10:30  county 2 has 0 active and 1 pending
      line 3: move pending

    2027-03-02 11:00  county 2 has 0 active and 0 pending

    2027-03-02 11:00  county 1 has 1 active and 0 pending
      Ann Lee (1990-08-06) at 12 Elm St, precinct 1-2

    Ann Lee (1990-08-06): active at 12 Elm St, precinct 1-2
      registered 2027-03-01
      address 12 Elm St, precinct 1-2
      address 5 Oak Ave, precinct 2-1
      line 1: registration completed
      line 3: move cancelled, as it was withdrawn

    Registrations  1 completed, 0 cancelled
    Moves          0 completed, 1 cancelled
    Retirements    0 completed, 0 cancelled
    Voters         1 active, 0 retired
    Duplicates     0 merged

    """

  expect_played(script, "--counties 2 {calm}", output)
}

test "withdrawing one move leaves an earlier one pending" with scenarios {
  script = """
    2027-03-01 09:00|1|register|Ann Lee|1990-08-06|2|12 Elm St
    2027-03-02 08:00|1|down|2027-03-04 08:00
    2027-03-02 10:00|2|move|Ann Lee|1990-08-06|1|5 Oak Ave
    2027-03-02 10:20|2|move|Ann Lee|1990-08-06|3|9 River Way
    2027-03-02 10:21|2|withdraw|4
    2027-03-02 10:30|2|look
    """

  output = """
    2027-03-02 10:30  county 2 has 0 active and 1 pending
      line 3: move pending

    Ann Lee (1990-08-06): active at 5 Oak Ave, precinct 2-1
      registered 2027-03-01
      address 12 Elm St, precinct 1-2
      address 5 Oak Ave, precinct 2-1
      address 9 River Way, precinct 2-3
      line 1: registration completed
      line 3: move completed
      line 4: move cancelled, as it was withdrawn

    Registrations  1 completed, 0 cancelled
    Moves          1 completed, 1 cancelled
    Retirements    0 completed, 0 cancelled
    Voters         1 active, 0 retired
    Duplicates     0 merged

    """

  expect_played(script, "--counties 2 {calm}", output)
}

test "a withdrawal may come above its move, and leaves another voter's alone" with scenarios {
  script = """
    # The clerk typed the move for the wrong Lee.
    2027-03-02 10:05 | 2 | withdraw | 7
    2027-03-01 09:00 | 1 | register | Ann Lee | 1990-08-06 | 2 | 12 Elm St
    2027-03-01 09:10 | 1 | register | Anne Lee | 1990-08-08 | 1 | 40 Mill Rd

    2027-03-02 08:00 | 2 | cut | 2027-03-02 18:00
    2027-03-02 10:00 | 2 | move | Ann Lee | 1990-08-06 | 1 | 5 Oak Ave
    2027-03-02 10:05 | 2 | move | Anne Lee | 1990-08-08 | 1 | 5 Oak Ave
    2027-03-02 12:00 | 2 | look
    """

  output = """
    2027-03-02 12:00  county 2 has 0 active and 1 pending
      line 8: move pending

    Ann Lee (1990-08-06): active at 12 Elm St, precinct 1-2
      registered 2027-03-01
      address 12 Elm St, precinct 1-2
      address 5 Oak Ave, precinct 2-1
      line 3: registration completed
      line 7: move cancelled, as it was withdrawn

    Anne Lee (1990-08-08): active at 5 Oak Ave, precinct 2-1
      registered 2027-03-01
      address 40 Mill Rd, precinct 1-1
      address 5 Oak Ave, precinct 2-1
      line 4: registration completed
      line 8: move completed

    Registrations  2 completed, 0 cancelled
    Moves          1 completed, 1 cancelled
    Retirements    0 completed, 0 cancelled
    Voters         2 active, 0 retired
    Duplicates     0 merged

    """

  expect_played(script, "--counties 2 {calm}", output)
}

test "a move may be withdrawn twice, even for someone who isn't registered" with scenarios {
  script = """
    2027-03-01 08:00|2|cut|2027-03-02 08:00
    2027-03-01 10:00|2|move|Ann Lee|1990-08-06|1|5 Oak Ave
    2027-03-01 10:01|2|withdraw|2
    2027-03-01 15:00|2|withdraw|2
    2027-03-01 16:00|2|look
    """

  output = """
    2027-03-01 16:00  county 2 has 0 active and 0 pending

    Ann Lee (1990-08-06): not registered
      line 2: move cancelled, as it was withdrawn

    Registrations  0 completed, 0 cancelled
    Moves          0 completed, 1 cancelled
    Retirements    0 completed, 0 cancelled
    Voters         0 active, 0 retired
    Duplicates     0 merged

    """

  expect_played(script, "--counties 2 {calm}", output)
}

test "a withdrawal waits on the desk while its office is down" with scenarios {
  script = """
    2027-03-01 09:00|1|register|Ann Lee|1990-08-06|2|12 Elm St
    2027-03-02 08:00|2|cut|2027-03-04 08:00
    2027-03-02 10:00|2|move|Ann Lee|1990-08-06|1|5 Oak Ave
    2027-03-02 10:30|2|down|2027-03-03 09:00
    2027-03-02 11:00|2|withdraw|3
    2027-03-03 08:59|2|look
    2027-03-03 09:00|2|look
    """

  output = """
    2027-03-03 08:59  county 2 is down

    2027-03-03 09:00  county 2 has 0 active and 0 pending

    Ann Lee (1990-08-06): active at 12 Elm St, precinct 1-2
      registered 2027-03-01
      address 12 Elm St, precinct 1-2
      address 5 Oak Ave, precinct 2-1
      line 1: registration completed
      line 3: move cancelled, as it was withdrawn

    Registrations  1 completed, 0 cancelled
    Moves          0 completed, 1 cancelled
    Retirements    0 completed, 0 cancelled
    Voters         1 active, 0 retired
    Duplicates     0 merged

    """

  expect_played(script, "--counties 2 {calm}", output)
}

test "a completed move is revised by its withdrawal, and the voter goes back at the next sync"
    with scenarios {
  script = """
    2027-03-01 09:00|1|register|Ann Lee|1990-08-06|2|12 Elm St
    2027-03-01 10:00|2|move|Ann Lee|1990-08-06|1|5 Oak Ave
    2027-03-01 11:00|2|withdraw|2
    2027-03-01 11:30|2|withdraw|2
    2027-03-01 13:00|2|register|Bo Lee|1990-08-07|1|5 Oak Ave
    """

  trace = """
    2027-03-01 10:02  county 2 closes form 0: completed
    2027-03-01 11:00  county 2 withdraws form 0
    2027-03-01 11:00  county 2 deactivates ann lee (1990-08-06) in precinct 2-1
    2027-03-01 11:00  county 2 revises form 0: cancelled, as it was withdrawn
    2027-03-01 11:59  county 1 activates ann lee (1990-08-06) in precinct 1-2
    2027-03-01 13:00  county 2 takes form 1: registration of "Bo Lee" (1990-08-07) in precinct 2-1
    2027-03-01 13:00  county 2 activates bo lee (1990-08-07) in precinct 2-1
    2027-03-01 13:00  county 2 closes form 1: completed
    Ann Lee (1990-08-06): active at 12 Elm St, precinct 1-2
    """

  with_tool(() => expect play(script, "--counties 2 --trace {calm}").stdout.contains(trace))
}

test "no look lists a withdrawal, or a move that has been withdrawn" (
  entries: Entries,
  trouble: Trouble,
) with scenarios {
  set_time_limit(120s)
  script = script_model.script(entries) + script_model.all_looks()
  with_tool(() => {
    run = play(script, options_for(trouble))
    expect run.exit_code == 0
    for look in split_looks(run.stdout).0 {
      rows = look.lines().filter_map(line => line.strip_prefix("  line "))
      expect look.contains(" and {rows.size} pending") or look.contains(" is down")
      for row in rows {
        line = row.cut(':').0.to_int() else panic("a row begins with its line number")
        expect line <= entries.size
        expect not script_model.is_withdrawn(entries, line, look.cut_text("  ").0)
      }
    }
  })
}

test "a second withdrawal leaves no trace, and the voter is on no roll until the sync"
    with scenarios {
  script = """
    2027-03-01 09:00|1|register|Ann Lee|1990-08-06|2|12 Elm St
    2027-03-01 10:00|2|move|Ann Lee|1990-08-06|1|5 Oak Ave
    2027-03-01 11:00|2|withdraw|2
    2027-03-01 11:30|2|withdraw|2
    2027-03-01 11:30|1|look
    2027-03-01 13:00|2|register|Bo Ng|1990-08-07|1|7 Oak Ave
    """

  output = """
    2027-03-01 09:00  county 1 takes form 0: registration of "Ann Lee" (1990-08-06) in precinct 1-2
    2027-03-01 09:00  county 1 activates ann lee (1990-08-06) in precinct 1-2
    2027-03-01 09:00  county 1 closes form 0: completed
    2027-03-01 10:00  county 2 takes form 0: move of "Ann Lee" (1990-08-06) in precinct 2-1
    2027-03-01 10:01  county 1 deactivates ann lee (1990-08-06) in precinct 1-2
    2027-03-01 10:02  county 2 activates ann lee (1990-08-06) in precinct 2-1
    2027-03-01 10:02  county 2 closes form 0: completed
    2027-03-01 11:00  county 2 withdraws form 0
    2027-03-01 11:00  county 2 deactivates ann lee (1990-08-06) in precinct 2-1
    2027-03-01 11:00  county 2 revises form 0: cancelled, as it was withdrawn
    2027-03-01 11:30  county 1 has 0 active and 0 pending

    2027-03-01 11:59  county 1 activates ann lee (1990-08-06) in precinct 1-2
    2027-03-01 13:00  county 2 takes form 1: registration of "Bo Ng" (1990-08-07) in precinct 2-1
    2027-03-01 13:00  county 2 activates bo ng (1990-08-07) in precinct 2-1
    2027-03-01 13:00  county 2 closes form 1: completed
    Ann Lee (1990-08-06): active at 12 Elm St, precinct 1-2
      registered 2027-03-01
      address 12 Elm St, precinct 1-2
      address 5 Oak Ave, precinct 2-1
      line 1: registration completed
      line 2: move cancelled, as it was withdrawn

    Bo Ng (1990-08-07): active at 7 Oak Ave, precinct 2-1
      registered 2027-03-01
      address 7 Oak Ave, precinct 2-1
      line 6: registration completed

    Registrations  2 completed, 0 cancelled
    Moves          0 completed, 1 cancelled
    Retirements    0 completed, 0 cancelled
    Voters         2 active, 0 retired
    Duplicates     0 merged

    """

  expect_played(script, "--counties 2 {calm} --trace", output)
}
