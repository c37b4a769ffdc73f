// A script's crashes and cuts.
import server/scenarios
import ../main { with_tool }
import ./commands { calm, expect_played, play }

test "a retirement that waits out a long crash cancels a later move" with scenarios {
  script = """
    2027-03-01 09:00|1|register|Priya Nguyen|1990-08-06|1|12 Elm St
    2027-03-02 08:00|3|down|2027-03-10 08:00
    2027-03-02 10:00|3|retire|Priya Nguyen|1990-08-06
    2027-03-03 10:00|2|move|Priya Nguyen|1990-08-06|2|5 Oak Ave
    2027-03-05 12:00|2|look
    2027-03-05 12:00|3|look
    2027-03-11 12:00|2|look
    """

  output = """
    2027-03-05 12:00  county 2 has 1 active and 0 pending
      Priya Nguyen (1990-08-06) at 5 Oak Ave, precinct 2-2

    2027-03-05 12:00  county 3 is down

    2027-03-11 12:00  county 2 has 0 active and 0 pending

    Priya Nguyen (1990-08-06): retired
      registered 2027-03-01
      address 12 Elm St, precinct 1-1
      address 5 Oak Ave, precinct 2-2
      line 1: registration completed
      line 3: retirement completed
      line 4: move cancelled, as the record has been retired

    Registrations  1 completed, 0 cancelled
    Moves          0 completed, 1 cancelled
    Retirements    1 completed, 0 cancelled
    Voters         0 active, 1 retired
    Duplicates     0 merged

    """

  expect_played(script, "--counties 3 {calm}", output)
}

test "a crash that begins as another ends continues it" with scenarios {
  script = """
    2027-03-01 10:00|1|down|2027-03-01 10:01
    2027-03-01 09:00|1|down|2027-03-01 10:00
    """

  trace = "2027-03-01 09:00  county 1 crashes\n2027-03-01 10:01  county 1 restarts\nRegistrations"
  with_tool(() => expect play(script, "--trace {calm}").stdout.starts_with(trace))
}

test "an office that's cut off goes on working, and keeps a voter who has moved away"
    with scenarios {
  script = """
    2027-03-01 09:00|1|register|Ann Lee|1990-08-06|2|12 Elm St
    2027-03-01 11:00|1|cut|2027-03-04 08:00
    2027-03-01 11:30|2|move|Ann Lee|1990-08-06|1|5 Oak Ave
    2027-03-01 11:45|1|register|Wei Okafor|1948-11-30|1|1 Mill Rd
    2027-03-03 12:00|2|look
    2027-03-03 12:00|1|look
    2027-03-04 12:00|1|look
    2027-03-04 12:00|2|look
    """

  output = """
    2027-03-03 12:00  county 2 has 0 active and 1 pending
      line 3: move pending

    2027-03-03 12:00  county 1 has 2 active and 0 pending
      Wei Okafor (1948-11-30) at 1 Mill Rd, precinct 1-1
      Ann Lee (1990-08-06) at 12 Elm St, precinct 1-2

    2027-03-04 12:00  county 1 has 1 active and 0 pending
      Wei Okafor (1948-11-30) at 1 Mill Rd, precinct 1-1

    2027-03-04 12:00  county 2 has 1 active and 0 pending
      Ann Lee (1990-08-06) at 5 Oak Ave, precinct 2-1

    Ann Lee (1990-08-06): active at 5 Oak Ave, precinct 2-1
      registered 2027-03-01
      address 12 Elm St, precinct 1-2
      address 5 Oak Ave, precinct 2-1
      line 1: registration completed
      line 3: move completed

    Wei Okafor (1948-11-30): active at 1 Mill Rd, precinct 1-1
      registered 2027-03-01
      address 1 Mill Rd, precinct 1-1
      line 4: registration completed

    Registrations  2 completed, 0 cancelled
    Moves          1 completed, 0 cancelled
    Retirements    0 completed, 0 cancelled
    Voters         2 active, 0 retired
    Duplicates     0 merged

    """

  expect_played(script, "--counties 2 {calm}", output)
}

test "a trace shows crashes that overlap as one, and a cut" with scenarios {
  script = """
    2027-03-01 09:00|1|register|Ann Lee|1990-08-06|2|12 Elm St
    2027-03-01 09:00|1|down|2027-03-02 09:00
    2027-03-01 15:00|1|down|2027-03-04 10:30
    2027-03-02 12:00|1|down|2027-03-02 13:00
    2027-03-04 10:29|1|look
    2027-03-04 10:30|1|look
    2027-03-05 20:00|1|cut|2027-03-07 06:00
    2027-03-06 11:00|1|move|Ann Lee|1990-08-06|3|5 Oak Ave
    """

  output = """
    2027-03-01 09:00  county 1 crashes
    2027-03-04 10:29  county 1 is down

    2027-03-04 10:30  county 1 restarts
    2027-03-04 10:30  county 1 takes form 0: registration of "Ann Lee" (1990-08-06) in precinct 1-2, filled in 2027-03-01 09:00
    2027-03-04 10:30  county 1 activates ann lee (1990-08-06) in precinct 1-2
    2027-03-04 10:30  county 1 closes form 0: completed
    2027-03-04 10:30  county 1 has 1 active and 0 pending
      Ann Lee (1990-08-06) at 12 Elm St, precinct 1-2

    2027-03-05 20:00  county 1 is cut off
    2027-03-06 11:00  county 1 takes form 1: move of "Ann Lee" (1990-08-06) in precinct 1-3
    2027-03-06 11:00  county 1 deactivates ann lee (1990-08-06) in precinct 1-2
    2027-03-06 11:00  county 1 activates ann lee (1990-08-06) in precinct 1-3
    2027-03-06 11:00  county 1 closes form 1: completed
    2027-03-07 06:00  county 1 is reconnected
    Ann Lee (1990-08-06): active at 5 Oak Ave, precinct 1-3
      registered 2027-03-01
      address 12 Elm St, precinct 1-2
      address 5 Oak Ave, precinct 1-3
      line 1: registration completed
      line 8: move completed

    Registrations  1 completed, 0 cancelled
    Moves          1 completed, 0 cancelled
    Retirements    0 completed, 0 cancelled
    Voters         1 active, 0 retired
    Duplicates     0 merged

    """

  expect_played(script, "--counties 1 --crashes 0 --trace", output)
}

test "cuts that overlap or touch are one, which ends on time while the office is down"
    with scenarios {
  script = """
    2027-03-01 09:00|2|cut|2027-03-01 12:00
    2027-03-01 10:00|2|cut|2027-03-01 11:00
    2027-03-01 12:00|2|cut|2027-03-01 13:00
    2027-03-01 11:30|2|down|2027-03-01 14:00
    """

  trace = """
    2027-03-01 09:00  county 2 is cut off
    2027-03-01 11:30  county 2 crashes
    2027-03-01 13:00  county 2 is reconnected
    2027-03-01 14:00  county 2 restarts
    Registrations
    """

  with_tool(() => expect play(script, "--trace {calm}").stdout.starts_with(trace))
}

test "a cut loses what's sent or would arrive from TIME's minute until UNTIL's" with scenarios {
  // County 2 asks at 9:10, county 1 replies at 9:11, and that arrives at 9:12.
  forms = "2027-03-01 09:10|2|register|Ann Lee|1990-08-06|1|x\n2027-03-01 09:12|2|look"
  county = each(1, 2)
  minute = each(9..=13)
  cut = "2027-03-01 09:{minute.zero_pad(2)}|{county}|cut|2027-03-01 09:{minute + 1}"
  is_lost = (county, minute) is (2, 10) | (1, 11) | (2, 12)
  counts = if is_lost { "0 active and 1 pending" } else { "1 active and 0 pending" }
  with_tool(() => expect play("{forms}\n{cut}", "--counties 2 {calm}").stdout.contains(counts))
}

test "outages that touch are one, and a form waits until both offices are in touch" with scenarios {
  script = """
    2027-03-01 09:00|2|cut|2027-03-01 12:00
    2027-03-01 12:00|2|cut|2027-03-01 13:00
    2027-03-01 10:00|2|register|Ann Lee|1990-08-06|1|5 Oak Ave
    2027-03-01 11:30|2|down|2027-03-01 14:00
    2027-03-01 14:00|2|down|2027-03-01 14:30
    2027-03-01 13:00|1|cut|2027-03-01 15:00
    2027-03-01 14:30|2|look
    """

  output = """
    2027-03-01 09:00  county 2 is cut off
    2027-03-01 10:00  county 2 takes form 0: registration of "Ann Lee" (1990-08-06) in precinct 2-1
    2027-03-01 11:30  county 2 crashes
    2027-03-01 13:00  county 1 is cut off
    2027-03-01 13:00  county 2 is reconnected
    2027-03-01 14:30  county 2 restarts
    2027-03-01 14:30  county 2 has 0 active and 1 pending
      line 3: registration pending

    2027-03-01 15:00  county 1 is reconnected
    2027-03-01 16:00  county 2 activates ann lee (1990-08-06) in precinct 2-1
    2027-03-01 16:00  county 2 closes form 0: completed
    Ann Lee (1990-08-06): active at 5 Oak Ave, precinct 2-1
      registered 2027-03-01
      address 5 Oak Ave, precinct 2-1
      line 3: registration completed

    Registrations  1 completed, 0 cancelled
    Moves          0 completed, 0 cancelled
    Retirements    0 completed, 0 cancelled
    Voters         1 active, 0 retired
    Duplicates     0 merged

    """

  expect_played(script, "--counties 2 {calm} --trace", output)
}
