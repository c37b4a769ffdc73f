// What a look shows of an office.
import server/scenarios
import ../main { with_tool }
import ../script_model { Entries }
import ./commands { Trouble, calm, expect_played, options_for, play, split_looks }

test "looks show the end of their minute, and a moving voter is on one roll at most"
    with scenarios {
  script = """
    2027-03-01 09:00|1|look
    2027-03-01 09:00|1|register|Ann Lee|1990-08-06|2|12 Elm St
    2027-03-01 11:30|2|move|ANN LEE|1990-08-06|1|5 Oak Ave
    2027-03-01 11:30|2|look
    2027-03-01 11:30|1|look
    2027-03-01 11:31|1|look
    2027-03-01 11:31|2|look
    2027-03-01 11:32|1|look
    2027-03-01 11:32|2|look
    """

  looks = """
    2027-03-01 09:00  county 1 has 1 active and 0 pending
      Ann Lee (1990-08-06) at 12 Elm St, precinct 1-2

    2027-03-01 11:30  county 2 has 0 active and 1 pending
      line 3: move pending

    2027-03-01 11:30  county 1 has 1 active and 0 pending
      Ann Lee (1990-08-06) at 12 Elm St, precinct 1-2

    2027-03-01 11:31  county 1 has 0 active and 0 pending

    2027-03-01 11:31  county 2 has 0 active and 1 pending
      line 3: move pending

    2027-03-01 11:32  county 1 has 0 active and 0 pending

    2027-03-01 11:32  county 2 has 1 active and 0 pending
      Ann Lee (1990-08-06) at 5 Oak Ave, precinct 2-1

    Ann Lee (1990-08-06): active at 5 Oak Ave, precinct 2-1
    """

  with_tool(() => expect play(script, "--counties 2 {calm}").stdout.starts_with(looks))
}

test "a look lists voters by precinct and forms by line, in a script from Windows" with scenarios {
  script = """
    2028-02-29 16:00|1|look
    2028-02-29 09:00|1|register|Zoë O'Brien|1990-08-06|2|3 Elm St
    2028-02-29 09:05|1|register|Ann Lee|1990-08-06|10|5 Oak Ave
    2028-02-29 09:10|1|register|Émile Roy|1990-08-06|2|8 Mill Rd
    2028-02-29 09:15|1|register|Ann Lee|1948-11-30|10|5 Oak Ave
    2028-02-29 09:20|1|retire|Zoe O’Brien|1990-08-06
    2028-02-29 09:25|1|register|Zoe OBrien|1990-08-06|2|4 Elm St
    2028-02-29 08:00|2|down|2028-03-15 00:00
    2028-02-29 15:00|1|move|Søren Lee|1990-08-07|1|2 River Way
    2028-02-29 14:00|1|register|Soren Lee|1990-08-07|1|1 River Way
    """

  output = """
    2028-02-29 16:00  county 1 has 4 active and 2 pending
      Émile Roy (1990-08-06) at 8 Mill Rd, precinct 1-2
      Zoë O'Brien (1990-08-06) at 4 Elm St, precinct 1-2
      Ann Lee (1948-11-30) at 5 Oak Ave, precinct 1-10
      Ann Lee (1990-08-06) at 5 Oak Ave, precinct 1-10
      line 9: move pending
      line 10: registration pending

    Ann Lee (1948-11-30): active at 5 Oak Ave, precinct 1-10
      registered 2028-02-29
      address 5 Oak Ave, precinct 1-10
      line 5: registration completed

    Ann Lee (1990-08-06): active at 5 Oak Ave, precinct 1-10
      registered 2028-02-29
      address 5 Oak Ave, precinct 1-10
      line 3: registration completed

    Émile Roy (1990-08-06): active at 8 Mill Rd, precinct 1-2
      registered 2028-02-29
      address 8 Mill Rd, precinct 1-2
      line 4: registration completed

    Soren Lee (1990-08-07): active at 2 River Way, precinct 1-1
      registered 2028-02-29
      address 1 River Way, precinct 1-1
      address 2 River Way, precinct 1-1
      line 10: registration completed
      line 9: move completed

    Zoë O'Brien (1990-08-06): active at 4 Elm St, precinct 1-2
      registered 2028-02-29
      address 3 Elm St, precinct 1-2
      address 4 Elm St, precinct 1-2
      line 2: registration completed
      line 6: retirement completed
      line 7: registration completed

    Registrations  6 completed, 0 cancelled
    Moves          1 completed, 0 cancelled
    Retirements    1 completed, 0 cancelled
    Voters         5 active, 0 retired
    Duplicates     1 merged

    """

  expect_played(script.replace("\n", "\r\n"), "--counties 2 {calm}", output)
}

test "looks don't change the run, and those in one minute show a voter once at most" (
  entries: Entries,
  trouble: Trouble,
) with scenarios {
  set_time_limit(120s)

  // Both runs last for the same days.
  script = script_model.script(entries) + "2028-02-28 00:00|1|look\n2028-02-29 00:00|1|look\n"
  with_tool(() => {
    options = "--trace {options_for(trouble)}"
    (looks, rest) = split_looks(play(script + script_model.all_looks(), options).stdout)
    expect rest == split_looks(play(script, options).stdout).1
    expect rest.ends_with(script_model.report(entries))

    // The model's voters have different birth dates. A look that's repeated counts once.
    var shown = Set<(Text, Text)>()
    for look in Set.of(looks) {
      for line in look.lines() {
        born = line.cut('(').1?.cut(')').0 else continue
        expect shown.add((look.cut_text("  ").0, born))
      }
    }
  })
}
