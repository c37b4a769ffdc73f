// The report at the end of a script's run, and which names in it are one voter.
import server/scenarios
import ../main { with_tool }
import ../script_model { Entries }
import ./commands { Trouble, calm, expect_played, options_for, play, split_looks }

test "a script's report has one entry for a voter who was typed three ways" with scenarios {
  script = """
    # One voter, typed three ways in three counties. The lines are out of order.
    2027-03-02 10:15 | 2 | move | Jose Nunez | 1962-01-15 | 1 | 5 Oak Ave

    2024-10-07 18:30 | 3 | register | JOSE NUNEZ | 1962-01-15 | 12 | 40 Mill Rd, Apt #2
    2023-05-02 09:41 | 1 | register | José Núñez | 1962-01-15 | 2 | 12 Elm St
    2025-06-30 11:00 | 1 | move | José Núñez | 1962-01-15 | 2 | 12 Elm St
    2027-03-02 10:15 | 4 | register | José Núñez | 1990-08-06 | 3 | 9 River Way
    """

  output = """
    José Núñez (1962-01-15): active at 5 Oak Ave, precinct 2-1
      registered 2023-05-02
      address 12 Elm St, precinct 1-2
      address 40 Mill Rd, Apt #2, precinct 3-12
      address 5 Oak Ave, precinct 2-1
      line 5: registration completed
      line 4: registration completed
      line 6: move completed
      line 2: move completed

    José Núñez (1990-08-06): active at 9 River Way, precinct 4-3
      registered 2027-03-02
      address 9 River Way, precinct 4-3
      line 7: registration completed

    Registrations  3 completed, 0 cancelled
    Moves          2 completed, 0 cancelled
    Retirements    0 completed, 0 cancelled
    Voters         2 active, 0 retired
    Duplicates     1 merged

    """

  expect_played(script, "", output)
}

test "a report has forms and addresses in the order that they take effect" with scenarios {
  script = """
    2027-03-01 09:00|3|move|Ann Lee|1990-08-06|1|7 School Ln
    2027-03-01 09:00|2|register|ANN LEE|1990-08-06|2|12 Elm St
    2027-03-01 09:00|1|move|Ann Lee|1990-08-06|1|5 Oak Ave
    2027-03-01 09:00|3|retire|Ann Lee|1990-08-06
    2027-03-01 09:01|2|move|Ann Lee|1990-08-06|2|12 elm st
    2027-03-01 23:59|2|move|Wei Okafor|1948-11-30|3|1 Mill Rd
    2027-03-01 00:00|1|retire|wei okafor|1948-11-30
    """

  output = """
    ANN LEE (1990-08-06): retired
      registered 2027-03-01
      address 5 Oak Ave, precinct 1-1
      address 12 Elm St, precinct 2-2
      address 7 School Ln, precinct 3-1
      address 12 elm st, precinct 2-2
      line 3: move cancelled, as the voter isn't registered
      line 2: registration completed
      line 1: move completed
      line 4: retirement completed
      line 5: move cancelled, as the record has been retired

    wei okafor (1948-11-30): not registered
      line 7: retirement cancelled, as the voter isn't registered
      line 6: move cancelled, as the voter isn't registered

    Registrations  1 completed, 0 cancelled
    Moves          1 completed, 3 cancelled
    Retirements    1 completed, 1 cancelled
    Voters         0 active, 1 retired
    Duplicates     0 merged

    """

  expect_played(script, "--counties 3 --seed 7 --drop 100 --delay 3000 --crashes 50", output)
}

test "voters go by their normalized names' code points, and not by how they're typed"
    with scenarios {
  names = ["7", "Ann Lee", "anna", "Émile", "ZOE", "Ёж", "\u{e000}x", "𠮷"]
  script =
    names.reversed().map(name => "2027-03-01 09:00|1|register|{name}|1990-08-06|1|x\n").join("")
  with_tool(() => {
    output = play(script + "2027-03-01 09:00|1|look", "--counties 1 {calm}").stdout
    listed =
      output.lines().filter(line => line.contains(" (")).map(line => line.cut_text(" (").0.trim())
    expect listed.join(",") == "{names.join(",")},{names.join(",")}"
  })
}

test "a name with Þ and its plain spelling are one voter" with scenarios {
  script = """
    2027-03-01 09:00|1|register|Þóra Guðmundsdóttir|1990-08-06|2|12 Elm St
    2027-03-02 09:00|2|register|Thora Gudmundsdottir|1990-08-06|1|5 Oak Ave
    """

  output = """
    Þóra Guðmundsdóttir (1990-08-06): active at 5 Oak Ave, precinct 2-1
      registered 2027-03-01
      address 12 Elm St, precinct 1-2
      address 5 Oak Ave, precinct 2-1
      line 1: registration completed
      line 2: registration completed

    Registrations  2 completed, 0 cancelled
    Moves          0 completed, 0 cancelled
    Retirements    0 completed, 0 cancelled
    Voters         1 active, 0 retired
    Duplicates     1 merged

    """

  expect_played(script, "", output)
}

test "Þ matches and sorts as th, anywhere in a name" with scenarios {
  script = """
    2027-03-01 09:00|1|register|Una Berg|1990-08-06|1|1 Mill Rd
    2027-03-01 09:05|1|register|ÞÓR BERG|1990-08-06|1|2 Mill Rd
    2027-03-01 09:10|1|register|Tor Berg|1990-08-06|1|3 Mill Rd
    2027-03-01 09:15|1|register|Hafthor Berg|1990-08-06|1|4 Mill Rd
    2027-03-01 09:20|1|retire|Hafþór Berg|1990-08-06
    2027-03-01 09:30|1|look
    """

  output = """
    2027-03-01 09:30  county 1 has 3 active and 0 pending
      ÞÓR BERG (1990-08-06) at 2 Mill Rd, precinct 1-1
      Tor Berg (1990-08-06) at 3 Mill Rd, precinct 1-1
      Una Berg (1990-08-06) at 1 Mill Rd, precinct 1-1

    Hafthor Berg (1990-08-06): retired
      registered 2027-03-01
      address 4 Mill Rd, precinct 1-1
      line 4: registration completed
      line 5: retirement completed

    ÞÓR BERG (1990-08-06): active at 2 Mill Rd, precinct 1-1
      registered 2027-03-01
      address 2 Mill Rd, precinct 1-1
      line 2: registration completed

    Tor Berg (1990-08-06): active at 3 Mill Rd, precinct 1-1
      registered 2027-03-01
      address 3 Mill Rd, precinct 1-1
      line 3: registration completed

    Una Berg (1990-08-06): active at 1 Mill Rd, precinct 1-1
      registered 2027-03-01
      address 1 Mill Rd, precinct 1-1
      line 1: registration completed

    Registrations  4 completed, 0 cancelled
    Moves          0 completed, 0 cancelled
    Retirements    1 completed, 0 cancelled
    Voters         3 active, 1 retired
    Duplicates     0 merged

    """

  expect_played(script, "--counties 2 {calm}", output)
}

test "a report is the model's, whatever the faults, crashes and cuts" (
  entries: Entries,
  trouble: Trouble,
) with scenarios {
  set_time_limit(120s)
  with_tool(() => {
    run = play(script_model.script(entries), options_for(trouble))
    expect run.exit_code == 0 and split_looks(run.stdout).1 == script_model.report(entries)
  })
}

test "matching is exact, so Müller isn't Mueller, and Hùng is Hưng" with scenarios {
  script = """
    2027-03-01 09:00|1|register|Eva Müller|1990-08-06|1|1 Elm St
    2027-03-01 09:10|2|register|Eva Mueller|1990-08-06|1|2 Oak Ave
    2027-03-01 09:20|3|register|Hùng Le|1984-01-15|1|3 Mill Rd
    2027-03-01 09:30|4|register|Hưng Le|1984-01-15|1|4 River Way
    """

  output = """
    Eva Mueller (1990-08-06): active at 2 Oak Ave, precinct 2-1
      registered 2027-03-01
      address 2 Oak Ave, precinct 2-1
      line 2: registration completed

    Eva Müller (1990-08-06): active at 1 Elm St, precinct 1-1
      registered 2027-03-01
      address 1 Elm St, precinct 1-1
      line 1: registration completed

    Hùng Le (1984-01-15): active at 4 River Way, precinct 4-1
      registered 2027-03-01
      address 3 Mill Rd, precinct 3-1
      address 4 River Way, precinct 4-1
      line 3: registration completed
      line 4: registration completed

    Registrations  4 completed, 0 cancelled
    Moves          0 completed, 0 cancelled
    Retirements    0 completed, 0 cancelled
    Voters         3 active, 0 retired
    Duplicates     1 merged

    """

  expect_played(script, "--counties 4", output)
}
