// A move that's withdrawn before its request has left takes nobody off another office's roll.
import server/scenarios
import ../main { with_tool }
import ./commands { Trouble, calm, expect_played, options_for, play, split_looks }

// Ann and Bo are on the roll of county 1, their home office. County 2 takes moves for them while
// it's out of touch from 8:00 to 12:00, and any withdrawals come by 12:00.
table Mover | person: Str {
  ann       | "Ann Lee|1990-08-05"
  bo        | "Bo Ng|1990-08-08"
}

type Hour = Int where 8 <= it <= 11
type Wait = Int where 1 <= it <= 4
data Move { voter: Mover, hour: Hour, withdrawn_after: Wait? }
type Moves = List<Move> where it.size <= 8

fn at_hour(hour: Int) -> Text { "2027-03-02 {hour.zero_pad(2)}:00" }

// Each move's precinct is its line number.
fn morning_script(moves: [Move]) -> Text {
  var script = ""
  for index, move in moves {
    script.add("{at_hour(move.hour)}|2|move|{move.voter.person}|{index + 1}|x\n")
  }

  for index, move in moves {
    wait = move.withdrawn_after else continue
    script.add("{at_hour(min(move.hour + wait, 12))}|2|withdraw|{index + 1}\n")
  }

  for voter in Mover.all {
    script.add("2027-03-01 09:00|1|register|{voter.person}|1|x\n")
  }

  script
}

type Outage = down | cut | both

test "a move and its withdrawal can both wait on the desk, and the move is closed during a cut"
    with scenarios {
  script = """
    2027-03-01 09:00|1|register|Ann Lee|1990-08-06|2|12 Elm St
    2027-03-01 09:30|2|down|2027-03-01 12:00
    2027-03-01 09:30|2|cut|2027-03-01 13:00
    2027-03-01 10:00|2|move|Ann Lee|1990-08-06|1|5 Oak Ave
    2027-03-01 11:00|2|withdraw|4
    """

  trace = """
    2027-03-01 12:00  county 2 restarts
    2027-03-01 12:00  county 2 takes form 0: move of "Ann Lee" (1990-08-06) in precinct 2-1, filled in 2027-03-01 10:00
    2027-03-01 12:00  county 2 withdraws form 0
    2027-03-01 12:00  county 2 closes form 0: cancelled, as it was withdrawn
    2027-03-01 13:00  county 2 is reconnected
    Ann Lee (1990-08-06): active at 12 Elm St, precinct 1-2
    """

  with_tool(() => expect play(script, "--counties 2 --trace {calm}").stdout.contains(trace))
}

test "a move that's withdrawn on the desk keeps the voter on her roll" with scenarios {
  script = """
    2027-03-01 09:00|1|register|Ann Lee|1990-08-06|2|12 Elm St
    2027-03-02 08:00|2|down|2027-03-02 12:00
    2027-03-02 10:00|2|move|Ann Lee|1990-08-06|1|5 Oak Ave
    2027-03-02 10:05|2|withdraw|3
    2027-03-02 12:01|1|look
    2027-03-02 12:30|1|look
    2027-03-02 12:30|2|look
    """

  output = """
    2027-03-02 12:01  county 1 has 1 active and 0 pending
      Ann Lee (1990-08-06) at 12 Elm St, precinct 1-2

    2027-03-02 12:30  county 1 has 1 active and 0 pending
      Ann Lee (1990-08-06) at 12 Elm St, precinct 1-2

    2027-03-02 12:30  county 2 has 0 active and 0 pending

    Ann Lee (1990-08-06): active at 12 Elm St, precinct 1-2
      registered 2027-03-01
      address 12 Elm St, precinct 1-2
      address 5 Oak Ave, precinct 2-1
      line 1: registration completed
      line 3: move cancelled, as it was withdrawn

    Registrations  1 completed, 0 cancelled
    Moves          0 completed, 1 cancelled
    Retirements    0 completed, 0 cancelled
    Voters         1 active, 0 retired
    Duplicates     0 merged

    """

  expect_played(script, "--counties 2 {calm}", output)
}

test "a form that's ahead of a withdrawal on the desk doesn't let its move out" with scenarios {
  script = """
    2027-03-01 09:00|1|register|Ann Lee|1990-08-06|2|12 Elm St
    2027-03-01 09:05|1|register|Bo Ng|1990-08-06|2|14 Elm St
    2027-03-02 08:00|2|cut|2027-03-02 11:00
    2027-03-02 09:00|2|move|Ann Lee|1990-08-06|1|5 Oak Ave
    2027-03-02 10:00|2|down|2027-03-02 12:00
    2027-03-02 10:10|2|move|Ann Lee|1990-08-06|3|9 River Way
    2027-03-02 10:15|2|move|Bo Ng|1990-08-06|1|7 Oak Ave
    2027-03-02 10:20|2|withdraw|4
    2027-03-02 10:21|2|withdraw|6
    2027-03-02 12:01|1|look
    2027-03-02 12:02|2|look
    2027-03-02 12:05|2|cut|2027-03-09 08:00
    2027-03-08 12:00|1|look
    """

  output = """
    2027-03-02 12:01  county 1 has 1 active and 0 pending
      Ann Lee (1990-08-06) at 12 Elm St, precinct 1-2

    2027-03-02 12:02  county 2 has 1 active and 0 pending
      Bo Ng (1990-08-06) at 7 Oak Ave, precinct 2-1

    2027-03-08 12:00  county 1 has 1 active and 0 pending
      Ann Lee (1990-08-06) at 12 Elm St, precinct 1-2

    Ann Lee (1990-08-06): active at 12 Elm St, precinct 1-2
      registered 2027-03-01
      address 12 Elm St, precinct 1-2
      address 5 Oak Ave, precinct 2-1
      address 9 River Way, precinct 2-3
      line 1: registration completed
      line 4: move cancelled, as it was withdrawn
      line 6: move cancelled, as it was withdrawn

    Bo Ng (1990-08-06): active at 7 Oak Ave, precinct 2-1
      registered 2027-03-01
      address 14 Elm St, precinct 1-2
      address 7 Oak Ave, precinct 2-1
      line 2: registration completed
      line 7: move completed

    Registrations  2 completed, 0 cancelled
    Moves          1 completed, 2 cancelled
    Retirements    0 completed, 0 cancelled
    Voters         2 active, 0 retired
    Duplicates     0 merged

    """

  expect_played(script, "--counties 2 {calm}", output)
}

test "a move that's withdrawn during a random crash is only taken, withdrawn and closed"
    with scenarios {
  script = """
    2027-03-01 09:00|1|register|Ann Lee|1990-08-06|2|12 Elm St
    2027-03-01 10:00|2|move|Ann Lee|1990-08-06|1|5 Oak Ave
    2027-03-01 10:05|2|withdraw|2
    """

  trace = """
    2027-03-01 16:42  county 2 restarts
    2027-03-01 16:42  county 2 takes form 0: move of "Ann Lee" (1990-08-06) in precinct 2-1, filled in 2027-03-01 10:00
    2027-03-01 16:42  county 2 withdraws form 0
    2027-03-01 16:42  county 2 closes form 0: cancelled, as it was withdrawn
    Ann Lee (1990-08-06): active at 12 Elm St, precinct 1-2
    """

  options = "--seed 6 --counties 2 --drop 0 --repeat 0 --delay 0 --trace"
  with_tool(() => expect play(script, options).stdout.contains(trace))
}

test "nobody leaves a roll for moves that are withdrawn before their office is back in touch" (
  moves: Moves,
  outages: [Outage; 4],
  trouble: Trouble,
) with scenarios {
  set_time_limit(120s)

  // All of Ann's are withdrawn, and Bo's may go through.
  var script = morning_script(moves.map(move => {
    if move.voter is :ann {
      Move { ..move, withdrawn_after: move.withdrawn_after else 1 }
    } else {
      move
    }
  }))

  for index, outage in outages {
    for kind in ["down", "cut"] {
      if outage is :both or outage.name == kind {
        script.add("{at_hour(8 + index)}|2|{kind}|{at_hour(9 + index)}\n")
      }
    }
  }

  with_tool(() => {
    run = play(script, "--trace {options_for(trouble)}")
    expect run.exit_code == 0 and run.stdout.contains("county 1 activates ann lee")
    expect not run.stdout.contains("deactivates ann lee")
  })
}

test "a move takes one round trip after a restart, whatever else is withdrawn on the desk" (
  moves: Moves,
) with scenarios {
  set_time_limit(120s)
  script = morning_script(moves) + "{at_hour(8)}|2|down|{at_hour(12)}\n2027-03-02 12:02|2|look"
  in_order = moves.sorted_by(move => move.hour)
  with_tool(() => {
    look = split_looks(play(script, "--counties 3 {calm}").stdout).0[0]
    for voter in Mover.all {
      first = in_order.first_where(move => move.voter == voter) else continue
      expect look.contains(voter.person.cut('|').0) == (first.withdrawn_after is none)
    }
  })
}

test "a form waits just one round trip for a withdrawn move that's ahead of it on the desk"
    with scenarios {
  script = """
    2027-03-02 08:00|2|down|2027-03-02 12:00
    2027-03-02 10:00|2|move|Ann Lee|1990-08-06|1|5 Oak Ave
    2027-03-02 10:05|2|withdraw|2
    2027-03-02 10:10|2|register|Ann Lee|1990-08-06|1|5 Oak Ave
    """

  activation = "2027-03-02 12:04  county 2 activates ann lee"
  with_tool(() => expect play(script, "--counties 2 --trace {calm}").stdout.contains(activation))
}

test "an office holds back a move for another keeper, but completes and revises its own"
    with scenarios {
  script = """
    2027-03-01 09:00|1|register|Ann Lee|1990-08-06|2|12 Elm St
    2027-03-01 09:00|2|register|Bo Ng|1990-08-07|1|7 Oak Ave
    2027-03-02 08:00|2|down|2027-03-02 12:00
    2027-03-02 10:00|2|move|Ann Lee|1990-08-06|1|5 Oak Ave
    2027-03-02 10:05|2|withdraw|4
    2027-03-02 10:10|2|move|Ann Lee|1990-08-06|3|9 River Way
    2027-03-02 10:20|2|move|Bo Ng|1990-08-07|2|1 Mill Rd
    2027-03-02 10:25|2|withdraw|7
    2027-03-02 12:00|2|look
    2027-03-02 12:02|1|look
    """

  output = """
    2027-03-01 09:00  county 1 takes form 0: registration of "Ann Lee" (1990-08-06) in precinct 1-2
    2027-03-01 09:00  county 1 activates ann lee (1990-08-06) in precinct 1-2
    2027-03-01 09:00  county 1 closes form 0: completed
    2027-03-01 09:00  county 2 takes form 0: registration of "Bo Ng" (1990-08-07) in precinct 2-1
    2027-03-01 09:00  county 2 activates bo ng (1990-08-07) in precinct 2-1
    2027-03-01 09:00  county 2 closes form 0: completed
    2027-03-02 08:00  county 2 crashes
    2027-03-02 12:00  county 2 restarts
    2027-03-02 12:00  county 2 takes form 1: move of "Ann Lee" (1990-08-06) in precinct 2-1, filled in 2027-03-02 10:00
    2027-03-02 12:00  county 2 withdraws form 1
    2027-03-02 12:00  county 2 closes form 1: cancelled, as it was withdrawn
    2027-03-02 12:00  county 2 takes form 2: move of "Ann Lee" (1990-08-06) in precinct 2-3, filled in 2027-03-02 10:10
    2027-03-02 12:00  county 2 takes form 3: move of "Bo Ng" (1990-08-07) in precinct 2-2, filled in 2027-03-02 10:20
    2027-03-02 12:00  county 2 deactivates bo ng (1990-08-07) in precinct 2-1
    2027-03-02 12:00  county 2 activates bo ng (1990-08-07) in precinct 2-2
    2027-03-02 12:00  county 2 closes form 3: completed
    2027-03-02 12:00  county 2 withdraws form 3
    2027-03-02 12:00  county 2 deactivates bo ng (1990-08-07) in precinct 2-2
    2027-03-02 12:00  county 2 activates bo ng (1990-08-07) in precinct 2-1
    2027-03-02 12:00  county 2 revises form 3: cancelled, as it was withdrawn
    2027-03-02 12:00  county 2 has 1 active and 1 pending
      Bo Ng (1990-08-07) at 7 Oak Ave, precinct 2-1
      line 6: move pending

    2027-03-02 12:02  county 1 has 1 active and 0 pending
      Ann Lee (1990-08-06) at 12 Elm St, precinct 1-2

    2027-03-02 12:03  county 1 deactivates ann lee (1990-08-06) in precinct 1-2
    2027-03-02 12:04  county 2 activates ann lee (1990-08-06) in precinct 2-3
    2027-03-02 12:04  county 2 closes form 2: completed
    Ann Lee (1990-08-06): active at 9 River Way, precinct 2-3
      registered 2027-03-01
      address 12 Elm St, precinct 1-2
      address 5 Oak Ave, precinct 2-1
      address 9 River Way, precinct 2-3
      line 1: registration completed
      line 4: move cancelled, as it was withdrawn
      line 6: move completed

    Bo Ng (1990-08-07): active at 7 Oak Ave, precinct 2-1
      registered 2027-03-01
      address 7 Oak Ave, precinct 2-1
      address 1 Mill Rd, precinct 2-2
      line 2: registration completed
      line 7: move cancelled, as it was withdrawn

    Registrations  2 completed, 0 cancelled
    Moves          1 completed, 2 cancelled
    Retirements    0 completed, 0 cancelled
    Voters         2 active, 0 retired
    Duplicates     0 merged

    """

  expect_played(script, "--counties 2 {calm} --trace", output)
}

test "a seed gives the same faults to a script with outages and a held move" with scenarios {
  script = """
    2027-03-01 09:00|1|register|Ann Lee|1990-08-06|2|12 Elm St
    2027-03-02 08:00|2|down|2027-03-02 12:00
    2027-03-02 10:00|2|move|Ann Lee|1990-08-06|1|5 Oak Ave
    2027-03-02 10:05|2|withdraw|3
    2027-03-02 10:10|2|move|Ann Lee|1990-08-06|3|9 River Way
    2027-03-02 13:00|1|cut|2027-03-02 15:00
    """

  output = """
    2027-03-01 05:59  county 1 crashes
    2027-03-01 10:25  county 1 restarts
    2027-03-01 10:25  county 1 takes form 0: registration of "Ann Lee" (1990-08-06) in precinct 1-2, filled in 2027-03-01 09:00
    2027-03-01 10:25  county 1 activates ann lee (1990-08-06) in precinct 1-2
    2027-03-01 10:25  county 1 closes form 0: completed
    2027-03-01 19:58  county 2 crashes
    2027-03-02 00:59  county 1 crashes
    2027-03-02 04:12  county 2 restarts
    2027-03-02 04:37  county 1 restarts
    2027-03-02 08:00  county 2 crashes
    2027-03-02 12:00  county 2 restarts
    2027-03-02 12:00  county 2 takes form 0: move of "Ann Lee" (1990-08-06) in precinct 2-1, filled in 2027-03-02 10:00
    2027-03-02 12:00  county 2 withdraws form 0
    2027-03-02 12:00  county 2 closes form 0: cancelled, as it was withdrawn
    2027-03-02 12:00  county 2 takes form 1: move of "Ann Lee" (1990-08-06) in precinct 2-3, filled in 2027-03-02 10:10
    2027-03-02 13:00  county 1 is cut off
    2027-03-02 15:00  county 1 is reconnected
    2027-03-02 15:39  county 1 deactivates ann lee (1990-08-06) in precinct 1-2
    2027-03-02 16:51  county 2 activates ann lee (1990-08-06) in precinct 2-3
    2027-03-02 16:51  county 2 closes form 1: completed
    2027-03-02 18:59  county 1 crashes
    Ann Lee (1990-08-06): active at 9 River Way, precinct 2-3
      registered 2027-03-01
      address 12 Elm St, precinct 1-2
      address 5 Oak Ave, precinct 2-1
      address 9 River Way, precinct 2-3
      line 1: registration completed
      line 3: move cancelled, as it was withdrawn
      line 5: move completed

    Registrations  1 completed, 0 cancelled
    Moves          1 completed, 1 cancelled
    Retirements    0 completed, 0 cancelled
    Voters         1 active, 0 retired
    Duplicates     0 merged

    """

  expect_played(script, "--counties 2 --seed 5 --crashes 2 --trace", output)
}
