// What a trace says of made-up voters, and of forms that arrive out of turn.
import server/scenarios { run_command }
import ../main { with_tool }
import ./commands { expect_output }

test "a trace shows a move, step by step" with scenarios {
  steps = """
    2027-03-01 14:46  county 1 takes form 1: move of "Priya Nunez" (1990-08-06) in precinct 1-1
    2027-03-01 15:19  county 2 deactivates priya nunez (1990-08-06) in precinct 2-1
    2027-03-01 16:33  county 1 activates priya nunez (1990-08-06) in precinct 1-1
    2027-03-01 16:33  county 1 closes form 1: completed
    2027-03-01 21:59  county 1 crashes
    """

  with_tool(
    () => expect run_command("--days 1 --forms 3 --counties 2 --trace").stdout.contains(steps)
  )
}

test "in a trace, each voter is deactivated before they're activated again" with scenarios {
  with_tool(() => {
    options = "--days 4 --forms 30 --crashes 4 --drop 40 --repeat 40"
    output = run_command("{options} --trace").stdout
    var active = Set<Text>()
    for line in output.lines() {
      if line.cut_text(" activates ").1 is some(rest) {
        expect active.add(rest.cut_text(" in precinct").0)
      } else if line.cut_text(" deactivates ").1 is some(rest) {
        expect active.swap_remove(rest.cut_text(" in precinct").0)
      }
    }

    expect output.contains("  {active.size} active,")
    expect output.count(" takes form ") == 120 and output.count(" closes form ") == 120
    expect output.contains(": cancelled, as ")
    expect output.ends_with(run_command(options).stdout)  // Tracing doesn't change the run.
  })
}

test "a trace closes each form once, and its last word on each is what the summary counts"
    with scenarios {
  with_tool(() => {
    output = run_command("--days 4 --forms 30 --crashes 4 --drop 60 --trace").stdout
    var outcomes = Map<(Text, Text), Text>()
    for line in output.lines() {
      [_, _, "county", county, verb, "form", number, ..] = line.words().list() else continue
      if verb == "takes" { continue }
      outcome = line.cut_text(": ").1 else panic("it gives an outcome")
      earlier = outcomes.put((county, number), outcome)
      expect (verb == "closes") == (earlier is none) and earlier != outcome
    }

    // Each of the summary's rows ends like "3 cancelled".
    cancelled =
      output.lines().filter_map(line => line.strip_suffix(" cancelled")?.cut_last(' ').1?.to_int())
    expect cancelled.sum() == outcomes.count((_, outcome) => outcome != "completed")
    expect outcomes.size == 120 and output.contains(" revises form ")
  })
}

test "without crashes, forms are taken from 9:00 to 17:00" with scenarios {
  with_tool(() => {
    output = run_command("--days 1 --forms 200 --counties 1 --crashes 0 --trace").stdout
    takings = output.lines().filter(line => line.contains(" takes form "))
    hours = takings.filter_map(line => line.cut(' ').1?.cut(':').0.to_int())
    expect Set.of(hours) == Set.of([9, 10, 11, 12, 13, 14, 15, 16])
  })
}

test "a form that waits out a crash keeps the minute at which it was filled in" with scenarios {
  trace = """
    2027-03-01 02:59  county 1 crashes
    2027-03-01 13:37  county 1 restarts
    2027-03-01 13:37  county 1 takes form 0: registration of "Søren Nguyễn" (1985-06-13) in precinct 1-2, filled in 2027-03-01 09:41
    2027-03-01 13:37  county 1 activates soren nguyen (1985-06-13) in precinct 1-2
    2027-03-01 13:37  county 1 closes form 0: completed
    2027-03-01 14:21  county 1 takes form 1: move of "Søren Nguyễn" (1985-06-13) in precinct 1-3
    2027-03-01 14:21  county 1 deactivates soren nguyen (1985-06-13) in precinct 1-2
    2027-03-01 14:21  county 1 activates soren nguyen (1985-06-13) in precinct 1-3
    2027-03-01 14:21  county 1 closes form 1: completed
    2027-03-01 15:59  county 1 crashes
    2027-03-01 22:13  county 1 restarts
    2027-03-01 22:13  county 1 takes form 2: move of "Søren Nguyễn" (1985-06-13) in precinct 1-1, filled in 2027-03-01 16:26
    2027-03-01 22:13  county 1 deactivates soren nguyen (1985-06-13) in precinct 1-3
    2027-03-01 22:13  county 1 activates soren nguyen (1985-06-13) in precinct 1-1
    2027-03-01 22:13  county 1 closes form 2: completed
    1 day in 1 county, with seed 3

    Registrations  1 completed, 0 cancelled
    Moves          2 completed, 0 cancelled
    Retirements    0 completed, 0 cancelled
    Voters         1 active, 0 retired
    Duplicates     0 merged
    Messages       0 written, 0 dropped, 0 repeated
    Crashes        2

    Nobody was active in two precincts at any of 10 steps.
    Every form was completed or cancelled, and the offices agree on every record.

    """

  expect_output("--seed 3 --days 1 --forms 3 --counties 1 --crashes 2 --trace", trace)
}

test "a retirement that arrives after a later move retires the voter" with scenarios {
  trace = """
    2027-03-01 10:35  county 2 takes form 0: registration of "Priya Nguyen" (1999-03-23) in precinct 2-2
    2027-03-01 10:35  county 2 activates priya nguyen (1999-03-23) in precinct 2-2
    2027-03-01 10:35  county 2 closes form 0: completed
    2027-03-02 13:52  county 1 takes form 0: retirement of "priya Nguyễn" (1999-03-23)
    2027-03-03 10:15  county 2 takes form 1: move of "Priya Nguyễn" (1999-03-23) in precinct 2-1
    2027-03-03 10:15  county 2 deactivates priya nguyen (1999-03-23) in precinct 2-2
    2027-03-03 10:15  county 2 activates priya nguyen (1999-03-23) in precinct 2-1
    2027-03-03 10:15  county 2 closes form 1: completed
    2027-03-04 01:00  county 2 deactivates priya nguyen (1999-03-23) in precinct 2-1
    2027-03-04 01:00  county 2 revises form 1: cancelled, as the record has been retired
    2027-03-04 01:01  county 1 closes form 0: completed
    3 days in 2 counties, with seed 50

    Registrations  1 completed, 0 cancelled
    Moves          0 completed, 1 cancelled
    Retirements    1 completed, 0 cancelled
    Voters         0 active, 1 retired
    Duplicates     0 merged
    Messages       106 written, 98 dropped, 0 repeated
    Crashes        0

    Nobody was active in two precincts at any of 203 steps.
    Every form was completed or cancelled, and the offices agree on every record.

    """

  expect_output("--seed 50 --days 3 --forms 1 --counties 2 --crashes 0 --drop 100 --trace", trace)
}

test "a move that arrives before its registration is completed in the end" with scenarios {
  trace = """
    2027-03-01 11:27  county 1 takes form 0: registration of "Jose Strauß" (1943-01-18) in precinct 1-3
    2027-03-01 13:51  county 2 takes form 0: move of "José Strauß" (1943-01-18) in precinct 2-2
    2027-03-01 13:51  county 2 closes form 0: cancelled, as the voter isn't registered
    2027-03-02 01:00  county 2 activates jose strauss (1943-01-18) in precinct 2-2
    2027-03-02 01:00  county 2 revises form 0: completed
    2027-03-02 01:01  county 1 closes form 0: completed
    1 day in 2 counties, with seed 11

    Registrations  1 completed, 0 cancelled
    Moves          1 completed, 0 cancelled
    Retirements    0 completed, 0 cancelled
    Voters         1 active, 0 retired
    Duplicates     0 merged
    Messages       33 written, 25 dropped, 0 repeated
    Crashes        0

    Nobody was active in two precincts at any of 106 steps.
    Every form was completed or cancelled, and the offices agree on every record.

    """

  expect_output("--seed 11 --days 1 --forms 2 --counties 2 --crashes 0 --drop 100 --trace", trace)
}

test "a retirement that arrives before its registration is completed in the end" with scenarios {
  trace = """
    2027-03-01 10:00  county 1 takes form 0: registration of "Mary-Jane Nguyễn" (1937-09-20) in precinct 1-3
    2027-03-01 14:57  county 2 takes form 0: retirement of "Mary-Jane Nguyễn" (1937-09-20)
    2027-03-01 14:57  county 2 closes form 0: cancelled, as the voter isn't registered
    2027-03-02 01:00  county 2 revises form 0: completed
    2027-03-02 01:01  county 1 closes form 0: completed
    1 day in 2 counties, with seed 18

    Registrations  1 completed, 0 cancelled
    Moves          0 completed, 0 cancelled
    Retirements    1 completed, 0 cancelled
    Voters         0 active, 1 retired
    Duplicates     0 merged
    Messages       33 written, 25 dropped, 0 repeated
    Crashes        0

    Nobody was active in two precincts at any of 106 steps.
    Every form was completed or cancelled, and the offices agree on every record.

    """

  expect_output("--seed 18 --days 1 --forms 2 --counties 2 --crashes 0 --drop 100 --trace", trace)
}

test "of two moves in one day, the one that was filled in later stands" with scenarios {
  trace = """
    2027-03-01 09:41  county 1 takes form 0: registration of "Søren Nguyễn" (1985-06-13) in precinct 1-2
    2027-03-01 09:41  county 1 activates soren nguyen (1985-06-13) in precinct 1-2
    2027-03-01 09:41  county 1 closes form 0: completed
    2027-03-01 14:21  county 2 takes form 0: move of "Søren Nguyễn" (1985-06-13) in precinct 2-3
    2027-03-01 16:26  county 1 takes form 1: move of "Søren Nguyễn" (1985-06-13) in precinct 1-1
    2027-03-01 16:26  county 1 deactivates soren nguyen (1985-06-13) in precinct 1-2
    2027-03-01 16:26  county 1 activates soren nguyen (1985-06-13) in precinct 1-1
    2027-03-01 16:26  county 1 closes form 1: completed
    2027-03-02 01:00  county 2 closes form 0: completed
    1 day in 2 counties, with seed 3

    Registrations  1 completed, 0 cancelled
    Moves          2 completed, 0 cancelled
    Retirements    0 completed, 0 cancelled
    Voters         1 active, 0 retired
    Duplicates     0 merged
    Messages       34 written, 26 dropped, 0 repeated
    Crashes        0

    Nobody was active in two precincts at any of 107 steps.
    Every form was completed or cancelled, and the offices agree on every record.

    """

  expect_output("--seed 3 --days 1 --forms 3 --counties 2 --crashes 0 --drop 100 --trace", trace)
}

test "of two forms from one minute, the lower county's comes first" with scenarios {
  trace = """
    2027-03-01 13:31  county 1 takes form 0: move of "Mary-Jane O'Brien" (2002-03-07) in precinct 1-2
    2027-03-01 13:31  county 2 takes form 0: registration of "Mary-Jane O'Brien" (2002-03-07) in precinct 2-2
    2027-03-01 13:31  county 2 activates mary jane obrien (2002-03-07) in precinct 2-2
    2027-03-01 13:31  county 2 closes form 0: completed
    2027-03-02 01:01  county 1 closes form 0: cancelled, as the voter isn't registered
    1 day in 2 counties, with seed 5132

    Registrations  1 completed, 0 cancelled
    Moves          0 completed, 1 cancelled
    Retirements    0 completed, 0 cancelled
    Voters         1 active, 0 retired
    Duplicates     0 merged
    Messages       31 written, 23 dropped, 0 repeated
    Crashes        0

    Nobody was active in two precincts at any of 106 steps.
    Every form was completed or cancelled, and the offices agree on every record.

    """

  expect_output("--seed 5132 --days 1 --forms 2 --counties 2 --crashes 0 --drop 100 --trace", trace)
}
