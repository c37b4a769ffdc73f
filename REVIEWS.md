# Reviews

## 2027-01-07, at 14a45f2
Three bugs were found. None of them is in what's proved.

### What was tried
- About 75,000 random scripts, against a model of the report that was written for this review. They
  had ties, overlapping outages, repeated withdrawals, up to 61 counties, and faults from none to
  total. Each trace was also checked against the script's outages, the looks and the final rolls.
  Nothing differed. The 24 given cases match too.
- Names in about a dozen writing systems, and 139,000 single characters inside a name.
- The edges of a script's fields and of the options, line ends, an empty file, a link, a pipe, a
  folder, a report fed back as a script, and a full disk for the output.
- Sizes: 100,000 forms take under 4 s, even in one minute or with a week's cut. 4,000 forms for one
  voter take 8 s, 10,000 forms over 68 years in 254 counties 34 s, and `--days 10000` 11 s.

### Bugs, worst first
**1. A name with Þ doesn't match its plain spelling, so one voter is active in two precincts.**
Play this:

    2027-03-01 09:00|1|register|Þóra Guðmundsdóttir|1990-08-06|2|12 Elm St
    2027-03-02 09:00|2|register|Thora Gudmundsdottir|1990-08-06|1|5 Oak Ave

- Right: one voter, active in precinct 2-1, and `1 merged`. NOTES.md says that a letter such as ø,
  ħ, ð or æ matches the plain letters that are typed for it. Þ is typed as "Th", and it's common in
  the same Icelandic names as ð and æ. The ó and the ð here do match.
- Seen: two voters, active in 1-2 and 2-1, with `0 merged` and exit code 0.

**2. A move that's withdrawn while it's still on the desk takes the voter off the rolls.**
Play this with `--counties 2 --drop 0 --repeat 0 --delay 0 --crashes 0 --trace`:

    2027-03-01 09:00|1|register|Ann Lee|1990-08-06|2|12 Elm St
    2027-03-02 08:00|2|down|2027-03-02 12:00
    2027-03-02 10:00|2|move|Ann Lee|1990-08-06|1|5 Oak Ave
    2027-03-02 10:05|2|withdraw|3
    2027-03-02 12:30|1|look
    2027-03-02 12:30|2|look

- Right: Ann stays on county 1's roll throughout, as she does with `cut` in place of `down`. The
  move was withdrawn two hours before its request could get out, and NOTES.md says that a move whose
  request hasn't got out takes nobody off a roll.
- Seen: county 2 `withdraws form 0` at 12:00, and county 1 `deactivates` her at 12:01. Both looks
  say `0 active and 0 pending`, and she's back at 12:59. Add the line
  `2027-03-02 12:05|2|cut|2027-03-09 08:00`, and she's on no roll for a week. The report is right.
  With the default options she's deactivated for 33 of the seeds from 1 to 100.

**3. A script whose lines end in a bare carriage return is dropped whole if it begins with a
comment.** Such files are rare, but a spreadsheet's "Macintosh" text formats have those line ends.

    printf '# March\r2027-03-01 09:00|1|register|Ann Lee|1990-08-06|2|12 Elm St\r' > script

- Right: Ann is in the report, which has to have each of the script's forms. Or else the file is
  refused with exit code 2, as one of several such lines is when it has no comment.
- Seen: a report with no voters and every count 0, no warning, and exit code 0.

### For the owner to decide
These are as README.md or NOTES.md describes them, but could hurt a user. Each was tried.
- **A withdrawal can come any time after its move.** One that came 32 months late undid a completed
  move. Its office was cut off, so the voter was on no roll for a week, and no look would list
  anything as pending. Should a move that has gone through be withdrawn? NOTES.md asks this too.
- **A withdrawal can change what a look says of another voter,** because it shifts the random
  faults. The ticket says that it changes nothing about any other voter. With the default faults,
  withdrawing Ann's move changed whether Bo, who moved an hour later, was on the new roll two hours
  after that, for 40 of 100 seeds. Is it enough that the report stays the same?
- **LINE is all that ties a withdrawal to its move.** With a comment added at the top of a script, a
  withdrawal cancelled the move above the one that was meant, which was another voter's, with no
  warning. Should it name the voter too?
- **A mistyped year overrules every later form.** A retirement dated 2072 in place of 2027 left a
  voter retired, though she registered again in April 2027.
- **A long outage is slow.** Ten years of `down` with 1,000 voters took 19 s, and by README.md's
  figure a century with 10,000 would take half an hour. A mistyped UNTIL is enough.
- **A mistyped `withdraw`, such as `withdrawn`, gets a reason that lists every kind of line but
  `withdraw`.** NOTES.md asks about this too.
