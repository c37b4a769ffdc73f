# Reviews

## 2027-01-07, at 14a45f2
Three bugs were found. None of them is in what's proved.

### What was tried
- About 75,000 random scripts, against a model of the report that was written for this review. They
  had ties, overlapping outages, repeated withdrawals, up to 61 counties, and faults from none to
  total. Each trace was also checked against the script's outages, the looks and the final rolls.
  Nothing differed. The 24 given cases match too.
- Names in about a dozen writing systems, and 139,000 single characters inside a name.
- The edges of a script's fields and of the options, line ends, an empty file, a link, a pipe, a
  folder, a report fed back as a script, and a full disk for the output.
- Sizes: 100,000 forms take under 4 s, even in one minute or with a week's cut. 4,000 forms for one
  voter take 8 s, 10,000 forms over 68 years in 254 counties 34 s, and `--days 10000` 11 s.

### Bugs, worst first
**1. A name with Þ doesn't match its plain spelling, so one voter is active in two precincts.**
Play this:

    2027-03-01 09:00|1|register|Þóra Guðmundsdóttir|1990-08-06|2|12 Elm St
    2027-03-02 09:00|2|register|Thora Gudmundsdottir|1990-08-06|1|5 Oak Ave

- Right: one voter, active in precinct 2-1, and `1 merged`. NOTES.md says that a letter such as ø,
  ħ, ð or æ matches the plain letters that are typed for it. Þ is typed as "Th", and it's common in
  the same Icelandic names as ð and æ. The ó and the ð here do match.
- Seen: two voters, active in 1-2 and 2-1, with `0 merged` and exit code 0.

**2. A move that's withdrawn while it's still on the desk takes the voter off the rolls.**
Play this with `--counties 2 --drop 0 --repeat 0 --delay 0 --crashes 0 --trace`:

    2027-03-01 09:00|1|register|Ann Lee|1990-08-06|2|12 Elm St
    2027-03-02 08:00|2|down|2027-03-02 12:00
    2027-03-02 10:00|2|move|Ann Lee|1990-08-06|1|5 Oak Ave
    2027-03-02 10:05|2|withdraw|3
    2027-03-02 12:30|1|look
    2027-03-02 12:30|2|look

- Right: Ann stays on county 1's roll throughout, as she does with `cut` in place of `down`. The
  move was withdrawn two hours before its request could get out, and NOTES.md says that a move whose
  request hasn't got out takes nobody off a roll.
- Seen: county 2 `withdraws form 0` at 12:00, and county 1 `deactivates` her at 12:01. Both looks
  say `0 active and 0 pending`, and she's back at 12:59. Add the line
  `2027-03-02 12:05|2|cut|2027-03-09 08:00`, and she's on no roll for a week. The report is right.
  With the default options she's deactivated for 33 of the seeds from 1 to 100.

**3. A script whose lines end in a bare carriage return is dropped whole if it begins with a
comment.** Such files are rare, but a spreadsheet's "Macintosh" text formats have those line ends.

    printf '# March\r2027-03-01 09:00|1|register|Ann Lee|1990-08-06|2|12 Elm St\r' > script

- Right: Ann is in the report, which has to have each of the script's forms. Or else the file is
  refused with exit code 2, as one of several such lines is when it has no comment.
- Seen: a report with no voters and every count 0, no warning, and exit code 0.

### For the owner to decide
These are as README.md or NOTES.md describes them, but could hurt a user. Each was tried.
- **A withdrawal can come any time after its move.** One that came 32 months late undid a completed
  move. Its office was cut off, so the voter was on no roll for a week, and no look would list
  anything as pending. Should a move that has gone through be withdrawn? NOTES.md asks this too.
- **A withdrawal can change what a look says of another voter,** because it shifts the random
  faults. The ticket says that it changes nothing about any other voter. With the default faults,
  withdrawing Ann's move changed whether Bo, who moved an hour later, was on the new roll two hours
  after that, for 40 of 100 seeds. Is it enough that the report stays the same?
- **LINE is all that ties a withdrawal to its move.** With a comment added at the top of a script, a
  withdrawal cancelled the move above the one that was meant, which was another voter's, with no
  warning. Should it name the voter too?
- **A mistyped year overrules every later form.** A retirement dated 2072 in place of 2027 left a
  voter retired, though she registered again in April 2027.
- **A long outage is slow.** Ten years of `down` with 1,000 voters took 19 s, and by README.md's
  figure a century with 10,000 would take half an hour. A mistyped UNTIL is enough.
- **A mistyped `withdraw`, such as `withdrawn`, gets a reason that lists every kind of line but
  `withdraw`.** NOTES.md asks about this too.

## 2027-01-07, second review, at ecf4b24
No new bug was found. The code hasn't changed since the review above, so its three are still open.

### What was tried
- 6,000 runs without `--play`, with random options. Each trace's outcomes and rolls, and the
  summary's counts of forms, voters and crashes, matched a model that was written for this review.
- The ticket's rule that old runs print what they did. Those 6,000 runs, 5,000 scripts with no
  withdrawal and 5,000 with a bad line gave the same output as a build of c2a1c38.
- One change at a time to those 5,000 scripts, once they had withdrawals. Repeating a withdrawal or
  adding looks within the run's days changed no trace. With no faults, withdrawals changed no line
  about another voter.
- Output, 200,000 errors and a script, each through a pipe that stalled for 100 s. Nothing was lost.
  Also a named pipe, a closed output, three signals, UTF-16, and 70 pairs of spellings.
- Sizes: 655,000 made-up forms take 37 s and 750 MB, and 20,000 scripted voters in 254 counties 19 s
  and 830 MB. `--drop 100 --days 365` takes 16 s. 49,000 cuts, 1,000 withdrawals for one voter, and
  a name with 600,000 accents each take about a second or less.

### More on bug 3
A bare carriage return after just one comment is enough, in a file whose other lines end as usual.
The next line is lost with exit code 0, and a withdrawal's LINE is counted without it. A script that
begins with a comment and ends its lines in U+0085 or U+2028 is dropped whole too.

### For the owner to decide
These are as README.md or NOTES.md describes them, but could hurt a user. Each was tried.
- **Two people can be merged, which takes one off the rolls.** Nguyễn Văn Hùng registered in county
  1, and Nguyễn Văn Hưng, another name, in county 2. Both were born on 1960-01-01. The report has
  only Hùng, active at Hưng's address. Should it show the spellings that it merged?
- **One person can be two voters.** Each of these pairs was active in two precincts with no warning:
  O'Brien and O Brien, Müller and Mueller, Đorđe and Djordje, Məmmədov and Mammadov, Marcel·lí and
  Marcelli, J.R. Lee and JR Lee, Ann Lee and "Lee, Ann", Ann Lee and Ann M. Lee, 山田 太郎 and
  山田太郎. Retiring "Ann O Brien" left Ann O'Brien active. Should near matches be listed?
- **A prompt withdrawal can leave a voter on no roll, with nothing pending.** County 2 took a move
  at 10:00, was cut off at 10:01 for a week, and withdrew it at 10:05. Six days later both counties'
  looks said `0 active and 0 pending`. Unlike in bug 2, the request had got out. The ticket hides
  the withdrawal from looks, so nothing tells a clerk that she's missing.
- **A move that's entered twice survives its withdrawal.** With a registration, a move and its
  withdrawal pasted twice into one script, both withdrawals named the first move. The second was
  completed, and the voter ended up at the withdrawn address.
- **A county that has nothing to do with a voter can hold up their registration.** With county 3
  down for March, Ann Lee (1990-08-06) registered in county 1 on the 1st, and was still pending on
  the 31st. Her birth date makes county 3 her home office.
- **In one minute, the lower county comes first, whatever the script's order.** A registration in
  county 2, followed by a move in county 1 with the same TIME, had the move cancelled as not
  registered. README.md says only that lines with one TIME keep the script's order.
- **A look on an earlier day can change a later look,** because it starts the run sooner and so
  moves the random crashes. It did for 22 of 100 seeds in one case. The report doesn't depend on
  crashes. Is that within "a look changes no office"?
- **Any past year will do for BORN.** Voters born in 0990, and on the day that they registered, were
  both made active.
