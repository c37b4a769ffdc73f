# Notes

## Open questions
None.

## Rules that must always hold
1. Nobody is active in two precincts at once, at any step, even between syncs or while an outcome is
   being revised. A voter who crosses a county line is activated only after the old office has
   deactivated them.
2. Every move that's asked for ends up completed or cancelled, and is never pending in both offices.
3. Normalizing a name twice changes nothing more, and two records match in either order or in
   neither.
4. No form is lost or counted twice. No office loses an address or makes a registration date later,
   even when it merges two records.
5. Once the offices have reconciled, every voter's precinct, record and outcomes are those of their
   forms in the order filled in, whatever the network did and whoever crashed. So a voter doesn't
   drop off the rolls unless they're retired, and a move that was withdrawn is cancelled.
6. A script's report has each of its forms exactly once, and is the same whatever the seed, faults,
   crashes and cuts.
7. A look changes no office, and looks in one minute never show a voter in two precincts.
8. A withdrawal changes the outcome of no other form, and nothing about any other voter.
9. If a move's request hasn't left its office when it's withdrawn, no other office takes the voter
   off its roll for that move.
10. No line of a script is lost: each is played, or is blank or a comment, or the script is refused.

## Other rules
### Names
- Normalizing also ignores invisible characters, and treats punctuation and symbols other than
  apostrophes as a space. Any other character counts, even a private-use one. So do word breaks and
  word order: "Ann Aly" isn't "Anna Ly".
- A letter such as ø, ħ, ð or æ matches the plain letters that are typed for it, and sorts as they
  do. For þ those are "th". The vowel points of Arabic and Hebrew are ignored, but Hindi's vowel
  signs and Japanese's voicing marks count.
- A name with no letter or digit is refused, and so is one that has none left once it's normalized.
  A combining mark or a symbol such as ™ isn't a letter.

### Offices
- A clerk can always take a form, even during a cut, but it stays pending until the keeper has
  answered. Nothing times out, and syncs don't back off.
- No office waits for forms that might still turn up. A form whose outcome is revised doesn't become
  pending again, and its office only hears of that with its next copy of the file.
- One office's forms for a voter reach the file in the order that it took them. A withdrawal goes
  ahead of those that are waiting, and has no form number, row or count of its own.
- While a move's withdrawal is on the desk, a request for the move is held back, even if an earlier
  one has left. It goes out with the withdrawal's, in the minute that the withdrawal is taken. An
  office that has the voter on its own roll may still complete such a move, and then revise it.

### Runs
- `--forms`, `--days`, `--crashes` and `--delay` go from 0 to 65,535, and `--counties` from 1 to
  1,000.
- Offices sync every hour, and a random crash lasts up to 12 hours. Made-up voters come from 9:00 to
  17:00, and live in three precincts of each county. A form that waits out a crash keeps its minute,
  and is entered at the restart.
- Adding a form, a withdrawal or a look to a script can move a seed's random faults. That can show
  in looks and traces.
- In each minute of a script, outages begin first, then cuts end, then the offices work in county
  order, and last come the looks.
- Outages of one kind that overlap or touch are one, with no restart or reconnection between them. A
  cut begins and ends on time even if the office is down. A random crash that's still waiting for
  the office's next step happens when a `down` begins.
- A cut loses the messages that are sent from the office or arrive at it during the cut. One that
  was sent to it then, but is delayed until after UNTIL, gets through.

### Scripts
- A script is UTF-8, and may begin with a byte order mark. A line in another encoding is bad, unless
  it's a comment. A comment may be indented, and a line of just spaces and tabs is blank.
- U+0085, U+2028 and U+2029 are looked for as their UTF-8 bytes, even in a comment in another
  encoding. So the lone byte 0x85, which is Windows-1252's "…", is fine there.
- Any Unicode space around a field is ignored, but a tab is a control character. COUNTY and PRECINCT
  are plain digits, and the word after COUNTY is in lower case.
- A bad line gets one reason, which is a forbidden line break only if there's no other. A withdrawal
  of a bad line is bad too.
- A script with nothing to play is fine, and its report is just the counts.

### What's printed
- A trace says that an office `takes` a form, `withdraws` one, `crashes`, `restarts`, `is cut off`
  and `is reconnected`. The `takes` line of a form that had to wait ends like
  `, filled in 2027-03-01 09:41`, and a `withdraws` line never does. A second withdrawal of a move
  has no line.
- An office `closes` a form when it first has an outcome, and `revises` it on learning of another
  outcome or reason. It does one of those in the step that it `withdraws` a move, even if it's cut
  off. In one step, changes to the roll come first, and then these lines by form number.
- The summary counts final outcomes. Counts have commas from 1,000 up, and line numbers have none.
