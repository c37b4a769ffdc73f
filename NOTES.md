# Notes

## Open questions
None.

## Rules that must always hold
1. Nobody is active in two precincts at once, at any step, even between syncs or while an outcome is
   being revised.
2. A voter who crosses a county line is activated only after the old office has deactivated them.
3. Every move that's asked for ends up completed or cancelled, and is never pending in both offices.
4. Normalizing a name twice changes nothing more, and two records match in either order or in
   neither.
5. Merging two matched records keeps the earlier registration date and every address.
6. A voter doesn't drop off the rolls unless they're retired: once the offices have reconciled, they
   are active where their latest completed form says.
7. Once the offices have reconciled, every voter's precinct, record and outcomes are those of their
   forms in the order filled in, whatever the network did and whoever crashed. A move that was
   withdrawn is cancelled.
8. No form is lost or counted twice, and no office loses an address or makes a registration date
   later.
9. A script's report has each of its forms exactly once, and is the same whatever the seed, faults,
   crashes and cuts.
10. A look changes no office, and looks in one minute never show a voter in two precincts.
11. A withdrawal changes the outcome of no other form, and nothing about any other voter.
12. If a move's request hasn't left its office when it's withdrawn, no other office takes the voter
    off its roll for that move.
13. No line of a script is lost: each is played, or is blank or a comment, or the script is refused.

## Other rules
- Normalizing ignores case, accents, apostrophes and invisible characters, and treats other
  punctuation and symbols as a space. Any other character counts, even a private-use one. So do word
  breaks and word order: "Ann Aly" isn't "Anna Ly".
- A letter such as ø, ħ, ð or æ matches the plain letters that are typed for it, and sorts as they
  do. For þ those are "th". The vowel points of Arabic and Hebrew are ignored, but Hindi's vowel
  signs and Japanese's voicing marks count.
- A name with no letter or digit is refused, and so is one that has none left once it's normalized.
  A combining mark or a symbol such as ™ isn't a letter.
- One name and birth date is one registrant, even if two people share them.
- A form carries the minute at which it was filled in. That comes from the office's clock and never
  from a clerk, so there are no future dates to refuse. A script's TIME is what that clock reads.
- A voter's forms are ordered by that minute, then by the lower county, then by form number. Their
  outcomes, and where the voter stands, are what the forms in the file give when they're taken one
  by one in that order.
- A move that's withdrawn is cancelled as withdrawn. Otherwise a move or a retirement with no
  registration before it is cancelled as not registered, and a move of a retired voter is cancelled
  as retired. Every other form is completed.
- An outcome can be revised, but only because an earlier form for that voter has come to light, or
  the form is a move that's withdrawn. The form doesn't become pending again, and no office waits
  for forms that might still turn up.
- A revision has no message of its own. An office hears of it with its next copy of the file, so a
  voter whom a revision sends to another county may be active nowhere until the next sync. That
  includes one who goes back because their move was withdrawn after the old office had confirmed it.
- Registering someone who is already on file merges the records, and moves the voter to the new
  address.
- A record has the date and spelling of the first registration in that order, and the addresses of
  all the voter's registrations and moves, whatever their outcomes. Someone with no registration has
  no record.
- Any office can retire any voter. A retired voter can register again, and then keeps their first
  registration date.
- One office's forms for a voter reach the file in the order that it took them. A withdrawal goes
  ahead of those that are waiting.
- While a move's withdrawal is on the desk, the office doesn't ask for the move, even if it has
  asked before. The two then go out together, in the minute that the withdrawal is taken. An office
  that has the voter on its own roll may still complete such a move, and revise it in that minute.
- A withdrawal uses up no form number. A second one for the same move is ignored, even by the trace,
  though its TIME counts toward the run's days.
- A withdrawal sends messages, and an added look can change the run's days. So as with any added
  form, the same seed's random faults may then fall elsewhere. That can show in looks and traces,
  but never in the report.
- A clerk can always take a form, but a first registration stays pending until the voter's home
  office has answered. The birth date picks that office.
- Nothing times out, and syncs don't back off. While an office is down, forms that it has to decide
  stay pending, and a voter whom it had just deactivated may be on no roll.
- Between the old office's confirmation and its arrival, a voter who is moving is active nowhere.
- In the driver, offices sync every hour. Made-up voters come from 9:00 to 17:00, and live in three
  precincts of each county. A random crash lasts up to 12 hours. Forms that are filled in while an
  office is down keep their minute, and are entered at the restart.
- In a trace, the `takes` line of a form that's taken in a later minute than it was filled in ends
  like `, filled in 2027-03-01 09:41`.
- When an office learns that a form which it closed has another outcome or reason, the trace says
  that it `revises` the form. In one step, changes to the roll come first, and then `closes` and
  `revises` lines by form number. The summary counts final outcomes.
- An office `closes` or `revises` a move in the step that it `withdraws` it, even if it's cut off.
  The `withdraws` line never says when the withdrawal was filled in.
- The driver's `--counties` goes from 1 to 1,000, and `--forms`, `--days`, `--crashes` and `--delay`
  from 0 to 65,535. Anything else is a bad option.
- A script is UTF-8, and may begin with a byte order mark. A line in another encoding is bad, unless
  it's a comment. A comment may be indented, and a line of just spaces and tabs is blank.
- U+0085, U+2028 and U+2029 are looked for as their UTF-8 bytes, even in a comment in another
  encoding. So the lone byte 0x85, which is Windows-1252's "…", is fine there. A line that has one
  of the five forbidden breaks and is bad anyway, as for a control character, gets that reason.
- Any Unicode space around a field is ignored, but a tab is a control character. COUNTY and PRECINCT
  are plain digits, and the word after COUNTY is in lower case. A bad line gets one reason.
- A script with nothing to play is fine, and its report is just the counts.
- In each minute of a script, outages begin first, then cuts end, then the offices work in county
  order, and last come the looks. So the script's order numbers one office's forms and orders the
  looks, but of two counties' forms in one minute the lower county's still comes first.
- An outage that begins in the minute when another of its kind ends continues it, with no restart or
  reconnection between them. A cut begins and ends on time even if the office is down.
- A random crash that's still waiting for the office's next step happens when a `down` begins, and
  the office stays down until both are over.
- A cut loses the messages that are sent from the office or arrive at it during the cut. One that
  was sent to it then, but is delayed until after UNTIL, gets through.
- A look's counts have commas from 1,000 up, as the summary's do. Line numbers have none.
