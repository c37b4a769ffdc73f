# Notes

## Open questions
- **Should a voter's forms take effect in the order that they were filled in?** Between offices,
  they take effect as they reach the keeper, and only a later date overrules that. With the driver's
  default options, which make forms race on purpose, about 1 voter in 28 ends up somewhere else than
  that order would put them, and the audit accepts it. There are three ways:
  - Forms have a date and no time. Of two with one date, the last to arrive stands, even if it was
    filled in first, and both clerks are told that theirs was completed. A time on each form would
    settle this, if the offices' clocks can be trusted.
  - A move or a retirement that gets there before the voter's registration is cancelled, and the
    clerk has to enter it again. The keeper can't tell that case from a mistyped name.
  - A retirement that gets there after a move with a later date is cancelled, so the voter stays
    active. The other way round, they're retired and the move is cancelled.

  To mend the last two, a keeper would have to revise outcomes that it has already given.
- **Should an office refuse a form that's dated in the future?** It takes any date. After a move
  that's dated 2207 for 2027, every correctly dated form is outdated, so the voter can't be moved or
  retired. The driver never does this. Refusing it would mean telling each office what day it is.
- **Can a registration wait for another office?** The spec has offices work independently, and also
  forbids two active records between syncs. Two counties that register one person at the same moment
  can't have both. Here the second rule wins: a clerk can always take a form, but a first
  registration stays pending until the voter's home office has answered. The birth date picks that
  office.
- **What if two people share a name and a birth date?** They have one matching key, so they count as
  one registrant, and the later registration takes the earlier one off the roll. Telling them apart
  needs something that the spec's key doesn't have, such as an ID number.
- **What if an office never comes back?** Forms for the voters whose files it keeps stay pending,
  and so do first registrations anywhere in the state whose birth date picks it. A voter whom it had
  just deactivated may be left on no roll. Nothing times out, since an office that gave up couldn't
  know whether the voter had already been deactivated for it.

## Rules that must always hold
1. Nobody is active in two precincts at once, at any step, even between syncs.
2. A voter who crosses a county line is activated only after the old office has deactivated them.
3. Every move that's asked for ends up completed or cancelled, and is never pending in both offices.
4. Normalizing a name twice changes nothing more, and two records match in either order or in
   neither.
5. Merging two matched records keeps the earlier registration date and every address.
6. A voter doesn't drop off the rolls unless they're retired: once the offices have reconciled, they
   are active where their latest completed form says.

## Other rules
- Normalizing ignores case, accents, apostrophes and invisible characters, and treats other
  punctuation and symbols as a space. Any other character counts, even a private-use one. So do word
  breaks and word order: "Ann Aly" isn't "Anna Ly".
- A letter such as ø, ħ, ð or æ matches the plain letters that are typed for it. The vowel points of
  Arabic and Hebrew are ignored, but Hindi's vowel signs and Japanese's voicing marks count.
- A name with no letter or digit is refused, and so is one that has none left once it's normalized.
  A combining mark or a symbol such as ™ isn't a letter.
- Registering someone who is already on file merges the records, and moves the voter to the new
  address. The record keeps the spelling of the earlier registration.
- A form is cancelled if one with a later date has already taken effect. An outdated registration is
  still merged, and a cancelled move still adds its address to the record if there is one.
- Any office can retire any voter. A retired voter can't be moved, but can register again, and then
  keeps their first registration date. A move that's dated before the retirement is cancelled as
  outdated.
- One office's forms for a voter are decided in the order that it took them.
- Between the old office's confirmation and its arrival, a voter who is moving is active nowhere.
- In the driver, offices are open from 9:00 to 17:00 and sync every hour, and each county has three
  precincts. A crash lasts up to 12 hours. Forms that are filled in meanwhile keep their date, and
  are entered at the restart.
- The driver's `--days`, `--crashes` and `--delay` go up to 65,535.
