# Notes

## Open questions
- **Can a registration wait for another office?** The spec has offices work independently, and also
  forbids two active records between syncs. Two counties that register one person at the same moment
  can't have both. Here the second rule wins: a clerk can always take a form, but a first
  registration stays pending until the voter's home office has answered. The birth date picks that
  office.
- **What if two people share a name and a birth date?** They have one matching key, so they count as
  one registrant, and the later registration takes the earlier one off the roll. Telling them apart
  needs something that the spec's key doesn't have, such as an ID number.
- **What if an office never comes back?** Forms for the voters whose files it keeps stay pending.
  Nothing times out, since an office that gave up couldn't know whether the voter had already been
  deactivated for it.

## Rules that must always hold
1. Nobody is active in two precincts at once, at any step, even between syncs.
2. A voter who crosses a county line is activated only after the old office has deactivated them.
3. Every move that's asked for ends up completed or cancelled, and is never pending in both offices.
4. Normalizing a name twice changes nothing more, and two records match in either order or in
   neither.
5. Merging two matched records keeps the earlier registration date and every address.
6. A voter doesn't drop off the rolls unless they're retired: once the offices have reconciled, they
   are active where their latest completed form says.
