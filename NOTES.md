# Notes

## Open questions about the spec
1. **Which bill counts on a day with an unresolved overlap?** Neither. The total is short by those
   days until someone removes a bill or prefers one, and the manifest says how much is in dispute.
2. **What if a bill arrives for a year that's closed?** It's accepted, since it may run on into an
   open year. The closed manifest stays as it was, and the bill's share of that year is listed
   apart, as late. A year can't be reopened.
3. **Is a reporting year a calendar year?** It's taken to be one, from 1 January to 31 December.
4. **Can a quantity be negative,** as on a credit note? No. A corrected bill replaces the wrong one.

## Rules that must always hold
1. No day of a meter's use is counted from two bills.
2. An estimate is never counted on a day that has an actual reading.
3. Every day without a bill is shown as a gap, and every unresolved overlap is shown as one.
4. A bill's whole-unit shares across reporting years add up exactly to its quantity.
5. A file cited by a closed year is never removed or altered.
6. A closed year's manifest never changes.
7. A site manager sees and changes only their own sites, and an auditor changes nothing.
