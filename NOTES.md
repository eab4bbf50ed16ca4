# Notes

## Open questions about the spec
1. **Which bill counts on a day with an unresolved overlap?** Neither. The total is short by those
   days until someone removes a bill or prefers one, and the manifest says how much is in dispute.
2. **What if a bill arrives for a year that's closed?** It's accepted, since it may run on into an
   open year. The closed manifest stays as it was, and the bill's share of that year is listed
   apart, as late. A year can't be reopened.
3. **Is a reporting year a calendar year?** It's taken to be one, from 1 January to 31 December.
4. **Can a quantity be negative,** as on a credit note? No. A corrected bill replaces the wrong one.
5. **Can a wrong bill that a closed year cites be set aside in an open year?** Only on the days
   where another bill replaces it. If its last day was typed months too late, it's still counted in
   those months, hides their gaps, and keeps its meter from being retired. The office could instead
   be allowed to void it for open years.
6. **Is 20 bills for one day of a meter enough?** It's taken to be. Some limit is needed, or one
   manager could make the manifest too large or too slow for anyone to get.
7. **Will a year have more than about a million bills?** It's taken not to. The limits allow more,
   but a manifest of over about 700 MB gets 507, even once its year is closed, and has to be read a
   site at a time. Nothing stops a determined manager from filling one with bills or preferences.
   It could instead be sent in parts, or each site could have a quota.
8. **May anyone in the office add someone to it?** Yes, with a password that they choose, so an
   account that they made outlasts their own. Only the first account could be allowed to.
9. **Can a meter move to another site?** Not under its serial, even for days after it was retired.
   Under another spelling it's a second meter, and nothing compares the two meters' days.
10. **Should closing be refused if the year has changed since the office last read it?** It isn't,
    so a bill that's added or removed just before is taken as it stands.

## Rules that must always hold
1. No day of a meter's use is counted from two bills.
2. An estimate is never counted on a day that has an actual reading.
3. Every day without a bill is shown as a gap, and every unresolved overlap is shown as one.
4. A bill's whole-unit shares across reporting years add up exactly to its quantity.
5. A file cited by a closed year is never removed or altered.
6. A closed year's manifest never changes.
7. A site manager sees and changes only their own sites, and an auditor changes nothing.
8. A total is the sum of what's counted, with each bill and each meter in it once.
9. A year with a gap or an unresolved overlap closes only with `accept_incomplete`.
10. A closed year cites every bill that had a day in it when it closed, even a superseded one, and
    names no other.

## Other rules that a user would notice
- A bill covers both its first and its last day, so two bills that share a reading date overlap by
  one day.
- A bill has to end by today (at UTC+14), and lie within its meter's days of service. This goes for
  an estimate too.
- Superseded and disputed bills count toward a day's 20.
- A quantity is spread evenly over the bill's days. The running total is rounded, with a half going
  up, so 1 unit over 31 December and 1 January goes to the earlier year.
- An estimate that's partly superseded keeps its share of its other days.
- When two actual readings clash, an estimate for those days isn't counted either. It's listed in
  the overlap with them.
- In the current year, the days that are still to come are shown as a gap.
- If a cited bill is wrong about an open year, upload the right one and prefer it.
- Preferring a bill reverses any opposite preference. It has no effect on a closed year.
- A year's report shows a preference only if both of its bills have a day in that year.
- A year can be closed once it has ended in UTC, and years can be closed in any order. Closing stops
  other writes while it runs.
- Sites' names are unique, as are the serials of one utility's meters, ignoring case. A site can be
  renamed but not removed. A site that was added after a year closed has no report for it.
- A meter that has bills can't be removed, change its utility or unit, or lose their days.
- Units are compared as they're spelled, so `kWh` and `kwh` get separate totals.
- A scan may be any file that isn't empty, and is always sent back as a download.
- Only the first account can change, disable or reset the accounts of the rest of the office. The
  office sets other people's first and forgotten passwords, so it could log in as them.
