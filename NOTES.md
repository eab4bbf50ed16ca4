# Notes

## Open questions about the spec
1. **Should a late bill stay on a closed year's list once it's voided?** A bill can be late for one
   closed year and cited by another. A voided bill is never listed as late, so it leaves that list,
   though a year that was already closed is otherwise to show nothing of the voiding. That year's
   manifest is unchanged, and the bill still shows its share of it.

## Rules that must always hold
1. No day of a meter's use is counted from two bills.
2. An estimate is never counted on a day that has an actual reading.
3. Every day without a bill is shown as a gap, and every unresolved overlap is shown as one.
4. A bill's whole-unit shares across reporting years add up exactly to its quantity.
5. A file cited by a closed year is never removed or altered.
6. A closed year's manifest stays the same byte for byte, whichever release closed it, and every
   scan that it names can be downloaded.
7. A site manager sees and changes only their own sites, and an auditor changes nothing.
8. A total is the sum of what's counted, with each bill and each meter in it once.
9. A year with a gap or an unresolved overlap closes only with `accept_incomplete`.
10. A closed year cites every bill that had a day in it when it closed, even a superseded or a
    voided one, and names no other.
11. A voided bill adds to no total and hides no gap in any year that was open when it was voided,
    and its share of each such year is shown to auditors.
12. Only the office voids a bill, and only one that a closed year cites. Voiding is final.
13. A year closed with `manifest_sha256` holds exactly the reports that were read.
14. Only the first account creates an office account or raises someone to the office.

## Other rules that a user would notice
- A bill covers both its first and its last day, so two bills that share a reading date overlap by
  one day.
- A bill has to end by today (at UTC+14), and lie within its meter's days of service. This goes for
  an estimate too.
- A day with an unresolved overlap is counted from neither bill. The total is short by that day
  until the overlap is resolved, and the manifest says how much is in dispute.
- A meter can have 20 bills for one day. Superseded, disputed and voided bills count toward that,
  and toward the other limits.
- No quantity is negative, as on a credit note. A corrected bill replaces the wrong one.
- A reporting year is a calendar year, from 1 January to 31 December.
- A quantity is spread evenly over the bill's days. The running total is rounded, with a half going
  up, so 1 unit over 31 December and 1 January goes to the earlier year.
- An estimate that's partly superseded keeps its share of its other days.
- When two actual readings clash, an estimate for those days isn't counted either. It's listed in
  the overlap with them.
- In the current year, the days that are still to come are shown as a gap.
- If a cited bill is wrong about an open year, upload the right one, and prefer it or have the
  office void the wrong one.
- Open years leave out a voided bill's preferences, either way, and no new one may name it.
- A site's `voided` is in order of upload, across all of its meters, even those that were out of
  service that year. It's left out if it's empty.
- Preferring a bill reverses any opposite preference. It has no effect on a closed year.
- A year's report shows a preference only if both of its bills have a day in that year.
- A year can be closed once it has ended in UTC, and years can be closed in any order. Closing stops
  other writes while it runs.
- Closing's refusals go in the order `closed`, `not_ended`, `changed`, `incomplete`. A
  `manifest_sha256` that's null or empty gets 400, and isn't taken as left out.
- A closed year isn't reopened. A bill that arrives for it is accepted, since it may run on into an
  open year, and its share of the closed one is listed apart, as late, unless it's voided.
- A manifest of over about 700 MB, or about a million bills, gets 507 even once its year is closed,
  and is read a site at a time. Sites have no quota that would prevent that.
- Sites' names are unique, as are the serials of one utility's meters, ignoring case. A site can be
  renamed but not removed. A site that was added after a year closed has no report for it.
- A meter doesn't move to another site, even for days after it was retired. A respelled serial is
  another meter, and nothing compares the two meters' days.
- A meter that has bills, even voided ones, can't be removed or change its utility or unit. Its
  service has to keep the days of those that aren't voided.
- Units are compared as they're spelled, so `kWh` and `kwh` get separate totals.
- A scan may be any file that isn't empty, and is always sent back as a download.
- Only the first account can change, disable or reset the accounts of the rest of the office. The
  office sets other people's first and forgotten passwords, so it could log in as them.
- An account that the operator adds by starting with a new `ADMIN_NAME` ranks as a first account.
