# Notes
A closed year's *versions* are its original manifest and each of its restatements. A bill's *days*
are its days of use, so they leave out the `last_day` of one that's marked as read to read.

## Rules that must always hold
Each subject says where its code is. The functions that end in `_rules` are in src/rules.stet.

### Counting
See src/timeline.stet, src/usage.stet, src/statements.stet, src/drafting.stet and src/totals.stet.
- No day of a meter's use is counted from two bills.
- An estimate is never counted on a day that has an actual reading.
- Every day without a bill is shown as a gap, and every unresolved overlap is shown as one.
- A bill's whole-unit shares across reporting years add up exactly to its quantity.
- A total is the sum of what's counted, with each bill and each meter in it once.
- A marked bill is counted exactly as an unmarked one that ends a day earlier would be.
- A voided bill adds to no total and hides no gap in any open year, or in any version that's made
  after the voiding, and its share of each of those is shown to auditors.

### Access
See `access_rules`, src/access.stet and src/roles.stet.
- A site manager sees and changes only their own sites, and an auditor changes nothing.
- Only the office restates a year. Only the office voids a bill, and only one that a version cites.
- Only a first account creates an office account or raises someone to the office. Only a later first
  account can disable, demote or reset a first account.

### Meters
See `meter_rules`.
- No meter is registered with, or changed to, a serial that matches another of its utility.

### Bills
See `bill_rules`.
- Marking a bill never changes its quantity, its scan or the dates that it shows. It's never undone,
  and a bill isn't edited in any other way.
- Voiding is final.

### Versions
See `version_rules`, src/versions.stet, src/changes.stet and src/archive.stet.
- Every version stays the same byte for byte, whichever release made it.
- A year is restated only once it's closed, and at most 10 times. Restating changes no other year.
- A version that has a gap or an unresolved overlap is made only with `accept_incomplete`, even if
  an earlier version had the same one.
- A version that's made with `manifest_sha256` holds exactly the reports that were read.
- Each of a restatement's totals differs from the previous version's by exactly the sum of the
  differences that its `changes` lists for its bills.
- Only the machine's memory or disk stops a year from being closed or restated for its size.

### Citations
See `citation_rules`.
- A version cites every bill that had a day in its year when it was made, even a superseded or a
  voided one, and names no other.
- A scan that any version cites is never removed or altered, and can be downloaded.

### Requests
See src/routes/queries.stet.
- A write with an unknown name in its query changes nothing.

## Other rules that a user would notice
### Counting
- A reporting year is a calendar year, from 1 January to 31 December. In the current year, the days
  that are still to come are shown as a gap.
- A quantity is spread evenly over the bill's days, so an estimate that's partly superseded keeps
  its share of its other days. The running total is rounded, with a half going up, so 1 unit over
  31 December and 1 January goes to the earlier year.
- When two actual readings clash, an estimate for those days isn't counted either. It's listed in
  the overlap with them.
- A site that has no meter in service has no gaps. So neither it nor a past year with no meters
  needs `accept_incomplete`.
- Units are compared as they're spelled, so `kWh` and `kwh` get separate totals.

### Access
- Only a first account can change, disable or reset the accounts of the rest of the office. The
  office sets other people's first and forgotten passwords, so it could log in as them. Someone who
  has left the office still can, until those passwords are changed.
- A first account stays one when its password is reset. Any `PUT /people/:id` that's accepted for
  it ends that, even with the role `office`.

### Sites and meters
- Sites' names are unique, ignoring case. A site can be renamed but not removed.
- A serial's letters and digits may be of any script, and `É` isn't `E`. Serials that have no
  letter, digit or dot all match each other. Changing a meter's utility is checked as a new serial
  is.
- A meter doesn't move to another site, even for days after it was retired.
- A meter that has bills, even voided ones, can't be removed or change its utility or unit. Its
  service has to keep the days of those that aren't voided. So a wrong unit can't be corrected once
  a version cites one of its bills.

### Bills
- A bill's `last_day` can't be after today (at UTC+14), even if it's marked or an estimate, and its
  days have to lie within its meter's days of service.
- No quantity is negative, as on a credit note. A corrected bill replaces the wrong one.
- A scan may be any file that isn't empty, and is always sent back as a download.
- Superseded, disputed and voided bills count toward a day's 20, and toward the other limits. So 20
  cited bills fill a day for good, even if they're all voided.
- A bill that's already marked gets 200 for marking even if it's cited or voided, and a late bill
  can be marked until a version cites it.
- A site's `voided` is in order of upload, across all of its meters, even those that were out of
  service that year. It's left out if it's empty.

### Preferences
- Preferences don't chain. With B preferred to A, and C to B, a day that has all three is an
  unresolved overlap until C is preferred to A as well.
- Preferring a bill reverses any opposite preference. A closed year shows it only once restated.
- A manager can reverse the office's preference, and remove the bill that it chose unless that's
  cited. No open year's report then shows that bill or either decision.
- A year's report shows a preference only if both of its bills have a day in that year, and neither
  had been voided. No new preference may name a voided bill.
- A preference outlasts the marking of its bills, even if they then share no day. Such a preference
  can be withdrawn, but not made again or reversed.

### Versions
- A year can be closed once it has ended in UTC, and years can be closed in any order. Closing or
  restating stops other writes while it runs.
- A year is `unchanged` if its `sites` would be sent as they were. So a new name or an empty new
  site is a change, and a change to a meter's service in another year isn't.
- A site has no report in a version that was made before it was added.
- After a year's tenth restatement, that year can't cite a late bill, so a manager can still remove
  it unless another year does.

### Requests
- A read ignores names that it doesn't know in its query. The three `DELETE` routes and
  `POST /logout` ignore a body, so removing a bill with `{"dry_run": true}` removes it.
  `POST /login` ignores names that it doesn't know in its body.
- An empty `read_to_read`, or a null or empty `manifest_sha256`, gets 400 and isn't taken as left
  out.
- Refusals go in this order:
  - A write gets 401, then the 403 of a route that's only for the office, then `unknown_name` for
    the first such name in its query, and then any other.
  - Marking gets 400, 404, 403, `bad_period`, and then `cited`.
  - Closing gets `closed`, `not_ended`, `changed`, and then `incomplete`.
  - Restating gets `not_closed`, `too_many_restatements`, `changed`, `unchanged`, and then
    `incomplete`.
  - A read is refused for who is asking before it's refused for having nothing to show. So a manager
    gets 403 for any version's manifest, and an unknown or hidden site's draft gets 404 even if the
    year is open.
