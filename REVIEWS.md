# Reviews

## 2027-01-07, of 8b55b57

### Bugs, worst first
**1. A year with one large site can't be closed or restated.**
- Input: one site with 1,250 meters in service from 2025-01-01. Each has a one-day estimate and a
  one-day actual reading of 100 for every day of 2025, which is 730 bills. A second site has one
  meter, with one bill for the year. `POST /years/2025/close` with `{}`.
- Right answer: 200. The year has ended, has no gap or overlap, and is within every limit in
  README.md. Its manifest reads (560 MB), and README.md says that even a larger year can be closed.
- What it did: 413 `too_large`, "closed_reports: a row can't be larger than 67108864 bytes", with or
  without `accept_incomplete`. The year stays open for every site, so none of its scans is protected
  from removal. A meter can't be moved to another site. With 1,000 such meters, the year closes.
- A quicker input, which a manager can give alone: on each of three meters of one site, upload 1,000
  six-day bills, with bill `i` (from 0) beginning `i // 3` days after 2025-01-01. Prefer each to the
  15 before it, with a reason of 2,000 letters. The manifest is 97 MB, and closing with
  `accept_incomplete` gets the same 413. If 2025 was closed first, restating it gets 413.

**2. Once a large year is closed, marking a month's bills takes minutes.**
- Input: 10,000 meters with twelve monthly bills each in 2025, and 2025 closed. Upload a bill for
  2026-02-01 to 2026-03-01 on each meter. Mark those 10,000 as read to read, 16 at a time.
- Right answer: seconds. Uploading those same bills took 3 s, and marking is there to save sending
  them again. Before 2025 was closed, a marking took 1.4 ms.
- What it did: each got 200, but they took 313 s in all, so a year's bills would take an hour. In a
  shorter run, another write waited 0.5 s behind them. README.md gives the cost of one marking.

### For the owner to decide
Each of these was tried. Most are named in README.md or NOTES.md, and any could hurt a user.
- **Nobody can lock out a first account.** After a start with a new `ADMIN_NAME`, the new account
  gets 403 `outranked` for disabling or demoting the old one, and for resetting its password. The
  old one then logged in and closed a year. So someone who has left keeps every power.
- **A meter that's registered under two spellings is counted twice, with no warning.** `E-1`, `E1`
  and `E-1` with a zero-width space, each with the same scan of 36,500 for 2025, gave 109,500. The
  year closed without `accept_incomplete`.
- **A cited bill can't be marked** (the open question in NOTES.md). With 3,100 for 2025-12-01 to
  2026-01-01 cited by 2025, it overlaps the next bill in 2026. Voiding it and uploading it marked
  mends 2026, but 97 kWh are then in neither year's total until 2025 is restated.
- **Marking ignores its body, and can't be undone.** `{"read_to_read": false}` marks the bill.
- **An upload ignores names that it doesn't know,** though a JSON body refuses them. With
  `read-to-read=true`, spelled as the route is, the bill is stored unmarked. With `unit=MWh`, the
  quantity is counted in the meter's kWh.
- **Voided bills can fill a day for good.** With 20 cited estimates for June, all voided, June is a
  gap and its real bill gets 409 `too_many_overlaps`.
- **Anyone in the office can act as a manager, even after leaving.** One reset a manager's password
  and was then disabled. That password still worked, and an upload showed the manager's name.
- **Sites have no quota on their reports.** Long reasons on eight meters made a manifest of 1.45 GB,
  which closing then fixed for good. It was still sent here, but less memory brings the 507 much
  sooner than README.md's 700 MB: with `STET_MEMORY=512M`, a closed manifest of 127 MB got it.

### Tried, with no bug found
- README.md's three examples, and about 10,000 random steps against a day-by-day model written for
  this review: uploads, marking, preferences, removal, voiding, changes of service, closing,
  restating and `changes`, around years' ends and a leap day, with kills in between.
- Odd quantities, dates, years, file names, site names and queries. Totals above 2⁵³, a scan of
  100 MiB and one byte more, 1,001 bills in a year, bills of 2,000 years, and pages.
- Strangers, and the office against the first account. Repeated and reused idempotency keys. Losing
  a site, an account or the meter during an upload, an upload cut short, and removal during a
  download.
- Races for a day's twentieth bill, on one idempotency key, and of closing with marking and removal.
  Kills while busy lost nothing that had been answered.
- A cited scan that's altered, cut short or deleted on disk gets 503, and is never sent. A store
  that's cut short refuses to start.
- Data from four earlier builds (e0199c5, b20d8cf, 9c6fee6 and 90625bf): every version kept its
  bytes.

## 2027-01-07, of 78f3d55
This looks where the review above didn't. The code hasn't changed since, so its two bugs stand.

### Bugs
**1. A very large year can be closed, and then can't be restated.**
- Input: 40 sites with one meter each, in service from 2025-01-01. On each meter, upload 1,000
  six-day actual bills, with bill `i` (from 0) beginning `i // 3` days after 2025-01-01. Prefer each
  to the 15 before it, with a reason of 2,000 letters. That takes about three minutes. Close 2025
  with `accept_incomplete`, which gets 200. Add a site with a meter and one bill for 2025. Then
  `POST /years/2025/restatements` with `{"reason": "late bill", "accept_incomplete": true}`.
- Right answer: 201. It's within every limit in README.md, which says that a year too large for a
  manifest is "closed or restated without `manifest_sha256`". Each site's report reads (33 MB), and
  none is as large as in the earlier review's first bug.
- What it did: 413 `over_memory`, "this needs more than a request's memory limit of 2147483648
  bytes", and the same after a restart. `STET_MEMORY` wasn't set, and the machine has 24 GB. So the
  late bill is in no version, and nothing protects its scan.
- This input is contrived, and I didn't get the failure from bills alone. With a daily reading on
  10,000 meters and a daily estimate on 4,000 of them, restating worked. I ran out of time before
  adding the other 6,000 meters' estimates, which the limits allow.

### For the owner to decide
Each of these was tried, and could hurt a user.
- **A year closes as complete though one of its scans is missing.** I copied a running server's
  folder, the scans first, with an upload in between. The copy started with no warning, and closed
  2025 without `accept_incomplete`. The cited scan gets 503, and no route can put it back. README.md
  says nothing of backups.
- **A manager can overrule the office, and no report shows it.** The office preferred a corrected
  bill of 3,000 to one of 1,000. The manager reversed that and removed the corrected bill. The open
  year then had 1,000, and nothing that an auditor can read named that bill or either decision.
- **Closing ignores a checksum that's sent in the query,** where an upload's fields go. With an
  out-of-date `manifest_sha256` in the body it got 409 `changed`. In the query, the year closed.
- **A site with no meters has no gaps.** Its report is empty, and the year closes without
  `accept_incomplete`. So does any past year with no meter in service, such as 2024 or 25.
- **A meter's wrong unit can't be corrected once a bill is cited.** Even with its only bill voided,
  changing kWh to MWh and removing the meter both get 409. Registering it again gets `serial_taken`.
- **A bill that's corrected twice counts for nothing until a third preference is made.** With B
  preferred to A, and C to B, the year had a total of 0 and 365 `overlap_days`. Preferring C to A
  mends it. The overlap is shown, but NOTES.md doesn't give this rule.
- **After a tenth restatement, a late bill can't be cited.** A manager could still remove one.
- **A year that's too large for a manifest has no readable overall `totals` or `changes`,** since a
  site's report has neither. With a daily reading on 10,000 meters, the manifest and restatement 1
  both got 507.

### Tried, with no bug found
- 3.65 million daily bills, and then 5.1 million: closing took 11 s, restating 11 to 17 s, and a
  start 12 to 22 s. SIGTERM during a restatement saved none of it, and the earlier versions of the
  site that I compared kept their bytes.
- A disk that refuses writes, by a limit on file size and not a real full disk. Uploads and closing
  got 507, and worked once there was room. A kill then lost nothing that had been answered.
- Up to 16 readers of a 91 MB manifest at once, among writes, in 512 MB to 2 GB. Restating until
  memory ran short, and restarting in that memory. Some requests got 503 or 507, but it never
  crashed.
- The data folder: a second server on it, links to it and to its scans, two scans swapped, each of
  the journal's files missing, and an older journal beside newer scans. No scan was deleted, and no
  wrong one was sent. An altered scan of 3 MiB is cut off before the altered part, even on resuming.
- Uploads that are gzipped, multipart, partial, chunked or very slow, or that repeat a query's name.
  One idempotency key with two scans. One scan on two bills, of which one is removed. 6,000 removals
  among uploads, and twelve scans of 100 MiB at once. Ranges, `HEAD` and `If-None-Match`.
- Each route about another site, as a stranger, a manager and an auditor. Sessions after a new
  password, and after a logout or a demotion and then a kill. Odd JSON, and odd account names.

Not tried: `stet deploy backup`, whose tool isn't in this toolchain, and a change of the clock.
