# Reviews

## 2027-01-07, of 8b55b57

### Bugs, worst first
**1. A year with one large site can't be closed or restated.**
- Input: one site with 1,250 meters in service from 2025-01-01. Each has a one-day estimate and a
  one-day actual reading of 100 for every day of 2025, which is 730 bills. A second site has one
  meter, with one bill for the year. `POST /years/2025/close` with `{}`.
- Right answer: 200. The year has ended, has no gap or overlap, and is within every limit in
  README.md. Its manifest reads (560 MB), and README.md says that even a larger year can be closed.
- What it did: 413 `too_large`, "closed_reports: a row can't be larger than 67108864 bytes", with or
  without `accept_incomplete`. The year stays open for every site, so none of its scans is protected
  from removal. A meter can't be moved to another site. With 1,000 such meters, the year closes.
- A quicker input, which a manager can give alone: on each of three meters of one site, upload 1,000
  six-day bills, with bill `i` (from 0) beginning `i // 3` days after 2025-01-01. Prefer each to the
  15 before it, with a reason of 2,000 letters. The manifest is 97 MB, and closing with
  `accept_incomplete` gets the same 413. If 2025 was closed first, restating it gets 413.

**2. Once a large year is closed, marking a month's bills takes minutes.**
- Input: 10,000 meters with twelve monthly bills each in 2025, and 2025 closed. Upload a bill for
  2026-02-01 to 2026-03-01 on each meter. Mark those 10,000 as read to read, 16 at a time.
- Right answer: seconds. Uploading those same bills took 3 s, and marking is there to save sending
  them again. Before 2025 was closed, a marking took 1.4 ms.
- What it did: each got 200, but they took 313 s in all, so a year's bills would take an hour. In a
  shorter run, another write waited 0.5 s behind them. README.md gives the cost of one marking.

### For the owner to decide
Each of these was tried. Most are named in README.md or NOTES.md, and any could hurt a user.
- **Nobody can lock out a first account.** After a start with a new `ADMIN_NAME`, the new account
  gets 403 `outranked` for disabling or demoting the old one, and for resetting its password. The
  old one then logged in and closed a year. So someone who has left keeps every power.
- **A meter that's registered under two spellings is counted twice, with no warning.** `E-1`, `E1`
  and `E-1` with a zero-width space, each with the same scan of 36,500 for 2025, gave 109,500. The
  year closed without `accept_incomplete`.
- **A cited bill can't be marked** (the open question in NOTES.md). With 3,100 for 2025-12-01 to
  2026-01-01 cited by 2025, it overlaps the next bill in 2026. Voiding it and uploading it marked
  mends 2026, but 97 kWh are then in neither year's total until 2025 is restated.
- **Marking ignores its body, and can't be undone.** `{"read_to_read": false}` marks the bill.
- **An upload ignores names that it doesn't know,** though a JSON body refuses them. With
  `read-to-read=true`, spelled as the route is, the bill is stored unmarked. With `unit=MWh`, the
  quantity is counted in the meter's kWh.
- **Voided bills can fill a day for good.** With 20 cited estimates for June, all voided, June is a
  gap and its real bill gets 409 `too_many_overlaps`.
- **Anyone in the office can act as a manager, even after leaving.** One reset a manager's password
  and was then disabled. That password still worked, and an upload showed the manager's name.
- **Sites have no quota on their reports.** Long reasons on eight meters made a manifest of 1.45 GB,
  which closing then fixed for good. It was still sent here, but less memory brings the 507 much
  sooner than README.md's 700 MB: with `STET_MEMORY=512M`, a closed manifest of 127 MB got it.

### Tried, with no bug found
- README.md's three examples, and about 10,000 random steps against a day-by-day model written for
  this review: uploads, marking, preferences, removal, voiding, changes of service, closing,
  restating and `changes`, around years' ends and a leap day, with kills in between.
- Odd quantities, dates, years, file names, site names and queries. Totals above 2⁵³, a scan of
  100 MiB and one byte more, 1,001 bills in a year, bills of 2,000 years, and pages.
- Strangers, and the office against the first account. Repeated and reused idempotency keys. Losing
  a site, an account or the meter during an upload, an upload cut short, and removal during a
  download.
- Races for a day's twentieth bill, on one idempotency key, and of closing with marking and removal.
  Kills while busy lost nothing that had been answered.
- A cited scan that's altered, cut short or deleted on disk gets 503, and is never sent. A store
  that's cut short refuses to start.
- Data from four earlier builds (e0199c5, b20d8cf, 9c6fee6 and 90625bf): every version kept its
  bytes.
