# Utility Bill Evidence Room

A sustainability office has to show auditors the documents behind its yearly energy figures. This
HTTP service keeps those documents. Site managers upload scanned bills. The service lays them along
each meter's timeline, lets actual readings supersede estimates, and apportions bills that cross the
year's end. Auditors get a *manifest* that links each total to the scans, and shows the days that
have no bill or are covered twice. Closing a year fixes its manifest for good.

There are three roles. The *office* sets up sites, meters and people, and closes years. A *manager*
reads their own sites and changes their bills. An *auditor* reads every site and changes nothing.

SPEC.md is the owner's brief. NOTES.md lists the rules that must always hold, and the finer ones
that this page leaves out.

## From bills to a closed year
The commands on this page follow on from each other, and need `curl`, `python3` and `sha256sum`.
First build the server and start it:

    stet build
    ADMIN_NAME=admin ADMIN_PASSWORD='a long password' tmp/main

It listens on `HOST` and `PORT` (127.0.0.1:8080), and keeps everything in the folder `DATA` (data/).
The two `ADMIN_` settings make a *first account*, which is the only kind that can add people to the
office. In another shell, define three helpers:

    cd "$(mktemp -d)"
    url=http://127.0.0.1:8080
    field() { python3 -c "import json, sys; print(json.load(sys.stdin)$1)"; }
    log_in() { curl -s $url/login --json '{"name":"'$1'","password":"a long password"}' | field "['token']"; }
    api() { token=$1 route=$2; shift 2; curl -s "$url$route" -H "Authorization: Bearer $token" "$@"; }

### 1. Set up a site, a meter and a manager
The office adds a site and its meter, and accounts for the manager Ann and the auditor Ida. Every
day from the meter's `first_day` on needs a bill.

    office=$(log_in admin)
    site=$(api $office /sites --json '{"name":"Depot"}' | field "['id']")
    meter=$(api $office /sites/$site/meters --json '{"serial":"E-1","utility":"electricity","unit":"kWh","first_day":"2025-01-01"}' | field "['id']")
    api $office /people --json '{"name":"ann","password":"a long password","role":"manager","sites":["'$site'"]}'
    api $office /people --json '{"name":"ida","password":"a long password","role":"auditor"}'

### 2. Upload bills
An upload's body is the scan, and its query has what the bill says. A bill covers both its first and
its last day. Here `upload` makes a small file to stand in for each scan, and prints the bill's id.

    ann=$(log_in ann)
    upload() {
      echo "A bill for $3 units, from $1 to $2" > scan.txt
      api $ann "/meters/$meter/bills?first_day=$1&last_day=$2&quantity=$3&reading=$4&file_name=scan.txt" --data-binary @scan.txt | field "['id']"
    }

    upload 2025-01-01 2025-06-30 18100 actual
    wrong=$(upload 2025-07-01 2025-11-30 51300 actual)
    reissued=$(upload 2025-07-01 2025-11-30 15300 actual)

### 3. Mend gaps and overlaps
The site's report shows December as a *gap*, since it has no bill. July to November is an *overlap*,
since it has two readings. **A day with an unresolved overlap is counted from neither bill,** so the
total is only 18,100 kWh.

    api $ann /years/2025/sites/$site | field "['totals']"
    api $ann /years/2025/sites/$site | field "['gaps']"
    api $ann /years/2025/sites/$site | field "['overlaps']"

Ann mends the gap by uploading an estimate, and the overlap by preferring one bill to the other. She
could also have removed the wrong one. The total is then 36,200 kWh.

    upload 2025-12-01 2025-12-31 2800 estimated
    api $ann /bills/$reissued/preferred-over/$wrong -X PUT --json '{"reason":"The supplier reissued it"}'

### 4. Close the year
The office reads the manifest, and closes the year with its checksum, so that closing is refused if
anything has changed since. A year that still has gaps or overlaps also needs
`"accept_incomplete": true`. The closed year *cites* all of its bills, so removing one gets 409
`cited`.

    api $office /years/2025/manifest -o draft.json
    sum=$(sha256sum draft.json | cut -d' ' -f1)
    api $office /years/2025/close --json '{"manifest_sha256":"'$sum'"}'
    api $ann /bills/$wrong -X DELETE

### 5. Check a scan as an auditor
The manifest leads from each total to its meters, their bills and those bills' files. Ida downloads
a scan and compares it with the checksum in the manifest, which prints `copy.txt: OK`.

    ida=$(log_in ida)
    api $ida /years/2025/manifest -o manifest.json
    file="['sites'][0]['meters'][0]['bills'][0]['file']"
    api $ida $(field "$file['url']" < manifest.json) -o copy.txt
    echo "$(field "$file['sha256']" < manifest.json)  copy.txt" | sha256sum -c

## Restating a closed year
A closed year is never reopened, but the office can *restate* it, which adds a version and shows
what changed. A year's *versions* are its original manifest and each restatement. Say that the real
bill for December now comes, with 3,100 of its 4,500 kWh in 2025. It's listed as late until the year
is restated, at 36,500 kWh. The original still shows 36,200.

    upload 2025-12-01 2026-01-14 4500 actual
    api $office /years/2025/late-bills

    api $office /years/2025/restatements/draft -o draft.json
    sum=$(sha256sum draft.json | cut -d' ' -f1)
    api $office /years/2025/restatements --json '{"reason":"The December bill came","manifest_sha256":"'$sum'"}'
    api $ida /years/2025/restatements/1 | field "['changes']"
    api $ida /years/2025/manifest | field "['totals']"

The draft and the restatement both end with what changed since the version before:

```json
"changes": [{"utility": "electricity", "unit": "kWh",
  "before": {"total": 36200, "estimated": 2800, "gap_days": 0, "overlap_days": 0},
  "after": {"total": 36500, "estimated": 0, "gap_days": 0, "overlap_days": 0},
  "bills": [{"id": "…", "site": "…", "meter": "…", "before": 2800, "after": 0},
            {"id": "…", "site": "…", "meter": "…", "before": 0, "after": 3100}]}]
```

There's an entry for each utility and unit whose figures differ, or that has a bill whose `counted`
does, in the order of the new `totals` and then the old. It lists just those bills, in order of
upload. A total or a bill that a version lacks counts 0 there, and so does a voided bill.

A cited bill that's wrong can't be removed. Upload the right one, and either prefer it or have the
office *void* the wrong one, which then counts for nothing in open years or later restatements.

## Marking bills that run from reading to reading
Many suppliers date a bill from one reading to the next: 1 January to 1 February, then 1 February to
1 March. Typed as printed, each pair shares a day. Mark such a bill as *read to read*, and its
`last_day` is the day of its closing reading, so its use ends the day before. These two bills come
to 5,806 m3 with one day's overlap, and to 6,000 m3 with none once they're marked:

    meter=$(api $office /sites/$site/meters --json '{"serial":"G-1","utility":"gas","unit":"m3","first_day":"2024-01-01"}' | field "['id']")
    january=$(upload 2024-01-01 2024-02-01 3100 actual)
    february=$(upload 2024-02-01 2024-03-01 2900 actual)
    api $ann /years/2024/sites/$site | field "['totals']"

    api $ann /bills/$january/read-to-read -X POST
    api $ann /bills/$february/read-to-read -X POST
    api $ann /years/2024/sites/$site | field "['totals']"

An upload with `read_to_read=true` in its query is marked from the start. A marked bill shows its
dates as they were typed, with `"read_to_read": true`. Its shares, the timeline, the limits and its
meter's service go by its days of use. There's no unmarking, so remove the bill and upload it again.

**Mark bills before their year is closed.** Marking one that a closed year cites gets 409 `cited`.
The office can void it instead, and restate the year once it's been uploaded again, marked. Until
then, any units that marking moves into the closed year are in neither year's total.

## Backing up
Stop the server, copy its whole data folder, and start it again. A copy of a stopped server's folder
is whole. To restore it, start the server with `DATA` naming the copy.

**A plain copy of a running server's folder can lack a scan,** if a bill was uploaded during the
copying. The server starts on such a copy with no warning, and a year can close as complete while
one of its scans is missing from the disk. A scan that's missing or altered can't be downloaded, and
no route can put it back.

## Handing over
Starting the server with a new `ADMIN_NAME` adds another first account. It can disable, demote or
reset any first account that was added before it, and never a later one. So when the owner of one
leaves, follow these steps:

1. Start the server again with a new `ADMIN_PASSWORD`, and an `ADMIN_NAME` that no account has. A
   name that's in use adds nobody.
2. Log in with those, and find the old account's `id` in `GET /people`. It keeps its other powers
   until the next step.
3. Send `{"role": "office", "disabled": true}` to `PUT /people/:id`, which also ends its sessions.
4. Disable or reset any other account whose password its owner may know.

One that's disabled or given a role is no longer a first account. Enabling it or starting with its
name doesn't make it one again.

## Routes
The office may use every route. Send the token from `POST /login` as a bearer token. An error is
`{"error": code, "message": text}`. A write that repeats an `idempotency-key` header isn't done
twice. A write whose query has a name that its route doesn't take gets 400 `unknown_name`, with that
`field`, and changes nothing. Only an upload takes any.

| Route | Who | Takes, or gives |
|-|-|-|
| `POST /login`, `/logout` | anyone | `name`, `password`. Gives a bearer `token` |
| `POST /password` | anyone logged in | `password`, `new_password` |
| `GET`, `POST /people` | office | `name`, `password`, `role` (`office`, `auditor` or `manager`), a manager's `sites` |
| `PUT /people/:id` | office | `role`, a manager's `sites`, and `disabled` (`true` or `false`), which is needed every time |
| `PUT /people/:id/password` | office | `password` |
| `GET /sites`, `/sites/:id`, `/sites/:id/meters`, `/meters/:id` | the site's readers | |
| `POST /sites`, `PUT /sites/:id` | office | `name` |
| `POST /sites/:id/meters`, `PUT /meters/:id` | office | `serial`, `utility`, `unit`, and its service from `first_day` to an optional `last_day` |
| `DELETE /meters/:id` | office | |
| `POST /meters/:id/bills` | office, manager | The scan as the body. In the query, `first_day`, `last_day`, `quantity`, `reading` (`actual` or `estimated`), `file_name`, and an optional `read_to_read` (`true` or `false`) |
| `GET /meters/:id/bills` | the site's readers | Pages of `limit` bills. Pass `next` as `from` |
| `GET /bills/:id`, `/bills/:id/file` | the site's readers | The bill with its `shares` by year, and its scan |
| `POST /bills/:id/read-to-read` | office, manager | No body, or `{}`. Gives the bill, marked as read to read. It gets 409 `bad_period` if it begins and ends on one day |
| `DELETE /bills/:id` | office, manager | To correct a bill, remove it and upload it again |
| `PUT`, `DELETE /bills/:id/preferred-over/:other` | office, manager | `reason`. Resolves the two bills' overlap in favor of the first |
| `POST /bills/:id/void` | office | `reason`. Sets a cited bill aside for good, in open years and later restatements. Gives the bill with its `void` |
| `GET /years/:year/sites/:id` | the site's readers | The site's `totals`, `gaps`, `overlaps`, `meters`, and any `voided` bills with their `share`. For a closed year, this and the manifest are the original |
| `GET /years/:year/manifest` | office, auditor | `closed`, the overall `totals`, and that report for all `sites` |
| `POST /years/:year/close` | office | `{}`, or `accept_incomplete` if there are gaps or overlaps. With `manifest_sha256`, the SHA-256 of the manifest as you read it, it gets 409 `changed` if that's out of date |
| `GET /years/:year/restatements/draft` | office, auditor | A closed year's manifest as its bills stand today, with `number`, a null `restated` and `changes` |
| `POST /years/:year/restatements` | office | `reason`, and what closing takes, but about the draft. Fixes the draft for good, and gives its `number` and `restated` |
| `GET /years/:year/restatements` | office, auditor | Each one's `number` and `restated`, oldest first |
| `GET /years/:year/restatements/:number` | office, auditor | The draft as it stood, with `restated` filled in |
| `GET /years/:year/restatements/draft/sites/:id`, `/years/:year/restatements/:number/sites/:id` | the site's readers | The site's report as it is there |
| `GET /years` | anyone logged in | The closed years, each with its count of `restatements` |
| `GET /years/:year/late-bills` | the site's readers | Bills that came after a closed year's latest version, with the `share` that it missed |
| `GET /healthz` | anyone | |

A utility is `electricity`, `gas`, `heat`, `cooling`, `fuel`, `water` or `other`. There's a total
for each utility and unit, which lists its meters. A meter has a `timeline` of stretches (`actual`,
`estimated`, `gap` or `overlap`) and its `bills`. Each bill has its file's `url` and `sha256`, and
its `share` of the year. That's split into what's `counted`, what's `superseded` by another bill,
and what's `disputed` in an unresolved overlap.

One utility's serials are compared by their letters, digits and dots alone, ignoring case, and are
shown as they were typed. So once there's an `E-1`, registering `E1` or `e 1`, or changing another
meter's serial to that, gets 409 `serial_taken`. **Other respellings, such as `E-01`, still make two
meters,** and both are counted.

## Limits
A scan can be up to 100 MiB, and a site can hold 1 TiB of scans. A bill can be for up to 10¹² units.
A meter can have 1,000 bills in one year, and 20 for one day. A year can have 10 restatements, and
there can be 10,000 meters.

A manifest of over about 700 MB, or about a million bills, gets 507 even once its year is closed.
With less memory that comes sooner, such as at 127 MB with `STET_MEMORY=512M`. Such a year is read a
site at a time, so its overall `totals` and its `changes` can't be read, and it's closed or
restated without `manifest_sha256`. One site's report of that size gets 507 too, and then can't be
read, though its scans are kept. Sites have no quota that would prevent either.

**Only the machine's memory or disk stops a year from being closed or restated for its size.** If
either runs out, the answer is 507, or 503 if most of the memory was in use already. Nothing is then
saved, so try again once there's more room. The server uses up to three quarters of the machine's
memory, or of `STET_MEMORY`.

### Timings
These were measured on the years that the scripts in slow/ build. Removing, marking or voiding a
bill takes about 1 ms, however many versions there are.

| The year | Reading it | Closing or restating it | The server's peak memory |
|-|-|-|-|
| 10,000 meters with monthly bills (92 MB) | about 1 s | 1 to 2 s | 450 MB, and about 15 MB more for each restatement, or 700 MB if every bill changes in the tenth |
| 40 sites, each with 15,000 of the longest reasons (1.3 GB) | a site at a time | about 11 s | 8 GB |

## Older data
A data folder that an older build of this program wrote still opens, and each of its versions keeps
its bytes. Its closed years can be restated. Three things differ for data from before commit
1d248ae, of 7 January 2027:
- It may have meters whose serials match, and both are counted until the office puts that right.
  Such a meter keeps its serial just as it's typed, or gets one that matches none.
- Its first accounts may be equal in rank, so that none of them can lock out another. A new first
  account can lock out any of them.
- Once a later build has closed or restated a year in it, a build from before that commit won't
  start on it. So back it up first.

## What's proved, and what's only tested
SPEC.md makes three promises, and each is proved, with the caveats that are given here and below.
1. **No day of a meter's use is counted from two bills.** A meter that's registered under two
   serials counts as two meters.
2. **A bill's whole-unit shares across reporting years add up exactly to its quantity.** A closed
   year's manifest lacks the share of a bill that came late, until the year is restated.
3. **A file cited by a closed year can never be removed or altered** by any route. The program can't
   stop someone who can edit the data folder, so compare the `sha256`.

The proofs trust Stet's libraries, such as the store and its indexes. They say nothing of a request
that panics, or runs out of time or memory. `stet prove --list-claims` lists the claims. Below, a
bill's days are its days of use.

For closing, restating, voiding and marking, what's proved is the step that decides. It's only
tested that the right people reach that step, that it's given what they sent, and that the store
then saves the change.

A version's reports are saved as bytes, in pieces (src/archive.stet). That a report reads back as
it was written is checked each time that one is stored, and the proofs rest on that check.

**Proved of an open year's reports, and of a closed year's draft,** from the stored rows to the
values that are sent:
- The manifest lists every site, every meter that was in service that year, and every bill that has
  a day in the year. It lists each once, and no others.
- A voided bill adds to no total and hides no gap. It's listed apart, in its site's `voided`, with
  its `void` and its share of that year.
- An estimate is never counted on a day that has an actual reading, and a day's only actual reading
  is always counted.
- Of two actual readings for a day, or two estimates, one is counted only if it's preferred to the
  other. Preferring a bill stores just that decision and removes its opposite, and the timeline goes
  by what's stored. A report's preferences name only bills that it lists.
- Each of a bill's shares is less than one unit from its exact share by days. A year's share is
  split by day: `counted` where the bill is counted, `superseded` where another is, and `disputed`
  where none is.
- A meter's total is the sum of what's counted on each of its days. A site and the manifest have one
  total for each utility and unit, which is the sum of just those meters' figures.
- The timeline has each day of service in the year once, with just the bills that cover it. `gaps`
  has exactly the days with no bill, and `overlaps` exactly those with bills but none counted.

**Proved of closing a year:**
- It's refused if the year is closed, hasn't ended, has a checksum other than a given
  `manifest_sha256`, or has a gap or an unresolved overlap without `accept_incomplete`. Otherwise it
  stores the manifest's reports, and no others.
- A closed year is shown from those stored reports, so nothing that's uploaded, voided or restated
  later changes it.
- The late bills are exactly those that have a day in the year, aren't in its latest version and
  aren't voided. A reader gets those of their own sites, each with its share of that year.

**Proved of restating:**
- It's refused if the year isn't closed or has 10 restatements. It's also refused if the draft has a
  checksum other than a given `manifest_sha256`, has the same `sites` as the latest version, or has
  a gap or an unresolved overlap without `accept_incomplete`. A refusal changes nothing. Otherwise
  it stores the draft's reports as the next version, with its `restated`, and nothing else.
- A restatement is shown from those stored reports, so nothing later changes it either.
- Each `total` differs from the previous version's by exactly the sum of the differences that
  `changes` lists for its bills. An entry has both versions' `total`, and just the bills whose
  `counted` differs, each once and with both counts. No such bill lacks an entry.

**Proved of voiding:** it's refused if the bill is unknown, isn't cited or is already voided.
Otherwise it stores the `void`, and nothing else. A new preference that names a voided bill is
refused.

**Proved of marking a bill as read to read:**
- An unmarked bill is refused if it has only one day or is cited. Otherwise it's marked, and nothing
  else changes. A refusal changes nothing, and nor does marking a bill again.
- The bill keeps its scan, and shows all that it did apart from its `shares` and its mark.
- A marked bill has the same days and shares as an unmarked one that shows the same quantity and
  `first_day`, and a `last_day` that's a day earlier. The figures above go by those days.

**Proved of every route that writes,** including any that's added later:
- A new version cites every bill that has a day in its year, and every bill that it cites stays
  stored and unchanged. No bill is edited except to mark it, and none is unmarked. The store keeps
  a file while its bill is there.
- No version's stored reports ever change, and nor does its `closed` or `restated`. A restatement is
  a closed year's next version, and there's no eleventh.
- Every meter is at a site. A bill keeps its meter and its unit, and stays within its service unless
  it's voided. A voiding is never changed or undone.
- Only the office and a site's managers change its bills and preferences.
- A preference is between two stored bills of one meter, and has no opposite.

Most of those are also checked at each change. Four aren't, so they hold as long as nothing but this
program has changed the data: that a version cites every bill, that it cites only stored bills, that
the bills which get 409 `cited` are just those that it lists, and that a preference's bills are
stored and share a meter.

**Proved of each route that reads sites, meters, bills, files or reports:** it answers only the
office, an auditor or that site's manager, and lists only rows that they may see. What's hidden gets
the same 404 as what doesn't exist. A manager is refused every manifest, and the list of
restatements. These claims are on today's routes, so a new one needs its own. They take the caller
from sign-in, and say nothing of timing.

**Checked at each change, and tested:** only the office changes roles, sites and meters, and closes
or restates years. Only the office voids a bill, and only a cited one. Only a first account adds
someone to the office. No bill is added to a day that has 20. No meter is given a serial that
matches another's.

**Only tested:**
- Reading a request and writing the JSON, and so that a bill is stored as it was sent and that a
  version is the same byte for byte. src/model.tests compares the server with a plain model.
- That a write with an unknown name in its query changes nothing. src/routes/queries.tests tries
  every route that the server has.
- That the checksum which closing or restating compares is the SHA-256 of what reading sends.
- That the right person's name is recorded with an upload, a preference, a voiding or a version.
- The rest of `changes`: `estimated`, `gap_days` and `overlap_days`, that a difference in those
  alone gets an entry, and each bill's `site` and `meter`.
- What the list of restatements has, and each year's count of them.
- That older data opens, keeps its versions' bytes and can be restated, which is tried on two past
  builds' data (test/old_data/).
- That a copy of a stopped server's folder is a whole backup (test/backup.stet).
- That a large year can be closed and restated, and that closed years don't slow down other writes.
- That a valid upload, removal, preference or other change is accepted, and which error a refusal
  gets.
- That the limits go by a marked bill's days of use, and that its `last_day` isn't in the future.
- That reading or listing a voided bill shows its `void`.
- That a file's link leads to the scan that was uploaded, the order of lists, and their pages.
- That nothing else in a manager's replies depends on another site (src/access.tests).
- That only a later first account can disable, demote or reset a first account.
- Accounts, signing in and giving out roles, the limits, and surviving crashes and races.
