# Utility Bill Evidence Room

An HTTP service that keeps the bills behind a sustainability report. Site managers upload scanned
bills. The service lays them along each meter's timeline, lets actual readings supersede estimates,
and apportions bills that cross the year's end. Auditors get a manifest that links each total to
the originals, with the gaps and unresolved overlaps. Closing a year fixes its manifest for good.

## Running it

    stet build
    ADMIN_NAME=admin ADMIN_PASSWORD='a long password' tmp/main

It listens on `HOST` and `PORT` (127.0.0.1:8080), and keeps everything in the folder `DATA` (data/).
The two `ADMIN_` settings make the office's first account. In another shell, with a scan in bill.pdf:

    field() { python3 -c "import json, sys; print(json.load(sys.stdin)['$1'])"; }
    api() { path=$1; shift; curl -s "127.0.0.1:8080$path" -H "Authorization: Bearer $token" "$@"; }

    token=$(curl -s 127.0.0.1:8080/login --json '{"name":"admin","password":"a long password"}' | field token)
    site=$(api /sites --json '{"name":"Depot"}' | field id)
    meter=$(api /sites/$site/meters --json '{"serial":"E-1","utility":"electricity","unit":"kWh","first_day":"2025-01-01"}' | field id)
    bill=$(api "/meters/$meter/bills?first_day=2025-12-15&last_day=2026-01-14&quantity=1000&reading=actual&file_name=bill.pdf" --data-binary @bill.pdf | field id)

    api /years/2025/manifest      # 548 kWh, and a gap until 14 December
    api /years/2025/close --json '{"accept_incomplete":true}'
    api /bills/$bill -X DELETE    # refused, since a closed year cites it
    api /bills/$bill/file -o copy.pdf

## Routes
The *office* may do everything. An *auditor* reads every site. A *manager* reads their own sites and
changes their bills. An error is `{"error": code, "message": text}`. A write that repeats an
`idempotency-key` header isn't done twice.

| Route | Who | Takes, or gives |
|-|-|-|
| `POST /login`, `/logout` | anyone | `name`, `password`. Gives a bearer `token` |
| `POST /password` | anyone logged in | `password`, `new_password` |
| `GET`, `POST /people` | office | `name`, `password`, `role` (`office`, `auditor` or `manager`), a manager's `sites` |
| `PUT /people/:id` | office | `role`, `sites`, `disabled` |
| `PUT /people/:id/password` | office | `password` |
| `GET /sites`, `/sites/:id`, `/sites/:id/meters`, `/meters/:id` | the site's readers | |
| `POST /sites`, `PUT /sites/:id` | office | `name` |
| `POST /sites/:id/meters`, `PUT /meters/:id` | office | `serial`, `utility`, `unit`, and its service from `first_day` to an optional `last_day` |
| `DELETE /meters/:id` | office | |
| `POST /meters/:id/bills` | office, manager | The scan as the body. In the query, `first_day`, `last_day`, `quantity`, `reading` (`actual` or `estimated`), `file_name` |
| `GET /meters/:id/bills` | the site's readers | Pages of `limit` bills. Pass `next` as `from` |
| `GET /bills/:id`, `/bills/:id/file` | the site's readers | The bill with its `shares` by year, and its scan |
| `DELETE /bills/:id` | office, manager | To correct a bill, remove it and upload it again |
| `PUT`, `DELETE /bills/:id/preferred-over/:other` | office, manager | `reason`. Resolves the two bills' overlap in favor of the first |
| `GET /years/:year/sites/:id` | the site's readers | The site's `totals`, `gaps`, `overlaps` and `meters` |
| `GET /years/:year/manifest` | office, auditor | `closed`, the overall `totals`, and that report for all `sites` |
| `POST /years/:year/close` | office | `{}`, or `accept_incomplete` if there are gaps or overlaps |
| `GET /years` | anyone logged in | The closed years |
| `GET /years/:year/late-bills` | the site's readers | Bills that came after the year closed, with the `share` that it missed |
| `GET /healthz` | anyone | |

A utility is `electricity`, `gas`, `heat`, `cooling`, `fuel`, `water` or `other`. There's a total
for each utility and unit, which lists its meters. A meter has a `timeline` of stretches (`actual`,
`estimated`, `gap` or `overlap`) and its `bills`. Each bill has its file's `url` and `sha256`, and
its `share` of the year, split into `counted`, `superseded` and `disputed`. **A day with an
unresolved overlap is counted from neither bill.** NOTES.md has the other decisions.

The limits are 100 MiB a scan, 1 TiB of scans a site, 10¹² units a bill, 1,000 bills for a meter in
one year, and 10,000 meters. With that many meters and monthly bills, the manifest is 92 MB, it and
closing each take up to about a second (slow/full_year.stet), and the server needs about 400 MB.

## What's proved, and what isn't
Proved, for any bills that a meter's year is worked out from:
- No day is counted from two bills. What's counted of a bill is the sum of its units on the days
  that are counted from it.
- An estimate is never counted on a day that has an actual reading, and a day's only actual reading
  is always counted.
- The timeline has each day of service in the year once, with just the bills that cover it.
- A bill's whole-unit shares of the years add up exactly to its quantity, and each is less than one
  unit from its exact share by days. A year's share is its counted, superseded and disputed units.

Proved of every route, trusting the store, and checked again at each change:
- No bill is edited, and no bill that a closed year cites is removed. The store keeps a file while
  its bill is there. It can't stop someone who can edit the data folder, so compare the `sha256`.
- A closed year's stored reports never change.

Checked at each change, and tested: who may change what, and that a bill stays within its meter's
service and keeps its unit.

Only tested: finding a meter's bills for a year, which of two bills a preference favors, adding
bills up into totals, the lists of gaps, overlaps and late bills, the JSON that's sent (so also that
a closed manifest reads the same each time), who may read what, and surviving crashes and races.
