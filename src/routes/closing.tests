import json
import tasks
import server/scenarios { power_loss, start }
import ../scenes {
  add_meter, add_site, close_as_read, Depot, is_conflict, new_person, prefer_bill, void_bill,
  with_depot,
}

with scenarios

test "a year that has changed since it was read stays open, until it's read again" {
  with_depot(depot => {
    office = depot.office
    expect depot.set_service("2025-01-01").status() == 200
    _ = depot.add_bill("2025-01-01", "2025-06-30", 1810)
    second = depot.add_bill("2025-07-01", "2025-11-30", 1530)
    stale = office.get("/years/2025/manifest")
    expect depot.ann.delete("/bills/{second}").status() == 204
    for accept_incomplete in [false, true] {
      expect is_conflict(close_as_read(office, 2025, stale, accept_incomplete), "changed")
    }

    fresh = office.get("/years/2025/manifest")
    expect fresh.json_at("closed") == "null"
    _ = depot.add_bill("2026-01-01", "2026-01-31", 310)
    expect is_conflict(close_as_read(office, 2025, fresh, accept_incomplete: false), "incomplete")
    expect close_as_read(office, 2025, fresh).status() == 200
    expect office.get("/years/2025/manifest").int_at("totals.0.total") == 1810
    expect is_conflict(close_as_read(office, 2025, fresh), "closed")
    expect is_conflict(close_as_read(office, 2027, fresh), "not_ended")
  })
}

test "a checksum has to be 64 lowercase hex digits" {
  with_depot(depot => {
    texts: List<Text> = ["", "abc", "a".repeat(63), "a".repeat(65), "A".repeat(64), "g".repeat(64)]
    for value in texts.map(text => json.quote(text)) + ["null", "1"] {
      body = "\{\"accept_incomplete\":true,\"manifest_sha256\":{value}}"
      expect depot.office.post("/years/2025/close", body).status() == 400
    }
  })
}

type Change = upload | prefer | void | rename | retire | add_meter | add_site

test "any change to what was read holds up closing, even if the total is the same" {
  with_depot(depot => {
    Depot { office, site, .. } = depot
    ids = List.filled_by(2, _ => depot.add_bill("2025-12-15", "2026-01-14", 0))
    expect scenes.close_year(office, 2025).status() == 200
    stale = office.get("/years/2026/manifest")
    match each(Change.all) {
      :upload => _ = depot.add_bill("2026-01-01", "2026-01-01", 0, "estimated")
      :prefer => _ = prefer_bill(office, ids[0], ids[1])
      :void => _ = void_bill(office, ids[0])
      :rename => _ = office.put("/sites/{site}", `{"name":"Dépôt <\"2\">"}`)
      :retire => _ = depot.set_service("2020-01-01", "2026-12-30")
      :add_meter => _ = add_meter(office, site, "E-2")
      :add_site => _ = add_site(office, "Lab")
    }

    expect is_conflict(close_as_read(office, 2026, stale), "changed")

    // Neither who read it nor a restart makes a difference.
    fresh = new_person(office, "ida", "auditor").get("/years/2026/manifest")
    power_loss()
    start([])
    expect close_as_read(office, 2026, fresh).status() == 200
    expect office.get("/years/2026/manifest").json_at("sites") == fresh.json_at("sites")
  })
}

test "when a bill is removed just as its year is closed as read, one of the two is refused" {
  with_depot(depot => {
    office = depot.office
    id = depot.add_bill("2026-01-01", "2026-01-31", 310)
    draft = office.get("/years/2026/manifest")
    (closed, removed) = simulate(
      only: [],
      () => tasks.all(
        () => close_as_read(office, 2026, draft),
        () => depot.ann.delete("/bills/{id}"),
      ),
    )

    manifest = office.get("/years/2026/manifest")
    if closed.status() == 200 {
      expect is_conflict(removed, "cited") and manifest.json_at("sites") == draft.json_at("sites")
    } else {
      expect is_conflict(closed, "changed") and removed.status() == 204
      expect manifest.json_at("closed") == "null"
    }
  })
}

test "closing and restating each say which of them was refused" {
  with_depot(depot => {
    office = depot.office
    other = office.get("/years/2024/manifest")
    expect close_as_read(office, 2025, other).text_at("message")
      == "that year's manifest isn't the one that was read"
    expect office.post("/years/2025/close", `{}`).text_at("message")
      == "that year has gaps or overlaps, so closing it needs accept_incomplete"

    expect scenes.close_year(office, 2025).status() == 200
    _ = depot.add_bill("2025-01-01", "2025-01-31", 310)
    expect scenes.restate(office, 2025, draft: other).text_at("message")
      == "that year's draft isn't the one that was read"
    expect scenes.restate(office, 2025).text_at("message")
      == "that year's draft has gaps or overlaps, so restating it needs accept_incomplete"
  })
}
