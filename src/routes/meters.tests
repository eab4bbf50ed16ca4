import tasks
import server/scenarios
import ../scenes {
  add_meter, add_site, created_id, Depot, is_conflict, log_in, meter_json, new_person, send_meter,
  with_depot, with_server,
}

with scenarios

test "the office registers, retires and removes a meter, which only its site's manager sees" {
  with_server(() => {
    office = log_in("admin")
    (depot, lab) = (add_site(office, "Depot"), add_site(office, "Lab"))
    (ann, bo) =
      (new_person(office, "ann", "manager", [depot]), new_person(office, "bo", "manager", [lab]))
    meter = add_meter(office, depot, "E-1")
    expect ann.get("/sites/{depot}/meters").json_at("meters.0.last_day") == "null"
    expect bo.get("/sites/{depot}/meters").status() == 404
    expect bo.get("/meters/{meter}").status() == 404

    retired = meter_json("E-1", last_day: "2026-06-30")
    expect ann.put("/meters/{meter}", retired).status() == 403
    expect office.put("/meters/{meter}", retired).status() == 200
    expect ann.get("/meters/{meter}").text_at("last_day") == "2026-06-30"

    back_in_use = retired.replace(`"2026-06-30"`, "null")
    expect office.put("/meters/{meter}", back_in_use).json_at("last_day") == "null"

    expect office.delete("/meters/{meter}").status() == 204
    expect office.get("/meters/{meter}").status() == 404
  })
}

test "a meter can't be registered twice, or end before it starts" {
  with_server(() => {
    office = log_in("admin")
    (depot, lab) = (add_site(office, "Depot"), add_site(office, "Lab"))
    _ = add_meter(office, depot, "E-1")
    again = meter_json("e-1 ", first_day: "2026-01-01", last_day: "2026-01-01")
    expect send_meter(office, lab, again).text_at("error") == "serial_taken"
    backward = meter_json("E-1", "gas", "m3", "2026-01-02", "2026-01-01")
    expect send_meter(office, lab, backward).text_at("error") == "bad_period"
    one_day = meter_json("E-1", "gas", "m3", "2026-01-01", "2026-01-01")
    expect send_meter(office, lab, one_day).status() == 201
  })
}

test "a meter that has bills keeps its unit and their days" {
  with_depot(depot => {
    _ = depot.add_bill("2026-01-01", "2026-01-31", 310)
    path = "/meters/{depot.meter}"
    for changed in [
      meter_json("E-1", unit: "MWh", last_day: "2026-12-31"),
      meter_json("E-1", "gas", last_day: "2026-12-31"),
      meter_json("E-1", first_day: "2026-01-02", last_day: "2026-12-31"),
      meter_json("E-1", last_day: "2026-01-30"),
    ] {
      expect depot.office.put(path, changed).text_at("error") == "has_bills"
    }

    expect depot.office.delete(path).text_at("error") == "has_bills"
    just_january = meter_json("E-2", first_day: "2026-01-01", last_day: "2026-01-31")
    expect depot.office.put(path, just_january).status() == 200
  })
}

fn register(depot: Depot, site: Str, serial: Str, utility: Str = "electricity") -> scenarios.Reply {
  send_meter(depot.office, site, meter_json(serial, utility, "kWh", "2025-01-01", "2026-12-31"))
}

fn change(depot: Depot, id: Str, serial: Str, utility: Str = "electricity") -> scenarios.Reply {
  depot.office.put("/meters/{id}", meter_json(serial, utility, "kWh", "2025-01-01", "2026-12-31"))
}

test "serials are compared by their letters, digits and dots, and shown as they were typed" {
  with_depot(depot => {
    lab = add_site(depot.office, "Lab")
    for site in [depot.site, lab] {
      for serial in ["E1", "e 1", "E-1\u{200b}", "E\u{2011}1"] {
        expect is_conflict(register(depot, site, serial), "serial_taken")
      }
    }

    ids = ["E-01", "E-11", "E-1.1"].map(serial => created_id(register(depot, lab, serial)))
    gas = created_id(register(depot, lab, "E1", "gas"))
    expect is_conflict(change(depot, ids[1], "E1"), "serial_taken")
    expect is_conflict(change(depot, gas, "E1"), "serial_taken")
    expect change(depot, depot.meter, "E 1").status() == 200
    expect depot.ann.get("/meters/{depot.meter}").text_at("serial") == "E 1"
  })
}

test "serials with no symbols all match, and letters of any script count" {
  with_depot(depot => {
    for (serial, twin) in [("---", "//"), ("Ж-1", "ж1")] {
      expect register(depot, depot.site, serial).status() == 201
      expect is_conflict(register(depot, depot.site, twin), "serial_taken")
    }

    expect register(depot, depot.site, "Д-1").status() == 201
  })
}

// What counts in a serial, each in two ways that it might be typed.
table Symbol | usual: Str | other: Str {
  e          | "E"        | "e"
  accented   | "É"        | "e\u{301}"
  sigma      | "Σ"        | "ς"
  zero       | "0"        | "0"
  one        | "1"        | "1"
  arabic_one | "\u{661}"  | "\u{661}"
  dot        | "."        | "."
}

// Punctuation, spaces, and what can't be seen. The last is a letter to Unicode, but it's blank.
const fillers: List<Text> = [
  "",
  "-",
  " ",
  "/",
  "_",
  "#",
  ",",
  "\t",
  "\u{a0}",
  "\u{ad}",
  "\u{200b}",
  "\u{200e}",
  "\u{2011}",
  "\u{2212}",
  "\u{fe0f}",
  "\u{feff}",
  "\u{3164}",
]

test "a serial is refused just if another meter has its symbols, however they're typed" {
  with_depot(depot => {
    for first in Symbol.all {
      for second in Symbol.all {
        _ = created_id(register(depot, depot.site, "M{first.usual}{second.usual}"))
        for filler in fillers {
          serial = ["", "m", first.other, second.other, ""].join(filler)
          expect is_conflict(register(depot, depot.site, serial), "serial_taken")
        }

        expect is_conflict(
          change(depot, depot.meter, "m/{first.other}/{second.other}"),
          "serial_taken",
        )
      }
    }
  })
}

test "when two spellings of a serial are sent at once, just one meter gets it" {
  with_depot(depot => {
    (registered, changed) = simulate(
      only: [],
      () => tasks.all(
        () => register(depot, depot.site, "E-2"),
        () => change(depot, depot.meter, "e2"),
      ),
    )

    expect (registered.status(), changed.status()) is (201, 409) | (409, 200)
  })
}
