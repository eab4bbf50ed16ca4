// The routes for meters.
import error
import json { Json }
import time { Date }
import server/http { Created, Reply, Request, Response, SignedIn, Staff }
import server/verbs { Verbs }
import ../access
import ../names { Name }
import ../periods { Period }
import ../rows { Meter, Utility }
import ../state { database, State }

// A manifest has a statement for every meter, so this keeps an ordinary year's small enough to read
// whole. slow/full_year.stet measures one with this many.
const max_meters = 10_000

pub fn add_routes(edit router: http.Router<Text>) {
  router.read("GET /sites/:id/meters", list)
  router.read("GET /meters/:id", show)
  router.write("POST /sites/:id/meters", create)
  router.write("PUT /meters/:id", update)
  router.write("DELETE /meters/:id", delete)
}

data MeterDetails is Json {
  serial: Name,
  utility: Utility,
  unit: Name,
  first_day: Date,
  last_day: Date?,
}

data MeterView {
  id: Text,
  site: Text,
  serial: Text,
  utility: Utility,
  unit: Text,
  first_day: Date,
  last_day: Date?,
}

MeterView is Json { writes_null = true }

data MeterList is Json { meters: List<MeterView> }

fn view_of(id: Str, meter: Meter) -> MeterView {
  Meter { site, serial, utility, unit, first_day, last_day } = meter
  MeterView { id, site, serial, utility, unit, first_day, last_day }
}

fn list(caller: SignedIn<Text>, request: Request, id: Str) -> MeterList {
  database.read(request, state => {
    claim succeeds == (state.sites.has(id) and access.sees(state, caller, id))
    claim if fails refusal { access.tells_nothing(refusal) }
    claim if succeeds {
      every meter in result.meters { access.sees_meter(state, caller, meter.id) }
    }

    _ = access.site(state, access.viewer_for(state, caller), id)
    rows = state.meters.all_with_key(it => it.site, id).to_list()
    MeterList { meters: rows.map(((meter_id, meter)) => view_of(meter_id, meter)) }
  })
}

fn show(caller: SignedIn<Text>, request: Request, id: Str) -> MeterView {
  database.read(request, state => {
    claim succeeds == access.sees_meter(state, caller, id)
    claim if fails refusal { access.tells_nothing(refusal) }

    view_of(id, access.meter(state, access.viewer_for(state, caller), id))
  })
}

fn create(caller: Staff<Text>, request: Request, id: Str, details: MeterDetails) -> Response {
  database.write(request, caller, (state, tx) => {
    if not state.sites.has(id) { fail error.not_found() }
    if state.meters.size() >= max_meters {
      fail error.conflict("there can be at most 10,000 meters", code: "too_many_meters")
    }

    meter_id = tx.new_id()
    if state.meters.has(meter_id) { panic("a new id isn't in use") }
    Created(save(edit state, meter_id, meter_at(id, details))).respond()
  })
}

fn update(caller: Staff<Text>, request: Request, id: Str, details: MeterDetails) -> Response {
  database.write(request, caller, (state, _) => {
    current = error.found(state.meters.get(id))
    meter = meter_at(current.site, details)
    if not state.bills_allow(id, current, meter) {
      fail error.conflict(
        "a meter that has bills keeps its utility, its unit and their days of service",
        code: "has_bills",
      )
    }

    http.json_of(200, save(edit state, id, meter))
  })
}

fn delete(caller: Staff<Text>, request: Request, id: Str) -> Response {
  database.write(request, caller, (state, _) => {
    if not state.bills_allow(id, error.found(state.meters.get(id)), none) {
      fail error.conflict("a meter that has bills can't be removed", code: "has_bills")
    }

    state.meters.remove(id)
    http.empty(204)
  })
}

fn meter_at(site: Str, details: MeterDetails) -> Meter {
  MeterDetails { serial, utility, unit, first_day, last_day } = details
  if Period.between(first_day, last_day else first_day) is none {
    fail error.bad_request("last_day is before first_day", code: "bad_period")
  }

  Meter { site, serial, utility, unit, first_day, last_day }
}

fn save(edit state: State, id: Str, meter: Meter) -> MeterView {
  keeps_serial = state.meters.get(id) is some(was) and meter.has_serial_of(was)
  matches = state.meters.all_with_key(it => it.serial, meter.serial_key()).keys()
  if not keeps_serial and matches.any(other => other != id) {
    fail error.conflict("another meter for that utility has that serial", code: "serial_taken")
  }

  state.meters.put(id, meter)
  view_of(id, meter)
}
