// Refuses a write whose query has a name that its route doesn't take. The library would ignore it,
// and so do something other than what was asked, perhaps for good.
import error
import url
import server/http
import ./bills

// Every request passes through this, so a new write takes no names until it's in `names_for`.
pub data KnownNamesOnly {}

pub KnownNamesOnly is http.Order<Text> {
  fn answer(self, edit arrived: http.Arrived<Text>, steps: http.OrderSteps<Text>) -> http.Response {
    arrived.require_path()
    route = arrived.require_route()
    if route.writes and unknown_name(arrived, route) is some(name) {
      // As with a body, the caller is judged first.
      if route.needs_caller { arrived.require_caller() }
      fail error.with_field(error.bad_request("isn't a known field", code: "unknown_name"), name)
    }

    arrived.run(steps, route)
  }
}

fn unknown_name(arrived: http.Arrived<Text>, route: http.Match) -> Text? {
  query = try arrived.request().target().cut('?').1
  known = names_for("{route.method} {arrived.pattern(route)}")
  url.parse_query(query).first_where(param => not known.has(param.name))?.name
}

fn names_for(route: Str) -> [Str] {
  if route == bills.upload_route { bills.upload_names } else { [] }
}
