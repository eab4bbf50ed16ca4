// Takes over from the first accounts `admin` and `second`, which were added by a release that gave
// them one rank. old_data/README.md describes its data.
import ./driver { check }

const stored = embed "old_data/before_report_pieces/data/"
const demotion = `{"role":"auditor","disabled":false}`
const lockout = `{"role":"office","disabled":true}`

fn main() {
  driver.restore(stored)
  server = driver.start("third")
  (admin, second, third) = (driver.log_in("admin"), driver.log_in("second"), driver.log_in("third"))
  paths = [0, 1, 2].map(at => person_path(third.person(at)))
  check(admin.answer("PUT", paths[2], lockout) == "403 outranked", "admin can't lock out third")
  check(second.answer("PUT", paths[2], lockout) == "403 outranked", "nor can second")
  check(third.answer("PUT", paths[0], demotion) == "200", "third demotes admin")
  check(third.answer("PUT", paths[1], lockout) == "200", "third disables second")
  check(
    admin.answer("POST", "/years/2025/close", `{}`) == "403 forbidden",
    "an auditor can't close",
  )
  check(second.answer("GET", "/years").starts_with("401"), "a disabled account's session has ended")
  driver.stop(server)
}

fn person_path(id: Str) -> Url { "/people/{id}" }
