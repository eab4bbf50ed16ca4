// The time and memory that the routes for a whole year may take.
import system
import server/http

// For reads that may go through every bill of a year.
pub const reading = http.Options { cpu: 30s, time_limit: 120s, memory: 2 << 30 }

// Adds routes that make a version, which only the machine's memory or disk may stop for its size.
pub fn lifted(edit router: http.Router<Text>, add: readonly fn(edit http.Router<Text>)) {
  options = http.Options { time_limit: forever, memory: system.no_limit }
  router.any_cpu(unlimited => unlimited.with(options, add))
}
