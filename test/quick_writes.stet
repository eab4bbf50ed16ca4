// Checks that no write on a bill is slowed down by the size or the number of closed versions. Each
// is timed in turn with the renaming of a site, so a busy machine slows both alike.
import json
import tasks
import ./driver { check, day_of_2025, Office }

const rounds = 41

// How long each kind of write took, each time.
type Timings { spans: Map<Text, List<Duration>> = Map() }

fn Timings.add<T: Owned, E>(edit self, what: Str, write: fn() -> T fails E) -> T fails E {
  started = Clock.monotonic()
  answer = write()
  @spans.get_or_insert(what, []).push(Clock.monotonic() - started)
  answer
}

fn Timings.median(self, what: Str) -> Duration {
  spans = @spans.get(what) else panic("it was timed")
  spans.sorted()[spans.size / 2]
}

fn rename(office: Office, site: Str, name: Str) {
  body = json.object().put("name", name).finish()
  check(office.answer("PUT", "/sites/{site}", body) == "200", "the site is renamed")
}

fn main() {
  server = driver.start()
  office = driver.log_in()
  site = office.add_site(0)
  meters = tasks.map_index(10_000, max_tasks: 32, i => office.add_meter(site, i))
  office.close(2025, office.manifest(2025))

  // Only the last version cites these, so a search would have to go through all the others.
  var cited = List<Text>()
  for number in 1..=10 {
    rename(office, site, "Version {number}")
    if number == 10 {
      cited = List.filled_by(rounds, i => {
        office.add_bill(meters[i], day_of_2025(0), day_of_2025(9), 1, "cited")
      })
    }

    office.restate(2025, office.restatement(2025, "draft"))
  }

  var timings = Timings {}
  for round, old_bill in cited {
    timings.add("renaming", () => rename(office, site, "Round {round}"))
    for (kind, day) in [("late", 100), ("open", 400)] {
      (meter, first_day, last_day) = (meters[round], day_of_2025(day), day_of_2025(day + 9))
      other = office.add_bill(meter, first_day, last_day, 1, "other")
      id = timings.add(
        "{kind} upload",
        () => office.add_bill(meter, first_day, last_day, 1, "scan"),
      )
      preference: Url = "/bills/{id}/preferred-over/{other}"
      answers = [
        timings.add("{kind} preference", () => office.answer("PUT", preference, `{"reason":"x"}`)),
        timings.add("{kind} withdrawal", () => office.answer("DELETE", preference)),
        timings.add("{kind} marking", () => office.answer("POST", "/bills/{id}/read-to-read")),
        timings.add("{kind} removal", () => office.answer("DELETE", "/bills/{id}")),
      ]

      check(answers.join(" ") == "200 204 200 204", "each write is accepted")
    }

    refusal = timings.add("refusal", () => office.answer("DELETE", "/bills/{old_bill}"))
    check(refusal == "409 cited", "a cited bill isn't removed")
    timings.add("voiding", () => office.void_bill(old_bill))
  }

  // An upload also saves a file, so this allows for several waits for the disk.
  limit = timings.median("renaming") * 5 + 5ms
  slow = timings.spans.keys().filter(what => timings.median(what) > limit)
  for what, _ in timings.spans { Console.print("{what}: {timings.median(what)}") }
  check(slow.is_empty(), "each write on a bill is about as quick as any other write")
  driver.stop(server)
}
