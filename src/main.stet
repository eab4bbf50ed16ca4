// The Utility Bill Evidence Room: an HTTP service that keeps the bills behind a sustainability
// report. NOTES.md lists the rules that must always hold, and README.md says what checks each one.

import cores
import settings
import system
import server/attachments
import server/auth
import server/config
import server/http
import server/members
import server/saved_state
import ./roles { office_rank }
import ./routes/accounts
import ./routes/bills
import ./routes/late_bills
import ./routes/meters
import ./routes/overlaps
import ./routes/people
import ./routes/queries
import ./routes/read_to_read
import ./routes/restatements
import ./routes/sites
import ./routes/voiding
import ./routes/years
import ./state { database }

const store_options = saved_state.Options {
  // The quota for uploads is each site's.
  files: attachments.Options { max_bytes_per_owner: 1 << 40, max_files_per_owner: 2_000_000 },

  // A year is closed in one change, however many bills it has.
  max_change_bytes: system.no_limit,
}

fn add_routes(edit router: http.Router<Text>) {
  accounts.add_routes(edit router)
  people.add_routes(edit router)
  sites.add_routes(edit router)
  meters.add_routes(edit router)
  bills.add_routes(edit router)
  read_to_read.add_routes(edit router)
  overlaps.add_routes(edit router)
  voiding.add_routes(edit router)
  years.add_routes(edit router)
  late_bills.add_routes(edit router)
  restatements.add_routes(edit router)
  router.health("/healthz", () => true)
}

fn sign_in(request: http.SignInRequest) -> auth.SignIn<Text> {
  members.identify_caller(request, database.members())
}

fn main() {
  system.private_file_modes()  // so that this machine's other users can't read what it saves
  host = settings.host("HOST") else "127.0.0.1"
  port = settings.port("PORT") else 8080
  http_config = http.Config {
    max_body: 65_536,
    staff_role: office_rank,
    logged_params: ["id"],  // The log shows each write's :id, so it mustn't be a secret.
  }

  // Check the settings first, since opening the data may upgrade it, and that can't be undone.
  http_config.validate(host)
  with saved_state.Store = database.open(store_options) {
    people.add_first_account()
    cores.each(config.core_count(port), _ => {
      http.serve(
        host,
        port,
        http_config,
        sign_in,
        http.coded_errors,
        add_routes,
        store: database.upkeep(),
        order: queries.KnownNamesOnly {},
      )
    })
  }
}
