// A registry that resolves satellite receivers' ten-bit week counts to full dates. NOTES.md lists
// what must always hold.
//
// weeks.stet has the arithmetic, state.stet has the stored data and its rules, and access.stet says
// who may reach it. The routes are in the modules that `add_routes` names. They share the inputs in
// paging.stet and no_query.stet, and the log's lines in log_lines.stet.

import cores
import settings
import system
import server/api_keys
import server/auth
import server/config
import server/http
import server/members
import server/private_rows
import server/saved_state
import server/saved_state_disk
import ./access
import ./accounts
import ./corrections
import ./device_keys
import ./near_end
import ./readings
import ./receivers
import ./state { database }

// A stored row can only be read through these functions. That trusts sign-in, and doesn't hide
// keys, counts or what's in an index.
claim never uses private_rows.read_as except [
  access.viewer_for,
  access.writer_for,
  access.Device.operator_and_pivot,
  state.State.rules,
]

// Whoever has a receiver's key can add its readings, so only one route makes keys.
claim never uses api_keys.add except [device_keys.issue]

fn add_routes(edit router: http.Router<Text>) {
  accounts.add_routes(edit router)
  receivers.add_routes(edit router)
  device_keys.add_routes(edit router)
  readings.add_routes(edit router)
  corrections.add_routes(edit router)
  near_end.add_routes(edit router)
  router.health("/healthz", () => true)
}

fn sign_in(request: http.SignInRequest) -> auth.SignIn<Text> {
  members.identify_caller(request, database.members())
}

// How many receivers README.md says may post at once, counting all fleets together. Few requests
// can queue if open files are short, so this many may run. Setting `max_queued` would be worse,
// since the library then caps it below this.
const largest_burst = 10_000

fn main() {
  system.private_file_modes()  // so that this machine's other users can't read what it saves
  host = settings.host("HOST") else "127.0.0.1"
  port = settings.port("PORT") else 8080

  http_config = http.Config { max_body: 65_536, max_running: largest_burst, logged_params: ["id"] }

  // Check the settings first, since opening the data may upgrade it, and that can't be undone.
  http_config.validate(host)
  with saved_state.Store = saved_state_disk.open(database) {
    cores.each(config.core_count(port), _ => {
      http.serve(
        host,
        port,
        http_config,
        sign_in,
        http.coded_errors,
        add_routes,
        store: database.upkeep(),
      )
    })
  }
}
