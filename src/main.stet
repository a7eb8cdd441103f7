// A service that tracks transfers between a city's appropriations. NOTES.md lists what must always
// hold, and rules.stet enforces that on every change to the data in state.stet. The exception is
// the rule that a hold changes departments only if its account is named. That depends on the
// request, which those rules can't see, so carry.stet checks it and proves it.

import codec
import cores
import keys
import settings
import system
import server/auth
import server/config
import server/http
import server/saved_state
import ./accounts
import ./budget
import ./closing
import ./council
import ./entries
import ./holds
import ./organization
import ./people
import ./refusals
import ./state { admin_role, database }
import ./threshold
import ./transfer_views
import ./transfers
import ./turns { Turns, Writers }
import ./years

// Closing a year is one change, which takes about 350 MB for 40,000 of the longest descriptions.
const max_change_bytes = 1 << 30

fn add_routes(edit router: http.Router<Text>) {
  people.add_routes(edit router)
  organization.add_routes(edit router)
  years.add_routes(edit router)
  closing.add_routes(edit router)
  accounts.add_routes(edit router)
  budget.add_routes(edit router)
  holds.add_routes(edit router)
  entries.add_routes(edit router)
  transfers.add_routes(edit router)
  transfer_views.add_routes(edit router)
  threshold.add_routes(edit router)
  council.add_routes(edit router)
  router.health("/healthz", () => true)
}

fn read_admin_token() -> keys.Key {
  token = Keys.get("ADMIN_TOKEN") else fail settings.invalid("ADMIN_TOKEN", "is required")
  if not keys.has_min_size(token, 16) {
    fail settings.invalid("ADMIN_TOKEN", "needs at least 16 bytes")
  }

  token
}

// The administrator's id is in capitals, so no person can have it. A person's role is looked up in
// each change, and isn't part of their sign-in.
fn sign_in(admin_token: keys.Key, request: http.SignInRequest) -> auth.SignIn<Text> {
  admin = auth.verify_key("ADMIN", request.bearer(), admin_token) catch e {
    return auth.key_unavailable(e)
  }

  if admin is not none { return auth.by_proof(admin, admin_role) }
  auth.by_hash(request.bearer(), hash => {
    (id, _) = database.state().people.find(it => it.token, codec.hex(hash)) else return :unknown
    :found(id, 0)
  })
}

fn main() {
  system.private_file_modes()  // so that this machine's other users can't read what it saves
  host = settings.host("HOST") else "127.0.0.1"
  port = settings.port("PORT") else 8080
  admin_token = read_admin_token()
  http_config = http.Config { max_body: 128 << 10, staff_role: admin_role, logged_params: ["id"] }

  // Check the settings first, since opening the data may upgrade it, and that can't be undone.
  http_config.validate(host)
  with saved_state.Store = database.open(saved_state.Options { max_change_bytes }),
      Turns = Writers() {
    cores.each(config.core_count(port), _ => {
      http.serve(
        host,
        port,
        http_config,
        request => sign_in(admin_token, request),
        refusals.respond,
        add_routes,
        store: database.upkeep(),
      )
    })
  }
}
