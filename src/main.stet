// A store for saved games that are played on several devices. NOTES.md lists what must always hold,
// and README.md says what makes sure of each rule.

import cores
import settings
import system
import server/attachments
import server/auth
import server/config
import server/http
import server/members
import server/private_rows
import server/saved_state
import server/saved_state_disk
import ./access
import ./accounts
import ./downloads
import ./history
import ./leftovers_job
import ./offer
import ./privacy
import ./rule_and_pin_routes
import ./state { admin_role, database, support_role }
import ./support
import ./sync
import ./thinning_job
import ./uploads

// A stored row can only be read by the rules, and through functions whose claims say for whom.
claim never uses private_rows.read_as except [
  access.own_library,
  access.own_library_in,
  access.library_for_support,
  state.State.rules,
]

// A save's bytes leave only by the route that checks the device, and a save or a slot is removed
// only by the route that's asked to, or by thinning.
claim never uses attachments.send except [downloads.download]

claim never uses access.Library.remove_save except [
  history.delete_save,
  access.Library.clear_leftover,
  access.Library.thin_save,
]

claim never uses access.Library.thin_save except [thinning_job.look_at]
claim never uses access.Library.remove_slot except [history.delete_all_of]

// Thinning runs as the slot's player, so `State.rules` would let it change a rule or a pin.
claim never uses access.Library.set_rule except [
  rule_and_pin_routes.set_rule,
  access.Library.remove_slot,
]

claim never uses access.Library.set_pinned except [rule_and_pin_routes.set_pinned]

// Comparing a slot's live saves in pairs can take a second, so it's never done in a change, which
// every other writer would wait for.
claim before offer.leaders(_) inside saved_state.Database.read { true }

fn add_routes(edit router: http.Router<Text>) {
  accounts.add_routes(edit router)
  uploads.add_routes(edit router)
  downloads.add_routes(edit router)
  history.add_routes(edit router)
  rule_and_pin_routes.add_routes(edit router)
  sync.add_routes(edit router)
  support.add_routes(edit router)
  leftovers_job.add_job(edit router)
  thinning_job.add_job(edit router)
  router.health("/healthz", () => true)
}

fn sign_in(request: http.SignInRequest) -> auth.SignIn<Text> {
  members.identify_caller(request, database.members())
}

// HOSTS lists the names that the server answers to, and DATA is the folder for its data.
fn main() {
  system.private_file_modes()  // so that this machine's other users can't read what it saves
  host = settings.host("HOST") else "127.0.0.1"
  port = settings.port("PORT") else 8080

  http_config = http.Config {
    max_body: 65_536,
    max_header_bytes: 65_536,  // Listing one save's packs in a query can take 50 KiB.
    max_kept_response: 2_000,  // A reply that's kept for an idempotency key counts toward no quota.
    logged_params: ["slot", "id"],  // never `name`, which is an account's
    staff_role: support_role,
  }

  // Check the settings first, since opening the data may upgrade it, and that can't be undone.
  http_config.validate(host)
  with saved_state.Store = saved_state_disk.open(database) {
    members.add_admin_from_env("ADMIN_NAME", "ADMIN_PASSWORD", database, admin_role)
    cores.each(config.core_count(port), _ => {
      http.serve(
        host,
        port,
        http_config,
        sign_in,
        http.coded_errors,
        add_routes,
        store: database.upkeep(),
      )
    })
  }
}
