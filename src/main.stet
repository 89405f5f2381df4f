// Settles camera sightings at the most specific group that reviewers agree on, and escalates those
// that need an expert or a ranger. NOTES.md lists what must always hold.

import cores
import settings
import system
import server/auth
import server/config
import server/http
import server/members
import server/rules
import server/saved_state
import ./access { Role }
import ./accounts
import ./area_species
import ./areas
import ./cameras
import ./deleting
import ./first_taxa
import ./frames
import ./privacy  // Nothing calls it, but its proofs belong to the program.
import ./records
import ./reviewing
import ./room
import ./state { database }
import ./taxa
import ./visits
import ./work

// Nobody could remove a head admin, so only starting the server makes one.
claim before members.set_role(_, _, rank, _, _) { rank != Role.head_admin.rank }

fn add_routes(edit router: http.Router<Text>) {
  accounts.add_routes(edit router)
  areas.add_routes(edit router)
  area_species.add_routes(edit router)
  cameras.add_routes(edit router)
  taxa.add_routes(edit router)
  frames.add_routes(edit router)
  visits.add_routes(edit router)
  reviewing.add_routes(edit router)
  deleting.add_routes(edit router)
  work.add_routes(edit router)
  records.add_routes(edit router)
  router.health("/healthz", () => true)
}

// Before a request's body has arrived, the library takes `:down` to mean "read the body, and then
// call `sign_in` again". It isn't an outage, and no client sees it.
fn ask_again_with_body() -> auth.SignIn<Text> { :down }

// A member's role may change while their body arrives, so they're signed in after it. Anyone else
// is answered at once.
//
// An upload of over 64 KiB, or of no stated size, is the exception. The library reads that only for
// a member who is signed in, so `with_body` doesn't wait for it. Like any change, it still goes by
// the role that its member has when it's saved.
fn sign_in(request: http.SignInRequest) -> auth.SignIn<Text> {
  found = members.identify_caller(request, database.members())
  if found is :known(_) and request.with_body() is none { ask_again_with_body() } else { found }
}

pub fn main() {
  system.private_file_modes()  // so that this machine's other users can't read what it saves
  host = settings.host("HOST") else "127.0.0.1"
  port = settings.port("PORT") else 8080
  http_config = http.Config {
    max_body: 65_536,
    staff_role: Role.uploader.rank,
    logged_params: ["id"],
  }

  // Anyone may join, and could fill the memory with idempotency keys. No route needs them, since
  // repeating a request does nothing twice.
  store_options = saved_state.Options { idempotency_key_ttl: 0s }

  // Check the settings first, since opening the data may upgrade it, and that can't be undone.
  http_config.validate(host)
  with saved_state.Store = database.open(store_options) {
    members.add_admin_from_env("ADMIN_NAME", "ADMIN_PASSWORD", database, Role.head_admin.rank)
    if database.state().taxa.size() == 0 {
      database.change(rules.no_caller(), (state, _) => first_taxa.plant(edit state))
    }

    room.count_old_frames(database.state())

    cores.each(config.core_count(port), _ => {
      http.serve(
        host,
        port,
        http_config,
        sign_in,
        http.coded_errors,
        add_routes,
        store: database.upkeep(),
      )
    })
  }
}
