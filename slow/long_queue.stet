// Has the built server settle the most that one listing can. README.md says how to run it.
import exec
import json { Json }
import tasks
import web
import /test/built { add_site, put, send_frames, sign_in, start }

data Member is Json { id: Text }
data Visits is Json { items: List<json.RawJson> }
data TaxonForm is Json { name: Text, parent: Text, is_predator: Bool }

// Returns the id of a taxon at the bottom of the tree.
fn add_longest_label(admin: web.Client) -> Text {
  var parent = "animal"
  for depth in 2..=12 {
    id = "level-{depth}-".pad_end(64, 'x')
    put(admin, "/taxa/{id}", json.encode(TaxonForm { name: id, parent, is_predator: false }))
    parent = id
  }

  parent
}

fn appoint_expert(admin: web.Client) -> web.Client {
  expert = sign_in("/join", "eva")
  body = web.Body.bytes("application/json", `{"role":"expert"}`)
  id = expert.get_json<Member>("/me").id
  _ = admin.request("/members/{id}", web.Request { method: "PATCH", body })
  expert
}

// Has the volunteers agree on a label for each visit, and returns the body of their vote.
fn agree_on(volunteers: [web.Client], visits: [Text], label: Str) -> Text {
  vote = json.object().put("label", label).finish()
  _ = tasks.map_index(visits.size, max_tasks: 16, i => {
    for volunteer in volunteers { put(volunteer, "/visits/{visits[i]}/vote", vote) }
  })

  vote
}

fn check_none_waits(expert: web.Client) {
  if not expert.get_json<Visits>("/visits?status=new_to_area").items.is_empty() {
    panic("some visits are still waiting")
  }
}

// Each visit has 100 votes, for the longest label that the tree allows.
fn settle_largest_visits(admin: web.Client, expert: web.Client, volunteers: [web.Client]) {
  label = add_longest_label(admin)
  visits = send_frames(admin, List.filled_by(1_000, i => i * 120))
  vote = agree_on(volunteers, visits, label)

  // A ruling lists its animal too.
  put(expert, "/visits/{visits[0]}/ruling", vote)
  for _ in 0..4 { put(expert, "/areas/valley/species/{label}", "") }
  check_none_waits(expert)
}

// Each visit has three votes, which are checked against a long list of predators.
fn settle_most_visits(admin: web.Client, expert: web.Client, volunteers: [web.Client]) {
  for batch in 1..=11 {
    visits = send_frames(admin, List.filled_by(606, i => batch * 1_000_000 + i * 120))
    _ = agree_on(volunteers[..3], visits, "kea")
  }

  for i in 0..300 {
    put(admin, "/taxa/pest-{i}", `{"name":"Pest","parent":"rat","is_predator":true}`)
  }

  put(expert, "/areas/valley/species/kea", "")
  check_none_waits(expert)
}

fn main() {
  server = start()
  admin = sign_in("/login", "admin")
  add_site(admin)
  expert = appoint_expert(admin)
  volunteers = List.filled_by(100, i => sign_in("/join", "volunteer-{i}"))
  settle_largest_visits(admin, expert, volunteers)
  settle_most_visits(admin, expert, volunteers)
  _ = exec.stop(server, :term, 10s)
}
