// Has the built server settle a queue of the largest visits: each has 100 votes for the longest
// label that the tree allows. README.md says how to run it.
import exec
import json { Json }
import tasks
import web
import /test/built { add_site, put, send_frames, sign_in, start }

data Member is Json { id: Text }
data Visits is Json { items: List<json.RawJson> }
data TaxonForm is Json { name: Text, parent: Text, is_predator: Bool }

// Returns the id of a taxon at the bottom of the tree.
fn add_longest_label(admin: web.Client) -> Text {
  var parent = "animal"
  for depth in 2..=12 {
    id = "level-{depth}-".pad_end(64, 'x')
    put(admin, "/taxa/{id}", json.encode(TaxonForm { name: id, parent, is_predator: false }))
    parent = id
  }

  parent
}

fn appoint_expert(admin: web.Client) -> web.Client {
  expert = sign_in("/join", "eva")
  body = web.Body.bytes("application/json", `{"role":"expert"}`)
  id = expert.get_json<Member>("/me").id
  _ = admin.request("/members/{id}", web.Request { method: "PATCH", body })
  expert
}

fn main() {
  server = start()
  admin = sign_in("/login", "admin")
  add_site(admin)
  (expert, label) = (appoint_expert(admin), add_longest_label(admin))
  vote = json.object().put("label", label).finish()

  visits = send_frames(admin, List.filled_by(1_000, i => i * 120))
  volunteers = List.filled_by(100, i => sign_in("/join", "volunteer-{i}"))
  _ = tasks.map_index(100, max_tasks: 16, i => {
    for id in visits { put(volunteers[i], "/visits/{id}/vote", vote) }
  })

  // A ruling lists its animal too.
  put(expert, "/visits/{visits[0]}/ruling", vote)
  for _ in 0..4 { put(expert, "/areas/valley/species/{label}", "") }
  if not expert.get_json<Visits>("/visits?status=new_to_area").items.is_empty() {
    panic("some visits are still waiting")
  }

  _ = exec.stop(server, :term, 10s)
}
