// Has the built server delete a full visit, and then the largest that a merge can make. Their links
// are as long as they may be, and the second has every vote and pass that it takes.
import exec
import json { Json }
import web
import ./built { add_site, put, send_frames, sign_in, start }

data Deleted is Json { frames_deleted: Int }
data Visit is Json { id: Text, frame_count: Int }
data Visits is Json { items: List<Visit> }

// Sends frames a second apart, and returns their visit's id.
fn send_run(admin: web.Client, first: Int, count: Int) -> Text {
  var id = ""
  for batch in 0..count by 1_000 {
    seconds = List.filled_by(min(count - batch, 1_000), i => first + batch + i)
    id = send_frames(admin, seconds, link_size: 2_000)[0]
  }

  id
}

fn delete(admin: web.Client, id: Str) -> Int {
  reply = admin.request("/visits/{id}", web.Request { method: "DELETE" })
  json.decode<Deleted>(reply.body).frames_deleted
}

fn main() {
  var server = start()
  admin = sign_in("/login", "admin")
  add_site(admin)

  full = send_run(admin, first: 0, count: 10_000)
  if delete(admin, full) != 10_000 { panic("the full visit wasn't deleted whole") }
  resent = send_run(admin, first: 0, count: 1_000)
  if resent == full { panic("the visit's id came back") }

  for first in [100_000, 110_100] { _ = send_run(admin, first, count: 9_999) }
  merged = send_frames(admin, [110_050])[0]
  for i in 0..100 {
    put(sign_in("/join", "voter-{i}"), "/visits/{merged}/vote", `{"label":"person"}`)
    put(sign_in("/join", "passer-{i}"), "/visits/{merged}/pass", "")
  }

  if delete(admin, merged) != 19_999 { panic("the merged visit wasn't deleted whole") }

  _ = exec.stop(server, :kill, 0s)
  server = start()
  if admin.get_json<Visits>("/visits").items != [Visit { id: resent, frame_count: 1_000 }] {
    panic("the links that were sent again aren't the only visit")
  }

  _ = exec.stop(server, :term, 10s)
}
