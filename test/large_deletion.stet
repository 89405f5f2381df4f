// Has the built server delete a full visit, and then the largest that a merge can make. Their links
// are as long as they may be, and the second has every vote and pass that it takes.
import exec
import json { Json }
import ./built { add_site, delete, put, send_frames, send_run, sign_in, start }

data Visit is Json { id: Text, frame_count: Int }
data Visits is Json { items: List<Visit> }

fn main() {
  var server = start()
  admin = sign_in("/login", "admin")
  add_site(admin)

  full = send_run(admin, first: 0, count: 10_000, link_size: 2_000)
  if delete(admin, full) != 10_000 { panic("the full visit wasn't deleted whole") }
  resent = send_run(admin, first: 0, count: 1_000, link_size: 2_000)
  if resent == full { panic("the visit's id came back") }

  for first in [100_000, 110_100] { _ = send_run(admin, first, count: 9_999, link_size: 2_000) }
  merged = send_frames(admin, [110_050])[0]
  for i in 0..100 {
    put(sign_in("/join", "voter-{i}"), "/visits/{merged}/vote", `{"label":"person"}`)
    put(sign_in("/join", "passer-{i}"), "/visits/{merged}/pass", "")
  }

  if delete(admin, merged) != 19_999 { panic("the merged visit wasn't deleted whole") }

  _ = exec.stop(server, :kill, 0s)
  server = start()
  if admin.get_json<Visits>("/visits").items != [Visit { id: resent, frame_count: 1_000 }] {
    panic("the links that were sent again aren't the only visit")
  }

  _ = exec.stop(server, :term, 10s)
}
