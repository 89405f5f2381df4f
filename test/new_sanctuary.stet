// Has the built server mark a sanctuary where 20,000 recent visits each have a vote of stoat.
import exec
import json { Json }
import tasks
import web
import ./built { add_site, frame_counts, put, send_frames, sign_in, start }

const visit_count = 20_000

data Marked is Json { reported: Int, more: Bool }

fn mark_sanctuary(admin: web.Client) -> Marked {
  body = web.Body.bytes("application/json", `{"name":"Valley","is_sanctuary":true}`)
  reply = admin.request("/areas/valley", web.Request { method: "PUT", body })
  if reply.status != 200 { panic("the area wasn't saved") }
  json.decode<Marked>(reply.body)
}

fn count_reports(admin: web.Client) -> Int { frame_counts(admin, status: "with_ranger").size }

fn main() {
  var server = start()
  (admin, ann) = (sign_in("/login", "admin"), sign_in("/join", "ann"))
  add_site(admin, is_sanctuary: false)
  now = Clock.now().seconds()
  for batch in 0..visit_count by 1_000 {
    visits = send_frames(admin, List.filled_by(1_000, i => now - (batch + i) * 120))
    _ = tasks.map_index(visits.size, max_tasks: 64, i => {
      put(ann, "/visits/{visits[i]}/vote", `{"label":"stoat"}`)
    })
  }

  var reported = 0
  loop {
    marked = mark_sanctuary(admin)
    if marked.reported == 0 { panic("a save that had more to do reported nothing") }
    reported += marked.reported
    if not marked.more { break }
  }

  if reported != visit_count { panic("the replies don't add up") }
  if count_reports(admin) != visit_count { panic("some visits aren't with a ranger") }

  _ = exec.stop(server, :kill, 0s)
  server = start()
  if count_reports(admin) != visit_count { panic("some reports are lost") }
  _ = exec.stop(server, :term, 10s)
}
