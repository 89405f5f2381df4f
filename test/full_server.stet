// Uploads to the built server until it refuses, and then reports 1,000 predators and deletes a full
// visit.
import exec
import ./built {
  add_site, delete, frame_counts, offer_frames, put, send_frames, send_run, sign_in, start,
}

fn main() {
  var server = start(memory: "512M")
  (admin, ann) = (sign_in("/login", "admin"), sign_in("/join", "ann"))
  add_site(admin)
  put(admin, "/areas/hills", `{"name":"Hills","is_sanctuary":false}`)
  put(admin, "/cameras/ridge", `{"name":"Ridge","area":"hills"}`)
  visits = send_frames(admin, List.filled_by(1_000, i => i * 120), link_size: 40)
  large = send_run(admin, first: 0, count: 10_000, link_size: 40, camera: "ridge")

  var saved = 10_000
  while offer_frames(admin, List.filled_by(1_000, i => 100 + saved + i), 40, "ridge") is not none {
    saved += 1_000
  }

  if frame_counts(admin, area: "hills").sum() != saved { panic("the refused upload saved frames") }
  for id in visits { put(ann, "/visits/{id}/vote", `{"label":"stoat"}`) }
  if delete(admin, large) != 10_000 { panic("the large visit wasn't deleted whole") }

  _ = exec.stop(server, :kill, 0s)
  server = start(memory: "512M")
  if frame_counts(admin, status: "with_ranger").size != 1_000 { panic("some reports are lost") }
  _ = exec.stop(server, :term, 10s)
}
