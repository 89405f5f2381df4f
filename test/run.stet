// Runs the built server with the largest upload and the fullest visit that it allows.
import exec
import json { Json }
import unix
import ./built { add_site, put, send_frames, sign_in, start }

data Visit is Json { status: Text, label: Text?, frame_count: Int }

fn main() {
  var server = start()
  admin = sign_in("/login", "admin")
  add_site(admin)

  // The first half make 500 visits, and the second half merge them into one.
  seconds = List.filled_by(1_000, i => if i < 500 { i * 120 } else { (i - 500) * 120 + 60 })
  id = send_frames(admin, seconds, link_size: 2_000)[0]
  for i in 0..100 {
    put(sign_in("/join", "volunteer-{i}"), "/visits/{id}/vote", `{"label":"nothing"}`)
  }

  settled = Visit { status: "settled", label: "nothing", frame_count: 1_000 }
  if admin.get_json<Visit>("/visits/{id}") != settled { panic("the visit didn't settle") }
  put(sign_in("/join", "sharp-eyes"), "/visits/{id}/vote", `{"label":"stoat"}`)

  // The report is really on the disk.
  _ = exec.stop(server, :kill, 0s)
  server = start()
  reported = Visit { status: "with_ranger", label: "stoat", frame_count: 1_000 }
  if admin.get_json<Visit>("/visits/{id}") != reported { panic("the report is lost") }

  // On Windows, :term is a kill.
  stopped = exec.stop(server, :term, 10s)
  if stopped is not :exited(0) and Process.system() is not :windows {
    panic("the server didn't stop cleanly")
  }
}
