// Has the built server take a frame between two very long runs of them, as from a camera that the
// wind set off for days.
import exec
import ./built { add_site, send_frames, send_run, sign_in, start }

const run_size = 150_000

fn main() {
  server = start()
  admin = sign_in("/login", "admin")
  add_site(admin)
  for first in [0, run_size + 100] { _ = send_run(admin, first, count: run_size, link_size: 0) }
  _ = send_frames(admin, [run_size + 50])
  _ = exec.stop(server, :term, 10s)
}
