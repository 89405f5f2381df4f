// Fills the built server with each kind of upload, many at a time. Reviewing and the largest
// deletion still have to work, and that deletion has to make room for another upload.
import exec
import io
import tasks
import web
import ./built { add_site, delete, offer_frames, put, send_frames, send_run, sign_in, start }

// `gap` is the seconds between frames, so over 60 makes a visit of each.
data Kind { link_size: Int, gap: Int, senders: Int }

const kinds: List<Kind> = [
  Kind { link_size: 2_000, gap: 1, senders: 1 },
  Kind { link_size: 2_000, gap: 120, senders: 24 },
  Kind { link_size: 1_100, gap: 1, senders: 8 },
  Kind { link_size: 0, gap: 120, senders: 8 },
]

// Sends uploads of 1,000 frames until one is refused.
fn fill(admin: web.Client, kind: Kind, sender: Int) {
  // So many large bodies at once don't fit in memory. The library stops some with 503, or with 500
  // if their change had begun, and they're sent again.
  retry = web.Retry {
    max_attempts: 100,
    statuses: [500, 503],
    max_delay: 1s,
    budget: false,
    keep_last_response: true,
  }

  uploader = web.Client { ..admin, retry }
  var first = (sender + 1) * 1_000_000_000
  loop {
    seconds = List.filled_by(1_000, i => first + i * kind.gap)
    if offer_frames(uploader, seconds, kind.link_size, "fence") is none { return }
    first += 1_000_000
  }
}

fn try_kind(kind: Kind) {
  server = start(memory: "512M")
  (admin, ann) = (sign_in("/login", "admin"), sign_in("/join", "ann"))
  add_site(admin)
  for first in [0, 10_100] { _ = send_run(admin, first, count: 9_999, link_size: 2_000) }
  largest = send_frames(admin, [10_050])[0]
  visits = send_frames(admin, List.filled_by(100, i => 100_000 + i * 120))

  _ = tasks.map_index(kind.senders, max_tasks: kind.senders, i => fill(admin, kind, i))

  // Small uploads might fit where large ones didn't.
  var second = 1_000_000
  while offer_frames(admin, [second], kind.link_size, "fence") is not none { second += 120 }

  for id in visits {
    put(admin, "/visits/{id}/pass", "")
    for label in ["kiwi", "stoat"] { put(ann, "/visits/{id}/vote", "\{\"label\":\"{label}\"}") }
  }

  if delete(admin, largest) != 19_999 { panic("the largest visit wasn't deleted whole") }
  _ = send_run(admin, first: 0, count: 1_000, link_size: 2_000)
  _ = exec.stop(server, :term, 10s)
  io.remove_tree("data")
}

fn main() {
  for kind in kinds { try_kind(kind) }
}
