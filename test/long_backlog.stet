// Has the built server hand out work from 100,000 visits, to a member who has voted on 20,000.
import exec
import json { Json }
import tasks
import web
import ./built { add_site, put, send_frames, sign_in, start }

const visit_count = 100_000
const voted_count = 20_000

data Item is Json { id: Text }
data Work is Json { items: List<Item> }

fn check_work(member: web.Client, expected: [Text]) {
  asked_at = Clock.monotonic()
  work = member.post_json<Work>("/work", `{}`)
  if Clock.monotonic() - asked_at > 1s { panic("the reply took over a second") }
  if work.items.map(item => item.id) != expected { panic("the wrong visits were handed out") }
}

fn main() {
  server = start()
  (admin, ann, bo) = (sign_in("/login", "admin"), sign_in("/join", "ann"), sign_in("/join", "bo"))
  add_site(admin, is_sanctuary: false)
  var visits = List<Text>()
  for batch in 0..visit_count by 1_000 {
    visits.append(send_frames(admin, List.filled_by(1_000, i => (batch + i) * 120)))
  }

  _ = tasks.map_index(voted_count, max_tasks: 64, i => {
    put(ann, "/visits/{visits[i]}/vote", `{"label":"weka"}`)
  })

  check_work(ann, visits[voted_count..voted_count + 10])
  check_work(bo, visits[..10])
  _ = exec.stop(server, :term, 10s)
}
