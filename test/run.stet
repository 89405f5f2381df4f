// Runs the built server on real sockets and files, with the largest upload and the fullest visit
// that it allows. PROGRAM is the server, and URL is where it listens.
import exec
import json { Json }
import settings
import unix
import web

const password = "a long password"

data Login is Json { name: Text, password: Text }
data Session is Json { token: Text }
data Frame is Json { taken_at: Moment, image_url: Text }
data Upload is Json { frames: List<Frame> }
data Placed is Json { visit: Text }
data Uploaded is Json { frames: List<Placed> }
data Visit is Json { status: Text, label: Text?, frame_count: Int }

// Starts the server, and waits until it says that it's ready.
fn start() -> exec.Child {
  program = settings.program("PROGRAM") else panic("PROGRAM isn't set")
  options = exec.Start {
    output: :pipe,
    error: :inherit,
    settings: [
      exec.EnvVar { name: "ADMIN_NAME", value: "admin" },
      exec.EnvVar { name: "ADMIN_PASSWORD", value: password },
    ],
    overrides: exec.any_environment(),
  }

  :started(server) = exec.start(program, options) else panic("the server didn't start")
  if Exec.stream(server, :output)?.next() is none { panic("the server didn't start") }
  server
}

// `route` is "/join" or "/login".
fn sign_in(route: Url, name: Str) -> web.Client {
  url = settings.url("URL") else panic("URL isn't set")
  var client = web.Client { site: web.site(url) }
  token = client.post_json<Session>(route, json.encode(Login { name, password })).token
  client.auth = web.bearer_from_secret(copy token, url)
  client
}

fn put(client: web.Client, path: Url, body: Str) {
  _ = client.request(path, web.Request { method: "PUT", body: :bytes("application/json", body) })
}

fn main() {
  var server = start()
  admin = sign_in("/login", "admin")
  put(admin, "/areas/valley", `{"name":"Valley","is_sanctuary":true}`)
  put(admin, "/cameras/fence", `{"name":"Fence","area":"valley"}`)

  // The first half make 500 visits, and the second half merge them into one.
  frames = List.filled_by(1_000, i => {
    second = if i < 500 { i * 120 } else { (i - 500) * 120 + 60 }
    image_url = "https://img.example/{i}/".pad_end(2_000, 'x')
    Frame { taken_at: Moment.from_seconds(second), image_url }
  })

  uploaded = admin.post_json<Uploaded>("/cameras/fence/frames", json.encode(Upload { frames }))
  id = uploaded.frames[0].visit
  for i in 0..100 {
    put(sign_in("/join", "volunteer-{i}"), "/visits/{id}/vote", `{"label":"nothing"}`)
  }

  settled = Visit { status: "settled", label: "nothing", frame_count: 1_000 }
  if admin.get_json<Visit>("/visits/{id}") != settled { panic("the visit didn't settle") }
  put(sign_in("/join", "sharp-eyes"), "/visits/{id}/vote", `{"label":"stoat"}`)

  // The report is really on the disk.
  _ = exec.stop(server, :kill, 0s)
  server = start()
  reported = Visit { status: "with_ranger", label: "stoat", frame_count: 1_000 }
  if admin.get_json<Visit>("/visits/{id}") != reported { panic("the report is lost") }

  // On Windows, :term is a kill.
  stopped = exec.stop(server, :term, 10s)
  if stopped is not :exited(0) and Process.system() is not :windows {
    panic("the server didn't stop cleanly")
  }
}
