// Helpers for scripts that run the built server on real sockets and files. PROGRAM is the server,
// and URL is where it listens.
import exec
import json { Json }
import settings
import web

const password = "a long password"

data Login is Json { name: Text, password: Text }
data Session is Json { token: Text }

// Starts the server, and waits until it says that it's ready.
pub fn start() -> exec.Child {
  program = settings.program("PROGRAM") else panic("PROGRAM isn't set")
  options = exec.Start {
    output: :pipe,
    error: :inherit,
    settings: [
      exec.EnvVar { name: "ADMIN_NAME", value: "admin" },
      exec.EnvVar { name: "ADMIN_PASSWORD", value: password },
    ],
    overrides: exec.any_environment(),
  }

  :started(server) = exec.start(program, options) else panic("the server didn't start")
  if Exec.stream(server, :output)?.next() is none { panic("the server didn't start") }
  server
}

// `route` is "/join" or "/login".
pub fn sign_in(route: Url, name: Str) -> web.Client {
  url = settings.url("URL") else panic("URL isn't set")
  var client = web.Client { site: web.site(url) }
  token = client.post_json<Session>(route, json.encode(Login { name, password })).token
  client.auth = web.bearer_from_secret(copy token, url)
  client
}

pub fn put(client: web.Client, path: Url, body: Str) {
  _ = client.request(path, web.Request { method: "PUT", body: :bytes("application/json", body) })
}

// Adds the camera "fence" in the area "valley".
pub fn add_site(admin: web.Client, is_sanctuary: Bool = true) {
  area = json.object().put("name", "Valley").put("is_sanctuary", is_sanctuary)
  put(admin, "/areas/valley", area.finish())
  put(admin, "/cameras/fence", `{"name":"Fence","area":"valley"}`)
}

data Frame is Json { taken_at: Moment, image_url: Text }
data Upload is Json { frames: List<Frame> }
data Placed is Json { visit: Text }
data Uploaded is Json { frames: List<Placed> }

// Sends a frame for each time, given in seconds since 1970, and returns the id of each one's visit.
pub fn send_frames(uploader: web.Client, seconds: [Int], link_size: Int = 0) -> List<Text> {
  frames = seconds.map(second => {
    image_url = "https://img.example/{second}/".pad_end(link_size, 'x')
    Frame { taken_at: Moment.from_seconds(second), image_url }
  })

  uploaded = uploader.post_json<Uploaded>("/cameras/fence/frames", json.encode(Upload { frames }))
  uploaded.frames.map(frame => frame.visit)
}
