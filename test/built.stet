// Helpers for scripts that run the built server on real sockets and files. PROGRAM is the server,
// and URL is where it listens.
import exec
import json { Json }
import settings
import web

const password = "a long password"

data Login is Json { name: Text, password: Text }
data Session is Json { token: Text }

// Starts the server, and waits until it says that it's ready.
pub fn start(memory: Setting? = none) -> exec.Child {
  program = settings.program("PROGRAM") else panic("PROGRAM isn't set")
  var options = exec.Start {
    output: :pipe,
    error: :inherit,
    settings: [
      exec.EnvVar { name: "ADMIN_NAME", value: "admin" },
      exec.EnvVar { name: "ADMIN_PASSWORD", value: password },
    ],
    overrides: exec.any_environment(),
  }

  if memory is some(value) {
    options.settings.push(exec.EnvVar { name: "STET_MEMORY", value })
  }

  :started(server) = exec.start(program, options) else panic("the server didn't start")
  if Exec.stream(server, :output)?.next() is none { panic("the server didn't start") }
  server
}

// `route` is "/join" or "/login".
pub fn sign_in(route: Url, name: Str) -> web.Client {
  url = settings.url("URL") else panic("URL isn't set")
  var client = web.Client { site: web.site(url) }
  token = client.post_json<Session>(route, json.encode(Login { name, password })).token
  client.auth = web.bearer_from_secret(copy token, url)
  client
}

pub fn put(client: web.Client, path: Url, body: Str) {
  _ = client.request(path, web.Request { method: "PUT", body: :bytes("application/json", body) })
}

// Adds the camera "fence" in the area "valley".
pub fn add_site(admin: web.Client, is_sanctuary: Bool = true) {
  area = json.object().put("name", "Valley").put("is_sanctuary", is_sanctuary)
  put(admin, "/areas/valley", area.finish())
  put(admin, "/cameras/fence", `{"name":"Fence","area":"valley"}`)
}

data Frame is Json { taken_at: Moment, image_url: Text }
data Upload is Json { frames: List<Frame> }
data Placed is Json { visit: Text }
data Uploaded is Json { frames: List<Placed> }

// Sends a frame for each time, given in seconds since 1970, and returns the id of each one's visit.
pub fn send_frames(
  uploader: web.Client,
  seconds: [Int],
  link_size: Int = 0,
  camera: Str = "fence",
) -> List<Text> {
  offer_frames(uploader, seconds, link_size, camera) else panic("the server is full")
}

// Does the same, but returns none for a 507.
pub fn offer_frames(
  uploader: web.Client,
  seconds: [Int],
  link_size: Int,
  camera: Str,
) -> List<Text>? {
  frames = seconds.map(second => {
    image_url = "https://img.example/{second}/".pad_end(link_size, 'x')
    Frame { taken_at: Moment.from_seconds(second), image_url }
  })

  body = web.Body.bytes("application/json", json.encode(Upload { frames }))
  call = web.Request { method: "POST", body, timeout: 60s, effect: :repeatable }
  sent = uploader.send("/cameras/{camera}/frames", call)
  if sent.status() == 507 { return none }
  json.decode<Uploaded>(sent.require_success(call).body).frames.map(frame => frame.visit)
}

// Sends frames a second apart, and returns their visit's id.
pub fn send_run(
  uploader: web.Client,
  first: Int,
  count: Int,
  link_size: Int,
  camera: Str = "fence",
) -> Text {
  var id = ""
  for batch in 0..count by 1_000 {
    seconds = List.filled_by(min(count - batch, 1_000), i => first + batch + i)
    id = send_frames(uploader, seconds, link_size, camera)[0]
  }

  id
}

data Deleted is Json { frames_deleted: Int }

// Returns how many frames went with the visit.
pub fn delete(admin: web.Client, id: Str) -> Int {
  reply = admin.request("/visits/{id}", web.Request { method: "DELETE" })
  json.decode<Deleted>(reply.body).frames_deleted
}

data Listed is Json { frame_count: Int }
data Page is Json { items: List<Listed>, next: Text? }

// Returns the `frame_count` of each visit in a list, from all of its pages.
pub fn frame_counts(member: web.Client, status: Str = "", area: Str = "") -> List<Int> {
  var counts = List<Int>(), from = ""
  loop {
    page = member.get_json<Page>("/visits?status={status}&area={area}&limit=200&from={from}")
    counts += page.items.map(visit => visit.frame_count)
    from = page.next else return counts
  }
}
