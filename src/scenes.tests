// Helpers for tests that run the real server on a simulated network, disk and clock.
import json
import server/scenarios { Reply, TestClient, anonymous, as_user }
import ./access { Role }
import ./main

pub const admin_settings: List<Text> = ["ADMIN_NAME=admin", "ADMIN_PASSWORD=admin password"]

pub fn with_server(scene: fn()) { scenarios.run(main.main, settings: admin_settings, scene) }

pub fn sign_up(name: Str) -> TestClient {
  as_user(name).with_login(anonymous().post("/join", "name={name}&password={name}+password", :form))
}

pub fn log_in(name: Str) -> TestClient {
  as_user(name)
    .with_login(anonymous().post("/login", "name={name}&password={name}+password", :form))
}

// Signs someone up, and has the admin give them a role.
pub fn appoint(admin: TestClient, name: Str, role: Role) -> TestClient {
  member = sign_up(name)
  change_role(admin, member, role)
  member
}

// Adds the camera "fence" in the sanctuary "valley", and "ridge" in the ordinary area "hills".
pub fn add_sites(admin: TestClient) {
  expect save_area(admin, "valley", is_sanctuary: true).status() == 201
  expect save_area(admin, "hills", is_sanctuary: false).status() == 201
  expect admin.put("/cameras/fence", `{"name":"Fence","area":"valley"}`).status() == 201
  expect admin.put("/cameras/ridge", `{"name":"Ridge","area":"hills"}`).status() == 201
}

pub const two_am = 2 * 60 * 60

data SentFrame is json.Json { taken_at: Moment, image_url: Text }

// Sends a frame for each time, given in seconds since 1970.
pub fn send_frames(uploader: TestClient, camera: Str, seconds: [Int]) -> Reply {
  frames = seconds.map(second => {
    SentFrame { taken_at: Moment.from_seconds(second), image_url: "https://img.example/{second}" }
  })

  uploader.post("/cameras/{camera}/frames", json.object().put("frames", frames).finish())
}

pub data Team {
  admin: TestClient,
  expert: TestClient,
  ranger: TestClient,
  volunteers: [TestClient; 3],
}

// Adds the sites of `add_sites`, and someone for each job.
pub fn set_up_network() -> Team {
  admin = log_in("admin")
  add_sites(admin)
  (expert, ranger) = (appoint(admin, "eva", :expert), appoint(admin, "rua", :ranger))
  Team { admin, expert, ranger, volunteers: [sign_up("ann"), sign_up("bo"), sign_up("cy")] }
}

pub fn with_network(scene: fn(Team)) { with_server(() => scene(set_up_network())) }

// The same, where both areas list stoat and weka.
pub fn with_lists(scene: fn(Team)) {
  with_network(team => {
    for area in ["hills", "valley"] { add_to_list(team.expert, area, ["stoat", "weka"]) }
    scene(team)
  })
}

// Sends one frame, and returns the path of its visit.
pub fn add_visit(uploader: TestClient, camera: Str, second: Int) -> Text {
  "/visits/{send_frames(uploader, camera, [second]).text_at("frames.0.visit")}"
}

// Does the same for a frame that was taken that long ago.
pub fn add_visit_aged(uploader: TestClient, camera: Str, age: Duration) -> Text {
  add_visit(uploader, camera, (Clock.now() - age).seconds())
}

// Adds a visit with a vote for each label. They're the three volunteers', unless others are given.
pub fn add_voted_visit(
  team: Team,
  camera: Str,
  second: Int,
  labels: [Str],
  voters: [TestClient]? = none,
) -> Text {
  visit = add_visit(team.admin, camera, second)
  for i, label in labels {
    expect cast((voters else team.volunteers[..])[i], visit, label).status() == 200
  }

  visit
}

pub fn save_area(admin: TestClient, id: Str, is_sanctuary: Bool) -> Reply {
  admin.put("/areas/{id}", json.object().put("name", id).put("is_sanctuary", is_sanctuary).finish())
}

pub fn save_taxon(member: TestClient, id: Str, parent: Str, is_predator: Bool = false) -> Reply {
  body = json.object().put("name", id).put("parent", parent).put("is_predator", is_predator)
  member.put("/taxa/{id}", body.finish())
}

pub fn cast(reviewer: TestClient, visit: Str, label: Str) -> Reply {
  reviewer.put("{visit}/vote", json.object().put("label", label).finish())
}

pub fn pass_on(reviewer: TestClient, visit: Str) -> Reply { reviewer.put("{visit}/pass", "") }

pub fn ask_for_work(member: TestClient, body: Str = `{}`) -> Reply { member.post("/work", body) }

// Returns the path of each visit in a list.
pub fn paths(page: Reply) -> List<Text> {
  List.filled_by(page.int_at("items.size"), i => "/visits/{page.text_at("items.{i}.id")}")
}

// Returns a visit's status and any label, as in "settled stoat".
pub fn standing(visit: Reply) -> Text {
  status = visit.text_at("status")
  if visit.json_at("label") == "null" { status } else { "{status} {visit.text_at("label")}" }
}

pub fn add_to_list(expert: TestClient, area: Str, taxa: [Str]) {
  for taxon in taxa {
    expect expert.put("/areas/{area}/species/{taxon}", "").status() == 204
  }
}

pub fn rule_on(expert: TestClient, visit: Str, label: Str, note: Str? = none) -> Reply {
  var body = json.object().put("label", label)
  if note is some(text) { body = body.put("note", text) }
  expert.put("{visit}/ruling", body.finish())
}

// Returns the body of a field check.
pub fn finding(label: Str, found_predator: Bool = false, note: Str? = none) -> Text {
  var body = json.object().put("label", label).put("found_predator", found_predator)
  if note is some(text) { body = body.put("note", text) }
  body.finish()
}

pub fn close_case(
  ranger: TestClient,
  visit: Str,
  label: Str,
  found_predator: Bool = false,
  note: Str? = none,
) -> Reply {
  ranger.post("{visit}/field-check", finding(label, found_predator, note))
}

// A request whose headers have been sent, and whose body is held back.
pub data Begun { connection: Text, body: Text, is_answered: Bool }

// `request` is a method and a path. A member can have one such request at a time.
pub fn begin(member: TestClient, request: Str, body: Str = `{}`) -> Begun {
  var head = "{request} HTTP/1.1\r\nhost: 127.0.0.1\r\ncontent-type: application/json\r\n"
  for (name, value) in member.headers { head.add("{name}: {value}\r\n") }
  scenarios.connect_to(member.name, scenarios.port)
  replies = scenarios.write(member.name, "{head}content-length: {body.size}\r\n\r\n", 10ms)
  Begun { connection: member.name, body, is_answered: replies[0].end is :status(_) }
}

pub fn Begun.finish(self) -> Reply { scenarios.write(@connection, @body, 10s)[0] }

pub fn id_of(member: TestClient) -> Text { member.get("/me").text_at("id") }

pub fn path_of(member: TestClient) -> Text { "/members/{id_of(member)}" }

pub fn change_role(admin: TestClient, member: TestClient, role: Role) {
  change = json.object().put("role", role.name).finish()
  expect admin.patch(path_of(member), change).status() == 200
}

// `route` is "vote" or "ruling".
pub fn send_with_count(
  reviewer: TestClient,
  visit: Str,
  route: Str,
  label: Str,
  count: Int,
) -> Reply {
  body = json.object().put("label", label).put("frame_count", count)
  reviewer.put("{visit}/{route}", body.finish())
}

// Returns a refusal's status and code, as in "409 case_closed".
pub fn refusal(reply: Reply) -> Text { "{reply.status()} {reply.text_at("error")}" }

// Expects a 400, and returns the field that it names.
pub fn bad_field(reply: Reply) -> Text {
  expect reply.status() == 400
  reply.text_at("field")
}

pub fn expect_deleted(reply: Reply, frames: Int) {
  expect reply.status() == 200 and reply.body == "\{\"frames_deleted\":{frames}}"
}

// Tries every route that takes a visit's id.
pub fn expect_gone(team: Team, visit: Str) {
  ann = team.volunteers[0]
  replies = [
    ann.get(visit),
    ann.get("{visit}/frames"),
    team.expert.get("{visit}/record"),
    cast(ann, visit, "weka"),
    ann.delete("{visit}/vote"),
    pass_on(ann, visit),
    rule_on(team.expert, visit, "weka"),
    close_case(team.ranger, visit, "stoat", found_predator: true),
    team.admin.delete(visit),
  ]

  for reply in replies { expect reply.status() == 404 }
}

// All that staff can read about a visit.
pub fn everything_about(team: Team, visit: Str) -> List<Text> {
  ["", "/frames", "/record"].map(part => {
    reply = team.expert.get("{visit}{part}")
    expect reply.status() == 200
    reply.body
  })
}
