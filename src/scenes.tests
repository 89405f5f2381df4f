// Helpers for tests that run the real server on a simulated network, disk and clock.
import json
import server/scenarios { Reply, TestClient, anonymous, as_user }
import ./access { Role }
import ./main

pub fn with_server(scene: fn()) {
  scenarios.run(main.main, settings: ["ADMIN_NAME=admin", "ADMIN_PASSWORD=admin password"], scene)
}

pub fn sign_up(name: Str) -> TestClient {
  as_user(name).with_login(anonymous().post("/join", "name={name}&password={name}+password", :form))
}

pub fn log_in(name: Str) -> TestClient {
  as_user(name)
    .with_login(anonymous().post("/login", "name={name}&password={name}+password", :form))
}

// Signs someone up, and has the admin give them a role.
pub fn appoint(admin: TestClient, name: Str, role: Role) -> TestClient {
  member = sign_up(name)
  id = member.get("/me").text_at("id")
  expect admin.patch("/members/{id}", json.object().put("role", role.name).finish()).status() == 200
  member
}

// Adds the camera "fence" in the sanctuary "valley", and "ridge" in the ordinary area "hills".
pub fn add_sites(admin: TestClient) {
  expect admin.put("/areas/valley", `{"name":"Valley","is_sanctuary":true}`).status() == 201
  expect admin.put("/areas/hills", `{"name":"Hills","is_sanctuary":false}`).status() == 201
  expect admin.put("/cameras/fence", `{"name":"Fence","area":"valley"}`).status() == 201
  expect admin.put("/cameras/ridge", `{"name":"Ridge","area":"hills"}`).status() == 201
}

data SentFrame is json.Json { taken_at: Moment, image_url: Text }

// Sends a frame for each time, given in seconds since 1970.
pub fn send_frames(uploader: TestClient, camera: Str, seconds: [Int]) -> Reply {
  frames = seconds.map(second => {
    SentFrame { taken_at: Moment.from_seconds(second), image_url: "https://img.example/{second}" }
  })

  uploader.post("/cameras/{camera}/frames", json.object().put("frames", frames).finish())
}
