import server/scenarios
import ./scenes { add_sites, appoint, log_in, sign_up, with_server }

test "a camera can be renamed, but stays in its area" with scenarios {
  with_server(() => {
    admin = log_in("admin")
    add_sites(admin)
    expect admin.put("/cameras/fence", `{"name":"North fence","area":"valley"}`).status() == 200
    expect admin.put("/cameras/fence", `{"name":"North fence","area":"hills"}`).status() == 409
    expect admin.put("/cameras/gate", `{"name":"Gate","area":"nowhere"}`).status() == 400

    ranger = appoint(admin, "rua", :ranger)
    expect ranger.put("/cameras/gate", `{"name":"Gate","area":"hills"}`).status() == 403
    expect ranger.get("/cameras").json_at("items.0")
      == `{"id":"fence","name":"North fence","area":"valley"}`
  })
}

test "any member can list the cameras and areas, a page at a time" with scenarios {
  with_server(() => {
    add_sites(log_in("admin"))
    ann = sign_up("ann")
    for (path, last) in [("/cameras", "ridge"), ("/areas", "valley")] {
      second = ann.get("{path}?limit=1&from={ann.get("{path}?limit=1").text_at("next")}")
      expect second.text_at("items.0.id") == last and second.json_at("next") == "null"
    }
  })
}
