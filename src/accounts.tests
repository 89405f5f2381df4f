import server/scenarios { TestClient, anonymous, start }
import ./scenes { appoint, path_of, save_area, sign_up, with_server }

test "everyone joins as a volunteer, and only an admin gives roles" with scenarios {
  with_server(() => {
    (admin, ann) = (scenes.log_in("admin"), sign_up("ann"))
    ranger = appoint(admin, "rua", :ranger)
    expect ann.get("/me").text_at("role") == "volunteer"
    expect ranger.get("/me").text_at("role") == "ranger"

    path = path_of(ann)
    for outsider in [ann, ranger] {
      expect outsider.patch(path, `{"role":"expert"}`).status() == 403
      expect outsider.get("/members").status() == 403
    }

    expect admin.patch("/members/nobody", `{"role":"expert"}`).status() == 404
    expect admin.get("/members").int_at("items.size") == 3
  })
}

test "a member's name may have 64 bytes" with scenarios {
  with_server(() => {
    form = json.object().put("password", "a long password")
    for (letters, status) in [(32, 201), (33, 400)] {
      reply = anonymous().post("/join", form.put("name", "ā".repeat(letters)).finish())
      expect reply.status() == status
    }
  })
}

test "a disabled member is shut out until they're enabled" with scenarios {
  with_server(() => {
    (admin, ann) = (scenes.log_in("admin"), sign_up("ann"))
    path = path_of(ann)
    expect admin.patch(path, `{"is_disabled":true}`).json_at("is_disabled") == "true"
    expect ann.get("/me").status() == 401
    expect admin.patch(path, `{"is_disabled":false}`).status() == 200
    expect scenes.log_in("ann").get("/me").status() == 200
  })
}

test "a new password replaces the old one" with scenarios {
  with_server(() => {
    change = `{"old_password":"ann password","new_password":"a fresh secret"}`
    expect sign_up("ann").put("/me/password", change).status() == 200
    expect anonymous().post("/login", `{"name":"ann","password":"ann password"}`).status() == 401
    expect anonymous().post("/login", `{"name":"ann","password":"a fresh secret"}`).status() == 200
  })
}

test "the first account can take back an admin's role" with scenarios {
  with_server(() => {
    head = scenes.log_in("admin")
    (ann, bo) = (appoint(head, "ann", :admin), appoint(head, "bo", :admin))
    for member in [bo, head] {
      expect ann.patch(path_of(member), `{"is_disabled":true}`).status() == 403
    }

    expect head.patch(path_of(bo), `{"role":"volunteer"}`).status() == 200
    expect save_area(bo, "valley", is_sanctuary: false).status() == 403

    expect head.get("/me").text_at("role") == "head_admin"
    expect head.patch(path_of(ann), `{"role":"head_admin"}`).status() == 403
    expect head.patch(path_of(head), `{"is_disabled":true}`).status() == 403
  })
}

test "whatever role a request can give, the first account can disable it and take it back"
    with scenarios {
  role = each(Role.all)
  with_server(() => {
    head = scenes.log_in("admin")
    path = path_of(sign_up("ann"))
    given = head.patch(path, json.object().put("role", role.name).finish())
    if given.status() == 200 {
      for change in [`{"is_disabled":true}`, `{"is_disabled":false}`, `{"role":"volunteer"}`] {
        expect head.patch(path, change).status() == 200
      }
    }

    expect scenes.log_in("ann").get("/me").text_at("role") == "volunteer"
  })
}

// Returns a new member in that role. A head admin takes a restart with their name.
fn new_member(name: Str, role: Role) -> TestClient {
  if role != :head_admin { return appoint(scenes.log_in("admin"), name, role) }
  start(["ADMIN_NAME={name}", "ADMIN_PASSWORD={name} password"])
  scenes.log_in(name)
}

test "only a head admin changes an admin, and no request makes or changes a head admin"
    with scenarios {
  (by, of) = (each(Role.ranger, :admin, :head_admin), each(Role.ranger, :admin, :head_admin))
  change = each(
    `{"is_disabled":true}`,
    `{"is_disabled":false}`,
    `{"role":"volunteer"}`,
    `{"role":"admin"}`,
    `{"role":"head_admin"}`,
    `{"role":"head_admin","is_disabled":true}`,
  )

  outranks = (by, of) is (:admin, :ranger) | (:head_admin, :ranger | :admin)
  with_server(() => {
    (caller, target) = (new_member("ann", by), new_member("bo", of))
    before = scenes.log_in("admin").get("/members").body
    expect caller.patch(path_of(caller), change).status() == 403

    status = caller.patch(path_of(target), change).status()
    expect status == if outranks and not change.contains("head_admin") { 200 } else { 403 }
    if status == 403 { expect scenes.log_in("admin").get("/members").body == before }
  })
}

test "starting with an admin's name doesn't make them a head admin" with scenarios {
  with_server(() => {
    ann = appoint(scenes.log_in("admin"), "ann", :admin)
    start(["ADMIN_NAME=ann", "ADMIN_PASSWORD=ann password"])
    expect ann.get("/me").text_at("role") == "admin"
  })
}
