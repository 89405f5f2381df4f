// A request is judged by what its member may do when it's carried out, and not when it began.
import tasks
import server/scenarios { TestClient, served_routes, set_disk_fault, stored_rows, wait }
import ./scenes {
  add_visit, appoint, begin, cast, change_role, close_case, finding, log_in, path_of, rule_on,
  sign_up, standing, with_network,
}

const nothing_found = finding("nothing")
const frame = `{"frames":[{"taken_at":"1970-01-01T00:00:30Z","image_url":"https://img.example/a"}]}`

test "a former ranger can't close a case with a request that they began as one" with scenarios {
  with_network(team => {
    visit = add_visit(team.admin, "fence", 0)
    begun = begin(team.ranger, "POST {visit}/field-check", nothing_found)
    change_role(team.admin, team.ranger, :admin)
    _ = cast(team.volunteers[0], visit, "stoat")
    expect begun.finish().status() == 403
    expect standing(team.admin.get(visit)) == "with_ranger stoat"
    expect team.admin.get("{visit}/record").json_at("field_check") == "null"

    unchanged =
      begin(appoint(team.admin, "tai", :ranger), "POST {visit}/field-check", nothing_found)
    wait(1s)
    expect unchanged.finish().status() == 200
  })
}

test "a ruling, a vote or a frame isn't saved once its member has lost the role" with scenarios {
  with_network(team => {
    visit = add_visit(team.admin, "ridge", 0)
    (ann, uma) = (team.volunteers[0], appoint(team.admin, "uma", :uploader))
    for (member, request, body, role) in [
      (team.expert, "PUT {visit}/ruling", `{"label":"takahe"}`, Role.ranger),
      (ann, "PUT {visit}/vote", `{"label":"kiwi"}`, Role.uploader),
      (uma, "POST /cameras/ridge/frames", frame, Role.expert),
    ] {
      begun = begin(member, request, body)
      change_role(team.admin, member, role)
      expect begun.finish().status() == 403
    }

    shown = team.admin.get(visit)
    expect standing(shown) == "open" and shown.json_at("tally") == "[]"
    expect shown.int_at("frame_count") == 1
    expect team.admin.get("/areas/hills/species").int_at("items.size") == 0
  })
}

test "a read shows nothing to a member who has lost the right to it" with scenarios {
  with_network(team => {
    visit = add_visit(team.admin, "ridge", 0)
    (kim, lee) = (appoint(team.admin, "kim", :expert), appoint(team.admin, "lee", :expert))
    (by_kim, by_lee) = (begin(kim, "GET {visit}/record"), begin(lee, "GET {visit}/record"))
    change_role(team.admin, kim, :volunteer)
    expect team.admin.patch(path_of(lee), `{"is_disabled":true}`).status() == 200
    expect rule_on(team.expert, visit, "kiwi", note: "nest by the stream").status() == 200
    for (reply, status) in [(by_kim.finish(), 403), (by_lee.finish(), 401)] {
      expect reply.status() == status and not reply.contains("nest by the stream")
    }

    max = appoint(team.admin, "max", :admin)
    by_max = begin(max, "GET /members")
    change_role(team.admin, max, :ranger)
    expect by_max.finish().status() == 403
  })
}

// ## Every route

type Change = role(Role) | disable | disable_and_enable | log_out | new_password

fn apply(change: Change, admin: TestClient, member: TestClient) {
  path = path_of(member)
  same = `{"old_password":"kim password","new_password":"kim password"}`
  match change {
    :role(role) => change_role(admin, member, role)
    :disable | :disable_and_enable =>
      expect admin.patch(path, `{"is_disabled":true}`).status() == 200
    :log_out => expect member.post("/logout", "").status() == 204
    :new_password => expect member.put("/me/password", same).status() == 200
  }

  if change == :disable_and_enable {
    expect admin.patch(path, `{"is_disabled":false}`).status() == 200
  }
}

// A new route that needs a body gets 400 until it's listed here, which fails the test below.
table body_for(pattern: Str) -> Str {
  "/areas/:id"              => `{"name":"Valley","is_sanctuary":true}`
  "/cameras/:id"            => `{"name":"Fence","area":"valley"}`
  "/cameras/:id/frames"     => frame
  "/taxa/:id"               => `{"name":"Kea","parent":"parrot","is_predator":false}`
  "/visits/:id/vote"        => `{"label":"stoat"}`
  "/visits/:id/ruling"      => `{"label":"kea"}`
  "/visits/:id/field-check" => nothing_found
  "/me/password"            => `{"old_password":"kim password","new_password":"kim password"}`
  else                      => `{}`
}

fn path_for(pattern: Str, visit: Str, member: Str) -> Text {
  pattern
    .replace("/visits/:id", visit)
    .replace("/members/:id", member)
    .replace("/areas/:id", "/areas/valley")
    .replace("/cameras/:id", "/cameras/fence")
    .replace("/taxa/:id", "/taxa/kea")
    .replace(":taxon", "kea")
}

test "on every route, a request that was begun before a change is judged as a fresh one is"
    with scenarios {
  set_time_limit(5m)
  roles = Role.all.filter(role => role != :head_admin)
  was = each(roles)
  change = each(
    roles.map(role => Change.role(role)) + [:disable, :disable_and_enable, :log_out, :new_password]
  )

  with_network(team => {
    (visit, kim_path) = (add_visit(team.admin, "fence", 0), path_of(sign_up("kim")))
    reset = json.object().put("role", was.name).put("is_disabled", false).finish()
    for (method, pattern) in served_routes() {
      if pattern is "/join" | "/login" | "/healthz" { continue }
      (path, body) = (path_for(pattern, visit, path_of(team.expert)), body_for(pattern))
      expect team.admin.patch(kim_path, reset).status() == 200
      kim = log_in("kim")
      begun = begin(kim, "{method} {path}", body)
      if begun.is_answered { continue }
      apply(change, team.admin, kim)

      rows = stored_rows()
      late = begun.finish()
      is_refused = late.status() is 401 | 403
      if is_refused { expect stored_rows() == rows }

      // The late request itself may have ended the session.
      sender = if not is_refused and change is :role(_) { log_in("kim") } else { copy kim }
      fresh = sender.call(method, path, body)
      expect fresh.status() != 400
      if is_refused or fresh.status() is 401 | 403 {
        expect late.status() == fresh.status() and late.body == fresh.body
      }
    }
  })
}

// The server signs the sender of a large body in before it reads that body.
test "a large upload goes by the role that its member has when it's saved" with scenarios {
  (role, status) = each((Role.volunteer, 403), (:expert, 403), (:ranger, 200))
  with_network(team => {
    uma = appoint(team.admin, "uma", :uploader)
    begun = begin(uma, "POST /cameras/ridge/frames", frame.pad_end(100_000))
    change_role(team.admin, uma, role)
    expect begun.finish().status() == status
    expect team.admin.get("/visits").int_at("items.size") == Int(status == 200)
  })
}

test "a request that waits behind a change of role goes by the new role" with scenarios {
  with_network(team => {
    (visit, rua) = (add_visit(team.admin, "fence", 0), path_of(team.ranger))
    _ = cast(team.volunteers[0], visit, "stoat")

    // Until the new role is on the disk, Rua still signs in as a ranger.
    set_disk_fault(:slow(1s))
    statuses = tasks.map_index(2, i => {
      if i == 0 { return team.admin.patch(rua, `{"role":"admin"}`).status() }
      wait(100ms)
      close_case(team.ranger, visit, "nothing").status()
    })

    expect statuses == [200, 403]
  })
}
