// A request is judged by what its member may do when it's carried out, and not when it began.
import server/scenarios { wait }
import ./scenes { add_visit, appoint, begin, cast, change_role, path_of, standing, with_network }

const finding = `{"label":"nothing","found_predator":false}`

test "a former ranger can't close a case with a request that they began as one" with scenarios {
  with_network(team => {
    visit = add_visit(team.admin, "fence", 0)
    begun = begin(team.ranger, "POST {visit}/field-check", finding)
    change_role(team.admin, team.ranger, :admin)
    _ = cast(team.volunteers[0], visit, "stoat")
    expect begun.finish().status() == 403
    expect standing(team.admin.get(visit)) == "with_ranger stoat"
    expect team.admin.get("{visit}/record").json_at("field_check") == "null"

    unchanged = begin(appoint(team.admin, "tai", :ranger), "POST {visit}/field-check", finding)
    wait(1s)
    expect unchanged.finish().status() == 200
  })
}

test "a ruling, a vote or a frame isn't saved once its member has lost the role" with scenarios {
  with_network(team => {
    visit = add_visit(team.admin, "ridge", 0)
    (ann, uma) = (team.volunteers[0], appoint(team.admin, "uma", :uploader))
    frame = `{"frames":[{"taken_at":"1970-01-01T00:00:30Z","image_url":"https://img.example/a"}]}`
    for (member, request, body, role) in [
      (team.expert, "PUT {visit}/ruling", `{"label":"takahe"}`, Role.ranger),
      (ann, "PUT {visit}/vote", `{"label":"kiwi"}`, Role.uploader),
      (uma, "POST /cameras/ridge/frames", frame, Role.expert),
    ] {
      begun = begin(member, request, body)
      change_role(team.admin, member, role)
      expect begun.finish().status() == 403
    }

    shown = team.admin.get(visit)
    expect standing(shown) == "open" and shown.json_at("tally") == "[]"
    expect shown.int_at("frame_count") == 1
    expect team.admin.get("/areas/hills/species").int_at("items.size") == 0
  })
}

test "a read shows nothing to a member who has lost the right to it" with scenarios {
  with_network(team => {
    visit = add_visit(team.admin, "ridge", 0)
    (kim, lee) = (appoint(team.admin, "kim", :expert), appoint(team.admin, "lee", :expert))
    (by_kim, by_lee) = (begin(kim, "GET {visit}/record"), begin(lee, "GET {visit}/record"))
    change_role(team.admin, kim, :volunteer)
    expect team.admin.patch(path_of(lee), `{"is_disabled":true}`).status() == 200
    ruling = `{"label":"kiwi","note":"nest by the stream"}`
    expect team.expert.put("{visit}/ruling", ruling).status() == 200
    for (reply, status) in [(by_kim.finish(), 403), (by_lee.finish(), 401)] {
      expect reply.status() == status and not reply.contains("nest by the stream")
    }

    max = appoint(team.admin, "max", :admin)
    by_max = begin(max, "GET /members")
    change_role(team.admin, max, :ranger)
    expect by_max.finish().status() == 403
  })
}
