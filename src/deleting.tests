import json
import server/scenarios { kill, start }
import ./scenes {
  Team, add_visit, appoint, ask_for_work, cast, close_case, everything_about, expect_deleted,
  expect_gone, pass_on, paths, refusal, rule_on, save_area, send_frames, sign_up, standing, two_am,
  with_lists, with_network,
}

test "a visit goes with its votes, passes and holds, and stays gone" with scenarios {
  with_lists(team => {
    [ann, bo, cy] = team.volunteers
    a = "/visits/{send_frames(team.admin, "ridge", [0, 10, 20]).text_at("frames.0.visit")}"
    b = add_visit(team.admin, "ridge", two_am)
    expect cast(ann, a, "nothing").status() == 200 and pass_on(bo, a).status() == 200
    expect paths(ask_for_work(cy, `{"limit":1}`)) == [a]

    expect_deleted(team.admin.delete(a), frames: 3)
    for restarts in [false, true] {
      if restarts {
        kill()
        start([])
      }

      expect_gone(team, a)
      expect paths(ann.get("/visits")) == [b]
      expect paths(ask_for_work(cy)) == [b]
    }
  })
}

test "only an admin or a head admin deletes a visit" with scenarios {
  with_lists(team => {
    (head, admin) = (team.admin, appoint(team.admin, "ada", :admin))
    (visit, other) = (add_visit(head, "ridge", 0), add_visit(head, "ridge", two_am))
    for member in [team.volunteers[0], appoint(head, "uma", :uploader), team.expert, team.ranger] {
      expect member.delete(visit).status() == 403 and member.delete("/visits/nope").status() == 403
      expect member.get(visit).status() == 200
    }

    expect admin.delete("/visits/nope").status() == 404
    expect_deleted(head.delete(visit), frames: 1)
    expect_deleted(admin.delete(other), frames: 1)
  })
}

test "a merged visit is deleted by an old id, and all of its ids go" with scenarios {
  with_lists(team => {
    ids = [0, 100, 50].map(second => {
      "/visits/{send_frames(team.admin, "ridge", [two_am + second]).text_at("frames.0.id")}"
    })

    [shown] = paths(team.admin.get("/visits")) else panic("they weren't merged")
    expect_deleted(team.admin.delete(if shown == ids[0] { ids[1] } else { ids[0] }), frames: 3)
    for id in ids { expect_gone(team, id) }
  })
}

test "a deleted visit's neighbors are left alone, and its link makes a new frame" with scenarios {
  with_lists(team => {
    ann = team.volunteers[0]
    a = add_visit(team.admin, "ridge", two_am)
    _ = cast(ann, a, "weka")
    b = add_visit(team.admin, "ridge", two_am + 30)
    _ = cast(ann, b, "nothing")
    c = add_visit(team.admin, "ridge", two_am + 50)
    link = ann.get("{b}/frames").text_at("items.0.image_url")

    before = [a, c].map(visit => everything_about(team, visit))
    expect_deleted(team.admin.delete(b), frames: 1)
    expect [a, c].map(visit => everything_about(team, visit)) == before

    frame = json.object().put("taken_at", "1970-01-01T02:00:40Z").put("image_url", link)
    resent = team.admin.post("/cameras/ridge/frames", "\{\"frames\":[{frame.finish()}]}")
    expect resent.status() == 200 and "/visits/{resent.text_at("frames.0.id")}" != b
    expect "/visits/{resent.text_at("frames.0.visit")}" == c
    expect ann.get(c).int_at("frame_count") == 2
    expect_gone(team, b)
  })
}

test "what a deleted visit's ruling listed and settled stays so" with scenarios {
  with_lists(team => {
    (a, b) = (add_visit(team.admin, "ridge", 0), add_visit(team.admin, "ridge", two_am))
    for volunteer in team.volunteers { _ = cast(volunteer, b, "takahe") }
    expect standing(team.admin.get(b)) == "new_to_area takahe"
    expect standing(rule_on(team.expert, a, "takahe")) == "decided takahe"

    expect_deleted(team.admin.delete(a), frames: 1)
    expect team.admin.get("/areas/hills/species").contains("takahe")
    expect standing(team.admin.get(b)) == "settled takahe"
    expect paths(team.admin.get("/visits?status=decided")) == []
  })
}

test "paging carries on past the visits on both sides of its cursor" with scenarios {
  with_lists(team => {
    ann = team.volunteers[0]
    [a, b, c, d, e] =
      [0, 1, 2, 3, 4].map(i => add_visit(team.admin, "ridge", i * 600)) else panic("there are five")
    for i in 0..5 { _ = pass_on(sign_up("passer-{i}"), c) }
    expect paths(ann.get("/visits?stuck=true")) == [c]
    first = ann.get("/visits?limit=2")
    expect paths(first) == [a, b]

    for visit in [b, c] { expect_deleted(team.admin.delete(visit), frames: 1) }
    expect paths(ann.get("/visits?limit=2&from={first.text_at("next")}")) == [d, e]
    expect paths(ann.get("/visits?stuck=true")) == []
  })
}

// ## Predators

fn expect_refused(team: Team, visit: Str, code: Str) {
  before = everything_about(team, visit)
  expect refusal(team.admin.delete(visit)) == "409 {code}"
  expect everything_about(team, visit) == before
}

test "a report isn't deleted, even without its vote or its sanctuary, or once it's closed"
    with scenarios {
  with_network(team => {
    ann = team.volunteers[0]
    visit = add_visit(team.admin, "fence", 0)
    _ = cast(ann, visit, "mammal")
    expect_refused(team, visit, "with_ranger")

    _ = ann.delete("{visit}/vote")
    _ = save_area(team.admin, "valley", is_sanctuary: false)
    expect_refused(team, visit, "with_ranger")

    expect standing(close_case(team.ranger, visit, "stoat", found_predator: true)) == "closed stoat"
    expect_refused(team, visit, "case_closed")
  })
}

test "a predator from before its sanctuary isn't deleted unreported" with scenarios {
  with_network(team => {
    (voted, ruled) = (add_visit(team.admin, "ridge", 0), add_visit(team.admin, "ridge", 600))
    _ = cast(team.volunteers[0], voted, "stoat")
    _ = rule_on(team.expert, ruled, "stoat")
    expect save_area(team.admin, "hills", is_sanctuary: true).int_at("reported") == 0
    for visit in [voted, ruled] { expect_refused(team, visit, "needs_ranger") }
  })
}

test "a person in a sanctuary is deleted, and so is a predator outside one" with scenarios {
  with_network(team => {
    for (camera, label) in [("fence", "person"), ("ridge", "stoat")] {
      visit = add_visit(team.admin, camera, 0)
      for volunteer in team.volunteers { _ = cast(volunteer, visit, label) }
      expect_deleted(team.admin.delete(visit), frames: 1)
    }
  })
}
