// Tests of the whole service: races, failures, access, and agreement with a plain model.
import json
import tasks
import server/access_test { Customer }
import server/request_search
import server/scenarios { kill, start, stored_rows }
import ./scenes {
  add_to_list, add_visit, add_visit_aged, appoint, ask_for_work, cast, close_case, log_in, pass_on,
  rule_on, save_area, save_taxon, send_frames, send_with_count, sign_up, standing, with_network,
  with_server,
}

// ## Races and failures

test "votes that arrive together are all counted, once for each reviewer" with scenarios {
  with_network(team => {
    visit = add_visit(team.admin, "ridge", 0)
    statuses = simulate(only: [], () => {
      tasks.map_index(6, i => cast(team.volunteers[i % 3], visit, "nothing").status())
    })

    expect statuses.all(status => status == 200)
    expect team.admin.get(visit).json_at("tally") == `[{"label":"nothing","votes":3}]`
  })
}

test "a report that races with a ruling and a merge still reaches the ranger" with scenarios {
  with_network(team => {
    (early, late) = (add_visit(team.admin, "fence", 0), add_visit(team.admin, "fence", 120))
    replies = simulate(only: [], () => {
      tasks.map_index(3, i => match i {
        0 => send_frames(team.admin, "fence", [60])
        1 => rule_on(team.expert, early, "nothing")
        else => cast(team.volunteers[0], late, "stoat")
      })
    })

    expect replies[0].status() == 200 and replies[2].status() == 200
    expect standing(team.ranger.get(late)) == "with_ranger stoat"
    expect team.ranger.get("/visits?status=with_ranger").int_at("items.size") == 1
  })
}

test "a vote that races with a new frame counts only for the frame that it saw" with scenarios {
  with_network(team => {
    visit = add_visit(team.admin, "fence", 0)
    replies = simulate(only: [], () => {
      tasks.map_index(2, i => match i {
        0 => send_frames(team.admin, "fence", [30])
        else => send_with_count(team.volunteers[0], visit, "vote", "nothing", 1)
      })
    })

    outcome = (replies[1].status(), team.admin.get(visit).int_at("frame_count"))
    expect outcome is (200, 1) | (409, 2)
  })
}

test "a visit settles whether its last vote or its animal's listing comes first" with scenarios {
  with_network(team => {
    visit = add_visit(team.admin, "ridge", 0)
    [ann, bo, cy] = team.volunteers
    for volunteer in [ann, bo] { _ = cast(volunteer, visit, "bird") }
    statuses = simulate(only: [], () => {
      tasks.map_index(2, i => match i {
        0 => cast(cy, visit, "bird").status()
        else => team.expert.put("/areas/hills/species/kiwi", "").status()
      })
    })

    expect statuses == [200, 204]
    expect standing(ann.get(visit)) == "settled bird"
  })
}

test "a predator reaches the ranger whether its vote or either of its marks comes last"
    with scenarios {
  with_network(team => {
    visit = add_visit_aged(team.admin, "ridge", 24h)
    replies = simulate(only: [], () => {
      tasks.map_index(3, i => match i {
        0 => save_area(team.admin, "hills", is_sanctuary: true)
        1 => save_taxon(team.expert, "rabbit", "mammal", is_predator: true)
        else => cast(team.volunteers[0], visit, "rabbit")
      })
    })

    by_vote = Int(standing(replies[2]) == "with_ranger rabbit")
    expect replies[0].int_at("reported") + replies[1].int_at("reported") + by_vote == 1
    expect standing(team.ranger.get(visit)) == "with_ranger rabbit"
  })
}

test "whatever fails, a visit that wants one vote is handed to at most one member" with scenarios {
  with_network(team => {
    visit = add_visit(team.admin, "ridge", 0)
    for staff in [team.expert, team.ranger] { _ = cast(staff, visit, "kiwi") }
    replies = simulate(() => tasks.map_index(3, i => ask_for_work(team.volunteers[i])))
    handed = replies.count(reply => reply.end is :status(200) and reply.int_at("items.size") == 1)
    expect handed <= 1
    if handed == 1 { expect ask_for_work(team.admin).int_at("items.size") == 0 }
  })
}

test "when two field checks race, only one closes the case" with scenarios {
  with_network(team => {
    visit = add_visit(team.admin, "fence", 0)
    _ = cast(team.volunteers[0], visit, "rat")
    statuses = simulate(only: [], () => {
      tasks.map_index(2, _ => close_case(team.ranger, visit, "bat").status())
    })

    expect statuses.sorted() == [200, 409]
  })
}

test "whatever fails, an acknowledged report is kept and a resent frame is saved once"
    with scenarios {
  with_network(team => {
    visit = add_visit(team.admin, "fence", 0)
    (voted, sent) = simulate(() => {
      (cast(team.volunteers[0], visit, "stoat"), send_frames(team.admin, "ridge", [0, 120, 60]))
    })

    // The vote and its report are saved together or not at all.
    saved = team.volunteers[0].get(visit)
    has_vote = saved.json_at("my_vote") != "null"
    expect standing(saved) == if has_vote { "with_ranger stoat" } else { "open" }
    if voted.end is :status(200) { expect has_vote }

    resent = send_frames(team.admin, "ridge", [0, 120, 60])
    if sent.end is :status(200) { expect resent.body == sent.body }
    listed = team.admin.get("/visits?area=hills")
    expect listed.int_at("items.size") == 1 and listed.int_at("items.0.frame_count") == 3
  })
}

test "a volunteer can't fill the store by repeating requests" with scenarios {
  with_network(team => {
    visit = add_visit(team.admin, "ridge", 0)
    rows_before = stored_rows().size
    for round in 0..5 {
      ann = team.volunteers[0]
      expect cast(ann.with_header("idempotency-key", "vote-{round}"), visit, "kiwi").status() == 200
      withdrawn = ann.with_header("idempotency-key", "withdraw-{round}").delete("{visit}/vote")
      expect withdrawn.status() == 200
    }

    expect stored_rows().size == rows_before
  })
}

// ## Every route

// Everyone shares one network, so a "customer" is only a volunteer and the staff beside them.
fn set_up_customer(name: Str) -> Customer {
  head = log_in("admin")
  admin = appoint(head, "{name}-admin", :admin)
  (expert, ranger) =
    (appoint(admin, "{name}-expert", :expert), appoint(admin, "{name}-ranger", :ranger))
  uploader = appoint(admin, "{name}-uploader", :uploader)

  // The password stays the same, so that the search can send this request again.
  same = json.object().put("old_password", "{name} password").put("new_password", "{name} password")
  expect sign_up(name).put("/me/password", same.finish()).status() == 200
  (volunteer, spare) = (log_in(name), log_in(name))
  _ = spare.post("/logout", "")

  _ = save_area(admin, name, is_sanctuary: true)
  _ = admin.put("/cameras/{name}", json.object().put("name", "Camera").put("area", name).finish())
  _ = save_taxon(expert, name, "bird")
  add_to_list(expert, name, ["weka", "kea"])
  _ = expert.delete("/areas/{name}/species/kea")
  for second, label in ["stoat", "rat", "kiwi", "kaka"] {
    visit = add_visit(uploader, name, second)
    _ = cast(volunteer, visit, label)
    if label == "rat" { _ = close_case(ranger, visit, "bat") }
    if label == "kiwi" { _ = rule_on(expert, visit, label) }
  }

  _ = pass_on(volunteer, add_visit(uploader, name, 600))
  _ = admin.delete(add_visit(uploader, name, 1_200))
  _ = ask_for_work(expert, json.object().put("limit", 1).put("area", name).finish())

  Customer {
    people: [head, admin, expert, ranger, uploader, volunteer],
    refused: [
      (
        volunteer,
        "POST PUT PATCH DELETE /* except /visits/:id/vote /visits/:id/pass /work /me/password /logout /join /login",
      ),
      (volunteer, "GET /members"),
      (volunteer, "GET /visits/:id/record"),
      (uploader, "POST PUT PATCH /* except /cameras/:id/frames /me/password /logout /join /login"),
      (uploader, "DELETE /areas/*"),
      (uploader, "DELETE /visits/:id"),
      (uploader, "GET /members"),
      (uploader, "GET /visits/:id/record"),
      (expert, "POST /visits/:id/field-check"),
      (expert, "DELETE /visits/:id"),
      (expert, "PUT /areas/:id"),
      (expert, "POST PUT /cameras/*"),
      (expert, "/members/*"),
      (ranger, "PUT DELETE /* except /visits/:id/vote /visits/:id/pass /me/password"),
      (ranger, "/members/*"),
      (admin, "POST PUT /visits/* except /visits/:id/vote /visits/:id/pass"),
      (admin, "PUT DELETE /areas/:id/species/*"),
      (head, "POST PUT /visits/* except /visits/:id/vote /visits/:id/pass"),
      (head, "PUT DELETE /areas/:id/species/*"),
      (spare, "/* except /join /login /healthz"),
    ],
  }
}

test "each route refuses strangers and the wrong roles" with scenarios {
  set_time_limit(5m)
  access_test.run(with_server, set_up_customer, [:shared("/*")])
}

test "no sequence of requests breaks a rule" (seed: request_search.Seed) with scenarios {
  request_search.run(with_server, seed, set_up_customer)
}
