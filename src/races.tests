// Every test that calls `simulate`, which runs its requests in many orders, or with many faults.
import tasks
import server/scenarios
import ./scenes {
  add_visit, add_visit_aged, ask_for_work, cast, close_case, everything_about, expect_deleted,
  expect_gone, paths, rule_on, save_area, save_taxon, send_frames, send_with_count, sign_up,
  standing, with_lists, with_network,
}

// ## Requests that race

test "votes that arrive together are all counted, once for each reviewer" with scenarios {
  with_network(team => {
    visit = add_visit(team.admin, "ridge", 0)
    statuses = simulate(only: [], () => {
      tasks.map_index(6, i => cast(team.volunteers[i % 3], visit, "nothing").status())
    })

    expect statuses.all(status => status == 200)
    expect team.admin.get(visit).json_at("tally") == `[{"label":"nothing","votes":3}]`
  })
}

test "a report that races with a ruling and a merge still reaches the ranger" with scenarios {
  with_network(team => {
    (early, late) = (add_visit(team.admin, "fence", 0), add_visit(team.admin, "fence", 120))
    replies = simulate(only: [], () => {
      tasks.map_index(3, i => match i {
        0 => send_frames(team.admin, "fence", [60])
        1 => rule_on(team.expert, early, "nothing")
        else => cast(team.volunteers[0], late, "stoat")
      })
    })

    expect replies[0].status() == 200 and replies[2].status() == 200
    expect standing(team.ranger.get(late)) == "with_ranger stoat"
    expect team.ranger.get("/visits?status=with_ranger").int_at("items.size") == 1
  })
}

test "a vote that races with a new frame counts only for the frame that it saw" with scenarios {
  with_network(team => {
    visit = add_visit(team.admin, "fence", 0)
    replies = simulate(only: [], () => {
      tasks.map_index(2, i => match i {
        0 => send_frames(team.admin, "fence", [30])
        else => send_with_count(team.volunteers[0], visit, "vote", "nothing", 1)
      })
    })

    outcome = (replies[1].status(), team.admin.get(visit).int_at("frame_count"))
    expect outcome is (200, 1) | (409, 2)
  })
}

test "a visit settles whether its last vote or its animal's listing comes first" with scenarios {
  with_network(team => {
    visit = add_visit(team.admin, "ridge", 0)
    [ann, bo, cy] = team.volunteers
    for volunteer in [ann, bo] { _ = cast(volunteer, visit, "bird") }
    statuses = simulate(only: [], () => {
      tasks.map_index(2, i => match i {
        0 => cast(cy, visit, "bird").status()
        else => team.expert.put("/areas/hills/species/kiwi", "").status()
      })
    })

    expect statuses == [200, 204]
    expect standing(ann.get(visit)) == "settled bird"
  })
}

test "a predator reaches the ranger whether its vote or either of its marks comes last"
    with scenarios {
  with_network(team => {
    visit = add_visit_aged(team.admin, "ridge", 24h)
    replies = simulate(only: [], () => {
      tasks.map_index(3, i => match i {
        0 => save_area(team.admin, "hills", is_sanctuary: true)
        1 => save_taxon(team.expert, "rabbit", "mammal", is_predator: true)
        else => cast(team.volunteers[0], visit, "rabbit")
      })
    })

    by_vote = Int(standing(replies[2]) == "with_ranger rabbit")
    expect replies[0].int_at("reported") + replies[1].int_at("reported") + by_vote == 1
    expect standing(team.ranger.get(visit)) == "with_ranger rabbit"
  })
}

test "when two field checks race, only one closes the case" with scenarios {
  with_network(team => {
    visit = add_visit(team.admin, "fence", 0)
    _ = cast(team.volunteers[0], visit, "rat")
    statuses = simulate(only: [], () => {
      tasks.map_index(2, _ => close_case(team.ranger, visit, "bat").status())
    })

    expect statuses.sorted() == [200, 409]
  })
}

test "thirty who ask at the same moment share a hundred visits, three to each" with scenarios {
  with_network(team => {
    _ = send_frames(team.admin, "ridge", List.filled_by(100, i => i * 600))
    members = List.filled_by(30, i => sign_up("member-{i}"))
    handed = simulate(
      only: [],
      () => tasks.map_index(30, max_tasks: 30, i => paths(ask_for_work(members[i]))),
    )
    expect handed.all(visits => visits.size == 10)
    for visit in paths(team.admin.get("/visits?limit=100")) {
      expect handed.count(visits => visits.has(visit)) == 3
    }
  })
}

test "ten votes that race with a deletion don't bring the visit back" with scenarios {
  with_lists(team => {
    visit = add_visit(team.admin, "ridge", 0)
    voters = List.filled_by(10, i => sign_up("voter-{i}"))
    statuses = simulate(only: [], () => {
      tasks.map_index(11, max_tasks: 11, i => {
        if i == 10 { return team.admin.delete(visit).status() }
        cast(voters[i], visit, "weka").status()
      })
    })

    expect statuses[10] == 200 and statuses.all(status => status is 200 | 404)
    expect paths(team.admin.get("/visits")) == []
  })
}

test "a report that races with a deletion is either kept or never accepted" with scenarios {
  with_network(team => {
    visit = add_visit(team.admin, "fence", 0)
    statuses = simulate(only: [], () => {
      tasks.map_index(2, i => match i {
        0 => cast(team.volunteers[0], visit, "stoat").status()
        else => team.admin.delete(visit).status()
      })
    })

    reports = paths(team.ranger.get("/visits?status=with_ranger"))
    expect (statuses == [200, 409] and reports == [visit])
      or (statuses == [404, 200] and reports == [])
  })
}

test "a frame that races with a deletion goes with the visit or starts its own" with scenarios {
  with_network(team => {
    visit = add_visit(team.admin, "ridge", 0)
    replies = simulate(only: [], () => {
      tasks.map_index(2, i => match i {
        0 => send_frames(team.ranger, "ridge", [30])
        else => team.admin.delete(visit)
      })
    })

    placed = "/visits/{replies[0].text_at("frames.0.visit")}"
    expect_deleted(replies[1], frames: if placed == visit { 2 } else { 1 })
    expect paths(team.admin.get("/visits")) == [placed].filter(path => path != visit)
  })
}

// ## Crashes, lost replies and a bad disk

test "whatever fails, a visit that wants one vote is handed to at most one member" with scenarios {
  with_network(team => {
    visit = add_visit(team.admin, "ridge", 0)
    for staff in [team.expert, team.ranger] { _ = cast(staff, visit, "kiwi") }
    replies = simulate(() => tasks.map_index(3, i => ask_for_work(team.volunteers[i])))
    handed = replies.count(reply => reply.end is :status(200) and reply.int_at("items.size") == 1)
    expect handed <= 1
    if handed == 1 { expect ask_for_work(team.admin).int_at("items.size") == 0 }
  })
}

test "whatever fails, an acknowledged report is kept and a resent frame is saved once"
    with scenarios {
  with_network(team => {
    visit = add_visit(team.admin, "fence", 0)
    (voted, sent) = simulate(() => {
      (cast(team.volunteers[0], visit, "stoat"), send_frames(team.admin, "ridge", [0, 120, 60]))
    })

    // The vote and its report are saved together or not at all.
    saved = team.volunteers[0].get(visit)
    has_vote = saved.json_at("my_vote") != "null"
    expect standing(saved) == if has_vote { "with_ranger stoat" } else { "open" }
    if voted.end is :status(200) { expect has_vote }

    resent = send_frames(team.admin, "ridge", [0, 120, 60])
    if sent.end is :status(200) { expect resent.body == sent.body }
    listed = team.admin.get("/visits?area=hills")
    expect listed.int_at("items.size") == 1 and listed.int_at("items.0.frame_count") == 3
  })
}

test "whatever fails, a visit is deleted whole or not at all, and for good once that's acknowledged"
    with scenarios {
  with_network(team => {
    sent = send_frames(team.admin, "ridge", [0, 10, 20])
    ids = [0, 1, 2].map(i => "/visits/{sent.text_at("frames.{i}.id")}")
    _ = cast(team.volunteers[0], ids[0], "weka")
    before = everything_about(team, ids[0])
    reply = simulate(() => team.admin.delete(ids[0]))

    if reply.end is :status(200) or paths(team.admin.get("/visits")) == [] {
      for id in ids { expect_gone(team, id) }
    } else {
      expect everything_about(team, ids[0]) == before
    }
  })
}
