import server/scenarios
import ./scenes {
  add_to_list, add_visit, ask_for_work, bad_field, cast, change_role, close_case, id_of, pass_on,
  refusal, rule_on, save_area, send_with_count, sign_up, standing, with_network,
}

test "a visit settles more precisely as precise votes come in" with scenarios {
  with_network(team => {
    add_to_list(team.expert, "hills", ["stoat"])
    visit = add_visit(team.admin, "ridge", 0)
    [ann, bo, cy] = team.volunteers
    expect standing(cast(ann, visit, "stoat")) == "open"
    expect standing(cast(bo, visit, "mustelid")) == "open"
    expect standing(cast(cy, visit, "mammal")) == "settled mammal"
    expect standing(cast(team.expert, visit, "stoat")) == "settled mustelid"
    expect standing(cast(team.ranger, visit, "stoat")) == "settled stoat"
    expect cast(ann, visit, "moa").status() == 400
  })
}

test "a reviewer's new vote replaces their old one, and they can take it back" with scenarios {
  with_network(team => {
    add_to_list(team.expert, "hills", ["kiwi"])
    visit = add_visit(team.admin, "ridge", 0)
    [ann, bo, cy] = team.volunteers
    for _ in 0..3 { expect standing(cast(ann, visit, "kiwi")) == "open" }
    _ = cast(bo, visit, "kiwi")
    expect standing(cast(cy, visit, "stoat")) == "disputed"

    changed = cast(cy, visit, "kiwi")
    expect standing(changed) == "settled kiwi" and changed.text_at("my_vote") == "kiwi"
    expect changed.json_at("tally") == `[{"label":"kiwi","votes":3}]`

    withdrawn = cy.delete("{visit}/vote")
    expect standing(withdrawn) == "open" and withdrawn.json_at("my_vote") == "null"
    expect cy.delete("{visit}/vote").body == withdrawn.body
  })
}

test "a visit is with the experts for just as long as its votes are in dispute" with scenarios {
  with_network(team => {
    add_to_list(team.expert, "hills", ["stoat"])
    visit = add_visit(team.admin, "ridge", 0)
    [ann, bo, cy] = team.volunteers
    (di, ed) = (sign_up("di"), sign_up("ed"))
    for volunteer in [ann, bo] { _ = cast(volunteer, visit, "stoat") }
    expect standing(cast(cy, visit, "nothing")) == "disputed"
    expect team.expert.get("/visits?status=disputed").int_at("items.size") == 1

    expect standing(cast(di, visit, "stoat")) == "settled stoat"
    expect team.expert.get("/visits?status=disputed").int_at("items.size") == 0

    expect standing(cast(ed, visit, "nothing")) == "disputed"
    expect standing(ed.delete("{visit}/vote")) == "settled stoat"
    expect standing(di.delete("{visit}/vote")) == "disputed"
    expect team.expert.get("/visits?status=disputed").int_at("items.size") == 1
  })
}

test "a late frame doesn't join a visit that has been reviewed" with scenarios {
  with_network(team => {
    reviewed = add_visit(team.admin, "ridge", 0)
    waiting = add_visit(team.admin, "ridge", 120)
    _ = cast(team.volunteers[0], reviewed, "nothing")
    _ = team.volunteers[0].delete("{reviewed}/vote")

    expect add_visit(team.admin, "ridge", 60) == waiting
    expect team.admin.get(reviewed).int_at("frame_count") == 1
  })
}

test "one vote for a possible predator in a sanctuary goes to a ranger" with scenarios {
  with_network(team => {
    ann = team.volunteers[0]
    for i, label in ["stoat", "mustelid", "mammal", "animal"] {
      expect standing(cast(ann, add_visit(team.admin, "fence", i), label)) == "with_ranger {label}"
      expect standing(cast(ann, add_visit(team.admin, "ridge", i), label)) == "open"
    }

    for i, label in ["kiwi", "bird", "bat", "nothing"] {
      expect standing(cast(ann, add_visit(team.admin, "fence", 1000 + i), label)) == "open"
    }
  })
}

test "no votes dismiss a report, and only a ranger's field check closes it" with scenarios {
  with_network(team => {
    visit = add_visit(team.admin, "fence", 0)
    [ann, bo, cy] = team.volunteers
    expect refusal(close_case(team.ranger, visit, "weka")) == "409 no_report"

    _ = cast(ann, visit, "stoat")
    expect standing(ann.delete("{visit}/vote")) == "with_ranger stoat"
    for reviewer in [ann, bo, cy, team.expert] {
      expect standing(cast(reviewer, visit, "nothing")) == "with_ranger stoat"
    }

    for other in [ann, team.expert, team.admin] {
      expect close_case(other, visit, "weka").status() == 403
    }

    closed = close_case(team.ranger, visit, "weka", note: "Only weka prints.")
    expect standing(closed) == "closed weka"
    expect refusal(close_case(team.ranger, visit, "weka")) == "409 case_closed"
    expect refusal(cast(ann, visit, "stoat")) == "409 case_closed"
    expect refusal(ann.delete("{visit}/vote")) == "409 case_closed"
  })
}

test "a reporter who is made an uploader can't vote, but can withdraw, and the report stays theirs"
    with scenarios {
  with_network(team => {
    (kim, visit) = (sign_up("kim"), add_visit(team.admin, "fence", 0))
    _ = cast(kim, visit, "stoat")
    change_role(team.admin, kim, :uploader)
    expect refusal(cast(kim, visit, "weka")) == "403 wrong_role"

    withdrawn = kim.delete("{visit}/vote")
    expect withdrawn.status() == 200 and standing(withdrawn) == "with_ranger stoat"
    expect withdrawn.json_at("tally") == "[]"
    expect team.expert.get("{visit}/record").text_at("report.by") == id_of(kim)
  })
}

test "a report stands when its area stops being a sanctuary" with scenarios {
  with_network(team => {
    visit = add_visit(team.admin, "fence", 0)
    _ = cast(team.volunteers[0], visit, "cat")
    expect save_area(team.admin, "valley", is_sanctuary: false).status() == 200
    expect standing(cast(team.volunteers[0], visit, "kiwi")) == "with_ranger cat"
  })
}

test "an expert decides a disagreement, and only another ruling changes that" with scenarios {
  with_network(team => {
    visit = add_visit(team.admin, "ridge", 0)
    for i, label in ["kiwi", "possum", "nothing"] { _ = cast(team.volunteers[i], visit, label) }
    expect standing(team.expert.get(visit)) == "disputed"
    for other in [team.volunteers[0], team.ranger, team.admin] {
      expect rule_on(other, visit, "kiwi").status() == 403
    }

    expect standing(rule_on(team.expert, visit, "kiwi")) == "decided kiwi"
    for volunteer in team.volunteers {
      expect standing(cast(volunteer, visit, "possum")) == "decided kiwi"
    }

    expect standing(rule_on(team.expert, visit, "possum")) == "decided possum"
  })
}

test "a ruling's note may have 4,000 bytes" with scenarios {
  with_network(team => {
    visit = add_visit(team.admin, "ridge", 0)
    expect rule_on(team.expert, visit, "weka", note: "ā".repeat(2_000)).status() == 200
    expect bad_field(rule_on(team.expert, visit, "weka", note: "ā".repeat(2_001))) == "note"
  })
}

test "once an expert confirms a new animal, its other visits there settle" with scenarios {
  with_network(team => {
    (first, second) = (add_visit(team.admin, "ridge", 0), add_visit(team.admin, "ridge", 600))
    for visit in [first, second] {
      for volunteer in team.volunteers { _ = cast(volunteer, visit, "takahe") }
    }

    expect standing(rule_on(team.expert, first, "pukeko")) == "decided pukeko"
    expect standing(team.expert.get(second)) == "new_to_area takahe"
    expect standing(rule_on(team.expert, first, "takahe")) == "decided takahe"
    expect standing(team.expert.get(second)) == "settled takahe"
  })
}

test "in a sanctuary, a ruling can raise a report but can't end or prevent one" with scenarios {
  with_network(team => {
    raised = add_visit(team.admin, "fence", 0)
    expect standing(rule_on(team.expert, raised, "ferret")) == "with_ranger ferret"
    expect refusal(rule_on(team.expert, raised, "kiwi")) == "409 with_ranger"
    expect team.expert.get("/areas/valley/species").int_at("items.size") == 0

    missed = add_visit(team.admin, "fence", 1)
    expect standing(rule_on(team.expert, missed, "kiwi")) == "decided kiwi"
    expect standing(cast(team.volunteers[0], missed, "rat")) == "with_ranger rat"
  })
}

test "a vote from before its area was a sanctuary can't be outvoted, withdrawn or overruled"
    with scenarios {
  with_network(team => {
    [ann, bo, _] = team.volunteers
    paths = List.filled_by(3, i => add_visit(team.admin, "ridge", i * 600))
    for visit in paths { _ = cast(ann, visit, "stoat") }
    expect save_area(team.admin, "hills", is_sanctuary: true).status() == 200

    expect standing(cast(bo, paths[0], "nothing")) == "with_ranger stoat"
    expect standing(ann.delete("{paths[1]}/vote")) == "with_ranger stoat"
    expect standing(rule_on(team.expert, paths[2], "kiwi")) == "with_ranger stoat"
  })
}

test "a ruling from before its area was a sanctuary can't be voted past or replaced"
    with scenarios {
  with_network(team => {
    (voted, replaced) = (add_visit(team.admin, "ridge", 0), add_visit(team.admin, "ridge", 600))
    for visit in [voted, replaced] { _ = rule_on(team.expert, visit, "ferret") }
    expect save_area(team.admin, "hills", is_sanctuary: true).status() == 200

    expect standing(cast(team.volunteers[0], voted, "nothing")) == "with_ranger ferret"
    expect standing(rule_on(team.expert, replaced, "nothing")) == "with_ranger ferret"
  })
}

// ## Passing

test "a member has one pass, which their vote replaces for good" with scenarios {
  with_network(team => {
    [ann, bo, _] = team.volunteers
    visit = add_visit(team.admin, "ridge", 0)
    passed = pass_on(ann, visit)
    expect passed.int_at("passes") == 1 and passed.json_at("my_pass") == "true"
    expect pass_on(ann, visit).body == passed.body
    expect ann.delete("{visit}/vote").body == passed.body
    expect bo.get("/visits").int_at("items.0.passes") == 1
    expect bo.get(visit).json_at("my_pass") == "false"
    expect team.expert.get("{visit}/record").json_at("passed_by")
      == "[{ann.get("/me").json_at("id")}]"

    for reply in [cast(ann, visit, "kiwi"), ann.delete("{visit}/vote")] {
      expect reply.int_at("passes") == 0 and reply.json_at("my_pass") == "false"
    }

    expect pass_on(ann, visit).int_at("passes") == 1
    expect pass_on(ann, "/visits/unknown").status() == 404
  })
}

test "a pass doesn't report an old vote, as a review would" with scenarios {
  with_network(team => {
    [ann, bo, _] = team.volunteers
    visit = add_visit(team.admin, "ridge", 0)
    _ = cast(ann, visit, "stoat")
    expect save_area(team.admin, "hills", is_sanctuary: true).status() == 200
    expect standing(pass_on(bo, visit)) == "open"
  })
}

test "a frame clears the passes of the visits that it joins, and of no other" with scenarios {
  with_network(team => {
    [ann, bo, _] = team.volunteers
    paths = List.filled_by(3, i => add_visit(team.admin, "ridge", i * 120))
    for visit in paths { _ = pass_on(ann, visit) }
    _ = cast(bo, paths[2], "kiwi")
    for second in [60, 180] { _ = add_visit(team.admin, "ridge", second) }
    expect paths.map(visit => ann.get(visit).int_at("passes")) == [0, 0, 1]

    // The id of a visit that was merged away still works.
    for visit in paths[..2] { expect pass_on(ann, visit).int_at("passes") == 1 }
  })
}

// ## Frames that a reviewer hasn't seen

test "a vote or a ruling on one frame doesn't count for a second that has joined it"
    with scenarios {
  with_network(team => {
    [ann, bo, _] = team.volunteers
    visit = add_visit(team.admin, "fence", 7_200)
    for volunteer in team.volunteers {
      expect ask_for_work(volunteer).int_at("items.0.frame_count") == 1
    }

    expect add_visit(team.admin, "fence", 7_230) == visit
    for (reviewer, route) in [(ann, "vote"), (team.expert, "ruling")] {
      expect refusal(send_with_count(reviewer, visit, route, "nothing", 1)) == "409 visit_changed"
    }

    expect standing(ann.get(visit)) == "open" and ann.get(visit).json_at("tally") == "[]"
    expect ask_for_work(ann).int_at("items.0.frames.size") == 2
    expect bad_field(send_with_count(ann, visit, "vote", "nothing", 0)) == "frame_count"
    expect refusal(send_with_count(ann, visit, "vote", "nothing", 3)) == "409 visit_changed"
    expect send_with_count(ann, visit, "vote", "nothing", 2).status() == 200
    expect cast(bo, visit, "nothing").status() == 200
  })
}

test "a report is raised whatever its count, and the other refusals come first" with scenarios {
  with_network(team => {
    [ann, bo, _] = team.volunteers
    (visit, ordinary) = (add_visit(team.admin, "fence", 0), add_visit(team.admin, "ridge", 0))
    for camera in ["fence", "ridge"] { _ = add_visit(team.admin, camera, 30) }
    expect send_with_count(ann, visit, "vote", "moa", 1).text_at("field") == "label"
    expect standing(send_with_count(ann, visit, "vote", "stoat", 1)) == "with_ranger stoat"
    expect refusal(send_with_count(bo, visit, "vote", "stoat", 1)) == "409 visit_changed"
    expect refusal(send_with_count(team.expert, visit, "ruling", "kiwi", 1)) == "409 with_ranger"

    _ = close_case(team.ranger, visit, "stoat", found_predator: true)
    expect refusal(send_with_count(bo, visit, "vote", "stoat", 1)) == "409 case_closed"
    expect refusal(send_with_count(ann, ordinary, "vote", "stoat", 1)) == "409 visit_changed"
  })
}

test "a count that's given has to be a whole number from 1" with scenarios {
  with_network(team => {
    visit = add_visit(team.admin, "fence", 0)
    for route in ["vote", "ruling"] {
      for count in ["0", "-1", "1.5", `"1"`, "null"] {
        reply = team.expert.put("{visit}/{route}", "\{\"label\":\"stoat\",\"frame_count\":{count}}")
        expect bad_field(reply) == "frame_count"
      }
    }
  })
}

test "a full visit takes a new voter for their own predator, and not for its older ones"
    with scenarios {
  with_network(team => {
    (ann, taken) = (team.volunteers[0], (Clock.now() - 100 * 24h).seconds())
    visit = add_visit(team.admin, "ridge", taken)
    expect add_visit(team.admin, "ridge", taken + 1) == visit
    for i in 0..100 {
      expect cast(sign_up("voter-{i}"), visit, "stoat").status() == 200
    }

    expect save_area(team.admin, "hills", is_sanctuary: true).int_at("reported") == 0
    expect refusal(team.admin.delete(visit)) == "409 needs_ranger"

    expect refusal(send_with_count(ann, visit, "vote", "nothing", 1)) == "409 too_many_votes"
    expect standing(ann.get(visit)) == "new_to_area stoat"

    accepted = send_with_count(ann, visit, "vote", "rat", 1)
    expect accepted.status() == 200 and standing(accepted) == "with_ranger rat"
    expect accepted.json_at("tally") == `[{"label":"stoat","votes":100},{"label":"rat","votes":1}]`
  })
}
