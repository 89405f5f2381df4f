import server/scenarios
import ./scenes { add_visit, cast, standing, with_network }

test "a visit settles more precisely as precise votes come in" with scenarios {
  with_network(team => {
    visit = add_visit(team.admin, "ridge", 0)
    [ann, bo, cy] = team.volunteers
    expect standing(cast(ann, visit, "stoat")) == "open"
    expect standing(cast(bo, visit, "mustelid")) == "open"
    expect standing(cast(cy, visit, "mammal")) == "settled mammal"
    expect standing(cast(team.expert, visit, "stoat")) == "settled mustelid"
    expect standing(cast(team.ranger, visit, "stoat")) == "settled stoat"
    expect cast(ann, visit, "moa").status() == 400
  })
}

test "a reviewer's new vote replaces their old one, and they can take it back" with scenarios {
  with_network(team => {
    visit = add_visit(team.admin, "ridge", 0)
    [ann, bo, cy] = team.volunteers
    for _ in 0..3 { expect standing(cast(ann, visit, "kiwi")) == "open" }
    _ = cast(bo, visit, "kiwi")
    expect standing(cast(cy, visit, "stoat")) == "disputed"

    changed = cast(cy, visit, "kiwi")
    expect standing(changed) == "settled kiwi" and changed.text_at("my_vote") == "kiwi"
    expect changed.json_at("tally") == `[{"label":"kiwi","votes":3}]`

    withdrawn = cy.delete("{visit}/vote")
    expect standing(withdrawn) == "open" and withdrawn.json_at("my_vote") == "null"
    expect cy.delete("{visit}/vote").body == withdrawn.body
  })
}

test "a late frame doesn't join a visit that has been reviewed" with scenarios {
  with_network(team => {
    reviewed = add_visit(team.admin, "ridge", 0)
    waiting = add_visit(team.admin, "ridge", 120)
    _ = cast(team.volunteers[0], reviewed, "nothing")
    _ = team.volunteers[0].delete("{reviewed}/vote")

    expect add_visit(team.admin, "ridge", 60) == waiting
    expect team.admin.get(reviewed).int_at("frame_count") == 1
  })
}
