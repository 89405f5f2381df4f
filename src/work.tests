import arrays
import server/scenarios { Reply, TestClient }
import ./scenes {
  Team, add_visit, appoint, ask_for_work, cast, make_known, pass_on, paths, rule_on, save_area,
  send_frames, sign_up, standing, with_network,
}

// Both areas list stoat and weka.
fn with_lists(scene: fn(Team)) {
  with_network(team => {
    for area in ["hills", "valley"] { make_known(team.expert, area, ["stoat", "weka"]) }
    scene(team)
  })
}

// Adds a visit for each list of labels. Those are the votes of members whom no test names.
fn add_visits<n>(team: Team, camera: Str, ballots: [List<Text>; n]) -> [Text; n] {
  voters = List.filled_by(ballots.map(it => it.size).max() else 0, i => sign_up("{camera}-{i}"))
  var second = 0
  arrays.map(ballots, ballot => {
    second += 600
    visit = add_visit(team.admin, camera, second)
    for i, label in ballot { expect cast(voters[i], visit, label).status() == 200 }
    visit
  })
}

fn work(member: TestClient, body: Str = `{}`) -> List<Text> { paths(ask_for_work(member, body)) }

test "a member gets the visits that want votes, and no sign of what anyone thought" with scenarios {
  with_lists(team => {
    [ann, bob, _] = team.volunteers
    [a, b, _, _, _, _, g, h] = add_visits(team, "ridge", [
      [],
      ["stoat", "stoat", "mammal"],
      ["stoat", "stoat", "stoat"],
      ["mammal", "mammal", "mammal"],
      ["stoat", "stoat", "nothing"],
      ["stoat", "stoat", "mammal", "mammal", "mammal", "mammal"],
      ["kakapo", "kakapo", "bird"],
      ["weka"],
    ])

    expect standing(rule_on(team.expert, h, "weka")) == "decided weka"
    reply = ask_for_work(ann)
    expect paths(reply) == [a, b, g]
    for i, visit in [a, b, g] {
      shown = ann.get(visit)
      fields = ["id", "camera", "area", "first_at", "last_at", "frame_count"].map(
        field => "\"{field}\":{shown.json_at(field)}"
      )
      frames = ann.get("{visit}/frames").json_at("items")
      expect reply.json_at("items.{i}") == "\{{fields.join(",")},\"frames\":{frames}}"
    }

    expect standing(cast(ann, b, "stoat")) == "settled stoat"
    expect work(bob) == [a, g]
  })
}

test "sanctuaries and reports come first, by the areas as they are now" with scenarios {
  with_lists(team => {
    [ann, bob, cam] = team.volunteers
    p = add_visit(team.admin, "ridge", 0)
    [q, r, s] = add_visits(team, "fence", [["weka"], ["animal"], []])
    expect work(ann) == [s, r, q, p]
    expect work(ann, `{"area":"hills"}`) == [p]

    _ = save_area(team.admin, "hills", is_sanctuary: true)
    expect work(ann) == [p, s, r, q]

    for member in [bob, cam] { _ = cast(member, r, "weka") }
    expect work(ann) == [p, s, r, q]

    _ = cast(sign_up("dan"), r, "weka")
    expect work(ann) == [p, s, q]
    expect standing(ann.get(r)) == "with_ranger animal"

    _ = save_area(team.admin, "hills", is_sanctuary: false)
    expect work(ann) == [s, q, p]
  })
}

test "five passes hold a visit back, until one of them becomes a vote" with scenarios {
  with_lists(team => {
    [ann, bob, cam] = team.volunteers
    (others, fay) = ([bob, cam, sign_up("dan"), sign_up("eru")], sign_up("fay"))
    visit = add_visit(team.admin, "fence", 0)
    _ = pass_on(ann, visit)
    for member in others { _ = pass_on(member, visit) }
    passed = pass_on(ann, visit)
    expect passed.int_at("passes") == 5 and passed.json_at("my_pass") == "true"
    expect passed.json_at("tally") == "[]" and standing(passed) == "open"
    expect work(fay) == []
    expect paths(fay.get("/visits?stuck=true&status=open")) == [visit]

    voted = cast(ann, visit, "stoat")
    expect standing(voted) == "with_ranger stoat" and voted.int_at("passes") == 4
    expect paths(fay.get("/visits?stuck=true")) == []
    record = team.expert.get("{visit}/record")
    passed_by =
      List.filled_by(record.int_at("passed_by.size"), i => record.text_at("passed_by.{i}"))
    expect passed_by.sorted() == others.map(member => member.get("/me").text_at("id")).sorted()
    expect work(fay) == [visit] and work(bob) == []

    refused = pass_on(ann, visit)
    expect refused.status() == 409 and refused.contains("already_voted")
    _ = team.ranger.post("{visit}/field-check", `{"label":"stoat","found_predator":true}`)
    closed = pass_on(fay, visit)
    expect closed.status() == 409 and closed.contains("case_closed")
  })
}

test "a member gets ten visits unless they ask for another number" with scenarios {
  with_network(team => {
    ann = team.volunteers[0]
    _ = send_frames(team.admin, "ridge", List.filled_by(25, i => i * 600))
    all = paths(ann.get("/visits"))
    for body in [`{}`, ""] { expect work(ann, body) == all[..10] }
    expect work(ann, `{"limit":20}`) == all[..20]
  })
}
