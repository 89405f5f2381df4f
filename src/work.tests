import server/scenarios { TestClient, kill, start, wait }
import ./scenes {
  Team, add_visit, add_voted_visit, appoint, ask_for_work, cast, close_case, id_of, pass_on,
  path_of, paths, refusal, rule_on, save_area, send_frames, sign_up, standing, two_am, with_lists,
  with_network,
}

// Adds a visit for each ballot. No test names its voters, so any volunteer may be handed it.
fn add_visits<n>(team: Team, camera: Str, ballots: [List<Str>; n]) -> [Text; n] {
  voters = List.filled_by(ballots.map(it => it.size).max() else 0, i => sign_up("{camera}-{i}"))
  var visits: [Text; n] = [""; n]
  for at, ballot in ballots {
    visits[at] = add_voted_visit(team, camera, at * 600, ballot, voters)
  }

  visits
}

fn work(member: TestClient, body: Str = `{}`) -> List<Text> { paths(ask_for_work(member, body)) }

test "a member gets the visits that want votes, and no sign of what anyone thought" with scenarios {
  with_lists(team => {
    [ann, bo, _] = team.volunteers
    [a, b, _, _, _, _, g, h] = add_visits(team, "ridge", [
      [],
      ["stoat", "stoat", "mammal"],
      ["stoat", "stoat", "stoat"],
      ["mammal", "mammal", "mammal"],
      ["stoat", "stoat", "nothing"],
      ["stoat", "stoat", "mammal", "mammal", "mammal", "mammal"],
      ["kakapo", "kakapo", "bird"],
      ["weka"],
    ])

    expect standing(rule_on(team.expert, h, "weka")) == "decided weka"
    reply = ask_for_work(ann)
    expect paths(reply) == [a, b, g]
    for i, visit in [a, b, g] {
      shown = ann.get(visit)
      fields = ["id", "camera", "area", "first_at", "last_at", "frame_count"].map(
        field => "\"{field}\":{shown.json_at(field)}"
      )
      frames = ann.get("{visit}/frames").json_at("items")
      expect reply.json_at("items.{i}") == "\{{fields.join(",")},\"frames\":{frames}}"
    }

    expect standing(cast(ann, b, "stoat")) == "settled stoat"
    expect work(bo) == [a]
  })
}

test "sanctuaries and reports come first, by the areas as they are now" with scenarios {
  with_lists(team => {
    [ann, bo, cy] = team.volunteers
    p = add_visit(team.admin, "ridge", 0)
    [q, r, s] = add_visits(team, "fence", [["weka"], ["animal"], []])
    expect work(ann) == [s, r, q, p]
    expect work(ann, `{"area":"hills"}`) == [p]

    _ = save_area(team.admin, "hills", is_sanctuary: true)
    expect work(ann) == [p, s, r, q]

    for member in [bo, cy] { _ = cast(member, r, "weka") }
    expect work(ann) == [p, s, r, q]

    _ = cast(sign_up("dan"), r, "weka")
    expect work(ann) == [p, s, q]
    expect standing(ann.get(r)) == "with_ranger animal"

    _ = save_area(team.admin, "hills", is_sanctuary: false)
    expect work(ann) == [s, q, p]
  })
}

test "five passes hold a visit back, until one of them becomes a vote" with scenarios {
  with_lists(team => {
    [ann, bo, cy] = team.volunteers
    (others, fay) = ([bo, cy, sign_up("dan"), sign_up("eru")], sign_up("fay"))
    visit = add_visit(team.admin, "fence", 0)
    _ = pass_on(ann, visit)
    for member in others { _ = pass_on(member, visit) }
    passed = pass_on(ann, visit)
    expect passed.int_at("passes") == 5 and passed.json_at("my_pass") == "true"
    expect passed.json_at("tally") == "[]" and standing(passed) == "open"
    expect work(fay) == []
    expect paths(fay.get("/visits?stuck=true&status=open")) == [visit]

    voted = cast(ann, visit, "stoat")
    expect standing(voted) == "with_ranger stoat" and voted.int_at("passes") == 4
    expect paths(fay.get("/visits?stuck=true")) == []
    record = team.expert.get("{visit}/record")
    passed_by =
      List.filled_by(record.int_at("passed_by.size"), i => record.text_at("passed_by.{i}"))
    expect passed_by.sorted() == others.map(member => id_of(member)).sorted()
    expect work(fay) == [visit] and work(bo) == []

    expect refusal(pass_on(ann, visit)) == "409 already_voted"
    _ = close_case(team.ranger, visit, "stoat", found_predator: true)
    expect refusal(pass_on(fay, visit)) == "409 case_closed"
  })
}

test "a member gets ten visits unless they ask for another number" with scenarios {
  with_network(team => {
    ann = team.volunteers[0]
    _ = send_frames(team.admin, "ridge", List.filled_by(25, i => i * 600))
    all = paths(ann.get("/visits"))
    for body in [`{}`, ""] { expect work(ann, body) == all[..10] }
    expect work(ann, `{"limit":20}`) == all[..20]
  })
}

// ## Holds

test "a visit goes to as many members as it wants votes, for ten minutes" with scenarios {
  with_lists(team => {
    [ann, bo, cy] = team.volunteers
    (dan, eru, fay, gus) = (sign_up("dan"), sign_up("eru"), sign_up("fay"), sign_up("gus"))
    [a, b, c] = add_visits(team, "ridge", [[], [], ["stoat", "stoat", "mammal"]])
    expect [ann, bo, cy, dan].map(member => work(member, `{"limit":1}`)) == [[a], [a], [a], [b]]
    expect [eru, fay, gus, ann].map(member => work(member)) == [[b, c], [b], [], [a]]

    kill()
    start([])
    expect work(gus) == []
    expect cast(gus, a, "weka").status() == 200
    wait(11m)
    expect work(gus) == [b, c]
  })
}

test "a new frame frees the visits that it joins, and an item has the first twenty" with scenarios {
  with_network(team => {
    ann = team.volunteers[0]
    first = add_visit(team.admin, "ridge", two_am)
    second = add_visit(team.admin, "ridge", two_am + 100)
    _ = pass_on(ann, first)
    for i in 0..4 { _ = pass_on(sign_up("passer-{i}"), first) }
    for i in 0..3 { expect work(sign_up("holder-{i}")) == [second] }
    expect work(ann) == []
    expect add_visit(team.admin, "ridge", two_am) == first and work(ann) == []

    merged = add_visit(team.admin, "ridge", two_am + 50)
    reply = ask_for_work(ann)
    expect paths(reply) == [merged] and reply.int_at("items.0.frame_count") == 3
    expect ann.get(merged).int_at("passes") == 0

    _ = send_frames(team.admin, "ridge", List.filled_by(22, i => two_am + 122 - i))
    grown = ask_for_work(ann)
    expect grown.int_at("items.0.frame_count") == 25 and grown.int_at("items.0.frames.size") == 20
    expect grown.json_at("items.0.frames") == ann.get("{merged}/frames?limit=20").json_at("items")
    expect grown.text_at("items.0.frames.0.taken_at") == "1970-01-01T02:00:00.000Z"
    expect grown.text_at("items.0.frames.19.taken_at") == "1970-01-01T02:01:57.000Z"
  })
}

test "a frame that only joins a visit ends its holds too" with scenarios {
  with_network(team => {
    visit = add_visit(team.admin, "ridge", 0)
    for member in team.volunteers { expect work(member) == [visit] }
    expect work(team.expert) == []
    _ = add_visit(team.admin, "ridge", 30)
    expect work(team.expert) == [visit]
  })
}

test "a hold outlasts a bad request, and ends with a pass" with scenarios {
  with_lists(team => {
    [ann, bo, _] = team.volunteers
    [visit] = add_visits(team, "ridge", [["stoat", "stoat", "mammal"]])
    expect work(ann) == [visit]
    for body in [`{"limit":0}`, `{"limit":21}`, `{"limit":"1"}`, `{"area":"nowhere"}`] {
      expect ask_for_work(ann, body).status() == 400
    }

    expect work(bo) == []
    uploader = appoint(team.admin, "uma", :uploader)
    expect ask_for_work(uploader).status() == 403 and pass_on(uploader, visit).status() == 403

    expect standing(pass_on(ann, visit)) == "settled mammal"
    expect work(bo) == [visit]
  })
}

test "a hold doesn't stop a ruling or a field check, or its member's next request" with scenarios {
  with_network(team => {
    ann = team.volunteers[0]
    [reported, ruled] = add_visits(team, "fence", [["stoat"], ["weka"]])
    expect work(ann) == [reported, ruled]
    expect standing(rule_on(team.expert, ruled, "weka")) == "decided weka"
    expect standing(close_case(team.ranger, reported, "stoat", found_predator: true))
      == "closed stoat"
    expect work(ann) == []
  })
}

test "a disabled member's hold and vote still count" with scenarios {
  with_network(team => {
    [ann, bo, cy] = team.volunteers
    (dan, visit) = (sign_up("dan"), add_visit(team.admin, "ridge", 0))
    for member in [ann, bo] { _ = cast(member, visit, "nothing") }
    expect work(cy) == [visit]
    for member in [bo, cy] {
      expect team.admin.patch(path_of(member), `{"is_disabled":true}`).status() == 200
    }

    expect work(dan) == []
    expect standing(cast(dan, visit, "nothing")) == "settled nothing"
  })
}
