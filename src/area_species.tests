import server/scenarios { wait }
import ./samples { now, sample_visit }
import ./scenes {
  add_to_list, add_visit, add_voted_visit, cast, rule_on, save_area, sign_up, standing,
  with_network,
}
import ./small_tree { Kind }
import ./state { Area, queue_key }

test "a label is unlisted unless something within it is on that area's list" with scenarios {
  with_network(team => {
    add_to_list(team.expert, "hills", ["stoat", "kiwi"])
    for second, (camera, label, expected) in [
      ("ridge", "stoat", "settled"),
      ("ridge", "mustelid", "settled"),
      ("ridge", "weasel", "new_to_area"),
      ("ridge", "rodent", "new_to_area"),
      ("ridge", "brown-kiwi", "new_to_area"),
      ("fence", "kiwi", "new_to_area"),
      ("fence", "nothing", "settled"),
    ] {
      visit = add_voted_visit(team, camera, second, [label; 3])
      expect standing(team.admin.get(visit)) == "{expected} {label}"
    }
  })
}

test "listing an animal settles the visits that were waiting for it, and no others" with scenarios {
  with_network(team => {
    weka = add_voted_visit(team, "ridge", 0, ["weka"; 3])
    bird = add_voted_visit(team, "ridge", 1, ["bird"; 3])
    kea = add_voted_visit(team, "ridge", 2, ["kea"; 3])
    elsewhere = add_voted_visit(team, "fence", 3, ["weka"; 3])
    add_to_list(team.expert, "hills", ["weka"])
    expect standing(team.admin.get(weka)) == "settled weka"
    expect standing(team.admin.get(bird)) == "settled bird"
    expect standing(team.admin.get(kea)) == "new_to_area kea"
    expect standing(team.admin.get(elsewhere)) == "new_to_area weka"
  })
}

test "two votes for an unlisted animal hold a visit until that animal is listed" with scenarios {
  with_network(team => {
    add_to_list(team.expert, "hills", ["weka"])
    paths = [
      add_voted_visit(team, "ridge", 0, ["kakapo", "kakapo", "bird"]),
      add_voted_visit(team, "ridge", 1, ["kakapo", "kakapo", "weka"]),
      add_voted_visit(team, "ridge", 2, ["kakapo", "kea", "bird"]),
      add_voted_visit(team, "ridge", 3, ["kakapo", "kakapo", "animal"]),
    ]

    expect paths.map(path => standing(team.expert.get(path)))
      == ["new_to_area bird", "new_to_area bird", "new_to_area bird", "new_to_area animal"]
    expect team.expert.get("/visits?status=new_to_area").int_at("items.size") == 4

    add_to_list(team.expert, "hills", ["kea"])
    expect paths.map(path => standing(team.expert.get(path)))
      == ["new_to_area bird", "new_to_area bird", "settled bird", "new_to_area animal"]

    _ = rule_on(team.expert, paths[0], "kakapo")
    expect paths.map(path => standing(team.expert.get(path)))
      == ["decided kakapo", "settled bird", "settled bird", "settled animal"]
  })
}

test "one vote for an unlisted animal doesn't hold a visit, and nor do two that are outvoted"
    with scenarios {
  with_network(team => {
    add_to_list(team.expert, "hills", ["weka"])
    lone = add_voted_visit(team, "ridge", 0, ["kakapo", "bird", "bird"])
    listed = add_voted_visit(team, "ridge", 1, ["weka", "weka", "bird"])
    for visit in [lone, listed] { expect standing(team.expert.get(visit)) == "settled bird" }

    empty = add_voted_visit(team, "ridge", 2, ["nothing"; 3])
    for i, label in ["nothing", "nothing", "nothing", "kakapo", "kakapo"] {
      expect cast(sign_up("voter-{i}"), empty, label).status() == 200
    }

    expect standing(team.expert.get(empty)) == "settled nothing"

    changed = add_voted_visit(team, "ridge", 3, ["kakapo", "kakapo", "bird"])
    expect standing(team.expert.get(changed)) == "new_to_area bird"
    expect standing(cast(team.volunteers[0], changed, "bird")) == "settled bird"
  })
}

test "a listed stoat doesn't hide two votes of weasel" with scenarios {
  with_network(team => {
    add_to_list(team.expert, "hills", ["stoat"])
    pair = add_voted_visit(team, "ridge", 0, ["weasel", "weasel", "stoat"])
    spread = add_voted_visit(team, "ridge", 1, ["stoat", "weasel", "ferret"])
    expect standing(team.expert.get(pair)) == "new_to_area mustelid"
    expect standing(team.expert.get(spread)) == "settled mustelid"
  })
}

test "in a new sanctuary, a listing sends an old vote for a predator to a ranger" with scenarios {
  with_network(team => {
    agreed = add_voted_visit(team, "ridge", 0, ["stoat"; 3])
    outvoted = add_voted_visit(team, "ridge", 1, ["kea"; 3])
    harmless = add_voted_visit(team, "ridge", 2, ["kea"; 3])
    expect standing(cast(team.ranger, outvoted, "cat")) == "new_to_area kea"
    expect save_area(team.admin, "hills", is_sanctuary: true).status() == 200

    add_to_list(team.expert, "hills", ["stoat", "kea"])
    expect standing(team.ranger.get(agreed)) == "with_ranger stoat"
    expect standing(team.ranger.get(outvoted)) == "with_ranger cat"
    expect standing(team.ranger.get(harmless)) == "settled kea"
  })
}

test "an animal that's taken off the list is unlisted again" with scenarios {
  with_network(team => {
    add_to_list(team.expert, "hills", ["rat"])
    earlier = add_voted_visit(team, "ridge", 0, ["rat"; 3])
    expect team.ranger.get("/areas/hills/species").text_at("items.0.taxon") == "rat"
    expect team.expert.delete("/areas/hills/species/rat").status() == 204
    expect standing(team.admin.get(earlier)) == "settled rat"
    expect standing(team.admin.get(add_voted_visit(team, "ridge", 1, ["rat"; 3])))
      == "new_to_area rat"
  })
}

test "an animal is on a list once, from when it was first listed" with scenarios {
  with_network(team => {
    add_to_list(team.expert, "hills", ["weka"])
    first = team.expert.get("/areas/hills/species")
    expect first.int_at("items.size") == 1 and first.text_at("items.0.taxon") == "weka"

    wait(1s)
    add_to_list(team.expert, "hills", ["weka"])
    expect standing(rule_on(team.expert, add_visit(team.admin, "ridge", 0), "weka"))
      == "decided weka"
    expect team.expert.get("/areas/hills/species").body == first.body

    for status in [204, 404] {
      expect team.expert.delete("/areas/hills/species/weka").status() == status
    }
  })
}

test "only an expert edits a list, and only with real animals and areas" with scenarios {
  with_network(team => {
    for other in [team.volunteers[0], team.ranger, team.admin] {
      expect other.put("/areas/hills/species/kiwi", "").status() == 403
      expect other.delete("/areas/hills/species/kiwi").status() == 403
    }

    expect team.expert.put("/areas/hills/species/moa", "").status() == 404
    expect team.expert.put("/areas/nowhere/species/kiwi", "").status() == 404
    expect team.expert.put("/areas/hills/species/nothing", "").status() == 400
  })
}

type Voters = Int where 3 <= it <= 8
type Limit = Int where 8 <= it <= 30

// Of that many volunteers, two say `pair` if there is one, and the rest say `kind`.
data Ballot { kind: Kind, voters: Voters, pair: Kind? }

fn Ballot.votes(self) -> List<Kind> {
  List.filled_by(@voters, i => if i < 2 { @pair else @kind } else { @kind })
}

// Whether it would wait in an area that lists only this.
fn Ballot.waits_with(self, listed: Kind) -> Bool {
  agreed = Kind.from_name(small_tree.outcome(@votes())) else return false
  Kind.all.any(kind => {
    kind is not :nothing | :animal
      and kind.is_a(agreed)
      and not listed.is_a(kind)
      and @votes().count(vote => vote.is_a(kind)) >= 2
  })
}

// Casts each ballot on a visit in the hills, where nothing is listed.
fn queue_of(ballots: [Ballot]) -> State {
  var state = State {}
  state.areas.put("hills", Area { name: "Hills", is_sanctuary: false })
  for id, ballot in ballots {
    var visit = sample_visit("hills")
    for voter, kind in ballot.votes() {
      visit.review.vote("{voter}", kind.label(), state.place("hills"), now)
    }

    state.visits.put("{id}", visit)
  }

  state
}

fn votes_waiting(state: State) -> Int {
  waiting = state.visits.all_with_key(it => it.queue, queue_key(:new_to_area, none)).values()
  waiting.sum(visit => visit.review.votes.size)
}

fn list_until_done(ballots: [Ballot], listed: Kind, limit: Limit) {
  var state = queue_of(ballots)
  others = votes_waiting(queue_of(ballots.filter(ballot => ballot.waits_with(listed))))
  loop {
    before = votes_waiting(state)
    add(edit state, saved_state.fake_tx("eva", now), "hills", listed.label(), limit)
    after = votes_waiting(state)
    expect before - after <= limit
    if after == others { break }

    // It stops early only if another visit might not fit.
    expect before - after > limit - 8
  }
}

test "a listing rewrites no more votes than its limit, and repeats settle the whole queue" (
  ballots: List<Ballot>,
  listed: Kind,
  limit: Limit,
) {
  list_until_done(ballots, listed, limit)
}

test "visits that go on waiting for another animal don't use up a listing's limit" {
  both = Ballot { kind: :stoat, voters: 4, pair: :weasel }
  list_until_done([both, both, Ballot { kind: :stoat, voters: 3, pair: none }], :stoat, 8)
}
