import server/scenarios
import ./small_tree { Kind }
import ./state { Area, queue_key }
import ./scenes { Team, add_visit, cast, make_known, standing, with_network }

// Has all three volunteers give a new visit the same label, and returns its path.
fn agree_on(team: Team, camera: Str, second: Int, label: Str) -> Text {
  visit = add_visit(team.admin, camera, second)
  for volunteer in team.volunteers { _ = cast(volunteer, visit, label) }
  visit
}

test "a label is news unless something within it is on that area's list" with scenarios {
  with_network(team => {
    make_known(team.expert, "hills", ["stoat", "kiwi"])
    for second, (camera, label, expected) in [
      ("ridge", "stoat", "settled"),
      ("ridge", "mustelid", "settled"),
      ("ridge", "weasel", "new_to_area"),
      ("ridge", "rodent", "new_to_area"),
      ("ridge", "brown-kiwi", "new_to_area"),
      ("fence", "kiwi", "new_to_area"),
      ("fence", "nothing", "settled"),
    ] {
      visit = agree_on(team, camera, second, label)
      expect standing(team.admin.get(visit)) == "{expected} {label}"
    }
  })
}

test "listing an animal settles the visits that were waiting for it, and no others" with scenarios {
  with_network(team => {
    (weka, bird) = (agree_on(team, "ridge", 0, "weka"), agree_on(team, "ridge", 1, "bird"))
    (kea, elsewhere) = (agree_on(team, "ridge", 2, "kea"), agree_on(team, "fence", 3, "weka"))
    make_known(team.expert, "hills", ["weka"])
    expect standing(team.admin.get(weka)) == "settled weka"
    expect standing(team.admin.get(bird)) == "settled bird"
    expect standing(team.admin.get(kea)) == "new_to_area kea"
    expect standing(team.admin.get(elsewhere)) == "new_to_area weka"
  })
}

test "in a new sanctuary, a listing sends an old vote for a predator to a ranger" with scenarios {
  with_network(team => {
    (agreed, outvoted) = (agree_on(team, "ridge", 0, "stoat"), agree_on(team, "ridge", 1, "kea"))
    harmless = agree_on(team, "ridge", 2, "kea")
    expect standing(cast(team.ranger, outvoted, "cat")) == "new_to_area kea"
    expect team.admin.put("/areas/hills", `{"name":"Hills","is_sanctuary":true}`).status() == 200

    make_known(team.expert, "hills", ["stoat", "kea"])
    expect standing(team.ranger.get(agreed)) == "with_ranger stoat"
    expect standing(team.ranger.get(outvoted)) == "with_ranger cat"
    expect standing(team.ranger.get(harmless)) == "settled kea"
  })
}

test "an animal that's taken off the list is news again" with scenarios {
  with_network(team => {
    make_known(team.expert, "hills", ["rat"])
    earlier = agree_on(team, "ridge", 0, "rat")
    expect team.ranger.get("/areas/hills/species").text_at("items.0.taxon") == "rat"
    expect team.expert.delete("/areas/hills/species/rat").status() == 204
    expect standing(team.admin.get(earlier)) == "settled rat"
    expect standing(team.admin.get(agree_on(team, "ridge", 1, "rat"))) == "new_to_area rat"
  })
}

test "only an expert edits a list, and only with real animals and areas" with scenarios {
  with_network(team => {
    for other in [team.volunteers[0], team.ranger, team.admin] {
      expect other.put("/areas/hills/species/kiwi", "").status() == 403
      expect other.delete("/areas/hills/species/kiwi").status() == 403
    }

    expect team.expert.put("/areas/hills/species/moa", "").status() == 404
    expect team.expert.put("/areas/nowhere/species/kiwi", "").status() == 404
    expect team.expert.put("/areas/hills/species/nothing", "").status() == 400
  })
}

test "a long queue is settled a part at a time" {
  now = Moment.epoch()
  var state = State {}
  state.areas.put("hills", Area { name: "Hills", is_sanctuary: false })
  for i, kind in [Kind.kiwi, :bird, :kiwi] {
    review = Review { has_begun: true, consensus: :agreed(kind.label()), is_news: true }
    visit = Visit {
      camera: "ridge",
      area: "hills",
      first_at: now,
      last_at: now,
      frame_count: 1,
      review,
    }

    state.visits.put("{i}", visit)
  }

  for settled in [2, 3] {
    add(edit state, saved_state.fake_tx("eva", now), "hills", Kind.kiwi.label(), limit: 2)
    expect state.visits.count_by(it => it.queue, queue_key(:settled, none)) == settled
  }
}
