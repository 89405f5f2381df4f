import server/scenarios { kill, start }
import ./first_taxa
import ./scenes {
  add_visit_aged, appoint, cast, log_in, save_area, save_taxon, sign_up, standing, with_network,
  with_server,
}

test "in the first tree, the possible predators are the pests and the groups above them" {
  var state = State {}
  first_taxa.plant(edit state)
  for id in ["animal", "mammal", "mustelid", "stoat", "ship-rat", "possum", "cat"] {
    expect label_in(state, "label", id).is_possible_predator(state.predators())
  }

  for id in ["nothing", "bird", "brown-kiwi", "bat", "tuatara"] {
    expect not label_in(state, "label", id).is_possible_predator(state.predators())
  }
}

test "an expert extends the tree, and a restart doesn't undo their edits" with scenarios {
  with_server(() => {
    expert = appoint(log_in("admin"), "eva", :expert)
    expect save_taxon(sign_up("ann"), "magpie", "bird").status() == 403
    expect save_taxon(expert, "magpie", "bird").status() == 201
    expect save_taxon(expert, "weka", "rail", is_predator: true).status() == 200

    kill()
    start([])
    expect save_taxon(expert, "magpie", "bird").json_at("may_be_predator") == "false"
    expect save_taxon(expert, "rail", "bird").json_at("may_be_predator") == "true"
    expect expert.get("/taxa").contains("magpie")
  })
}

test "a taxon needs a real parent, and can't move or go too deep" with scenarios {
  with_server(() => {
    admin = log_in("admin")
    expect save_taxon(admin, "moa", "ratite").status() == 400
    expect save_taxon(admin, "wind", "nothing").status() == 400
    expect save_taxon(admin, "stoat", "bird").status() == 409
    expect save_taxon(admin, "mammal", "stoat").status() == 409
    expect save_taxon(admin, "animal", "animal").status() == 409

    expect save_taxon(admin, "level-2", "animal").status() == 201
    for depth in 3..=12 {
      expect save_taxon(admin, "level-{depth}", "level-{depth - 1}").status() == 201
    }

    expect save_taxon(admin, "level-13", "level-12").status() == 400
  })
}

test "marking a predator sends its recent visits in every sanctuary to the rangers" with scenarios {
  with_network(team => {
    _ = save_area(team.admin, "island", is_sanctuary: true)
    _ = team.admin.put("/cameras/jetty", `{"name":"Jetty","area":"island"}`)
    paths = ["fence", "jetty", "ridge"].map(camera => add_visit_aged(team.admin, camera, 24h))
    for visit in paths {
      expect standing(cast(team.volunteers[0], visit, "rabbit")) == "open"
    }

    marked = save_taxon(team.expert, "rabbit", "mammal", is_predator: true)
    expect paths.map(path => standing(team.ranger.get(path)))
      == ["with_ranger rabbit", "with_ranger rabbit", "open"]
    expect marked.int_at("reported") == 2 and marked.json_at("more") == "false"
  })
}
