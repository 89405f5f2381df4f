import server/scenarios { kill, start }
import ./scenes {
  add_to_list, add_visit_aged, bad_field, cast, id_of, log_in, rule_on, save_area, sign_up,
  standing, with_network, with_server,
}

test "an admin adds an area, which survives a crash" with scenarios {
  with_server(() => {
    admin = log_in("admin")
    expect save_area(admin, "valley", is_sanctuary: true).status() == 201

    kill()
    start([])
    expect save_area(admin, "valley", is_sanctuary: true).status() == 200
  })
}

test "an area has to say whether it's a sanctuary, and a volunteer can't add one" with scenarios {
  with_server(() => {
    expect log_in("admin").put("/areas/valley", `{"name":"Zealandia"}`).status() == 400
    expect save_area(sign_up("ann"), "valley", is_sanctuary: true).status() == 403
  })
}

test "an area's name may have 120 characters" with scenarios {
  with_server(() => {
    (admin, area) = (log_in("admin"), json.object().put("is_sanctuary", false))
    expect admin.put("/areas/a", area.put("name", "ā".repeat(120)).finish()).status() == 201
    expect bad_field(admin.put("/areas/b", area.put("name", "ā".repeat(121)).finish())) == "name"
  })
}

test "marking a sanctuary sends its recent possible predators to the rangers" with scenarios {
  with_network(team => {
    add_to_list(team.expert, "hills", ["stoat"])
    ages = [10 * 24h, 89 * 24h, 24h, 91 * 24h, 25h]
    paths = ages.map(age => add_visit_aged(team.admin, "ridge", age))
    for volunteer in team.volunteers {
      for visit in [paths[0], paths[3]] { _ = cast(volunteer, visit, "stoat") }
    }

    _ = cast(team.volunteers[0], paths[1], "mammal")
    _ = rule_on(team.expert, paths[2], "possum")
    _ = cast(team.volunteers[0], paths[4], "weka")

    marked = save_area(team.admin, "hills", is_sanctuary: true)
    expect paths.map(path => standing(team.ranger.get(path)))
      == ["with_ranger stoat", "with_ranger mammal", "with_ranger possum", "settled stoat", "open"]
    expect team.ranger.get("/visits?status=with_ranger").int_at("items.size") == 3
    expect marked.int_at("reported") == 3 and marked.json_at("more") == "false"
    expect save_area(team.admin, "hills", is_sanctuary: true).int_at("reported") == 0
  })
}

test "marking a sanctuary reports a ruling in preference to a vote" with scenarios {
  with_network(team => {
    visit = add_visit_aged(team.admin, "ridge", 24h)
    _ = cast(team.volunteers[0], visit, "stoat")
    _ = rule_on(team.expert, visit, "ferret")
    expect save_area(team.admin, "hills", is_sanctuary: true).int_at("reported") == 1
    expect standing(team.ranger.get(visit)) == "with_ranger ferret"
    expect team.ranger.get("{visit}/record").text_at("report.by") == id_of(team.expert)
  })
}
