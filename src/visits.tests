import server/scenarios { anonymous }
import ./scenes {
  add_sites, add_to_list, add_visit, cast, close_case, log_in, pass_on, paths, rule_on, send_frames,
  sign_up, with_network, with_server,
}

test "after two visits merge, either id shows all the frames in order" with scenarios {
  with_server(() => {
    (admin, ann) = (log_in("admin"), sign_up("ann"))
    add_sites(admin)
    apart = send_frames(admin, "ridge", [120, 0])
    expect ann.get("/visits").int_at("items.size") == 2

    _ = send_frames(admin, "ridge", [60])
    expect ann.get("/visits").int_at("items.size") == 1
    for id in [apart.text_at("frames.0.visit"), apart.text_at("frames.1.visit")] {
      expect ann.get("/visits/{id}").int_at("frame_count") == 3
      frames = ann.get("/visits/{id}/frames")
      for i in 0..3 {
        expect frames.text_at("items.{i}.image_url") == "https://img.example/{i * 60}"
      }
    }

    expect ann.get("/visits/unknown").status() == 404
    expect anonymous().get("/visits").status() == 401
  })
}

test "a camera whose clock is far out can't spoil the list of visits" with scenarios {
  with_server(() => {
    admin = log_in("admin")
    add_sites(admin)
    for (taken_at, status) in [
      ("0000-01-01T00:00:00Z", 200),
      ("0000-01-01T00:00:00+13:00", 400),
      ("9999-12-31T23:59:59.999Z", 200),
      ("9999-12-31T23:59:59-13:00", 400),
    ] {
      frame = json.object().put("taken_at", taken_at).put("image_url", "https://a.nz/{taken_at}")
      body = "\{\"frames\":[{frame.finish()}]}"
      expect admin.post("/cameras/ridge/frames", body).status() == status
    }

    expect admin.get("/visits").int_at("items.size") == 2
  })
}

test "each kind of reviewer can list the visits that wait for them" with scenarios {
  with_network(team => {
    [ann, bo, _] = team.volunteers
    (report, quiet) = (add_visit(team.admin, "fence", 900), add_visit(team.admin, "fence", 600))
    (begun, fresh) = (add_visit(team.admin, "ridge", 300), add_visit(team.admin, "ridge", 0))
    for visit in [report, begun] { _ = cast(ann, visit, "stoat") }

    expect paths(team.ranger.get("/visits?status=with_ranger")) == [report]
    expect paths(team.ranger.get("/visits?status=with_ranger&area=hills")) == []
    expect paths(team.ranger.get("/visits?area=valley")) == [report, quiet]
    expect paths(ann.get("/visits?status=open&unvoted=true")) == [quiet, fresh]
    expect paths(bo.get("/visits?status=open&unvoted=true")) == [quiet, begun, fresh]

    next = ann.get("/visits?limit=3").text_at("next")
    expect paths(ann.get("/visits?limit=3&from={next}")) == [fresh]
    expect ann.get("/visits?area=vally").status() == 400
    expect ann.get("/visits?status=lost").status() == 400
  })
}

test "a visit is stuck while only its passes keep it from wanting votes" with scenarios {
  with_network(team => {
    [ann, bo, cy] = team.volunteers
    (fresh, few) = (add_visit(team.admin, "fence", 0), add_visit(team.admin, "fence", 600))
    (broad, exact) = (add_visit(team.admin, "ridge", 0), add_visit(team.admin, "ridge", 600))
    for volunteer in [ann, bo] { _ = cast(volunteer, broad, "mammal") }
    _ = cast(cy, broad, "stoat")
    for volunteer in [ann, bo, cy] { _ = cast(volunteer, exact, "stoat") }
    for i in 0..5 {
      member = sign_up("member-{i}")
      for visit in [fresh, broad, exact] { _ = pass_on(member, visit) }
      if i < 4 { _ = pass_on(member, few) }
    }

    expect paths(ann.get("/visits?stuck=true")) == [fresh, broad]
    expect paths(ann.get("/visits?stuck=false")) == [fresh, few, broad, exact]
    expect paths(ann.get("/visits?stuck=true&status=open")) == [fresh]
    expect paths(ann.get("/visits?stuck=true&area=hills")) == [broad]
    expect paths(ann.get("/visits?stuck=true&status=open&area=hills")) == []
    expect paths(ann.get("/visits?stuck=true&unvoted=true")) == [fresh]
    next = ann.get("/visits?stuck=true&limit=1").text_at("next")
    expect paths(ann.get("/visits?stuck=true&from={next}")) == [broad]

    _ = rule_on(team.expert, fresh, "nothing")
    expect paths(ann.get("/visits?stuck=true")) == [broad]
  })
}

test "experts can list the closed cases whose animal is new to its area" with scenarios {
  with_network(team => {
    (ann, eva) = (team.volunteers[0], team.expert)
    add_to_list(eva, "valley", ["weka"])
    visits = List.filled_by(6, i => add_visit(team.admin, "fence", i * 600))
    for visit in visits { _ = cast(ann, visit, "animal") }
    for i, label in ["kakapo", "weka", "stoat", "nothing", "takahe"] {
      expect close_case(team.ranger, visits[i], label).status() == 200
    }

    (a, b, e) = (visits[0], visits[1], visits[4])
    for filter in ["", "&status=closed", "&area=valley"] {
      expect paths(ann.get("/visits?unlisted=true{filter}")) == [a, e]
    }

    for filter in ["status=with_ranger", "area=hills", "stuck=true", "unvoted=true"] {
      expect paths(ann.get("/visits?unlisted=true&{filter}")) == []
    }

    expect paths(eva.get("/visits?unlisted=true&unvoted=true")) == [a, e]
    expect paths(eva.get("/visits?unlisted=false")) == visits
    expect eva.get("/visits?unlisted=true&area=vally").status() == 400

    first = eva.get("/visits?unlisted=true&limit=1")
    second = eva.get("/visits?unlisted=true&limit=1&from={first.text_at("next")}")
    expect paths(first) == [a] and paths(second) == [e] and second.json_at("next") == "null"

    before = (eva.get(a).body, eva.get("{a}/record").body)
    add_to_list(eva, "valley", ["kakapo"])
    expect paths(eva.get("/visits?unlisted=true")) == [e]
    expect (eva.get(a).body, eva.get("{a}/record").body) == before

    _ = eva.delete("/areas/valley/species/weka")
    expect paths(eva.get("/visits?unlisted=true")) == [b, e]
  })
}
