import server/scenarios { Reply, TestClient }
import server/two_worlds
import ./scenes {
  Team, add_visit, appoint, ask_for_work, cast, close_case, id_of, pass_on, paths, rule_on,
  set_up_network, with_network, with_server,
}

test "staff see who said what, and volunteers don't" with scenarios {
  with_network(team => {
    [ann, bo, _] = team.volunteers
    ann_id = id_of(ann)
    visit = add_visit(team.admin, "fence", 0)
    _ = rule_on(team.expert, visit, "kiwi", note: "Beside the burrow.")
    _ = cast(ann, visit, "mustelid")
    _ = close_case(team.ranger, visit, "stoat", found_predator: true, note: "Trap 12.")

    record = team.expert.get("{visit}/record")
    expect record.text_at("votes.0.by") == ann_id and record.text_at("report.by") == ann_id
    expect record.text_at("report.label") == "mustelid"
    expect record.text_at("ruling.note") == "Beside the burrow."
    expect record.text_at("field_check.label") == "stoat"
    expect record.json_at("field_check.found_predator") == "true"
    expect record.text_at("field_check.note") == "Trap 12."

    for outsider in [bo, appoint(team.admin, "uma", :uploader)] {
      expect outsider.get("{visit}/record").status() == 403
      for secret in [ann_id, "burrow", "Trap"] { expect not outsider.get(visit).contains(secret) }
    }
  })
}

// ## Two worlds

// Only `reported` gets a vote for a predator.
data TwoVisits { quiet: Text, reported: Text }

// Plays one scene with each secret, and expects every route to send the same bytes in both to Cy,
// who is a volunteer, and to an uploader.
fn expect_hidden(
  first: concurrent fn(Team, TwoVisits) -> Reply,
  second: concurrent fn(Team, TwoVisits) -> Reply,
) {
  two_worlds.run(with_server, worlds => {
    team = set_up_network()
    outsiders = [team.volunteers[2], appoint(team.admin, "uma", :uploader)]
    (quiet, reported) = (add_visit(team.admin, "fence", 0), add_visit(team.admin, "fence", 600))
    _ = worlds.secretly_either(
      owner: team.expert,
      outsiders,
      () => first(team, TwoVisits { quiet, reported }),
      () => second(team, TwoVisits { quiet, reported }),
    )

    for outsider in outsiders {
      _ = ask_for_work(outsider)
      _ = outsider.delete("/areas/valley/species/kiwi")
      _ = outsider.put(
        "/me/password",
        `{"old_password":"not my password","new_password":"a new password"}`,
      )
      for visit in [quiet, reported] {
        _ = pass_on(outsider, visit)
        _ = cast(outsider, visit, "kiwi")
        _ = outsider.delete("{visit}/vote")
        _ = rule_on(outsider, visit, "kiwi")
        _ = outsider.delete(visit)
      }
    }

    worlds.also_get([
      "/visits?limit=1", "/visits?unvoted=true", "/visits?stuck=true", "/visits?unlisted=true",
      "/visits?status=with_ranger&area=valley",
    ])
  })
}

fn write_notes(team: Team, paths: TwoVisits, note: Str) -> Reply {
  expect rule_on(team.expert, paths.quiet, "kiwi", note).status() == 200
  _ = cast(team.volunteers[0], paths.reported, "stoat")
  closed = close_case(team.ranger, paths.reported, "kiwi", note: note)
  expect closed.status() == 200
  closed
}

test "no reply to a volunteer or an uploader depends on a note" with scenarios {
  set_time_limit(5m)
  expect_hidden(
    (team, paths) => write_notes(team, paths, "The burrow is by trap 12.".pad_end(4_000, '.')),
    (team, paths) => write_notes(team, paths, ""),
  )
}

fn cast_votes(reporter: TestClient, other: TestClient, paths: TwoVisits) -> Reply {
  _ = cast(reporter, paths.quiet, "kiwi")
  _ = cast(other, paths.quiet, "bat")
  cast(reporter, paths.reported, "stoat")
}

test "no reply to a volunteer or an uploader depends on who else voted or reported" with scenarios {
  set_time_limit(5m)
  expect_hidden(
    (team, paths) => cast_votes(team.volunteers[0], team.volunteers[1], paths),
    (team, paths) => cast_votes(team.ranger, team.volunteers[0], paths),
  )
}

fn pass_and_hold(passer: TestClient, holder: TestClient, paths: TwoVisits) -> Reply {
  _ = ask_for_work(holder)
  pass_on(passer, paths.quiet)
}

test "no reply to a volunteer or an uploader depends on who else passed or holds a visit"
    with scenarios {
  set_time_limit(5m)
  expect_hidden(
    (team, paths) => pass_and_hold(team.volunteers[0], team.volunteers[1], paths),
    (team, paths) => pass_and_hold(team.ranger, team.volunteers[0], paths),
  )
}
