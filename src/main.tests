// Tests of the server as a whole, most of which try every route. races.tests has the races and
// failures, and model.tests compares the server with a plain model.
import json
import server/access_test { Customer }
import server/request_search
import server/scenarios { stored_rows }
import ./scenes {
  add_to_list, add_visit, appoint, ask_for_work, cast, close_case, log_in, pass_on, rule_on,
  save_area, save_taxon, sign_up, with_network, with_server,
}

test "a volunteer can't fill the store by repeating requests" with scenarios {
  with_network(team => {
    visit = add_visit(team.admin, "ridge", 0)
    rows_before = stored_rows().size
    for round in 0..5 {
      ann = team.volunteers[0]
      expect cast(ann.with_header("idempotency-key", "vote-{round}"), visit, "kiwi").status() == 200
      withdrawn = ann.with_header("idempotency-key", "withdraw-{round}").delete("{visit}/vote")
      expect withdrawn.status() == 200
    }

    expect stored_rows().size == rows_before
  })
}

// ## Every route

// Everyone shares one network, so a "customer" is only a volunteer and the staff beside them.
fn set_up_customer(name: Str) -> Customer {
  head = log_in("admin")
  admin = appoint(head, "{name}-admin", :admin)
  (expert, ranger) =
    (appoint(admin, "{name}-expert", :expert), appoint(admin, "{name}-ranger", :ranger))
  uploader = appoint(admin, "{name}-uploader", :uploader)

  // The password stays the same, so that the search can send this request again.
  same = json.object().put("old_password", "{name} password").put("new_password", "{name} password")
  expect sign_up(name).put("/me/password", same.finish()).status() == 200
  (volunteer, spare) = (log_in(name), log_in(name))
  _ = spare.post("/logout", "")

  _ = save_area(admin, name, is_sanctuary: true)
  _ = admin.put("/cameras/{name}", json.object().put("name", "Camera").put("area", name).finish())
  _ = save_taxon(expert, name, "bird")
  add_to_list(expert, name, ["weka", "kea"])
  _ = expert.delete("/areas/{name}/species/kea")
  for second, label in ["stoat", "rat", "kiwi", "kaka"] {
    visit = add_visit(uploader, name, second)
    _ = cast(volunteer, visit, label)
    if label == "rat" { _ = close_case(ranger, visit, "bat") }
    if label == "kiwi" { _ = rule_on(expert, visit, label) }
  }

  _ = pass_on(volunteer, add_visit(uploader, name, 600))
  _ = admin.delete(add_visit(uploader, name, 1_200))
  _ = ask_for_work(expert, json.object().put("limit", 1).put("area", name).finish())

  Customer {
    people: [head, admin, expert, ranger, uploader, volunteer],
    refused: [
      (
        volunteer,
        "POST PUT PATCH DELETE /* except /visits/:id/vote /visits/:id/pass /work /me/password /logout /join /login",
      ),
      (volunteer, "GET /members"),
      (volunteer, "GET /visits/:id/record"),
      (uploader, "POST PUT PATCH /* except /cameras/:id/frames /me/password /logout /join /login"),
      (uploader, "DELETE /areas/*"),
      (uploader, "DELETE /visits/:id"),
      (uploader, "GET /members"),
      (uploader, "GET /visits/:id/record"),
      (expert, "POST /visits/:id/field-check"),
      (expert, "DELETE /visits/:id"),
      (expert, "PUT /areas/:id"),
      (expert, "POST PUT /cameras/*"),
      (expert, "/members/*"),
      (ranger, "PUT DELETE /* except /visits/:id/vote /visits/:id/pass /me/password"),
      (ranger, "/members/*"),
      (admin, "POST PUT /visits/* except /visits/:id/vote /visits/:id/pass"),
      (admin, "PUT DELETE /areas/:id/species/*"),
      (head, "POST PUT /visits/* except /visits/:id/vote /visits/:id/pass"),
      (head, "PUT DELETE /areas/:id/species/*"),
      (spare, "/* except /join /login /healthz"),
    ],
  }
}

test "each route refuses strangers and the wrong roles" with scenarios {
  set_time_limit(5m)
  access_test.run(with_server, set_up_customer, [:shared("/*")])
}

test "no sequence of requests breaks a rule" (seed: request_search.Seed) with scenarios {
  request_search.run(with_server, seed, set_up_customer)
}
