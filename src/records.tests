import server/scenarios
import ./scenes { add_visit, appoint, cast, with_network }

test "staff see who said what, and volunteers don't" with scenarios {
  with_network(team => {
    [ann, bo, _] = team.volunteers
    ann_id = ann.get("/me").text_at("id")
    visit = add_visit(team.admin, "fence", 0)
    _ = team.expert.put("{visit}/ruling", `{"label":"kiwi","note":"Beside the burrow."}`)
    _ = cast(ann, visit, "mustelid")
    finding = `{"label":"stoat","found_predator":true,"note":"Trap 12."}`
    _ = team.ranger.post("{visit}/field-check", finding)

    record = team.expert.get("{visit}/record")
    expect record.text_at("votes.0.by") == ann_id and record.text_at("report.by") == ann_id
    expect record.text_at("report.label") == "mustelid"
    expect record.text_at("ruling.note") == "Beside the burrow."
    expect record.text_at("field_check.label") == "stoat"
    expect record.json_at("field_check.found_predator") == "true"
    expect record.text_at("field_check.note") == "Trap 12."

    for outsider in [bo, appoint(team.admin, "uma", :uploader)] {
      expect outsider.get("{visit}/record").status() == 403
      for secret in [ann_id, "burrow", "Trap"] { expect not outsider.get(visit).contains(secret) }
    }
  })
}
