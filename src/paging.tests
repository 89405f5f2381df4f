import server/scenarios
import ./scenes { add_visit, bad_field, send_frames, with_network }

test "a page has 50 items unless another limit is given" with scenarios {
  with_network(team => {
    sent = send_frames(team.admin, "ridge", List.filled_by(51, second => second))
    frames = "/visits/{sent.text_at("frames.0.visit")}/frames"
    first = team.admin.get(frames)
    expect first.int_at("items.size") == 50

    last = team.admin.get("{frames}?from={first.text_at("next")}")
    expect last.int_at("items.size") == 1 and last.json_at("next") == "null"
    expect last.text_at("items.0.id") == sent.text_at("frames.50.id")
  })
}

test "every list takes a limit from 1 to 200" with scenarios {
  with_network(team => {
    frames = "{add_visit(team.admin, "ridge", 0)}/frames"
    for list in [
      "/visits",
      frames,
      "/taxa",
      "/areas",
      "/cameras",
      "/areas/hills/species",
      "/members",
    ] {
      for limit in [0, 201] {
        expect bad_field(team.admin.get("{list}?limit={limit}")) == "limit"
      }

      for limit in [1, 200] {
        expect team.admin.get("{list}?limit={limit}").status() == 200
      }
    }
  })
}
