import server/saved_state
import server/scenarios { kill, start, stored_rows }
import ./main as server
import ./samples { now, sample_visit }
import ./scenes {
  add_visit, admin_settings, cast, rule_on, save_area, send_frames, set_up_network, standing,
  with_network,
}
import ./state { Frame }

const million = 1_000_000

test "uploads stop at half of the memory by their rows, or at three fifths of it in use" {
  var state = State { frame_text_size: 333_000 }
  state.frames.put("a", Frame { camera: "fence", visit: "a", taken_at: now, image_url: "" })
  state.visits.put("a", sample_visit())
  expect is_left_for_frames(state, Memory { limit: 2_000_002, in_use: million })
  expect not is_left_for_frames(state, Memory { limit: 2_000_000, in_use: million })
  expect is_left_for_frames(state, Memory { limit: 10 * million, in_use: 6 * million - 1 })
  expect not is_left_for_frames(state, Memory { limit: 10 * million, in_use: 6 * million })
  expect is_left_for_frames(state, none)
}

test "a server that's short of memory takes no new frame, and its staff can still report"
    with scenarios {
  with_network(team => {
    ann = team.volunteers[0]
    (voted, ruled) = (add_visit(team.admin, "fence", 0), add_visit(team.admin, "fence", 600))
    (older, spare) = (add_visit(team.admin, "ridge", 0), add_visit(team.admin, "ridge", 600))
    _ = cast(ann, older, "stoat")
    _ = save_area(team.admin, "hills", is_sanctuary: true)

    runtime.simulate_memory_shortage(true)
    rows = stored_rows("frames")
    expect send_frames(team.admin, "fence", [1_200]).status() == 507
    expect send_frames(team.admin, "fence", [0, 30]).status() == 507
    expect send_frames(team.admin, "fence", [0]).status() == 200
    expect send_frames(ann, "fence", [1_200]).status() == 403
    expect stored_rows("frames") == rows

    // This is 79% of the memory, where the store keeps its reserve for staff.
    expect cast(ann, voted, "kiwi").status() == 507
    expect standing(cast(team.ranger, voted, "stoat")) == "with_ranger stoat"
    expect standing(rule_on(team.expert, ruled, "rat")) == "with_ranger rat"
    expect standing(cast(team.ranger, older, "nothing")) == "with_ranger stoat"
    expect team.admin.delete(spare).status() == 200
  })
}

// Runs the server on data that has no count, as an older build would have left it.
fn main() {
  with saved_state.Store = database.open() {
    database.upkeep().run(() => {
      database.change(rules.no_caller(), (state, _) => state.frame_text_size = 0)
    })
  }

  _ = server.main()
}

fn saved_count() -> List<Text> {
  stored_rows().filter(row => row.table == "frame_text_size").map(row => row.value)
}

test "the frames' text is counted through uploads, merges, deletions and an upgrade"
    with scenarios {
  scenarios.run(main, settings: admin_settings, () => {
    admin = set_up_network().admin
    each_size = "fencehttps://img.example/100".size
    spare = add_visit(admin, "fence", 900)
    for _ in 0..2 { _ = send_frames(admin, "fence", [100, 220, 160]) }
    expect saved_count() == ["{4 * each_size}"]
    _ = admin.delete(spare)
    expect saved_count() == ["{3 * each_size}"]

    kill()
    start([])
    expect saved_count() == ["{3 * each_size}"]
  })
}
