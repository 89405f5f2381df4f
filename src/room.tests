import server/saved_state
import server/scenarios { kill, start, stored_rows }
import ./main as server
import ./scenes { add_visit, send_frames, set_up_network }
import ./state { Frame, Visit }

const million = 1_000_000

test "uploads stop at half of the memory by their rows, or at three fifths of it in use" {
  var state = State { frame_text_size: 333_000 }
  at = Moment.epoch()
  state.frames.put("a", Frame { camera: "fence", visit: "a", taken_at: at, image_url: "" })
  state.visits.put("a", Visit {
    camera: "fence",
    area: "valley",
    first_at: at,
    last_at: at,
    frame_count: 1,
  })

  expect is_left_for_frames(state, Memory { limit: 2_000_002, in_use: million })
  expect not is_left_for_frames(state, Memory { limit: 2_000_000, in_use: million })
  expect is_left_for_frames(state, Memory { limit: 10 * million, in_use: 6 * million - 1 })
  expect not is_left_for_frames(state, Memory { limit: 10 * million, in_use: 6 * million })
  expect is_left_for_frames(state, none)
}

// Runs the server on data that has no count, as an older build would have left it.
fn main() {
  with saved_state.Store = database.open() {
    database.upkeep().run(() => {
      database.change(rules.no_caller(), (state, _) => state.frame_text_size = 0)
    })
  }

  _ = server.main()
}

fn saved_count() -> List<Text> {
  stored_rows().filter(row => row.table == "frame_text_size").map(row => row.value)
}

test "the frames' text is counted through uploads, merges, deletions and an upgrade"
    with scenarios {
  scenarios.run(main, settings: ["ADMIN_NAME=admin", "ADMIN_PASSWORD=admin password"], () => {
    admin = set_up_network().admin
    each_size = "fencehttps://img.example/100".size
    spare = add_visit(admin, "fence", 900)
    for _ in 0..2 { _ = send_frames(admin, "fence", [100, 220, 160]) }
    expect saved_count() == ["{4 * each_size}"]
    _ = admin.delete(spare)
    expect saved_count() == ["{3 * each_size}"]

    kill()
    start([])
    expect saved_count() == ["{3 * each_size}"]
  })
}
