import server/scenarios { Reply, TestClient, stored_rows }
import ./scenes {
  add_sites, appoint, bad_field, log_in, refusal, send_frames, sign_up, with_network, with_server,
}
import ./state { Camera }

fn frame_at(second: Int, image: Int) -> NewFrame {
  NewFrame { taken_at: Moment.from_seconds(second), image_url: "https://img.example/{image}" }
}

// Returns each visit's first second, last second and number of frames, earliest first.
fn visits_of(seconds: [Int]) -> List<(Int, Int, Int)> {
  var state = State {}, tx = saved_state.fake_tx("uma", Moment.epoch())
  state.cameras.put("ridge", Camera { name: "Ridge", area: "hills" })
  for image, second in seconds {
    _ = add_frame(edit state, edit tx, "ridge", "hills", frame_at(second, image))
  }

  for (id, visit) in state.visits.all().to_list() {
    frames = state.frames.all().values().filter(frame => frame.visit == id)
    expect frames.size == visit.frame_count
    expect frames.all(frame => visit.first_at <= frame.taken_at <= visit.last_at)
  }

  visits = state.visits.all().values()
  visits.map(it => (it.first_at.seconds(), it.last_at.seconds(), it.frame_count)).sorted()
}

test visits_of {
  [0, 60]           => [(0, 60, 2)]
  [60, 0]           => [(0, 60, 2)]
  [0, 61]           => [(0, 0, 1), (61, 61, 1)]
  [61, 0]           => [(0, 0, 1), (61, 61, 1)]
  [5, 5]            => [(5, 5, 2)]
  [0, 120, 60]      => [(0, 120, 3)]
  [0, 120, 121, 60] => [(0, 121, 4)]
}

test "a visit that has 10,000 frames takes no more, and the next one carries on" {
  seconds = List.filled_by(10_001, i => i) + [10_120, 10_060, 5]
  expect visits_of(seconds) == [(0, 9_999, 10_000), (5, 5, 1), (10_000, 10_120, 3)]
}

type Tick = Int where 0 <= it <= 30

test "in whatever order frames arrive, visits are the runs with no gap over a minute" (
  ticks: List<Tick>,
) {
  seconds = ticks.map(tick => tick * 20)
  var runs = List<(Int, Int, Int)>()
  for second in seconds.sorted() {
    if runs.last() is some((first, last, count)) and second - last <= 60 {
      runs[runs.size - 1] = (first, second, count + 1)
    } else {
      runs.push((second, second, 1))
    }
  }

  expect visits_of(seconds) == runs
}

test "cameras don't share visits, and a frame that's sent twice is saved once" with scenarios {
  with_server(() => {
    admin = log_in("admin")
    add_sites(admin)
    uploader = appoint(admin, "uma", :uploader)
    first = send_frames(uploader, "ridge", [0, 120, 60])
    expect first.text_at("frames.0.visit") == first.text_at("frames.1.visit")
    expect send_frames(uploader, "ridge", [0, 120, 60]).body == first.body
    expect send_frames(uploader, "fence", [0]).text_at("frames.0.visit")
      != first.text_at("frames.0.visit")
  })
}

test "a bad upload is refused whole" with scenarios {
  with_server(() => {
    admin = log_in("admin")
    add_sites(admin)
    expect send_frames(sign_up("ann"), "ridge", [0]).status() == 403
    expect send_frames(admin, "nowhere", [0]).status() == 404
    expect send_frames(admin, "ridge", []).status() == 400

    send = "/cameras/ridge/frames"
    script = `{"taken_at":"2027-01-01T00:00:00Z","image_url":"javascript:alert(1)"}`
    early = `{"taken_at":"2027-01-01T00:00:00Z","image_url":"https://img.example/a"}`
    late = early.replace("2027", "2028")
    expect admin.post(send, "\{\"frames\":[{script}]}").status() == 400
    expect admin.post(send, "\{\"frames\":[{early},{late}]}").status() == 409
    expect admin.post(send, "\{\"frames\":[{late}]}").status() == 200
  })
}

test "too many frames, or one bad link, are refused by name and save nothing" with scenarios {
  with_network(team => {
    too_many = send_frames(team.admin, "ridge", List.filled_by(1_001, second => second))
    expect bad_field(too_many) == "frames"

    frame = json.object().put("taken_at", "2027-01-01T00:00:00Z")
    good = frame.put("image_url", "https://img.example/a").finish()
    too_long = "https://img.example/".pad_end(2_001, 'x')
    for link in [too_long, "http://img.example/b", "https://img.example/b c"] {
      body = "\{\"frames\":[{good},{frame.put("image_url", link).finish()}]}"
      expect bad_field(team.admin.post("/cameras/ridge/frames", body)) == "frames[1].image_url"
    }

    expect stored_rows("frames").is_empty()
  })
}

// Sends a frame for each second and image.
fn send_images(uploader: TestClient, frames: [(Int, Int)]) -> Reply {
  upload = json.object().put("frames", frames.map(((second, image)) => frame_at(second, image)))
  uploader.post("/cameras/ridge/frames", upload.finish())
}

test "a link that's sent with another time is named by its place in the upload" with scenarios {
  with_network(team => {
    _ = send_images(team.admin, [(5_000, 617), (5_001, 800)])
    rows = stored_rows()
    large = send_images(team.admin, List.filled_by(1_000, i => (i, i)))
    expect refusal(large) == "409 image_reused"
    expect large.text_at("field") == "frames[617].image_url"

    small = send_images(team.admin, [(0, 0), (1, 1), (2, 0)])
    expect refusal(small) == "409 image_reused" and small.text_at("field") == "frames[2].image_url"
    expect stored_rows() == rows
  })
}

type Few = Int where 0 <= it < 4
type Sent = List<(Few, Few)> where 1 <= it.size <= 6

test "an upload is refused for the first frame that gives a known link another time" (
  uploads: [Sent; 3],
) with scenarios {
  with_network(team => {
    var saved = List<(Int, Int)>()
    for upload in uploads {
      frames: List<(Int, Int)> = upload.map(((second, image)) => (Int(second), Int(image)))
      culprits = List.filled_by(frames.size, at => at).filter(at => {
        (saved + frames[..at]).any(it => it.1 == frames[at].1 and it.0 != frames[at].0)
      })

      reply = send_images(team.admin, frames)
      if culprits.first() is some(at) {
        expect refusal(reply) == "409 image_reused"
        expect reply.text_at("field") == "frames[{at}].image_url"
      } else {
        expect reply.status() == 200
        saved += frames
      }
    }
  })
}
