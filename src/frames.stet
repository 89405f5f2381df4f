// Takes the cameras' frames, and joins those that are close in time into visits.
import error
import json { Json }
import url
import server/http { Request, Response, Staff }
import server/saved_state { Tx }
import server/verbs { Verbs }
import ./access
import ./review { Review }
import ./room
import ./state { Frame, State, Visit, database }

// The longest time between one frame and the next in a visit.
const max_gap = 60s

const max_frames_per_upload = 1_000

pub fn add_routes(edit router: http.Router<Text>) {
  router.with(http.Options { max_body: 4_000_000 }, group => {
    group.write("POST /cameras/:id/frames", upload)
  })
}

// The service only keeps the link. Reviewers' browsers open it, so it can't be a script's address.
type ImageUrl = Text where is_image_url(it), "must be an https link of at most 2,000 bytes"

fn is_image_url(text: Str) -> Bool {
  text.size <= 2_000 and text.starts_with("https://") and url.parse(text) is not none
}

// A camera's clock may be far out, but replies have to be able to show its time in RFC 3339.
type TakenAt = Moment
  where -62_167_219_200_000 <= it.ms() < 253_402_300_800_000, "must be in the years 0 to 9999"

data NewFrame is Json { taken_at: TakenAt, image_url: ImageUrl }
type NewFrames = List<NewFrame> where 1 <= it.size <= max_frames_per_upload
data Upload is Json { frames: NewFrames }

data Placed is Json { id: Text, visit: Text }
data UploadReply is Json { frames: List<Placed> }

fn upload(caller: Staff<Text>, request: Request, id: Str, body: Upload) -> Response {
  memory = room.measure()
  database.write(request, caller, (state, tx) => {
    access.permit(tx, :upload_frames)
    area = error.found(state.cameras.get(id)).area
    frame_ids = room.limit_upload(edit state, memory, growing => {
      add_frames(edit growing, edit tx, id, area, body.frames)
    })

    // A later frame may have merged an earlier one's visit away, so they're looked up last.
    frames = frame_ids.map(frame_id => {
      frame = state.frames.get(frame_id) else panic("the frame was just saved")
      Placed { id: frame_id, visit: frame.visit }
    })

    http.json_of(200, UploadReply { frames })
  })
}

fn add_frames(
  edit state: State,
  edit tx: Tx,
  camera: Str,
  area: Str,
  frames: [NewFrame],
) -> List<Text> {
  proved require state.cameras.row(camera)?.area == area
  claim if succeeds and (old state).is_valid() { is_upload(old state, state, camera) }
  claim if succeeds {
    keeps_reviews(old state, state) and keeps_frames(old state, state)
  }

  var ids = List<Text>()
  for at, new in frames {
    id = add_frame(edit state, edit tx, camera, area, new) catch reused {
      fail error.with_field(reused, "frames[{at}].image_url")
    }

    ids.push(id)
  }

  ids
}

// Returns the frame's id. A frame that was already sent is left as it is.
fn add_frame(edit state: State, edit tx: Tx, camera: Str, area: Str, new: NewFrame) -> Text {
  proved require state.cameras.row(camera)?.area == area
  claim if succeeds and (old state).is_valid() { is_upload(old state, state, camera) }
  claim keeps_reviews(old state, state)
  claim keeps_frames(old state, state)

  NewFrame { taken_at, image_url } = new
  if state.frames.find(it => it.image, (camera, image_url)) is some((id, existing)) {
    if existing.taken_at == taken_at { return id }
    fail error.conflict("That image was already sent with another time.", code: "image_reused")
  }

  id = tx.new_id()
  nearby = nearby_visits(state, camera, taken_at)

  // The largest visit takes in the others, so that the fewest frames have to move.
  visit_id = nearby.max_by(((_, visit)) => visit.frame_count)?.0 else id
  alone = Visit { camera, area, first_at: taken_at, last_at: taken_at, frame_count: 1 }
  if nearby.is_empty() {
    state.visits.insert(visit_id, alone)
  } else {
    grow(edit state, visit_id, by: alone)
  }

  for (nearby_id, _) in nearby {
    invariant keeps_reviews(old state, state)
    invariant keeps_frames(old state, state)
    invariant if (old state).is_valid() { is_upload(old state, state, camera) }
    invariant state.visits.row(visit_id) is not none and is_free(state, visit_id, camera)
    invariant every (other_id, _) in nearby { is_free(state, other_id, camera) }
    invariant every (other_id, _) in nearby {
      other_id == visit_id or is_quick_to_move(state, other_id)
    }

    if nearby_id != visit_id { merge(edit state, nearby_id, into: visit_id) }
  }

  state.frames.insert(id, Frame { camera, visit: visit_id, taken_at, image_url })
  id
}

// Only unreviewed visits count, since nobody who reviewed one has seen the new frame. There are two
// if the frame fills the gap between them.
fn nearby_visits(state: State, camera: Str, taken_at: Moment) -> List<(Text, Visit)> {
  claim every (id, _) in result {
    state.visits.row(id) is some(visit) and visit.camera == camera and not visit.review.has_begun
  }

  claim every (id, _) in result { is_quick_to_move(state, id) }

  var nearby = List<(Text, Visit)>()
  for row in state.visits
      .all_by(it => it.growing)
      .under(camera)
      .from((camera, taken_at - max_gap)) {
    visit = row.value()
    if visit.first_at > taken_at + max_gap { break }
    nearby.push((row.key(), visit))
  }

  nearby
}

fn grow(edit state: State, visit_id: Str, by: Visit) {
  claim identical(state, State { ..old state, visits: state.visits })
  claim state.visits.differs_only_at(old state.visits, visit_id)
  claim (old state).visits.row(visit_id) is some(was)
    and state.visits.row(visit_id) is some(now)
    and now.camera == was.camera
    and now.area == was.area
    and identical(now.review, was.review)
    and now.passes.is_empty()
    and now.holds.is_empty()

  var visit = unreviewed_visit(state, visit_id)
  visit.first_at = min(visit.first_at, by.first_at)
  visit.last_at = max(visit.last_at, by.last_at)
  visit.frame_count += by.frame_count

  // There's more to see now.
  visit.passes.clear()
  visit.holds.clear()
  state.visits.put(visit_id, visit)
}

fn merge(edit state: State, visit_id: Str, into: Str) {
  proved require is_quick_to_move(state, visit_id)

  grow(edit state, into, by: unreviewed_visit(state, visit_id))
  move_frames(edit state, visit_id, into)
  state.visits.remove(visit_id)
}

fn move_frames(edit state: State, visit_id: Str, into: Str) {
  claim identical(state, State { ..old state, frames: state.frames })
  claim every id: Text {
    match (old state).frames.row(id) {
      some(frame) if frame.visit == visit_id =>
        state.frames.row(id) is some(moved) and moved.visit == into and moved.camera == frame.camera
      else => identical(state.frames.row(id), (old state).frames.row(id))
    }
  }

  ids = state.frame_ids_in(visit_id)
  for done, id in ids {
    invariant every other: Text {
      if ids[..done].has(other) {
        state.frames.row(other) is some(moved)
          and moved.visit == into
          and moved.camera == (old state).frames.row(other)?.camera
      } else {
        identical(state.frames.row(other), (old state).frames.row(other))
      }
    }

    _ = state.frames.update(id, frame => { frame.visit = into })
  }
}

fn unreviewed_visit(state: State, id: Str) -> Visit {
  if state.visits.get(id) is some(visit) and visit.review == (Review {}) { return visit }
  panic("only unreviewed visits are in the `growing` index")
}

// ## Terms for claims

// All that has changed is unreviewed visits of this camera, and which frames are in them.
spec fn is_upload(was: State, now: State, camera: Str) -> Bool {
  now.is_valid()
    and (every id: Text {
      identical(was.visits.row(id), now.visits.row(id))
        or (is_free(was, id, camera) and is_free(now, id, camera))
    })
    and every id: Text {
      identical(was.frames.row(id), now.frames.row(id))
        or (now.frames.row(id) is some(frame)
          and is_free(now, frame.visit, camera)
          and if was.frames.row(id) is some(earlier) { is_free(was, earlier.visit, camera) })
    }
}

// If there's a visit with this id, it's this camera's and nobody has reviewed it.
spec fn is_free(state: State, id: Str, camera: Str) -> Bool {
  if state.visits.row(id) is some(visit) { visit.camera == camera and not visit.review.has_begun }
}

// One change has time to edit about 10,000 rows.
spec fn is_quick_to_move(state: State, id: Str) -> Bool {
  if state.visits.row(id) is some(visit) { visit.frame_count <= 10_000 }
}

spec fn keeps_reviews(was: State, now: State) -> Bool {
  every id: Text {
    (earlier, later) = (was.visits.row(id), now.visits.row(id))
    identical(earlier, later) or (is_blank(earlier) and is_blank(later) and is_unclaimed(later))
  }
}

spec fn keeps_frames(was: State, now: State) -> Bool {
  every id: Text {
    if was.frames.row(id) is not none { now.frames.row(id) is not none }
  }
}

spec fn is_blank(visit: Visit?) -> Bool {
  if visit is some(it) { it.review == (Review {}) }
}

spec fn is_unclaimed(visit: Visit?) -> Bool {
  if visit is some(it) { it.passes.is_empty() and it.holds.is_empty() }
}
