// Takes the cameras' frames, and joins those that are close in time into visits.
import error
import json { Json }
import url
import server/http { Request, Response, Staff }
import server/saved_state { Tx }
import server/verbs { Verbs }
import ./access
import ./review { Review }
import ./state { Frame, State, Visit, database }

// The longest time between one frame and the next in a visit.
const max_gap = 60s

const max_frames_per_upload = 1_000

pub fn add_routes(edit router: http.Router<Text>) {
  router.with(http.Options { max_body: 4_000_000 }, group => {
    group.write("POST /cameras/:id/frames", upload)
  })
}

// The service only keeps the link. Reviewers' browsers open it, so it can't be a script's address.
type ImageUrl = Text where is_image_url(it), "must be an https link of at most 2,000 bytes"

fn is_image_url(text: Str) -> Bool {
  text.size <= 2_000 and text.starts_with("https://") and url.parse(text) is not none
}

// A camera's clock may be far out, but replies have to be able to show its time in RFC 3339.
type TakenAt = Moment
  where -62_167_219_200_000 <= it.ms() < 253_402_300_800_000, "must be in the years 0 to 9999"

data NewFrame is Json { taken_at: TakenAt, image_url: ImageUrl }
type NewFrames = List<NewFrame> where 1 <= it.size <= max_frames_per_upload
data Upload is Json { frames: NewFrames }

data Placed is Json { id: Text, visit: Text }
data UploadReply is Json { frames: List<Placed> }

fn upload(caller: Staff<Text>, request: Request, id: Str, body: Upload) -> Response {
  database.write(request, caller, (state, tx) => {
    access.permit(tx.role, :upload_frames)
    area = error.found(state.cameras.get(id)).area
    var frame_ids = List<Text>()
    for new in body.frames {
      frame_ids.push(add_frame(edit state, edit tx, id, area, new))
    }

    // A later frame may have merged an earlier one's visit away, so they're looked up last.
    frames = frame_ids.map(frame_id => {
      frame = state.frames.get(frame_id) else panic("the frame was just saved")
      Placed { id: frame_id, visit: frame.visit }
    })

    http.json_of(200, UploadReply { frames })
  })
}

// Returns the frame's id. A frame that was already sent is left as it is.
fn add_frame(edit state: State, edit tx: Tx, camera: Str, area: Str, new: NewFrame) -> Text {
  NewFrame { taken_at, image_url } = new
  if state.frames.find(it => it.image, (camera, image_url)) is some((id, existing)) {
    if existing.taken_at == taken_at { return id }
    fail error.conflict("That image was already sent with another time.", code: "image_reused")
  }

  id = tx.new_id()
  nearby = nearby_visits(state, camera, taken_at)

  // The largest visit takes in the others, so that the fewest frames have to move.
  visit_id = nearby.max_by(((_, visit)) => visit.frame_count)?.0 else id
  alone = Visit { camera, area, first_at: taken_at, last_at: taken_at, frame_count: 1 }
  if nearby.is_empty() {
    state.visits.insert(visit_id, alone)
  } else {
    grow(edit state, visit_id, by: alone)
  }

  for (nearby_id, _) in nearby {
    if nearby_id != visit_id { merge(edit state, nearby_id, into: visit_id) }
  }

  state.frames.insert(id, Frame { camera, visit: visit_id, taken_at, image_url })
  id
}

// Only unreviewed visits count, since nobody who reviewed one has seen the new frame. There are two
// if the frame fills the gap between them.
fn nearby_visits(state: State, camera: Str, taken_at: Moment) -> List<(Text, Visit)> {
  var nearby = List<(Text, Visit)>()
  for row in state.visits
      .all_by(it => it.growing)
      .under(camera)
      .from((camera, taken_at - max_gap)) {
    visit = row.value()
    if visit.first_at > taken_at + max_gap { break }
    nearby.push((row.key(), visit))
  }

  nearby
}

fn grow(edit state: State, visit_id: Str, by: Visit) {
  var visit = unreviewed_visit(state, visit_id)
  visit.first_at = min(visit.first_at, by.first_at)
  visit.last_at = max(visit.last_at, by.last_at)
  visit.frame_count += by.frame_count
  state.visits.put(visit_id, visit)
}

fn merge(edit state: State, visit_id: Str, into: Str) {
  grow(edit state, into, by: unreviewed_visit(state, visit_id))
  for id in state.frames.all_by(it => it.in_visit).under(visit_id).keys() {
    _ = state.frames.update(id, frame => { frame.visit = into })
  }

  state.visits.remove(visit_id)
}

fn unreviewed_visit(state: State, id: Str) -> Visit {
  if state.visits.get(id) is some(visit) and visit.review == (Review {}) { return visit }
  panic("only unreviewed visits are in the `growing` index")
}
