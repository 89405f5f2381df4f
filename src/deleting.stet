// Takes a visit out again, as when it shows a person or came from the wrong card.
import json { Json }
import server/http { Request, Response, Staff }
import server/verbs { Verbs }
import ./access
import ./refusals { refuse }
import ./state { State, database }
import ./visits

pub fn add_routes(edit router: http.Router<Text>) {
  router.write("DELETE /visits/:id", delete_visit)
}

data DeleteReply is Json { frames_deleted: Int }

fn delete_visit(caller: Staff<Text>, request: Request, id: Str) -> Response {
  database.write(request, caller, (state, tx) => {
    access.permit(tx, :delete_visits)
    http.json_of(200, DeleteReply { frames_deleted: delete(edit state, id) })
  })
}

// Removes the visit that this id leads to, and returns the number of frames that went with it.
fn delete(edit state: State, id: Str) -> Int {
  claim succeeds == may_be_deleted(old state, id)
  claim if fails { identical(state, old state) }
  claim if succeeds {
    (old state).frames.row(id) is some(frame) and lacks_only(old state, state, frame.visit)
  }

  (visit_id, visit) = visits.find(state, id)
  visit.review.permit_deletion(state.place(visit.area)) catch refusal { fail refuse(refusal) }
  state.visits.remove(visit_id)
  remove_frames(edit state, visit_id)
}

// Returns how many the visit had.
fn remove_frames(edit state: State, visit_id: Str) -> Int {
  claim identical(state, State { ..old state, frames: state.frames })
  claim lacks_only_frames(old state, state, visit_id)

  ids = state.frame_ids_in(visit_id)
  for id in ids { state.frames.remove(id) }

  ids.size
}

// ## Terms for claims

// The id leads to a visit that's no ranger's business.
spec fn may_be_deleted(state: State, id: Str) -> Bool {
  state.frames.row(id) is some(frame)
    and state.visits.row(frame.visit) is some(visit)
    and visit.review.report is none
    and visit.review.field_check is none
    and not (state.is_sanctuary(visit.area) and state.names_possible_predator_spec(visit.review))
}

// The visit and all of its frames are gone, and every other row is as it was.
spec fn lacks_only(was: State, now: State, visit_id: Str) -> Bool {
  identical(now, State { ..was, frames: now.frames, visits: now.visits })
    and now.visits.row(visit_id) is none
    and now.visits.differs_only_at(was.visits, visit_id)
    and lacks_only_frames(was, now, visit_id)
}

spec fn lacks_only_frames(was: State, now: State, visit_id: Str) -> Bool {
  every id: Text {
    match was.frames.row(id) {
      some(frame) if frame.visit == visit_id => now.frames.row(id) is none
      else => identical(now.frames.row(id), was.frames.row(id))
    }
  }
}
