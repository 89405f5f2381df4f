// Takes a visit out again, as when it shows a person or came from the wrong card.
import json { Json }
import server/http { Request, Response, Staff }
import server/verbs { Verbs }
import ./access
import ./reviewing
import ./state { State, database }
import ./visits

pub fn add_routes(edit router: http.Router<Text>) {
  router.write("DELETE /visits/:id", delete_visit)
}

data DeleteReply is Json { frames_deleted: Int }

fn delete_visit(caller: Staff<Text>, request: Request, id: Str) -> Response {
  database.write(request, caller, (state, tx) => {
    access.permit(tx.role, :delete_visits)
    http.json_of(200, DeleteReply { frames_deleted: delete(edit state, id) })
  })
}

// Removes the visit that this id leads to, and returns the number of frames that went with it.
fn delete(edit state: State, id: Str) -> Int {
  (visit_id, visit) = visits.find(state, id)
  visit.review.permit_deletion(state.place(visit.area)) catch refusal {
    fail reviewing.refuse(refusal)
  }

  frame_ids = state.frames.all_by(it => it.in_visit).under(visit_id).keys()
  for frame_id in frame_ids { state.frames.remove(frame_id) }
  state.visits.remove(visit_id)
  frame_ids.size
}
