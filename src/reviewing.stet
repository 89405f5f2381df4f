// The routes by which people review a visit.
import error
import json { Json }
import server/http { Request, Response, SignedIn }
import server/saved_state { Tx }
import server/verbs { Verbs }
import ./access
import ./names { Slug }
import ./review { Refusal }
import ./state { State, Visit, database }
import ./taxa
import ./visits

pub fn add_routes(edit router: http.Router<Text>) {
  router.write("PUT /visits/:id/vote", vote)
  router.write("DELETE /visits/:id/vote", withdraw)
}

fn refuse(refusal: Refusal) -> error.Error {
  match refusal {
    :too_many_votes => error.conflict("This visit has enough votes.", code: "too_many_votes")
  }
}

// Saves a visit, and replies with it.
fn save(edit state: State, tx: Tx, id: Str, visit: Visit) -> Response {
  state.visits.put(id, visit)
  http.json_of(200, visits.reply(id, visit, tx.user_id))
}

data VoteForm is Json { label: Slug }

fn vote(caller: SignedIn<Text>, request: Request, id: Str, form: VoteForm) -> Response {
  database.write(request, caller, (state, tx) => {
    access.permit(tx.role, :vote)
    var (visit_id, visit) = visits.find(state, id)
    label = taxa.label_in(state, "label", form.label)
    visit.review.vote(tx.user_id, label) catch refusal { fail refuse(refusal) }
    save(edit state, tx, visit_id, visit)
  })
}

// This takes no role, so that someone who may no longer vote can still take one back.
fn withdraw(caller: SignedIn<Text>, request: Request, id: Str) -> Response {
  database.write(request, caller, (state, tx) => {
    var (visit_id, visit) = visits.find(state, id)
    visit.review.withdraw(tx.user_id)
    save(edit state, tx, visit_id, visit)
  })
}
