// The routes by which people review a visit.
import json { Json }
import server/http { Request, Response, SignedIn, Staff }
import server/saved_state { Tx }
import server/verbs { Verbs }
import ./access
import ./area_species
import ./names { Slug }
import ./refusals { refuse }
import ./review { FieldCheck, Note, Ruling }
import ./room
import ./state { State, Visit, database }
import ./taxa
import ./visits

pub fn add_routes(edit router: http.Router<Text>) {
  router.write("PUT /visits/:id/vote", vote)
  router.write("DELETE /visits/:id/vote", withdraw)
  router.write("PUT /visits/:id/pass", pass)
  router.write("PUT /visits/:id/ruling", decide)
  router.write("POST /visits/:id/field-check", close)
}

// Saves a visit, and replies with it.
fn save(edit state: State, edit tx: Tx, id: Str, visit: Visit) -> Response {
  room.allow_new_report(edit tx, state, id, visit)
  state.visits.put(id, visit)
  http.json_of(200, visits.reply(id, visit, tx.user_id))
}

type FrameCount = Int where 1 <= it

// A null is refused, or a client that lost its count would go unchecked without knowing it.
data VoteForm { label: Slug, frame_count: FrameCount? }
VoteForm is Json { null_is_none = false }

fn vote(caller: SignedIn<Text>, request: Request, id: Str, form: VoteForm) -> Response {
  database.write(request, caller, (state, tx) => {
    access.permit(tx, :vote)
    var (visit_id, visit) = visits.find(state, id)
    label = taxa.label_in(state, "label", form.label)
    place = state.place(visit.area)
    visit.vote(tx.user_id, label, place, tx.now, form.frame_count) catch refusal {
      fail refuse(refusal)
    }

    save(edit state, edit tx, visit_id, visit)
  })
}

// This takes no role, so that someone who may no longer vote can still take one back.
fn withdraw(caller: SignedIn<Text>, request: Request, id: Str) -> Response {
  database.write(request, caller, (state, tx) => {
    var (visit_id, visit) = visits.find(state, id)
    place = state.place(visit.area)
    visit.review.withdraw(tx.user_id, place, tx.now) catch refusal { fail refuse(refusal) }
    save(edit state, edit tx, visit_id, visit)
  })
}

fn pass(caller: SignedIn<Text>, request: Request, id: Str) -> Response {
  database.write(request, caller, (state, tx) => {
    access.permit(tx, :vote)
    var (visit_id, visit) = visits.find(state, id)
    visit.pass(tx.user_id) catch refusal { fail refuse(refusal) }
    save(edit state, edit tx, visit_id, visit)
  })
}

data RulingForm { label: Slug, note: Note = "", frame_count: FrameCount? }
RulingForm is Json { null_is_none = false }

fn decide(caller: Staff<Text>, request: Request, id: Str, form: RulingForm) -> Response {
  database.write(request, caller, (state, tx) => {
    access.permit(tx, :decide)
    var (visit_id, visit) = visits.find(state, id)
    label = taxa.label_in(state, "label", form.label)
    ruling = Ruling { by: tx.user_id, at: tx.now, label, note: form.note }
    place = state.place(visit.area)
    visit.decide(ruling, place, form.frame_count) catch refusal { fail refuse(refusal) }
    response = save(edit state, edit tx, visit_id, visit)

    // A possible predator in a sanctuary has gone to a ranger instead, and isn't confirmed.
    if visit.review.status() == :decided and not label.is_top() {
      area_species.add(edit state, tx, visit.area, label)
    }

    response
  })
}

data FieldCheckForm is Json { label: Slug, found_predator: Bool, note: Note = "" }

fn close(caller: Staff<Text>, request: Request, id: Str, form: FieldCheckForm) -> Response {
  database.write(request, caller, (state, tx) => {
    access.permit(tx, :check_field)
    var (visit_id, visit) = visits.find(state, id)
    field_check = FieldCheck {
      by: tx.user_id,
      at: tx.now,
      label: taxa.label_in(state, "label", form.label),
      found_predator: form.found_predator,
      note: form.note,
    }

    visit.review.close(field_check) catch refusal { fail refuse(refusal) }
    save(edit state, edit tx, visit_id, visit)
  })
}
