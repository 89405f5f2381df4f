// Stored data for tests that run no server. Those that do use scenes.tests.
import ./first_taxa
import ./review { FieldCheck, Review }
import ./small_tree { Kind }
import ./state { Area, Camera, Frame, State, Visit }

pub const now = Moment.epoch()

// A visit of one frame, which nobody has reviewed.
pub fn sample_visit(area: Str = "valley") -> Visit {
  Visit { camera: "fence", area, first_at: now, last_at: now, frame_count: 1 }
}

pub fn add_frame(edit state: State, id: Str, visit: Str) {
  state.frames.put(id, Frame { camera: "fence", visit, taken_at: now, image_url: id })
  if not state.visits.update(visit, it => { it.frame_count += 1 }) {
    state.visits.put(visit, sample_visit())
  }
}

pub fn change_review(edit state: State, visit: Str, make_edit: fn(edit Review)) {
  expect state.visits.update(visit, it => make_edit(edit it.review))
}

pub fn vote(edit state: State, visit: Str, reviewer: Str, kind: Kind) {
  place = state.place("valley")
  change_review(edit state, visit, review => review.vote(reviewer, kind.label(), place, now))
}

pub fn close(edit state: State, visit: Str) {
  found = FieldCheck {
    by: "rua",
    at: now,
    label: Kind.stoat.label(),
    found_predator: true,
    note: "",
  }

  change_review(edit state, visit, review => review.field_check = found)
}

// A sanctuary with the visits "fresh", "voted", "reported" and "closed". Ann has voted on all but
// the first.
pub fn sample_state() -> State {
  var state = State {}
  first_taxa.plant(edit state)
  for id in ["valley", "island"] {
    state.areas.put(id, Area { name: "Area", is_sanctuary: true })
  }

  state.cameras.put("fence", Camera { name: "Fence", area: "valley" })
  for id in ["fresh", "voted", "reported", "closed"] { add_frame(edit state, id, id) }
  vote(edit state, "voted", "ann", :kiwi)
  for id in ["reported", "closed"] { vote(edit state, id, "ann", :stoat) }
  close(edit state, "closed")
  state
}
