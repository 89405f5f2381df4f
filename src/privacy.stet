// Proves that what a volunteer or an uploader is told about a visit doesn't depend on its notes, or
// on who else reviewed, passed or holds it. Nothing calls this code. records.tests tries the same
// on every route.
import error
import ./access { Role }
import ./labels { Label }
import ./records
import ./review { Place, Refusal, Review }
import ./state { State, Visit }
import ./visits

// The votes as one viewer may know them: each label, and whether it's theirs.
spec fn votes_look_alike(a: Map<Text, Label>, b: Map<Text, Label>, viewer: Str) -> Bool {
  (ours, theirs) = (a.entry_list(), b.entry_list())
  ours.size == theirs.size and every i in 0..ours.size {
    ours[i].value == theirs[i].value and (ours[i].key == viewer) == (theirs[i].key == viewer)
  }
}

// They may differ in their notes, in who cast the other votes, and in who reported, ruled or
// checked and when.
spec fn reviews_look_alike(a: Review, b: Review, viewer: Str) -> Bool {
  votes_look_alike(a.votes, b.votes, viewer)
    and a.has_begun == b.has_begun
    and a.consensus == b.consensus
    and a.is_news == b.is_news
    and a.ruling?.label == b.ruling?.label
    and a.report?.label == b.report?.label
    and a.field_check?.label == b.field_check?.label
}

// They may also differ in who else passed, and in their holds.
spec fn visits_look_alike(a: Visit, b: Visit, viewer: Str) -> Bool {
  identical(b, Visit { ..a, review: b.review, passes: b.passes, holds: b.holds })
    and reviews_look_alike(a.review, b.review, viewer)
    and a.passes.size == b.passes.size
    and a.passes.has(viewer) == b.passes.has(viewer)
}

type Outcome<T> = replied(T) | refused(error.Error)

fn outcome<T>(respond: fn() -> T fails error.Error) -> Outcome<T> {
  :replied(respond() catch refusal { return :refused(refusal) })
}

// This covers GET /visits/:id and GET /visits/:id/record, for any id that's asked for.
pub fn reading_tells_no_secret(
  edit state: State,
  viewer: Str,
  role: Role,
  asked_id: Str,
  id: Str,
  other: Visit,
) -> ProofOnly<Bool> fails nothing {
  claim result

  if role is not :volunteer | :uploader { return proof_only(true) }
  visit = state.visits.get(id) else return proof_only(true)
  shown = outcome(() => visits.show(state, asked_id, viewer))
  record = outcome(() => records.show(state, asked_id, role.rank))

  spec are_alike = visits_look_alike(visit, other, viewer)
  proof tallies_are_the_same(visit.review, other.review, viewer)
  state.visits.put(id, other)
  other_shown = outcome(() => visits.show(state, asked_id, viewer))
  other_record = outcome(() => records.show(state, asked_id, role.rank))
  proof_only(
    if are_alike {
      identical(shown, other_shown) and identical(record, other_record)
    }
  )
}

// GET /visits finds visits by their status, their area and whether they're stuck, and has
// `list_item` filter and send each one.
pub proof fn a_list_item_tells_no_secret(
  state: State,
  id: Str,
  visit: Visit,
  other: Visit,
  viewer: Str,
  filters: [visits.Filter],
) {
  require visits_look_alike(visit, other, viewer)

  claim visit.review.status() == other.review.status()
  claim visit.is_stuck() == other.is_stuck()
  claim state.is_unlisted_case(visit, state.predators())
    == state.is_unlisted_case(other, state.predators())
  claim visits.list_item(state, id, visit, viewer, filters)
    == visits.list_item(state, id, other, viewer, filters)
}

data Voted { review: Review, refusal: Refusal? = none }

// With no label, this withdraws the viewer's vote.
fn after_vote(
  before: Review,
  viewer: Str,
  label: Label?,
  place: Place,
  now: Moment,
  is_wrong_count: Bool,
) -> Voted {
  var review = copy before
  if label is some(seen) {
    review.vote(viewer, seen, place, now, is_wrong_count) catch refusal {
      return Voted { review, refusal }
    }
  } else {
    review.withdraw(viewer, place, now) catch refusal { return Voted { review, refusal } }
  }

  Voted { review }
}

// A vote or a withdrawal is refused alike, and leaves the reviews looking alike. So by the proofs
// above, neither its own reply nor any later one tells them apart. Whether a vote's
// count is wrong depends only on the visit's `frame_count`, which anyone may see.
pub proof fn voting_tells_no_secret(
  a: Review,
  b: Review,
  viewer: Str,
  label: Label?,
  place: Place,
  now: Moment,
  is_wrong_count: Bool,
) {
  require reviews_look_alike(a, b, viewer)

  claim if after_vote(a, viewer, label, place, now, is_wrong_count) returns ours
      and after_vote(b, viewer, label, place, now, is_wrong_count) returns theirs {
    ours.refusal == theirs.refusal and reviews_look_alike(ours.review, theirs.review, viewer)
  }

  if after_vote(a, viewer, label, place, now, is_wrong_count) returns ours
      and after_vote(b, viewer, label, place, now, is_wrong_count) returns theirs {
    prove a.votes.has(viewer) == b.votes.has(viewer)
    prove ours.refusal == theirs.refusal
    prove votes_look_alike(ours.review.votes, theirs.review.votes, viewer)
    prove identical(ours.review.votes.values(), theirs.review.votes.values())
    prove ours.review.consensus == theirs.review.consensus
    prove ours.review.is_news == theirs.review.is_news
    prove ours.review.report?.label == theirs.review.report?.label
  }
}

data Passed { visit: Visit, refusal: Refusal? = none }

fn after_pass(before: Visit, viewer: Str) -> Passed {
  var visit = copy before
  visit.pass(viewer) catch refusal { return Passed { visit, refusal } }
  Passed { visit }
}

// The same goes for a pass.
pub proof fn passing_tells_no_secret(a: Visit, b: Visit, viewer: Str) {
  require visits_look_alike(a, b, viewer)

  claim if after_pass(a, viewer) returns ours and after_pass(b, viewer) returns theirs {
    ours.refusal == theirs.refusal and visits_look_alike(ours.visit, theirs.visit, viewer)
  }
}

// What a vote does to the passes doesn't tell them apart either.
pub proof fn a_vote_tells_no_pass(
  a: Visit,
  b: Visit,
  viewer: Str,
  label: Label,
  place: Place,
  now: Moment,
) {
  require visits_look_alike(a, b, viewer)

  claim if passes_after_vote(a, viewer, label, place, now) returns some(ours)
      and passes_after_vote(b, viewer, label, place, now) returns some(theirs) {
    ours.size == theirs.size and ours.has(viewer) == theirs.has(viewer)
  }
}

fn passes_after_vote(
  before: Visit,
  viewer: Str,
  label: Label,
  place: Place,
  now: Moment,
) -> Set<Text>? {
  var visit = copy before
  visit.vote(viewer, label, place, now) catch _ { return none }
  visit.passes
}

proof fn tallies_are_the_same(a: Review, b: Review, viewer: Str) {
  claim if reviews_look_alike(a, b, viewer) {
    identical(a.votes.map((_, label) => label.id()), b.votes.map((_, label) => label.id()))
      and a.votes.get(viewer) == b.votes.get(viewer)
  }
}
