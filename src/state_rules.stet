// The rules that every change to the stored data has to pass.
part of state

pub State is saved_state.Stored {
  keeps_members = true

  fn rules(before: State, after: State, edit tx: Tx) {
    // A new table won't compile until it's listed here.
    State { areas, cameras, taxa, listings, frames, visits } = after

    areas_stay = areas.all_changes(before.areas, (_, _, now) => now is not none)
    kept_areas_stay = tx.keeps_rule("an area is never removed", areas_stay)
    proved require kept_areas_stay

    cameras_stay = cameras.all_changes(before.cameras, (_, was, now) => {
      now is some(camera) and areas.has(camera.area) and (was is none or was?.area == camera.area)
    })

    kept_cameras_stay =
      tx.keeps_rule("a camera stays in the area that it was added to", cameras_stay)
    proved require kept_cameras_stay

    taxa_stay = taxa.all_changes(before.taxa, (_, was, now) => {
      was is none or was?.ancestors == now?.ancestors
    })

    kept_taxa_stay = tx.keeps_rule("a taxon is never moved or removed", taxa_stay)
    proved require kept_taxa_stay

    taxa_have_parents = taxa.all_new_values(
      before.taxa,
      taxon => taxon.ancestors,
      ancestors => {
        parent = ancestors.last() else return true
        after.label(parent)?.path == ancestors
      },
    )

    kept_taxa_have_parents = tx.keeps_rule("a taxon has its parent's path", taxa_have_parents)
    proved require kept_taxa_have_parents

    only_experts_list =
      listings.all_changes(before.listings, (_, _, _) => tx.role == Role.expert.rank)
    kept_only_experts_list =
      tx.keeps_rule("only an expert can change what's known in an area", only_experts_list)
    proved require kept_only_experts_list

    visits_stay = visits.all_changes(before.visits, (_, was, now) => {
      visit = now else return true
      cameras.get(visit.camera)?.area == visit.area and (was is none or was?.camera == visit.camera)
    })

    tx.guard_rule("a visit stays with its camera, in that camera's area", visits_stay)

    frames_stay = frames.all_changes(before.frames, (_, _, now) => {
      now is some(frame) and visits.get(frame.visit)?.camera == frame.camera
    })

    tx.guard_rule("a frame stays in one of its camera's visits", frames_stay)

    counts_match = frames.totals_match(
      before.frames,
      key: frame => frame.visit,
      amount: _ => 1,
      totals: visits,
      totals_before: before.visits,
      total: visit => visit.frame_count,
    )

    tx.guard_rule("a visit counts the frames that are in it", counts_match)

    reviewed_frames_stay = frames.all_changes(before.frames, (_, was, now) => {
      not is_reviewed(before, was?.visit) and not is_reviewed(before, now?.visit)
    })

    tx.guard_rule("no frame joins or leaves a reviewed visit", reviewed_frames_stay)

    // The rule above goes by this mark.
    reviews_are_marked = visits.all_changes(before.visits, (_, was, now) => {
      review = review_of(now)
      review.has_begun or (review == (Review {}) and not review_of(was).has_begun)
    })

    tx.guard_rule("a reviewed visit is marked so for good", reviews_are_marked)

    only_own_vote = visits.all_changes(before.visits, (_, was, now) => {
      review_of(was).votes == review_of(now).votes
        or (keeps_votes(was, now, tx.user_id) and keeps_votes(now, was, tx.user_id))
    })

    kept_only_own_vote = tx.keeps_rule("a reviewer can change only their own vote", only_own_vote)
    proved require kept_only_own_vote

    // Votes that haven't changed aren't counted again, since one change may settle thousands of
    // visits.
    votes_are_counted = visits.all_changes(before.visits, (_, was, now) => {
      (earlier, review) = (review_of(was), review_of(now))
      (earlier.votes == review.votes and earlier.consensus == review.consensus)
        or review.consensus == consensus.of(review.votes.values())
    })

    kept_votes_are_counted =
      tx.keeps_rule("a visit shows what its current votes add up to", votes_are_counted)
    proved require kept_votes_are_counted

    // This looks only at visits that change, so taking an animal off a list doesn't unsettle any.
    news_is_held = visits.all_changes(before.visits, (_, was, now) => {
      visit = now else return true
      status = visit.review.status()
      if status is not :settled | :new_to_area { return true }
      if review_of(was).status() == status and review_of(was) == visit.review { return true }
      visit.review.label() is some(label)
        and (status == :settled) == after.is_old_news(visit.area, label)
    })

    kept_news_is_held =
      tx.keeps_rule("an agreed visit settles exactly if its animal is listed", news_is_held)
    proved require kept_news_is_held

    only_experts_decide = visits.all_changes(before.visits, (_, was, now) => {
      now?.review.ruling == was?.review.ruling or tx.role == Role.expert.rank
    })

    kept_only_experts_decide =
      tx.keeps_rule("only an expert can rule on a visit", only_experts_decide)
    proved require kept_only_experts_decide

    // A stoat with any other path wouldn't be recognized as a predator.
    labels_are_real = visits.all_changes(before.visits, (_, was, now) => {
      (earlier, review) = (review_of(was), review_of(now))
      after.is_old_or_in_tree(earlier.votes.get(tx.user_id), review.votes.get(tx.user_id))
        and after.is_old_or_in_tree(earlier.ruling?.label, review.ruling?.label)
    })

    kept_labels_are_real =
      tx.keeps_rule("a vote or ruling has a label from the tree", labels_are_real)
    proved require kept_labels_are_real

    predators_are_reported = visits.all_changes(before.visits, (_, was, now) => {
      visit = now else return true
      earlier = review_of(was)
      (earlier.votes == visit.review.votes and earlier.ruling == visit.review.ruling)
        or visit.review.report is not none
        or not after.any_needs_ranger(visit.area, labels_at_stake(earlier, visit.review))
    })

    kept_predators_are_reported = tx.keeps_rule(
      "a vote or ruling for a possible predator in a sanctuary raises a report",
      predators_are_reported,
    )
    proved require kept_predators_are_reported

    reports_stay = visits.all_changes(before.visits, (_, was, now) => {
      was?.review.report is none or was?.review.report == now?.review.report
    })

    kept_reports_stay = tx.keeps_rule("a predator report is never changed or removed", reports_stay)
    proved require kept_reports_stay

    only_rangers_close = visits.all_changes(before.visits, (_, was, now) => {
      now?.review.field_check == was?.review.field_check or tx.role == Role.ranger.rank
    })

    kept_only_rangers_close = tx.keeps_rule("only a ranger can close a case", only_rangers_close)
    proved require kept_only_rangers_close

    // Otherwise a field check could take a dispute or a new animal away from the experts.
    only_reports_close = visits.all_changes(before.visits, (_, _, now) => {
      now?.review.field_check is none or now?.review.report is not none
    })

    kept_only_reports_close =
      tx.keeps_rule("only a reported visit can be closed", only_reports_close)
    proved require kept_only_reports_close

    closed_stay = visits.all_old_rows(before.visits, visit => visit.review.field_check is none)
    kept_closed_stay = tx.keeps_rule("a closed case never changes", closed_stay)
    proved require kept_closed_stay

    // These rules are proved too, but their proofs need to know about rows that a change doesn't
    // read.
    if not tx.skips_proof {
      proved require if before.is_valid() { after.is_valid() }
      proved require if before.is_valid() { visits_stay }
      proved require if before.is_valid() { frames_stay }
      proved require if before.is_valid() { reviewed_frames_stay }
      proved require if before.is_valid() { reviews_are_marked }
    }
  }
}

const unreviewed = Review {}

// A visit that doesn't exist yet, or no longer does, counts as unreviewed.
fn review_of(visit: Visit?) -> read Review {
  if visit is some(it) { it.review } else { unreviewed }
}

fn State.is_old_or_in_tree(self, was: Label?, now: Label?) -> Bool {
  label = now else return true
  was == label or @label(label.id()) == label
}

// A change to a visit's votes or ruling puts these at stake: each vote from before or after it, and
// any new ruling.
fn labels_at_stake(was: Review, now: Review) -> List<Label> {
  var at_stake = was.votes.values() + now.votes.values()
  if now.ruling is some(ruling) and was.ruling != ruling { at_stake.push(ruling.label) }
  at_stake
}

// The claim holds this to the rows, so a slip in a lookup can't blind the rule along with the
// routes.
fn State.any_needs_ranger(self, area_id: Str, seen: [Label]) -> Bool {
  claim result == (@is_sanctuary(area_id) and any label in seen { @is_possible_predator(label) })

  if @areas.get(area_id)?.is_sanctuary != true { return false }
  predators = @predators()
  seen.any(label => label.may_be_predator(predators))
}

fn State.is_old_news(self, area_id: Str, label: Label) -> Bool {
  claim result == (label.path.size == 1 or @lists(area_id, label))

  if label.is_top() { return true }
  for row in @listings.all_with_key(it => it.within, (area_id, label.id())) {
    if row.value().label.is_within(label) { return true }
  }

  false
}

fn is_reviewed(state: State, visit_id: Text?) -> Bool {
  visit_id is some(id) and state.visits.get(id) is some(visit) and visit.review.has_begun
}

// Whether each vote in one version of a visit is also in the other, apart from one reviewer's.
fn keeps_votes(one: Visit?, other: Visit?, reviewer: Str) -> Bool {
  visit = one else return true
  visit.review.votes.all((id, label) => {
    id == reviewer or (other is some(it) and it.review.votes.get(id) == label)
  })
}

// ## Terms for claims

// This holds on a new server, and `rules` has every change prove that it still does.
pub spec fn State.is_valid(self) -> Bool {
  (every id: Text {
    if @frames.row(id) is some(frame) {
      @visits.row(frame.visit) is some(visit) and visit.camera == frame.camera
    }
  })
    and every id: Text {
      if @visits.row(id) is some(visit) {
        @cameras.row(visit.camera)?.area == visit.area
          and (visit.review.has_begun or visit.review == (Review {}))
          and adds_up_to(visit.review.votes.values(), visit.review.consensus)
      }
    }
}

pub proof fn a_new_state_is_valid() { claim State {}.is_valid() }

pub proof fn no_visit_is_settled_while_in_dispute(state: State, id: Text) {
  require state.is_valid()

  claim if state.visits.row(id) is some(visit) { shows_its_votes(visit.review) }
  claim if state.visits.row(id) is some(visit) and are_in_dispute(visit.review.votes.values()) {
    visit.review.status() is :disputed | :decided | :with_ranger | :closed
  }
}
