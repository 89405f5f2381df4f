// The rules that every change to the stored data has to pass.
part of state

pub State is saved_state.Stored {
  keeps_members = true

  fn add_to_change(before: State, edit after: State, edit _tx: Tx) {
    added = after.frames.total_change(before.frames, frame => frame.text_size())
    after.frame_text_size += Int(added)
  }

  fn rules(before: State, after: State, edit tx: Tx) {
    // A new table won't compile until it's listed here.
    State { areas, cameras, taxa, listings, frames, visits, frame_text_size: _ } = after

    areas_stay = areas.all_changes(before.areas, (_, _, now) => now is not none)
    kept_areas_stay = tx.keeps_rule("an area is never removed", areas_stay)
    proved require kept_areas_stay

    rank = access.rank_in(tx)
    is_admin = is_admin_rank(rank)
    only_admins_map = areas.all_changes(before.areas, (_, _, _) => is_admin)
      and cameras.all_changes(before.cameras, (_, _, _) => is_admin)

    kept_only_admins_map =
      tx.keeps_rule("only an admin can add or edit an area or a camera", only_admins_map)
    proved require kept_only_admins_map

    cameras_stay = cameras.all_changes(before.cameras, (_, was, now) => {
      now is some(camera) and areas.has(camera.area) and (was is none or was?.area == camera.area)
    })

    kept_cameras_stay =
      tx.keeps_rule("a camera stays in the area that it was added to", cameras_stay)
    proved require kept_cameras_stay

    taxa_stay = taxa.all_changes(before.taxa, (_, was, now) => {
      was is none or was?.ancestors == now?.ancestors
    })

    kept_taxa_stay = tx.keeps_rule("a taxon is never moved or removed", taxa_stay)
    proved require kept_taxa_stay

    // This leaves out new taxa, since the first ones are nobody's, and adding one hides no
    // predator.
    only_keepers_edit_taxa =
      taxa.all_old_rows(before.taxa, _ => rank == Role.expert.rank or is_admin)
    kept_only_keepers_edit_taxa =
      tx.keeps_rule("only an expert or an admin can edit a taxon", only_keepers_edit_taxa)
    proved require kept_only_keepers_edit_taxa

    taxa_have_parents = taxa.all_new_values(
      before.taxa,
      taxon => taxon.ancestors,
      ancestors => {
        parent = ancestors.last() else return true
        after.label(parent)?.path == ancestors
      },
    )

    kept_taxa_have_parents = tx.keeps_rule("a taxon has its parent's path", taxa_have_parents)
    proved require kept_taxa_have_parents

    only_experts_list = listings.all_changes(before.listings, (_, _, _) => rank == Role.expert.rank)
    kept_only_experts_list =
      tx.keeps_rule("only an expert can edit an area's list", only_experts_list)
    proved require kept_only_experts_list

    // A list shows a listing's key, while visits are settled by its label.
    listings_match = listings.all_changes(before.listings, ((_, taxon), _, now) => {
      listing = now else return true
      after.label(taxon) == listing.label
    })

    kept_listings_match = tx.keeps_rule("a listing has its taxon's label", listings_match)
    proved require kept_listings_match

    frames_stay = frames.all_changes(before.frames, (_, was, now) => {
      frame = now else return was is some(deleted) and not visits.has(deleted.visit)
      visits.get(frame.visit)?.camera == frame.camera
    })

    tx.guard_rule("a frame stays in one of its camera's visits, or goes with its own", frames_stay)

    only_admins_delete =
      is_admin or frames.all_changes(before.frames, (_, _, now) => now is not none)
    kept_only_admins_delete = tx.keeps_rule("only an admin can delete a frame", only_admins_delete)
    proved require kept_only_admins_delete

    counts_match = frames.totals_match(
      before.frames,
      key: frame => frame.visit,
      amount: _ => 1,
      totals: visits,
      totals_before: before.visits,
      total: visit => visit.frame_count,
    )

    tx.guard_rule("a visit counts the frames that are in it", counts_match)

    reviewed_frames_stay = frames.all_changes(before.frames, (_, was, now) => {
      frame = now else return true
      not is_reviewed(before, was?.visit) and not is_reviewed(before, frame.visit)
    })

    tx.guard_rule("no frame moves into or out of a reviewed visit", reviewed_frames_stay)

    // Each pass over the changed visits compares all of their votes, and one change may settle
    // thousands. So one pass tries every rule, and they're tried singly only to name a broken one.
    predators = after.predators()
    are_all_kept = visits.all_changes(before.visits, (_, was, now) => {
      VisitRule.all.all(rule => rule.allows(was, now, after, predators, rank, tx))
    })

    visits_stay = are_all_kept or keeps(:visits_stay, before, after, tx)
    tx.guard_rule("a visit stays with its camera, in that camera's area", visits_stay)

    reviews_are_marked = are_all_kept or keeps(:reviews_are_marked, before, after, tx)
    tx.guard_rule("a reviewed visit is marked so for good", reviews_are_marked)

    only_own_vote = are_all_kept or keeps(:only_own_vote, before, after, tx)
    kept_only_own_vote = tx.keeps_rule("a reviewer can change only their own vote", only_own_vote)
    proved require kept_only_own_vote

    votes_are_counted = are_all_kept or keeps(:votes_are_counted, before, after, tx)
    kept_votes_are_counted =
      tx.keeps_rule("a visit shows what its current votes add up to", votes_are_counted)
    proved require kept_votes_are_counted

    unlisted_animals_wait = are_all_kept or keeps(:unlisted_animals_wait, before, after, tx)
    kept_unlisted_animals_wait = tx.keeps_rule(
      "an agreed visit waits exactly if two votes name an unlisted animal within its label",
      unlisted_animals_wait,
    )
    proved require kept_unlisted_animals_wait

    only_experts_decide = are_all_kept or keeps(:only_experts_decide, before, after, tx)
    kept_only_experts_decide =
      tx.keeps_rule("only an expert can rule on a visit", only_experts_decide)
    proved require kept_only_experts_decide

    labels_are_real = are_all_kept or keeps(:labels_are_real, before, after, tx)
    kept_labels_are_real =
      tx.keeps_rule("a vote or ruling has a label from the tree", labels_are_real)
    proved require kept_labels_are_real

    reports_stay = are_all_kept or keeps(:reports_stay, before, after, tx)
    kept_reports_stay = tx.keeps_rule("a predator report is never changed or removed", reports_stay)
    proved require kept_reports_stay

    predators_are_reported = are_all_kept or keeps(:predators_are_reported, before, after, tx)
    kept_predators_are_reported = tx.keeps_rule(
      "a vote or ruling for a possible predator in a sanctuary raises a report",
      predators_are_reported,
    )
    proved require kept_predators_are_reported

    only_rangers_close = are_all_kept or keeps(:only_rangers_close, before, after, tx)
    kept_only_rangers_close = tx.keeps_rule("only a ranger can close a case", only_rangers_close)
    proved require kept_only_rangers_close

    only_reports_close = are_all_kept or keeps(:only_reports_close, before, after, tx)
    kept_only_reports_close =
      tx.keeps_rule("only a reported visit can be closed", only_reports_close)
    proved require kept_only_reports_close

    closed_stay = are_all_kept or keeps(:closed_stay, before, after, tx)
    kept_closed_stay = tx.keeps_rule("a closed case never changes", closed_stay)
    proved require kept_closed_stay

    holds_are_wanted = are_all_kept or keeps(:holds_are_wanted, before, after, tx)
    kept_holds_are_wanted =
      tx.keeps_rule("a member takes a hold only on a visit that wants their vote", holds_are_wanted)
    proved require kept_holds_are_wanted

    work_is_no_review = are_all_kept or keeps(:work_is_no_review, before, after, tx)
    kept_work_is_no_review =
      tx.keeps_rule("a pass or a hold leaves the review as it was", work_is_no_review)
    proved require kept_work_is_no_review

    only_own_work = are_all_kept or keeps(:only_own_work, before, after, tx)
    tx.guard_rule(
      "a new frame clears all passes and holds, and nothing else changes another's",
      only_own_work,
    )

    // These rules are proved too, but their proofs need to know about rows that a change doesn't
    // read.
    if not tx.skips_proof {
      proved require if before.is_valid() { after.is_valid() }
      proved require if before.is_valid() { visits_stay }
      proved require if before.is_valid() { frames_stay }
      proved require if before.is_valid() { reviewed_frames_stay }
      proved require if before.is_valid() { reviews_are_marked }
    }
  }
}

fn is_admin_rank(rank: Int) -> Bool { rank == Role.admin.rank or rank == Role.head_admin.rank }

fn is_reviewed(state: State, visit_id: Text?) -> Bool {
  visit_id is some(id) and state.visits.get(id) is some(visit) and visit.review.has_begun
}

// ## Terms for claims

// This holds on a new server, and `rules` has every change prove that it still does.
pub spec fn State.is_valid(self) -> Bool {
  (every id: Text {
    if @frames.row(id) is some(frame) {
      @visits.row(frame.visit) is some(visit) and visit.camera == frame.camera
    }
  })
    and every id: Text {
      if @visits.row(id) is some(visit) {
        @cameras.row(visit.camera)?.area == visit.area
          and (visit.review.has_begun or visit.review == (Review {}))
          and adds_up_to(visit.review.votes.values(), visit.review.consensus)
      }
    }
}

pub proof fn a_new_state_is_valid() { claim State {}.is_valid() }

pub proof fn no_visit_is_settled_while_in_dispute(state: State, id: Text) {
  require state.is_valid()

  claim if state.visits.row(id) is some(visit) { shows_its_votes(visit.review) }
  claim if state.visits.row(id) is some(visit) and are_in_dispute(visit.review.votes.values()) {
    visit.review.status() is :disputed | :decided | :with_ranger | :closed
  }
}
