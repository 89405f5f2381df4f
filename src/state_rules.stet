// The rules that every change to the stored data has to pass, a table at a time. Those on visits
// are in visit_rules.stet. Each rule is tested as a change ends, and a change that breaks one saves
// nothing. The lines after its wording say whether it's also proved that no route can break it:
// - With `proved require`, it is.
// - With `proved require if before.is_valid()`, it is if the data began as `is_valid` says. Such a
//   proof has to know about rows that the change doesn't read.
//
// Each rule calls `keeps_rule` or `guard_rule` itself. Through a shared helper, `stet review`
// wouldn't stop a change that loosens or removes one.
part of state

pub State is saved_state.Stored {
  keeps_members = true

  fn add_to_change(before: State, edit after: State, edit _tx: Tx) {
    added = after.frames.total_change(before.frames, frame => frame.text_size())
    after.frame_text_size += Int(added)
  }

  fn rules(before: State, after: State, edit tx: Tx) {
    // A new table won't compile until it's listed here.
    State { areas: _, cameras: _, taxa: _, listings: _, frames: _, visits: _, frame_text_size: _ } =
      after

    rank = access.rank_in(tx)
    rules_on_areas_and_cameras(before, after, rank, edit tx)
    rules_on_taxa(before, after, rank, edit tx)
    rules_on_listings(before, after, rank, edit tx)
    rules_on_frames(before, after, rank, edit tx)
    rules_on_visits(before, after, rank, edit tx)

    if not tx.skips_proof {
      proved require if before.is_valid() { after.is_valid() }
    }
  }
}

fn rules_on_areas_and_cameras(before: State, after: State, rank: Int, edit tx: Tx) {
  areas_stay = after.areas.all_changes(before.areas, (_, _, new_area) => new_area is not none)
  kept_areas_stay = tx.keeps_rule("an area is never removed", areas_stay)
  proved require kept_areas_stay

  is_admin = is_admin_rank(rank)
  only_admins_map = after.areas.all_changes(before.areas, (_, _, _) => is_admin)
    and after.cameras.all_changes(before.cameras, (_, _, _) => is_admin)

  kept_only_admins_map =
    tx.keeps_rule("only an admin can add or edit an area or a camera", only_admins_map)
  proved require kept_only_admins_map

  cameras_stay = after.cameras.all_changes(before.cameras, (_, old_camera, new_camera) => {
    camera = new_camera else return false
    after.areas.has(camera.area) and (old_camera is none or old_camera?.area == camera.area)
  })

  kept_cameras_stay = tx.keeps_rule("a camera stays in the area that it was added to", cameras_stay)
  proved require kept_cameras_stay
}

fn rules_on_taxa(before: State, after: State, rank: Int, edit tx: Tx) {
  taxa_stay = after.taxa.all_changes(before.taxa, (_, old_taxon, new_taxon) => {
    old_taxon is none or old_taxon?.ancestors == new_taxon?.ancestors
  })

  kept_taxa_stay = tx.keeps_rule("a taxon is never moved or removed", taxa_stay)
  proved require kept_taxa_stay

  // This leaves out new taxa, since the first ones are nobody's, and adding one hides no predator.
  only_keepers_edit =
    after.taxa.all_old_rows(before.taxa, _ => rank == Role.expert.rank or is_admin_rank(rank))
  kept_only_keepers_edit =
    tx.keeps_rule("only an expert or an admin can edit a taxon", only_keepers_edit)
  proved require kept_only_keepers_edit

  taxa_have_parents = after.taxa.all_new_values(
    before.taxa,
    taxon => taxon.ancestors,
    ancestors => {
      parent = ancestors.last() else return true
      after.label(parent)?.path == ancestors
    },
  )

  kept_taxa_have_parents = tx.keeps_rule("a taxon has its parent's path", taxa_have_parents)
  proved require kept_taxa_have_parents
}

fn rules_on_listings(before: State, after: State, rank: Int, edit tx: Tx) {
  only_experts_list =
    after.listings.all_changes(before.listings, (_, _, _) => rank == Role.expert.rank)
  kept_only_experts_list =
    tx.keeps_rule("only an expert can edit an area's list", only_experts_list)
  proved require kept_only_experts_list

  // A list shows a listing's key, while visits are settled by its label.
  listings_match = after.listings.all_changes(before.listings, ((_, taxon), _, new_listing) => {
    listing = new_listing else return true
    after.label(taxon) == listing.label
  })

  kept_listings_match = tx.keeps_rule("a listing has its taxon's label", listings_match)
  proved require kept_listings_match
}

fn rules_on_frames(before: State, after: State, rank: Int, edit tx: Tx) {
  frames_stay = after.frames.all_changes(before.frames, (_, old_frame, new_frame) => {
    frame = new_frame else return old_frame is some(deleted) and not after.visits.has(deleted.visit)
    after.visits.get(frame.visit)?.camera == frame.camera
  })

  tx.guard_rule("a frame stays in one of its camera's visits, or goes with its own", frames_stay)
  if not tx.skips_proof {
    proved require if before.is_valid() { frames_stay }
  }

  only_admins_delete = is_admin_rank(rank)
    or after.frames.all_changes(before.frames, (_, _, new_frame) => new_frame is not none)

  kept_only_admins_delete = tx.keeps_rule("only an admin can delete a frame", only_admins_delete)
  proved require kept_only_admins_delete

  counts_match = after.frames.totals_match(
    before.frames,
    key: frame => frame.visit,
    amount: _ => 1,
    totals: after.visits,
    totals_before: before.visits,
    total: visit => visit.frame_count,
  )

  tx.guard_rule("a visit counts the frames that are in it", counts_match)  // This isn't proved.

  reviewed_frames_stay = after.frames.all_changes(before.frames, (_, old_frame, new_frame) => {
    frame = new_frame else return true
    not is_reviewed(before, old_frame?.visit) and not is_reviewed(before, frame.visit)
  })

  tx.guard_rule("no frame moves into or out of a reviewed visit", reviewed_frames_stay)
  if not tx.skips_proof {
    proved require if before.is_valid() { reviewed_frames_stay }
  }
}

fn is_admin_rank(rank: Int) -> Bool { rank == Role.admin.rank or rank == Role.head_admin.rank }

fn is_reviewed(state: State, visit_id: Text?) -> Bool {
  visit_id is some(id) and state.visits.get(id) is some(visit) and visit.review.has_begun
}

// ## Terms for claims

// This holds on a new server, and `rules` has every change prove that it still does.
pub spec fn State.is_valid(self) -> Bool { @has_valid_frames() and @has_valid_visits() }

spec fn State.has_valid_frames(self) -> Bool {
  every id: Text {
    if @frames.row(id) is some(frame) {
      @visits.row(frame.visit) is some(visit) and visit.camera == frame.camera
    }
  }
}

spec fn State.has_valid_visits(self) -> Bool {
  every id: Text {
    if @visits.row(id) is some(visit) {
      @cameras.row(visit.camera)?.area == visit.area
        and (visit.review.has_begun or visit.review == (Review {}))
        and adds_up_to(visit.review.votes.values(), visit.review.consensus)
    }
  }
}

pub proof fn a_new_state_is_valid() { claim State {}.is_valid() }

pub proof fn no_visit_is_settled_while_in_dispute(state: State, id: Text) {
  require state.is_valid()

  claim if state.visits.row(id) is some(visit) { shows_its_votes(visit.review) }
  claim if state.visits.row(id) is some(visit) and are_in_dispute(visit.review.votes.values()) {
    visit.review.status() is :disputed | :decided | :with_ranger | :closed
  }
}
