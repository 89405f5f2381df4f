// The stored data, and the rules that every change to it has to pass.
import server/saved_state { Tx }
import server/store
import ./access { Role }
import ./labels { Label, conflict, lies_in }
import ./names { Name }
import ./review { Place, Review, Status, is_alarm }

pub data Area { name: Name, is_sanctuary: Bool }

pub data Camera { name: Name, area: Text }

// `ancestors` go from the top of the tree down. `is_predator` covers everything within the taxon.
pub data Taxon { name: Name, ancestors: List<Text>, is_predator: Bool }
  where ancestors.size < labels.max_depth

pub fn Taxon.label(self, id: Str) -> Label {
  claim result.path == @ancestors + [id]

  Label { path: @ancestors + [copy id] }
}

pub data TaxonIndexes { predator: store.Index<Int> }

pub TaxonIndexes is store.Indexes<Text, Taxon> {
  fn add_keys(edit self, _id: Text, taxon: Taxon) {
    if taxon.is_predator { @predator.add(1) }
  }
}

// An animal on an area's list, and the expert who put it there.
pub data Listing { label: Label, by: Text, at: Moment }

pub data Frame { camera: Text, visit: Text, taken_at: Moment, image_url: Text }

pub data FrameIndexes { image: store.Index<(Text, Text)>, in_visit: store.Index<(Text, Moment)> }

pub FrameIndexes is store.Indexes<Text, Frame> {
  fn add_keys(edit self, _id: Text, frame: Frame) {
    @image.add_unique((frame.camera, frame.image_url))
    @in_visit.add((frame.visit, frame.taken_at))
  }
}

// A visit has the id of the frame that began it.
pub data Visit {
  camera: Text,
  area: Text,
  first_at: Moment,
  last_at: Moment,
  frame_count: Int,
  review: Review = Review {},
}

pub data VisitIndexes {
  queue: store.Index<(Text, Text)>,      // by `queue_key`
  growing: store.Index<(Text, Moment)>,  // those that can take more frames, by camera and end
  news: store.Index<(Text, Text)>,       // those that are new to their area, by area and taxon
}

// The key of the visits that have this status and area. None stands for any.
pub fn queue_key(status: Status?, area: Str?) -> (Text, Text) {
  (status?.name else "", area else "")
}

pub VisitIndexes is store.Indexes<Text, Visit> {
  fn add_keys(edit self, _id: Text, visit: Visit) {
    status = visit.review.status()
    @queue.add(queue_key(status, visit.area))
    @queue.add(queue_key(status, none))
    @queue.add(queue_key(none, visit.area))
    @queue.add(queue_key(none, none))
    if not visit.review.has_begun { @growing.add((visit.camera, visit.last_at)) }
    if status == :new_to_area and visit.review.consensus is :agreed(label) {
      @news.add((visit.area, label.id()))
    }
  }
}

pub type State {
  pub areas: store.Table<Text, Area> = store.Table(),
  pub cameras: store.Table<Text, Camera> = store.Table(),
  pub taxa: store.Table<Text, Taxon, store.InMemory, TaxonIndexes> = store.Table(),
  pub listings: store.Table<(Text, Text), Listing> = store.Table(),  // by area and taxon
  pub frames: store.Table<Text, Frame, store.InMemory, FrameIndexes> = store.Table(),
  pub visits: store.Table<Text, Visit, store.InMemory, VisitIndexes> = store.Table(),
}

pub State is store.Tables

pub fn State.label(self, id: Str) -> Label? { (try @taxa.get(id)).label(id) }

pub fn State.predators(self) -> List<Label> {
  claim every label: Label {
    (any predator in result { not conflict(label, predator) }) == @is_possible_predator(label)
  }

  @taxa.all_with_key(it => it.predator, 1).to_list().map(((id, taxon)) => taxon.label(id))
}

pub fn State.place(self, area_id: Str) -> Place {
  claim every label: Label {
    is_alarm(result, label) == (@is_sanctuary(area_id) and @is_possible_predator(label))
  }

  area = @areas.get(area_id) else panic("an area is never removed")
  known = @listings.all().under(area_id).values().map(listing => listing.label)
  Place { is_sanctuary: area.is_sanctuary, predators: @predators(), known }
}

pub const database = saved_state.Database<State>.new()

pub State is saved_state.Stored {
  keeps_members = true

  fn rules(before: State, after: State, edit tx: Tx) {
    // A new table won't compile until it's listed here.
    State { areas, cameras, taxa, listings, frames, visits } = after

    areas_stay = areas.all_changes(before.areas, (_, _, now) => now is not none)
    kept_areas_stay = tx.keeps_rule("an area is never removed", areas_stay)
    proved require kept_areas_stay

    cameras_stay = cameras.all_changes(before.cameras, (_, was, now) => {
      now is some(camera) and areas.has(camera.area) and (was is none or was?.area == camera.area)
    })

    kept_cameras_stay =
      tx.keeps_rule("a camera stays in the area that it was added to", cameras_stay)
    proved require kept_cameras_stay

    taxa_stay = taxa.all_changes(before.taxa, (_, was, now) => {
      was is none or was?.ancestors == now?.ancestors
    })

    kept_taxa_stay = tx.keeps_rule("a taxon is never moved or removed", taxa_stay)
    proved require kept_taxa_stay

    only_experts_list =
      listings.all_changes(before.listings, (_, _, _) => tx.role == Role.expert.rank)
    kept_only_experts_list =
      tx.keeps_rule("only an expert can change what's known in an area", only_experts_list)
    proved require kept_only_experts_list

    frames_stay = frames.all_changes(before.frames, (_, _, now) => {
      now is some(frame) and visits.get(frame.visit)?.camera == frame.camera
    })

    tx.guard_rule("a frame stays in one of its camera's visits", frames_stay)

    counts_match = frames.totals_match(
      before.frames,
      key: frame => frame.visit,
      amount: _ => 1,
      totals: visits,
      totals_before: before.visits,
      total: visit => visit.frame_count,
    )

    tx.guard_rule("a visit counts the frames that are in it", counts_match)

    reviewed_frames_stay = frames.all_changes(before.frames, (_, was, now) => {
      not is_reviewed(before, was?.visit) and not is_reviewed(before, now?.visit)
    })

    tx.guard_rule("no frame joins or leaves a reviewed visit", reviewed_frames_stay)

    // The rule above goes by this mark.
    reviews_are_marked = visits.all_changes(before.visits, (_, was, now) => {
      review = now?.review else Review {}
      review.has_begun or (review == (Review {}) and was?.review.has_begun != true)
    })

    tx.guard_rule("a reviewed visit is marked so for good", reviews_are_marked)

    only_own_vote = visits.all_changes(before.visits, (_, was, now) => {
      keeps_votes(was, now, tx.user_id) and keeps_votes(now, was, tx.user_id)
    })

    kept_only_own_vote = tx.keeps_rule("a reviewer can change only their own vote", only_own_vote)
    proved require kept_only_own_vote

    only_experts_decide = visits.all_changes(before.visits, (_, was, now) => {
      now?.review.ruling == was?.review.ruling or tx.role == Role.expert.rank
    })

    kept_only_experts_decide =
      tx.keeps_rule("only an expert can rule on a visit", only_experts_decide)
    proved require kept_only_experts_decide

    predators_are_reported = visits.all_changes(before.visits, (_, was, now) => {
      visit = now else return true
      earlier = was?.review else Review {}
      (earlier.votes == visit.review.votes and earlier.ruling == visit.review.ruling)
        or visit.review.report is not none
        or not after.any_needs_ranger(visit.area, labels_at_stake(earlier, visit.review))
    })

    kept_predators_are_reported = tx.keeps_rule(
      "a vote or ruling for a possible predator in a sanctuary raises a report",
      predators_are_reported,
    )
    proved require kept_predators_are_reported

    reports_stay = visits.all_changes(before.visits, (_, was, now) => {
      was?.review.report is none or was?.review.report == now?.review.report
    })

    kept_reports_stay = tx.keeps_rule("a predator report is never changed or removed", reports_stay)
    proved require kept_reports_stay

    only_rangers_close = visits.all_changes(before.visits, (_, was, now) => {
      now?.review.field_check == was?.review.field_check or tx.role == Role.ranger.rank
    })

    kept_only_rangers_close = tx.keeps_rule("only a ranger can close a case", only_rangers_close)
    proved require kept_only_rangers_close

    closed_stay = visits.all_old_rows(before.visits, visit => visit.review.field_check is none)
    kept_closed_stay = tx.keeps_rule("a closed case never changes", closed_stay)
    proved require kept_closed_stay

    // These rules are proved too, but their proofs need to know about rows that a change doesn't
    // read.
    if not tx.skips_proof {
      proved require if before.is_valid() { after.is_valid() }
      proved require if before.is_valid() { frames_stay }
      proved require if before.is_valid() { reviewed_frames_stay }
      proved require if before.is_valid() { reviews_are_marked }
    }
  }
}

// A change to a visit's votes or ruling puts these at stake: each vote from before or after it, and
// any new ruling.
fn labels_at_stake(was: Review, now: Review) -> List<Label> {
  var at_stake = was.votes.values() + now.votes.values()
  if now.ruling is some(ruling) and was.ruling != ruling { at_stake.push(ruling.label) }
  at_stake
}

// The claim holds this to the rows, so a slip in a lookup can't blind the rule along with the
// routes.
fn State.any_needs_ranger(self, area_id: Str, seen: [Label]) -> Bool {
  claim result == (@is_sanctuary(area_id) and any label in seen { @is_possible_predator(label) })

  if @areas.get(area_id)?.is_sanctuary != true { return false }
  predators = @predators()
  seen.any(label => label.may_be_predator(predators))
}

fn is_reviewed(state: State, visit_id: Text?) -> Bool {
  visit_id is some(id) and state.visits.get(id) is some(visit) and visit.review.has_begun
}

// Whether each vote in one version of a visit is also in the other, apart from one reviewer's.
fn keeps_votes(one: Visit?, other: Visit?, reviewer: Str) -> Bool {
  visit = one else return true
  visit.review.votes.all((id, label) => {
    id == reviewer or (other is some(it) and it.review.votes.get(id) == label)
  })
}

// ## Terms for claims

// This holds on a new server, and `rules` has every change prove that it still does.
pub spec fn State.is_valid(self) -> Bool {
  (every id: Text {
    if @frames.row(id) is some(frame) {
      @visits.row(frame.visit) is some(visit) and visit.camera == frame.camera
    }
  })
    and every id: Text {
      if @visits.row(id) is some(visit) { visit.review.has_begun or visit.review == (Review {}) }
    }
}

pub proof fn a_new_state_is_valid() { claim State {}.is_valid() }

// These read the rows themselves, and use none of the indexes or lookups that the routes do.

spec fn State.is_sanctuary(self, area_id: Str) -> Bool {
  @areas.row(area_id) is some(area) and area.is_sanctuary
}

spec fn State.is_possible_predator(self, label: Label) -> Bool {
  any id: Text {
    @taxa.row(id) is some(taxon) and taxon.is_predator and not conflict(label, taxon.label(id))
  }
}
