// The ways to find a visit. Each index has a section below, with the code that files a visit in it,
// and then a spec function for whatever is proved of that.
part of state

pub data VisitIndexes {
  queue: store.Index<(Text, Text)>,
  stuck: store.Index<(Text, Text)>,
  piles: store.Index<(Text, Text)>,
  held: store.Index<Text>,
  growing: store.Index<(Text, Moment)>,
  waiting: store.Index<(Text, Text)>,
  unreported: store.Index<(Text, Text, Moment)>,
}

pub VisitIndexes is store.Indexes<Text, Visit> {
  // The claims stay here, on what the store calls, so that they fail if a line below is lost.
  fn add_keys(edit self, _id: Text, visit: Visit) {
    claim is_in_its_queues(self, visit)
    claim is_wanting_or_stuck(self, visit)
    claim is_in_its_piles(old self, self, visit)
    claim is_under_its_holders(old self, self, visit)
    claim waits_in_its_own_area(old self, self, visit)
    claim is_under_its_unreported_taxa(self, visit)

    status = visit.review.status()
    add_to_queues(edit @queue, visit, status)
    add_to_stuck(edit @stuck, visit, status)
    add_to_piles(edit @piles, visit, status)
    add_to_held(edit @held, visit, status)
    add_to_growing(edit @growing, visit)
    add_to_waiting(edit @waiting, visit, status)
    add_to_unreported(edit @unreported, visit, status)
  }
}

// This loop needs its own function and claim, or a proof wouldn't know which rows the indexes find.
fn add_all<Key: store.SavedKey>(edit index: store.Index<Key>, keys: [Key]) {
  claim every key: Key { index.has(key) == ((old index).has(key) or keys.has(key)) }

  for key in keys { index.add(key) }
}

// ## `queue`: every visit, by its status and area

// The key of the visits that have this status and area. None stands for any.
pub fn queue_key(status: Status?, area: Str?) -> (Text, Text) {
  (status?.name else "", area else "")
}

fn add_to_queues(edit index: store.Index<(Text, Text)>, visit: Visit, status: Status) {
  index.add(queue_key(status, visit.area))
  index.add(queue_key(status, none))
  index.add(queue_key(none, visit.area))
  index.add(queue_key(none, none))
}

// These queues are the only way that a ranger or an expert hears of a visit.
spec fn is_in_its_queues(after: VisitIndexes, visit: Visit) -> Bool {
  after.queue.has(queue_key(visit.review.status(), none))
    and after.queue.has(queue_key(visit.review.status(), visit.area))
}

// ## `stuck`: the stuck visits, by the same keys

fn add_to_stuck(edit index: store.Index<(Text, Text)>, visit: Visit, status: Status) {
  if visit.is_stuck() { add_to_queues(edit index, visit, status) }
}

// However many pass a visit that's short of votes, someone can still find it.
spec fn is_wanting_or_stuck(after: VisitIndexes, visit: Visit) -> Bool {
  if visit.review.votes.size < 3
      and visit.review.ruling is none
      and visit.review.field_check is none {
    after.piles.has(pile_key(:wanting, none)) or after.stuck.has(queue_key(none, none))
  }
}

// ## `piles`: the visits that want votes

// All the visits that want votes, those of them that have none, or those that have a report.
pub type Pile = wanting | unvoted | with_ranger

// The key of a pile's visits in this area. None stands for any. No key says whether an area is a
// sanctuary, so that marking one needn't file its visits again.
pub fn pile_key(pile: Pile, area: Str?) -> (Text, Text) { (pile.name, area else "") }

fn add_to_piles(edit index: store.Index<(Text, Text)>, visit: Visit, status: Status) {
  if visit.votes_wanted() <= 0 { return }
  index.add(pile_key(:wanting, visit.area))
  index.add(pile_key(:wanting, none))
  if visit.review.votes.is_empty() { index.add(pile_key(:unvoted, visit.area)) }
  if status == :with_ranger {
    index.add(pile_key(:with_ranger, visit.area))
    index.add(pile_key(:with_ranger, none))
  }
}

// A request for work can reach every visit that wants votes, and none of another area.
spec fn is_in_its_piles(before: VisitIndexes, after: VisitIndexes, visit: Visit) -> Bool {
  is_reachable = if wants(visit) > 0 {
    after.piles.has(pile_key(:wanting, none)) and after.piles.has(pile_key(:wanting, visit.area))
  }

  is_reachable and every key: (Text, Text) {
    if after.piles.has(key) and not before.piles.has(key) { key.1 == "" or key.1 == visit.area }
  }
}

// ## `held`: visits, by each member who has a hold to end

// A closed case never changes, so its last holds are left to run out.
fn add_to_held(edit index: store.Index<Text>, visit: Visit, status: Status) {
  if status != :closed { add_all(edit index, visit.holds.keys()) }
}

spec fn is_under_its_holders(before: VisitIndexes, after: VisitIndexes, visit: Visit) -> Bool {
  every member: Text {
    after.held.has(member)
      == (before.held.has(member) or (visit.holds.has(member) and visit.review.field_check is none))
  }
}

// ## `growing`: the visits that can take more frames, by their camera and their end
// What's proved of this one is in the claims of `nearby_visits`, in frames.stet.

// A visit with this many frames takes no more. Merging visits moves their frames, and one change
// only has time for so many.
const full_frame_count = 10_000

fn add_to_growing(edit index: store.Index<(Text, Moment)>, visit: Visit) {
  if not visit.review.has_begun and visit.frame_count < full_frame_count {
    index.add((visit.camera, visit.last_at))
  }
}

// ## `waiting`: the `new_to_area` visits, by their area and each taxon that they may wait for

fn add_to_waiting(edit index: store.Index<(Text, Text)>, visit: Visit, status: Status) {
  if status == :new_to_area and visit.review.consensus is :agreed(label) {
    named = consensus.named_twice(visit.review.votes.values(), label)
    add_all(edit index, named.map(group => (copy visit.area, copy group.id())))
  }
}

// A listing reaches no other area's visits. That it reaches all of its own is only tested.
spec fn waits_in_its_own_area(before: VisitIndexes, after: VisitIndexes, visit: Visit) -> Bool {
  every key: (Text, Text) {
    if after.waiting.has(key) and not before.waiting.has(key) { key.0 == visit.area }
  }
}

// ## `unreported`: visits with no report, by each taxon that they name, then their area and end

fn add_to_unreported(edit index: store.Index<(Text, Text, Moment)>, visit: Visit, status: Status) {
  if status is not :with_ranger | :closed {
    keys = visit.review.named_taxa().map(taxon => (copy taxon, copy visit.area, visit.last_at))
    add_all(edit index, keys)
  }
}

// This is the only way that a new sanctuary or predator finds its visits.
spec fn is_under_its_unreported_taxa(after: VisitIndexes, visit: Visit) -> Bool {
  every taxon: Text {
    if visit.review.status() is not :with_ranger | :closed and names_taxon(visit.review, taxon) {
      after.unreported.has((taxon, visit.area, visit.last_at))
    }
  }
}
