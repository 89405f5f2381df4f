// The stored data. state_rules.stet has the rules that every change to it has to pass, and
// visit_indexes.stet has the ways to find a visit.
part state_rules, visit_indexes, visit_reviewing, visit_rules, visit_work

import server/saved_state { Tx }
import server/store
import ./access { Role }
import ./consensus { adds_up_to, are_in_dispute, is_named_twice }
import ./labels { Label, conflict, lies_in }
import ./names { Name }
import ./review {
  Place, Refusal, Review, Ruling, Status, is_counted, lacking_votes, names_taxon, shows_its_votes,
}

pub data Area { name: Name, is_sanctuary: Bool }

pub data Camera { name: Name, area: Text }

// `ancestors` go from the top of the tree down. `is_predator` covers everything within the taxon.
pub data Taxon { name: Name, ancestors: List<Text>, is_predator: Bool }
  where ancestors.size < labels.max_depth

pub fn Taxon.label(self, id: Str) -> Label {
  claim result.path == @ancestors + [id]

  Label { path: @ancestors + [copy id] }
}

pub data TaxonIndexes { predator: store.Index<Int> }

pub TaxonIndexes is store.Indexes<Text, Taxon> {
  fn add_keys(edit self, _id: Text, taxon: Taxon) {
    if taxon.is_predator { @predator.add(1) }
  }
}

// An animal on an area's list, and the expert who put it there.
pub data Listing { label: Label, by: Text, at: Moment }

// A listing is found by its area with its taxon, or with any group above that.
pub data ListingIndexes { within: store.Index<(Text, Text)> }

pub ListingIndexes is store.Indexes<(Text, Text), Listing> {
  fn add_keys(edit self, key: (Text, Text), listing: Listing) {
    claim every found: (Text, Text) {
      @within.has(found)
        == ((old @within).has(found) or (found.0 == key.0 and listing.label.path.has(found.1)))
    }

    for group in listing.label.path { @within.add((key.0, group)) }
  }
}

pub data Frame { camera: Text, visit: Text, taken_at: Moment, image_url: Text }

pub fn Frame.text_size(self) -> Int { @camera.size + @image_url.size }

pub data FrameIndexes { image: store.Index<(Text, Text)>, in_visit: store.Index<(Text, Moment)> }

pub FrameIndexes is store.Indexes<Text, Frame> {
  fn add_keys(edit self, _id: Text, frame: Frame) {
    @image.add_unique((frame.camera, frame.image_url))
    @in_visit.add((frame.visit, frame.taken_at))
  }
}

// A visit has the id of the frame that began it.
// - `passes` has the ids of the members who couldn't tell what it shows.
// - `holds` has the time that each hold ends, by its member's id. Some may have run out.
pub data Visit {
  camera: Text,
  area: Text,
  first_at: Moment,
  last_at: Moment,
  frame_count: Int,
  review: Review = Review {},
  passes: Set<Text> = Set(),
  holds: Map<Text, Moment> = Map(),
}

pub type State {
  pub areas: store.Table<Text, Area> = store.Table(),
  pub cameras: store.Table<Text, Camera> = store.Table(),
  pub taxa: store.Table<Text, Taxon, store.InMemory, TaxonIndexes> = store.Table(),
  // The key of a listing is its area and taxon.
  pub listings: store.Table<(Text, Text), Listing, store.InMemory, ListingIndexes> = store.Table(),
  pub frames: store.Table<Text, Frame, store.InMemory, FrameIndexes> = store.Table(),
  pub visits: store.Table<Text, Visit, store.InMemory, VisitIndexes> = store.Table(),
  // The sum of the frames' `text_size`, for room.stet. `add_to_change` keeps it up.
  pub frame_text_size: Int = 0,
}

pub State is store.Tables

pub fn State.label(self, id: Str) -> Label? { (try @taxa.get(id)).label(id) }

pub fn State.frame_ids_in(self, visit_id: Str) -> List<Text> {
  claim every id in result { @frames.row(id) is some(frame) and frame.visit == visit_id }
  claim every id: Text {
    if @frames.row(id) is some(frame) and frame.visit == visit_id { result.has(id) }
  }

  @frames.all_by(it => it.in_visit).under(visit_id).keys()
}

pub fn State.predators(self) -> List<Label> {
  claim every label: Label {
    (any predator in result { not conflict(label, predator) }) == @is_possible_predator_spec(label)
  }

  @taxa.all_with_key(it => it.predator, 1).to_list().map(((id, taxon)) => taxon.label(id))
}

pub fn State.sanctuaries(self) -> List<Text> {
  claim every id: Text { result.has(id) == @is_sanctuary(id) }

  @areas.all().to_list().filter(((_, area)) => area.is_sanctuary).map(((id, _)) => copy id)
}

pub fn State.place(self, area_id: Str) -> Place {
  claim every label: Label {
    result.needs_ranger_spec(label)
      == (@is_sanctuary(area_id) and @is_possible_predator_spec(label))
  }

  claim every label: Label {
    (any animal in result.listed { lies_in(animal, label) }) == @is_listed_spec(area_id, label)
  }

  area = @areas.get(area_id) else panic("an area is never removed")
  Place { is_sanctuary: area.is_sanctuary, predators: @predators(), listed: @listed_in(area_id) }
}

fn State.listed_in(self, area_id: Str) -> List<Label> {
  claim every label: Label {
    (any animal in result { lies_in(animal, label) }) == @is_listed_spec(area_id, label)
  }

  var listed = List<Label>()
  for (_, listing) in take @listings.all().under(area_id).to_list() {
    listed.push(take listing.label)
  }

  listed
}

// Whether the votes agree on a label, and two support something within it that's unlisted there.
pub fn State.has_unlisted(self, visit: Visit) -> Bool {
  claim result == @has_unlisted_spec(visit)

  :agreed(label) = visit.review.consensus else return false
  named = consensus.named_twice(visit.review.votes.values(), label)
  named.any(group => @is_unlisted(visit.area, group))
}

// Whether a ranger closed it as an animal that's unlisted there, and isn't a possible predator.
// `predators` is `@predators()`, which takes too long to look up again for each visit.
pub fn State.is_unlisted_case(self, visit: Visit, predators: [Label]) -> Bool {
  claim if predators == @predators() {
    result
      == (visit.review.field_check is some(found)
        and @is_unlisted_spec(visit.area, found.label)
        and not @is_possible_predator_spec(found.label))
  }

  found = visit.review.field_check else return false
  not found.label.is_possible_predator(predators) and @is_unlisted(visit.area, found.label)
}

// This answers as a Place does, but by an index, without reading the area's whole list.
fn State.is_unlisted(self, area_id: Str, label: Label) -> Bool {
  claim result == @is_unlisted_spec(area_id, label)

  if label.is_top() { return false }
  for row in @listings.all_with_key(it => it.within, (area_id, label.id())) {
    if row.value().label.is_within(label) { return false }
  }

  true
}

pub const database = saved_state.Database<State>.new()

// ## Terms for claims
// These read the rows themselves, and use none of the indexes or lookups that the routes do.

pub spec fn State.is_sanctuary(self, area_id: Str) -> Bool {
  @areas.row(area_id) is some(area) and area.is_sanctuary
}

spec fn State.is_possible_predator_spec(self, label: Label) -> Bool {
  any id: Text {
    @taxa.row(id) is some(taxon) and taxon.is_predator and not conflict(label, taxon.label(id))
  }
}

pub spec fn State.names_possible_predator_spec(self, review: Review) -> Bool {
  (review.ruling is some(ruling) and @is_possible_predator_spec(ruling.label))
    or any _, label in review.votes { @is_possible_predator_spec(label) }
}

pub spec fn State.has_unlisted_spec(self, visit: Visit) -> Bool {
  visit.review.consensus is :agreed(label) and any group: Label {
    is_named_twice(visit.review.votes.values(), group, label)
      and @is_unlisted_spec(visit.area, group)
  }
}

spec fn State.is_unlisted_spec(self, area_id: Str, label: Label) -> Bool {
  label.path.size > 1 and not @is_listed_spec(area_id, label)
}

// Whether something within the label is on the area's list.
pub spec fn State.is_listed_spec(self, area_id: Str, label: Label) -> Bool {
  any key: (Text, Text) {
    key.0 == area_id and @listings.row(key) is some(listing) and lies_in(listing.label, label)
  }
}
