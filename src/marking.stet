// Marking a sanctuary or a predator sends recent visits to the rangers, though nobody touches them.
import format
import json { Json }
import ./review { Place, Review }
import ./state { State, Visit }

const max_age = 90 * 24h

// A report saves its visit again with all of its votes, and one change can only save so much. The
// visit itself, with any ruling's note, takes about as long as five votes.
const max_votes_at_once = 10_000
const min_votes_per_visit = 5

// `more` is whether there are visits left for the next save to report.
pub data Outcome is Json { reported: Int = 0, more: Bool = false }

// The reply to saving an area or a taxon.
pub data Saved<T> { row: format.Flat<T>, outcome: format.Flat<Outcome> }
pub Saved<T: Json> is Json

pub fn reply<T: Owned>(take row: T, outcome: Outcome) -> Saved<T> {
  Saved { row: format.Flat(row), outcome: format.Flat(outcome) }
}

// Raises a report on each recent visit in these sanctuaries that lacks one, and has a vote or a
// ruling for a possible predator.
pub fn report_recent(
  edit state: State,
  sanctuaries: [Text],
  now: Moment,
  limit: Int = max_votes_at_once,
) -> Outcome {
  claim identical(state, State { ..old state, visits: state.visits })
  claim only_reports(old state, state)

  // An area's list has no bearing on a report.
  place = Place { is_sanctuary: true, predators: state.predators(), listed: [] }
  (ids, more) = unreported(state, sanctuaries, place, now - max_age, limit)
  for id in ids {
    _ = state.visits.update(id, visit => visit.review.report_after_marking(place, now))
  }

  Outcome { reported: ids.size, more }
}

// Returns as many visits as fit in `limit`, and whether there are others. It reads none but those,
// so no number of old, harmless or reported visits can slow it down.
fn unreported(
  state: State,
  sanctuaries: [Text],
  place: Place,
  since: Moment,
  limit: Int,
) -> (Set<Text>, Bool) {
  var ids = Set<Text>(), votes = 0
  for taxon in taxa_needing_ranger(state, place) {
    for area in sanctuaries {
      rows = state.visits.all_by(it => it.unreported).under((taxon, area))
      for row in rows.from((taxon, area, since)) {
        if ids.has(row.key()) { continue }
        votes += max(row.value().review.votes.size, min_votes_per_visit)
        if votes > limit { return (ids, true) }
        _ = ids.add(row.key())
      }
    }
  }

  (ids, false)
}

// The ids of the possible predators that some unreported visit names.
fn taxa_needing_ranger(state: State, place: Place) -> List<Text> {
  state.taxa.all().to_list().filter_map(((id, taxon)) => {
    is_named = state.visits.all_by(it => it.unreported).under(id).limit(1).count() > 0
    if is_named and place.needs_ranger(taxon.label(id)) { some(copy id) } else { none }
  })
}

// ## Terms for claims

// Each visit that has changed names a possible predator, and has only been given its first report.
spec fn only_reports(was: State, now: State) -> Bool {
  every id: Text {
    identical(was.visits.row(id), now.visits.row(id))
      or (was.visits.row(id) is some(visit)
        and visit.review.status() is not :with_ranger | :closed
        and was.names_possible_predator_spec(visit.review)
        and now.visits.row(id) is some(later)
        and later.review.report is some(report)
        and identical(later, Visit { ..visit, review: Review { ..visit.review, report } }))
  }
}
