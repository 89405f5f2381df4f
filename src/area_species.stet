// Each area's list of animals. A visit that shows an unlisted one waits for an expert.
import error
import json { Json }
import server/http { Request, Response, SignedIn, Staff }
import server/saved_state { Tx }
import server/verbs { Verbs }
import ./access
import ./labels { Label }
import ./paging { Page, Wanted }
import ./reading
import ./review { Place, Review }
import ./state { Listing, State, Visit, database }

pub fn add_routes(edit router: http.Router<Text>) {
  router.read("GET /areas/:id/species", list_species)
  router.write("PUT /areas/:id/species/:taxon", put_species)
  router.write("DELETE /areas/:id/species/:taxon", delete_species)
}

// Settling a visit saves all of its votes again, and one change can only save so much. The other
// visits stay in the experts' queue, and listing the animal again settles more.
const max_votes_at_once = 20_000

// Puts an animal on an area's list, and settles the visits that were only waiting for that.
pub fn add(edit state: State, tx: Tx, area: Str, label: Label, limit: Int = max_votes_at_once) {
  key = (area, label.id())
  listing = state.listings.get(key) else Listing { label, by: tx.user_id, at: tx.now }
  if not state.listings.has(key) { state.listings.insert(key, listing) }

  place = state.place(area)
  settle_waiting(edit state, area, listing.label, place, tx.now, limit)
}

fn settle_waiting(
  edit state: State,
  area: Str,
  listed: Label,
  place: Place,
  now: Moment,
  limit: Int,
) {
  claim identical(state, State { ..old state, visits: state.visits })
  claim only_settles(old state, state, area, place)

  for id in waiting_for(state, area, listed, limit) {
    _ = state.visits.update(id, visit => visit.review.settle_after_listing(place, now))
  }
}

// Returns visits that have at most `limit` votes in all. Once stoat is listed, so is "mustelid".
// Those that still wait for another animal don't count, or they could block the rest for good.
fn waiting_for(state: State, area: Str, listed: Label, limit: Int) -> List<Text> {
  claim every id in result {
    state.visits.row(id) is some(visit)
      and visit.area == area
      and not state.has_unlisted_spec(visit)
  }

  var ids = List<Text>(), votes = 0
  for group in listed.path {
    for row in state.visits.all_with_key(it => it.waiting, (area, group)) {
      visit = row.value()
      if state.has_unlisted(visit) { continue }
      votes += visit.review.votes.size
      if votes > limit { return ids }
      ids.push(row.key())
    }
  }

  ids
}

data ListingReply is Json { taxon: Text, listed_at: Moment }

fn list_species(
  caller: SignedIn<Text>,
  request: Request,
  id: Str,
  wanted: Wanted,
) -> Page<ListingReply> {
  reading.from_state(request, caller, (state, _) => {
    _ = error.found(state.areas.get(id))
    rows = state.listings.all().under(id)
    page = rows.page(wanted.from, wanted.limit, ((_, taxon), listing) => {
      some(ListingReply { taxon, listed_at: listing.at })
    })

    paging.reply(page)
  })
}

fn put_species(caller: Staff<Text>, request: Request, id: Str, taxon: Str) -> Response {
  database.write(request, caller, (state, tx) => {
    access.permit(tx, :list_species)
    _ = error.found(state.areas.get(id))
    label = error.found(state.label(taxon))
    error.check(not label.is_top(), "That isn't a kind of animal.", code: "too_broad")
    add(edit state, tx, id, label)
    http.empty(204)
  })
}

// This is for a mistake or an eradication. Visits that have settled stay so until their next vote.
fn delete_species(caller: Staff<Text>, request: Request, id: Str, taxon: Str) -> Response {
  database.write(request, caller, (state, tx) => {
    access.permit(tx, :list_species)
    _ = error.found(state.listings.get((id, taxon)))
    state.listings.remove((id, taxon))
    http.empty(204)
  })
}

// ## Terms for claims

// Each visit that has changed was waiting in this area with nothing left unlisted, and is now
// settled, or else reported if it has a vote for a possible predator.
spec fn only_settles(was: State, now: State, area: Str, place: Place) -> Bool {
  every id: Text {
    identical(was.visits.row(id), now.visits.row(id))
      or (was.visits.row(id) is some(visit)
        and visit.area == area
        and visit.review.status() == :new_to_area
        and not was.has_unlisted_spec(visit)
        and now.visits.row(id) is some(later)
        and (later.review.report is not none) == visit.review.needs_ranger_spec(place)
        and identical(later, Visit {
          ..visit,
          review: Review { ..visit.review, is_news: false, report: later.review.report },
        }))
  }
}
