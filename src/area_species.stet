// The animals that are known in each area. Any other would be news there.
import error
import json { Json }
import server/http { Request, Response, SignedIn, Staff }
import server/saved_state { Tx }
import server/verbs { Verbs }
import ./access
import ./labels { Label }
import ./paging { Page, Wanted }
import ./state { Listing, State, database }

pub fn add_routes(edit router: http.Router<Text>) {
  router.read("GET /areas/:id/species", list_species)
  router.write("PUT /areas/:id/species/:taxon", put_species)
  router.write("DELETE /areas/:id/species/:taxon", delete_species)
}

// One change only has time for so many. The rest stay in the experts' queue, and listing the animal
// again settles more.
const max_settled_at_once = 5_000

// Puts an animal on an area's list, and settles the visits that were only waiting for that.
pub fn add(edit state: State, tx: Tx, area: Str, label: Label, limit: Int = max_settled_at_once) {
  if not state.listings.has((area, label.id())) {
    state.listings.insert((area, label.id()), Listing { label, by: tx.user_id, at: tx.now })
  }

  // A known stoat makes "mustelid" old news too.
  waiting = label.path.flat_map(group => {
    state.visits.all_with_key(it => it.news, (area, group)).limit(limit).keys()
  })

  for id in waiting.first_items(limit) {
    _ = state.visits.update(id, visit => visit.review.clear_news())
  }
}

data ListingReply is Json { taxon: Text, listed_at: Moment }

fn list_species(
  _: SignedIn<Text>,
  request: Request,
  id: Str,
  wanted: Wanted,
) -> Page<ListingReply> {
  database.read(request, state => {
    _ = error.found(state.areas.get(id))
    rows = state.listings.all().under(id)
    page = rows.page(wanted.from, wanted.limit, ((_, taxon), listing) => {
      some(ListingReply { taxon, listed_at: listing.at })
    })

    paging.reply(page)
  })
}

fn put_species(caller: Staff<Text>, request: Request, id: Str, taxon: Str) -> Response {
  database.write(request, caller, (state, tx) => {
    access.permit(tx.role, :list_species)
    _ = error.found(state.areas.get(id))
    label = error.found(state.label(taxon))
    error.check(not label.is_top(), "That isn't a kind of animal.", code: "too_broad")
    add(edit state, tx, id, label)
    http.empty(204)
  })
}

// This is for a mistake or an eradication. Visits that have settled stay so until their next vote.
fn delete_species(caller: Staff<Text>, request: Request, id: Str, taxon: Str) -> Response {
  database.write(request, caller, (state, tx) => {
    access.permit(tx.role, :list_species)
    _ = error.found(state.listings.get((id, taxon)))
    state.listings.remove((id, taxon))
    http.empty(204)
  })
}
