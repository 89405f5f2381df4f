// The species tree and its routes. A taxon is a species, or a group of them.
import error
import json { Json }
import server/http { Request, Response, SignedIn, Staff }
import server/verbs { Verbs }
import ./access
import ./labels { Label }
import ./marking { Outcome }
import ./names { Name, Slug }
import ./paging { Page, Wanted }
import ./reading
import ./state { State, Taxon, database }

// The label for a visit with no animal in it.
pub const nothing = "nothing"

pub fn add_routes(edit router: http.Router<Text>) {
  router.read("GET /taxa", list_taxa)
  router.write("PUT /taxa/:id", put_taxon)
}

// Looks up a taxon that a request names in `field`.
pub fn label_in(state: State, field: Str, id: Str) -> Label {
  error.check_field(field, state.label(id), "isn't in the species tree")
}

// Adds a taxon or edits one. It can't move, because the labels in saved votes have its path.
pub fn save(edit state: State, id: Str, parent: Str, name: Name, is_predator: Bool) -> Taxon {
  above = label_in(state, "parent", parent)
  error.check(
    parent != nothing,
    "Nothing can go under the label for no animal.",
    code: "bad_parent",
  )
  error.check(above.path.size < labels.max_depth, "The tree would be too deep.", code: "too_deep")
  if state.taxa.get(id) is some(existing) and existing.ancestors != above.path {
    fail error.conflict("A taxon can't move to another parent.", code: "parent_is_fixed")
  }

  taxon = Taxon { name, ancestors: above.path, is_predator }
  state.taxa.put(id, taxon)
  taxon
}

data TaxonReply { id: Text, name: Text, parent: Text?, is_predator: Bool, may_be_predator: Bool }
TaxonReply is Json { writes_null = true }

fn taxon_reply(id: Str, taxon: Taxon, predators: [Label]) -> TaxonReply {
  TaxonReply {
    id,
    name: taxon.name,
    parent: taxon.ancestors.last(),
    is_predator: taxon.is_predator,
    may_be_predator: taxon.label(id).is_possible_predator(predators),
  }
}

fn list_taxa(caller: SignedIn<Text>, request: Request, wanted: Wanted) -> Page<TaxonReply> {
  reading.from_state(request, caller, (state, _) => {
    predators = state.predators()
    rows = state.taxa.all()
    paging.reply(
      rows.page(wanted.from, wanted.limit, (id, taxon) => some(taxon_reply(id, taxon, predators)))
    )
  })
}

// `is_predator` has no default, since forgetting it would keep a predator from the rangers.
data TaxonForm is Json { name: Name, parent: Slug, is_predator: Bool }

fn put_taxon(caller: Staff<Text>, request: Request, id: Slug, form: TaxonForm) -> Response {
  database.write(request, caller, (state, tx) => {
    access.permit(tx, :edit_species)
    is_new = not state.taxa.has(id)
    taxon = save(edit state, id, form.parent, form.name, form.is_predator)
    outcome = if taxon.is_predator {
      marking.report_recent(edit state, state.sanctuaries(), tx.now)
    } else {
      Outcome {}
    }

    reply = marking.reply(taxon_reply(id, taxon, state.predators()), outcome)
    http.json_of(if is_new { 201 } else { 200 }, reply)
  })
}
