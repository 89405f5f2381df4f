// The stored data, and the rules that every change to it has to pass.
import server/saved_state { Tx }
import server/store
import ./labels { Label }
import ./names { Name }

pub data Area { name: Name, is_sanctuary: Bool }

pub data Camera { name: Name, area: Text }

// `ancestors` go from the top of the tree down. `is_predator` covers everything within the taxon.
pub data Taxon { name: Name, ancestors: List<Text>, is_predator: Bool }
  where ancestors.size < labels.max_depth

pub fn Taxon.label(self, id: Str) -> Label { Label { path: @ancestors + [copy id] } }

pub data TaxonIndexes { predator: store.Index<Int> }

pub TaxonIndexes is store.Indexes<Text, Taxon> {
  fn add_keys(edit self, _id: Text, taxon: Taxon) {
    if taxon.is_predator { @predator.add(1) }
  }
}

pub type State {
  pub areas: store.Table<Text, Area> = store.Table(),
  pub cameras: store.Table<Text, Camera> = store.Table(),
  pub taxa: store.Table<Text, Taxon, store.InMemory, TaxonIndexes> = store.Table(),
}

pub State is store.Tables

pub fn State.label(self, id: Str) -> Label? { (try @taxa.get(id)).label(id) }

pub fn State.predators(self) -> List<Label> {
  @taxa.all_with_key(it => it.predator, 1).to_list().map(((id, taxon)) => taxon.label(id))
}

pub const database = saved_state.Database<State>.new()

pub State is saved_state.Stored {
  keeps_members = true

  fn rules(before: State, after: State, edit tx: Tx) {
    // A new table won't compile until it's listed here.
    State { areas, cameras, taxa } = after

    areas_stay = areas.all_changes(before.areas, (_, _, now) => now is not none)
    tx.guard_rule("an area is never removed", areas_stay)

    cameras_stay = cameras.all_changes(before.cameras, (_, was, now) => {
      now is some(camera) and areas.has(camera.area) and (was is none or was?.area == camera.area)
    })

    tx.guard_rule("a camera stays in the area that it was added to", cameras_stay)

    taxa_stay = taxa.all_changes(before.taxa, (_, was, now) => {
      was is none or was?.ancestors == now?.ancestors
    })

    tx.guard_rule("a taxon is never moved or removed", taxa_stay)
  }
}
