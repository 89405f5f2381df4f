// The stored data, and the rules that every change to it has to pass.
import server/saved_state { Tx }
import server/store
import ./names { Name }

pub data Area { name: Name, is_sanctuary: Bool }

pub type State { pub areas: store.Table<Text, Area> = store.Table() }
pub State is store.Tables

pub const database = saved_state.Database<State>.new()

pub State is saved_state.Stored {
  keeps_members = true

  fn rules(before: State, after: State, edit tx: Tx) {
    // A new table won't compile until it's listed here.
    State { areas } = after

    areas_stay = areas.all_changes(before.areas, (_, _, now) => now is not none)
    tx.guard_rule("an area is never removed", areas_stay)
  }
}
