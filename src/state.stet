// The stored data, and the rules that every change to it has to pass.
import server/saved_state { Tx }
import server/store
import ./access
import ./names { Name }

pub type Title = Text where 1 <= it.char_count() <= 200

pub data Manual { title: Title }

pub type State { pub manuals: store.Table<Name, Manual> = store.Table() }
pub State is store.Tables

pub const database = saved_state.Database<State>.new()

pub State is saved_state.Stored {
  fn rules(before: State, after: State, edit tx: Tx) {
    // A new table won't compile until it's listed here.
    State { manuals } = after

    is_library_unchanged = manuals.all_changes(before.manuals, (_, _, _) => false)
    tx.guard_rule(
      "only librarians change the manuals and the fleet",
      tx.role == access.librarian_role or is_library_unchanged,
    )
  }
}
