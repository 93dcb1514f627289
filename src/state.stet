// The stored data, and the rules that every change to it has to follow.
import server/saved_state { Tx }
import server/store
import ./access { Role }
import ./page { Page }

pub type State { pub pages: store.Table<Text, Page> = store.Table() }
pub State is store.Tables

pub const database = saved_state.Database<State>.new()

pub State is saved_state.Stored {
  keeps_members = true

  fn rules(before: State, after: State, edit tx: Tx) {
    State { pages } = after  // A new table won't compile until it's listed here.

    is_chief = tx.role >= Role.chief.rank
    tx.guard_rule(
      "only the chief decides about pages",
      is_chief or pages.all_changes(before.pages, (_, _, _) => false),
    )
  }
}
