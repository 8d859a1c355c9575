// The stored data, and the rules that every change to it has to follow.
import server/saved_state { Tx }
import server/store
import ./names { Code }

// The role of the account that appoints the panel.
pub const admin_role = 1

// A member of the panel. Everyone on it may read everything, even with none of these roles.
pub data Person { name: Text, is_statistician: Bool, is_linguist: Bool, advises: List<Code> }

pub type State {
  pub panel: store.Table<Text, Person> = store.Table(),  // by account id
}

pub State is store.Tables

pub const database = saved_state.Database<State>.new()

pub State is saved_state.Stored {
  keeps_members = true

  fn rules(before: State, after: State, edit tx: Tx) {
    State { panel } = after  // A new table won't compile until it's listed here.

    is_admin = tx.role >= admin_role
    tx.guard_rule(
      "only the admin appoints the panel",
      panel.all_changes(before.panel, (_, _, _) => is_admin),
    )
  }
}
