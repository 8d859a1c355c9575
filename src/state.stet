// The stored data, and the rules that every change to it has to follow.
import server/saved_state { Tx }
import server/store
import ./codebook { Codebook }
import ./names { Code, Name }
import ./recoding { Tally }

// The role of the account that appoints the panel.
pub const admin_role = 1

// A member of the panel. Everyone on it may read everything, even with none of these roles.
pub data Person { name: Text, is_statistician: Bool, is_linguist: Bool, advises: List<Code> }

// An edition is only stored once it's frozen.
pub data Edition {
  title: Name,
  frozen_by: Text,  // their name
  frozen_at: Moment,
  codebook: Frozen<Codebook>,
  tally: Frozen<Tally>,
}

pub type State {
  pub panel: store.Table<Text, Person> = store.Table(),     // by account id
  pub editions: store.Table<Int, Edition> = store.Table(),  // numbered from 1
}

pub State is store.Tables

pub const database = saved_state.Database<State>.new()

pub State is saved_state.Stored {
  keeps_members = true

  fn rules(before: State, after: State, edit tx: Tx) {
    State { panel, editions } = after  // A new table won't compile until it's listed here.

    is_admin = tx.role >= admin_role
    tx.guard_rule(
      "only the admin appoints the panel",
      panel.all_changes(before.panel, (_, _, _) => is_admin),
    )

    is_statistician = before.panel.get(tx.user_id)?.is_statistician == true
    tx.guard_rule(
      "a frozen edition never changes",
      editions.all_old_rows(before.editions, _ => false),
    )
    tx.guard_rule(
      "a statistician freezes each edition, in order",
      editions.all_changes(
        before.editions,
        (number, _, _) => is_statistician and number == before.next_edition(),
      ),
    )
  }
}

// The number of the edition that's being prepared.
pub fn State.next_edition(self) -> Int { @editions.size() + 1 }
