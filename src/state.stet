// The stored data, and the rules that every change to it has to pass.
import server/saved_state { Tx }
import server/store

// The role that the server library gives the club's administrator.
pub const admin_role = 1

// An agent opens interviews, and a claims handler reads approved statements.
pub type Job = agent | handler

pub type State {
  pub staff: store.Table<Text, Job> = store.Table(),  // by account id
}

pub State is store.Tables

pub const database = saved_state.Database<State>.new()

pub State is saved_state.Stored {
  keeps_members = true

  fn rules(before: State, after: State, edit tx: Tx) {
    State { staff } = after  // A new table won't compile until it's listed here.

    by_admin = staff.all_changes(before.staff, (_, _, _) => tx.role >= admin_role)
    tx.guard_rule("only the administrator gives out jobs", by_admin)
  }
}
