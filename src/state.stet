// The stored data, and the rules that every change to it has to follow.
import server/saved_state { Tx }
import server/store

// A caller's rank, as the server library knows it.
pub const team_role = 2

pub type State {
  // The behaviors that the formula team has published, and when.
  pub catalog: store.Table<Text, Moment> = store.Table(),
}

pub State is store.Tables

pub const database = saved_state.Database<State>.new()

pub State is saved_state.Stored {
  fn rules(before: State, after: State, edit tx: Tx) {
    // A new table won't compile until it's listed here, as a reminder to give it rules.
    State { catalog } = after

    catalog_only_grows = tx.keeps_rule(
      "a published behavior stays published",
      catalog.all_old_rows(before.catalog, _ => false),
    )
    proved require catalog_only_grows

    tx.guard_rule(
      "only the formula team publishes",
      catalog.all_changes(before.catalog, (_, _, _) => tx.role == team_role),
    )
  }
}
