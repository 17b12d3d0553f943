// The stored data, and the rules that every change to it has to pass.
import server/saved_state { Tx }
import server/store
import ./access { Role }
import ./travel { Travel }
import ./vehicle { Vehicle }

pub type State {
  pub vehicles: store.Table<Text, Vehicle> = store.Table(),
  pub travel: Travel = Travel(),
}

pub State is store.Tables

pub const database = saved_state.Database<State>.new()

pub State is saved_state.Stored {
  keeps_members = true

  // The handlers refuse a bad request themselves. These are for the day that one has a bug.
  fn rules(before: State, after: State, edit tx: Tx) {
    State { vehicles, travel } = after  // A new table won't compile until it's listed here.
    is_manager = tx.role >= Role.manager.rank

    tx.guard_rule(
      "only a manager sets up vehicles",
      vehicles.all_changes(before.vehicles, (_, _, _) => is_manager),
    )

    tx.guard_rule(
      "only a manager supplies legs",
      travel.legs.all_changes(before.travel.legs, (_, _, _) => is_manager),
    )
  }
}
