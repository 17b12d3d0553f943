// The stored data, and the rules that every change to it has to pass.
import error
import server/saved_state { Tx }
import server/store
import ./access { Role }
import ./job { Job }
import ./travel { Travel }
import ./vehicle { Vehicle }

// A job as it's stored. Confirming it sets `route`, and its windows are promises from then on.
pub data Order { job: Job, route: Text? = none }

pub data OrderIndexes { is_confirmed: store.Index<Bool> }

pub OrderIndexes is store.Indexes<Text, Order> {
  fn add_keys(edit self, _id: Text, order: Order) { @is_confirmed.add(order.route is not none) }
}

pub type State {
  pub vehicles: store.Table<Text, Vehicle> = store.Table(),
  pub travel: Travel = Travel(),
  pub orders: store.Table<Text, Order, store.InMemory, OrderIndexes> = store.Table(),
}

pub State is store.Tables

pub const database = saved_state.Database<State>.new()

pub fn State.unconfirmed_job(self, id: Str) -> Job {
  order = error.found(@orders.get(id))
  if order.route is not none {
    fail error.conflict("This job has been confirmed already.", code: "already_confirmed")
  }

  order.job
}

pub State is saved_state.Stored {
  keeps_members = true

  // The handlers refuse a bad request themselves. These are for the day that one has a bug.
  fn rules(before: State, after: State, edit tx: Tx) {
    State { vehicles, travel, orders } = after  // A new table won't compile until it's listed here.
    is_manager = tx.role >= Role.manager.rank
    is_dispatcher = tx.role >= Role.dispatcher.rank

    tx.guard_rule(
      "only a manager sets up vehicles",
      vehicles.all_changes(before.vehicles, (_, _, _) => is_manager),
    )

    tx.guard_rule(
      "only a manager supplies legs",
      travel.legs.all_changes(before.travel.legs, (_, _, _) => is_manager),
    )

    tx.guard_rule(
      "only a dispatcher changes jobs",
      orders.all_changes(before.orders, (_, _, _) => is_dispatcher),
    )
  }
}
