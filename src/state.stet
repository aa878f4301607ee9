// The stored data, and the rules that every change to it has to follow.
import server/saved_state
import server/store
import ./fleet { Fleet }
import ./orders { Orders }

pub data State { fleet: Fleet = Fleet.new(), orders: Orders = Orders.new() }

pub State is store.Tables

pub const database = saved_state.Database<State>.new()

pub State is saved_state.Stored {
  // This runs after every change, and nothing is saved if a rule is broken.
  fn rules(_before: State, _after: State, edit _tx: saved_state.Tx) {}
}
