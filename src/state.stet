// The stored data, and the rules that every change to it has to pass.
import server/saved_state { Tx }
import server/store
import ./ledger { Ledger }

pub type State { pub ledger: Ledger = Ledger.empty() }
pub State is store.Tables

pub const database = saved_state.Database<State>.new()

pub State is saved_state.Stored {
  keeps_members = true

  fn rules(before: State, after: State, edit tx: Tx) {
    State { ledger } = after  // A new table won't compile until it's listed here.

    ledger.check_rules(before.ledger, edit tx)
  }
}
