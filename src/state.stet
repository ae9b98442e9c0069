// The stored data, and the rules that every change to it has to pass.
import server/private_rows { Private }
import server/saved_state { Tx }
import server/store
import ./ledger { Ledger }

pub data HiddenSites { sites: Set<Text> }

pub type State {
  pub ledger: Ledger = Ledger.empty(),
  pub hidden_sites: store.Table<Text, Private<HiddenSites>> = store.Table(),  // by member
}

pub State is store.Tables

pub const database = saved_state.Database<State>.new()

pub State is saved_state.Stored {
  keeps_members = true

  fn rules(before: State, after: State, edit tx: Tx) {
    State { ledger, hidden_sites } = after  // A new table won't compile until it's listed here.

    ledger.check_rules(before.ledger, edit tx)

    own_sites = hidden_sites.all_changes(before.hidden_sites, (member, _, row) => {
      member == tx.user_id and (row is none or row?.owner == member)
    })

    kept_own_sites = tx.keeps_rule("a member can change only their own hidden sites", own_sites)
    proved require kept_own_sites
  }
}
