// The stored data, and the rules that every change to it has to pass.
import server/private_rows { Private }
import server/saved_state { Tx }
import server/store
import ./ledger { Ledger }

pub data HiddenSites { sites: Set<Text> }

pub type State {
  pub ledger: Ledger = Ledger.empty(),
  pub hidden_sites: store.Table<Text, Private<HiddenSites>> = store.Table(),  // by member

  // By admin, a hash of the last ADMIN_PASSWORD that they were given. It's only for telling whether
  // that has changed, since the library doesn't show the hash that logins go by.
  pub admin_passwords: store.Table<Text, Text> = store.Table(),
}

pub State is store.Tables

pub const database = saved_state.Database<State>.new()

pub State is saved_state.Stored {
  keeps_members = true

  fn rules(before: State, after: State, edit tx: Tx) {
    // A new table won't compile until it's listed here.
    State { ledger, hidden_sites, admin_passwords } = after

    ledger.check_rules(before.ledger, edit tx)

    own_sites = hidden_sites.all_changes(before.hidden_sites, (member, _, row) => {
      member == tx.user_id and (row is none or row?.owner == member)
    })

    kept_own_sites = tx.keeps_rule("a member can change only their own hidden sites", own_sites)
    proved require kept_own_sites

    at_a_start = admin_passwords.all_changes(before.admin_passwords, (_, _, _) => tx.user_id == "")
    kept_at_a_start = tx.keeps_rule("no caller can record an admin's password", at_a_start)
    proved require kept_at_a_start
  }
}
