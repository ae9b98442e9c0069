// The public record of links. Its tables are private, so every change to them is made here.
import server/saved_state { Tx }
import server/store

pub data Link { url: Text, title: Text, submitted_by: Text, submitted_at: Moment }

pub type Ledger { links: store.Table<Text, Link> = store.Table() }
pub Ledger is store.Tables

pub fn Ledger.empty() -> Ledger { Ledger {} }

pub fn Ledger.add_link(edit self, id: Str, take link: Link) { @links.insert(id, link) }

pub fn Ledger.check_rules(self, before: Ledger, edit tx: Tx) {
  Ledger { links } = self  // A new table won't compile until it's listed here.

  tx.guard_rule("a link is never edited or removed", links.all_old_rows(before.links, _ => false))
}
