// The public record of links. Its tables are private, so every change to them is made here.
import server/saved_state { Tx }
import server/store
import ./address { Address }

// A link is as its first submission made it.
pub data Link { address: Address, title: Text, submitted_by: Text, submitted_at: Moment }

data LinkIndexes { identity: store.Index<Text> }

LinkIndexes is store.Indexes<Text, Link> {
  fn add_keys(edit self, _id: Text, link: Link) { @identity.add_unique(link.address.identity) }
}

pub type Ledger { links: store.Table<Text, Link, store.InMemory, LinkIndexes> = store.Table() }
pub Ledger is store.Tables

pub fn Ledger.empty() -> Ledger { Ledger {} }

pub fn Ledger.link(self, id: Str) -> Link? { @links.get(id) }

// Returns the link's id, which is `new_id` unless the address was already submitted.
pub fn Ledger.submit(edit self, new_id: Str, take link: Link) -> Text {
  if @links.find(it => it.identity, link.address.identity) is some((id, _)) { return id }
  @links.insert(new_id, link)
  new_id
}

pub fn Ledger.check_rules(self, before: Ledger, edit tx: Tx) {
  Ledger { links } = self  // A new table won't compile until it's listed here.

  tx.guard_rule("a link is never edited or removed", links.all_old_rows(before.links, _ => false))
}
