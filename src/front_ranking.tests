// Ranking a flood of links takes little memory.
import tasks
import server/saved_state
import server/scenarios { day }
import ./address { tidied }
import ./ledger { Submission }

// A request has 256 MiB. This is a thousandth of that, to go with a small flood.
fn page_in_little_memory(ledger: Ledger, hidden: Set<Text>) -> List<Entry> {
  limits = tasks.Limits { memory: 256 << 10 }
  tasks.isolated(limits, () => entries_at(ledger, ledger.now, hidden))
}

fn flood(count: Int, gap: Duration, host_of: fn(Int) -> Text) -> Ledger {
  var ledger = Ledger.empty()
  for n in 0..count {
    tx = saved_state.fake_tx("ann", Moment.from_seconds(1_800_000_000) + gap * n)
    link = tidied("https://{host_of(n)}/{n}")
    _ = ledger.submit(tx, "{n}", Submission { address: link, title: "Spam", member_name: "ann" })
  }

  ledger
}

test "a flood of links doesn't take the front page down" {
  ledger = flood(2000, 0s, n => "{"a".repeat(240)}{n}.com")
  expect page_in_little_memory(ledger, Set()).size == 30
}

test "a page's memory doesn't grow with the links that it leaves out, for whatever cause" {
  // With few sites the page is never full, so even faded links are read.
  (sites, gap) = (each(1, 11, 5000), each(0s, 10m, day))
  ledger = flood(5000, gap, n => "site{n % sites}.example")
  for hidden in [Set<Text>(), Set.of(List.filled_by(11, n => "site{n}.example"))] {
    page = page_in_little_memory(ledger, hidden)
    expect page.size == min(max(sites - hidden.size, 0) * 3, 30)
  }
}
