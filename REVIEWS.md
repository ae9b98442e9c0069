# Reviews

## 2027-01-06, at 508d163

Two bugs in tidying, and a small one after a restart. None was found in titles, merges, votes or
past pages.

### What was tried
All of this was on the built server, and went as it should unless it's listed below.
- 3,000 random submissions, votes, withdrawals, penalties, second chances, merges, undos,
  corrections and hides. After each, a guest's page and a member's matched a separate model. Every
  link was under a minute old, so this didn't try aging.
- A two-minute-old link after a restart, through a merge, a correction, a penalty, a second chance
  and an undo. Ages and scores followed the formula, and an earlier page stayed the same.
- Eight callers who voted, merged, undid and corrected at once, with a kill in the middle. No
  acknowledged link was lost, and 7,301 earlier pages and explanations were the same afterwards.
- About 120 pairs of spellings and odd hosts, and odd titles, names, times and cursors.
- Guests, members and moderators on routes above their roles, an ended session, a repeated
  idempotency key, and both quotas and the 1,000 hidden sites over eight connections.
- The largest group, with 500 votes for each link: under 20 ms for a change. 450,000 links: 1 to
  1.3 s for a page, and 2.3 s for a start.
- Data reached through a link, which works. A second server on the same data, or a journal that's
  empty, missing or has a bit flipped, is refused. A journal that's cut short after a kill is opened
  without what was cut, and the log only says that its last line was torn.

### Bugs, worst first
**1. A first parameter that's tracking, followed by `&amp;`, splits the votes and leaves readers a
broken address.**
- Input: Ann submits `https://www.youtube.com/watch?utm_source=rss&amp;v=abc`. Bob submits
  `https://www.youtube.com/watch?v=abc`.
- Right: Ann's `url` ends in `?v=abc`, and Bob gets 200 with 2 votes. NOTES.md says that a tracking
  parameter may be set off by `&amp;` as well as `&`.
- Seen: Ann's `url` is `https://www.youtube.com/watch?amp;v=abc`, which has no parameter `v`. Bob
  gets 201, and each link has 1 vote.
- `?PHPSESSID=ab12&amp;topic=7.0` and `#/t?utm_source=x&amp;id=7` go the same way. With the tracking
  last, as in `?id=7&amp;utm_source=x`, the answer is right.

**2. Tracking in a fragment's `?` part takes a second `#` away with it, so different addresses become
one link.**
- Input: Ann submits `https://docs.example/#/guide?utm_source=mail#install`. Bob submits
  `https://docs.example/#/guide?utm_source=mail#upgrade`.
- Right: two links, ending in `#/guide#install` and `#/guide#upgrade`, as the program gives without
  the tracking. NOTES.md says that this part is tidied as a query is, and a query ends at `#`. By
  rule 2, tracking neither merges pages nor splits votes.
- Seen: Ann's `url` is `https://docs.example/#/guide`, and Bob gets 200 and that link, with 2 votes.
  A later `https://docs.example/#/guide#install` gets 201, apart from Ann's.
- Tracking that begins a fragment does the same: `#utm_source=x#/p/1` and `#utm_source=x#/p/2`
  become one link, with no fragment.

**3. Just after a start, the current page is as old as the outage.** This is minor, and the last
ticket's closing note mentions it too.
- Input: submit a link, kill the server, start it 125 s later, and ask for `GET /front` as soon as
  `GET /healthz` answers.
- Right: an `at` that's up to a second old, as NOTES.md says, and `age_minutes` of 2.
- Seen: an `at` that's 125 s old, and `age_minutes` of 0. It was right 0.15 s later.

### For the owner to decide
Each of these was seen, and could hurt a user, but no rule forbids it.
- **A harmful title can't be taken down.** After "Bob lives at 1 High St" was corrected and its link
  buried, a guest could still read it at `GET /front/:id`, with the link's public `submitted_at` as
  `at`. This is the open question in NOTES.md.
- **A member can pass for another.** `аdmin`, with a Cyrillic `а`, can sign up beside `admin`, and is
  shown as a link's submitter.
- **A title can be invisible.** One that's only U+200B, U+200D or U+3164 is accepted.
- **Hiding one host can hide unrelated sites.** Hiding `chess.on.ca` hides `kites.on.ca`, since
  `on.ca` isn't in the short lists. Hiding `www.gouv.fr` hides `impots.gouv.fr`.
- **Tracking that was appended carelessly stays,** reaches readers and splits votes:
  `?id=7?utm_source=x`, `#comments#xtor=RSS-1` and `#/kites;utm_source=x`.
- **A buried link can come back** as a new one, with `#x=1` on its address.
- **A bad `from` on `GET /links`,** such as `x` or a link's id, gives the first page and no error.

These are settled already, and are as README.md or NOTES.md says:
- If `https://mega.nz/file/abc` is submitted before the same with `#KEYkey`, readers never get the
  key, and nobody can correct the address. A wiki's `#Kites` and `#Knots` are one link.
- 500 accounts from one address submitted 450,000 links. With 32 guests then reading at once, 11 of
  64 pages got 504 after 30 s. At 100,000 links, all were served within 8 s.
- In a simulated scene, a clock that was a year ahead for two seconds faded a new link to 0, and the
  next link hadn't aged two hours later.
- A moderator freshened one link twice by merges.

## 2027-01-07, at c425168

This looked where the last review didn't, at the same code, so that review's three bugs are still
open. It found two more, both narrow: one in hiding old links, and one in tidying.

### What was tried
All of this was on the built server, and went as it should unless it's listed below.
- Aging: 710 random changes over 375 days, with merges and second chances. They were saved by a
  copy whose clock ran fast, and read by the real build. 1,538 pages for a guest and a member matched
  a separate model, with faded links, counts of links passed and a sample of the causes of absence.
- Upgrades from five earlier builds, back to the first, with data that each one wrote. For each, 240
  past pages and explanations were the same afterwards. Then repeats, hides and unhides on that data.
- A memory limit that was reached, and a limit on file size, as a full disk. Writes that didn't fit
  got 507, the front page was still served, and an earlier page was the same after a restart.
- 20 kills and stops among 45,000 hides and unhides from six callers, enough to have the journal
  rewritten. No acknowledged hide or link was lost, and 4,436 earlier pages were the same.
- Paging through `GET /links` while eight members submitted 7,200: no gap, repeat or wrong order.
- Every Unicode character in a title, the longest submission with all of it escaped, odd ids, hosts
  to hide, numbers and tokens, the admin's role, cache headers, and about 70 more addresses.

### Bugs, worst first
**1. A link that the first build saved from a host such as `english.www.gov.cn` can't be hidden, and
a hide of that host from then no longer covers new links, and can't be removed.** It takes data from
before b6823a0, and a host under `www.` and a shared name such as `gov.cn`, `gov.uk` or `github.io`.
- Input: on the build at 4cd7394, Ann submits `https://english.www.gov.cn/a`, whose `site` is
  `www.gov.cn`, and Bob hides `english.www.gov.cn`. Start today's build on that data. Ann submits
  `https://english.www.gov.cn/b`, and Cyd hides `english.www.gov.cn`. Bob and Cyd each ask for
  `GET /front`. Then Bob unhides `www.gov.cn`.
- Right: neither page has either link, by rule 6, and README.md says that any link can be hidden by
  its host. After the unhide, Bob's list is empty and he sees both.
- Seen: Bob's page has `/b`. Cyd gets 204, but her page has `/a`, even after she also hides
  `www.gov.cn` and `gov.cn`. Bob's unhide gets 204, but his list still has `www.gov.cn`, and `/a` is
  still hidden from him. Unhiding `english.www.gov.cn` does no better.

**2. The order of a fragment's parameters splits the votes if a second `#` follows them.** This is
minor. It's like the last review's second bug, but has no tracking in it.
- Input: Ann submits `https://docs.example/#/a?x=1&y=2#s`. Bob submits
  `https://docs.example/#/a?y=2&x=1#s`.
- Right: Bob gets 200 and Ann's link, as he does without the `#s`. NOTES.md says that this part is
  tidied as a query is, and that the order of differently named parameters makes no difference.
- Seen: Bob gets 201, and there are two links.

### For the owner to decide
Each of these was seen, and could hurt a user, but no rule clearly forbids it.
- **A leaked admin password can't be withdrawn by the steps in README.md.** After a restart with a
  new `ADMIN_PASSWORD`, the old one still works and the new one doesn't. A new `ADMIN_NAME` adds a
  second admin, who gets 403 on dismissing the first. No route changes anyone's password.
- **A mangled token shows a reader their hidden sites.** With the token's last character missing, or
  without `Bearer`, `GET /front` gives 200 and a guest's page. A wrong token of the right form gets
  401, as an ended session does.
- **Hiding `substack.com` gets 204 and is listed, but hides nothing under it.** A test pins that for
  shared names, but the member isn't told.
- **More spellings that split votes:**
  - Parameters in another order, if they're set off by `;` or are in a fragment with no `?`:
    `?action=profile;u=7` and `?u=7;action=profile`, or `#gid=0&range=A1` and `#range=A1&gid=0`.
  - `#/kites/` and `#/kites`, `#!/` and no fragment, and `?id=7&amp;p=2` and `?id=7&p=2`.
  - The `#_=_` that Facebook adds, and `?utm_campaign=Kites;Knots`, which is saved as `?Knots`.
- **A real parameter that begins with `utm_` is lost.** A map's `?utm_zone=33&e=5` and
  `?utm_zone=34&e=5` are one link, and readers get neither zone.
- **A link's own `url` can be too long to submit again.** A path of 400 Cyrillic letters is accepted,
  and shown escaped in 2,419 bytes. Submitting that gets 400.
- **An empty or misspelled `at` gives the current page,** with no error. `GET /links` and
  `GET /links/:id` ignore any `at`, and give today's numbers.
- **NOTES.md overstates which escapes matter in a fragment's `?` part.** An escaped `=` or `?` within
  a value makes no difference: `#/f?q=a=b` and `#/f?q=a%3Db` are one link, which seems right.
