# Reviews

## 2027-01-06, at 508d163

Two bugs in tidying, and a small one after a restart. None was found in titles, merges, votes or
past pages.

### What was tried
All of this was on the built server, and went as it should unless it's listed below.
- 3,000 random submissions, votes, withdrawals, penalties, second chances, merges, undos,
  corrections and hides. After each, a guest's page and a member's matched a separate model. Every
  link was under a minute old, so this didn't try aging.
- A two-minute-old link after a restart, through a merge, a correction, a penalty, a second chance
  and an undo. Ages and scores followed the formula, and an earlier page stayed the same.
- Eight callers who voted, merged, undid and corrected at once, with a kill in the middle. No
  acknowledged link was lost, and 7,301 earlier pages and explanations were the same afterwards.
- About 120 pairs of spellings and odd hosts, and odd titles, names, times and cursors.
- Guests, members and moderators on routes above their roles, an ended session, a repeated
  idempotency key, and both quotas and the 1,000 hidden sites over eight connections.
- The largest group, with 500 votes for each link: under 20 ms for a change. 450,000 links: 1 to
  1.3 s for a page, and 2.3 s for a start.
- Data reached through a link, which works. A second server on the same data, or a journal that's
  empty, missing or has a bit flipped, is refused. A journal that's cut short after a kill is opened
  without what was cut, and the log only says that its last line was torn.

### Bugs, worst first
**1. A first parameter that's tracking, followed by `&amp;`, splits the votes and leaves readers a
broken address.**
- Input: Ann submits `https://www.youtube.com/watch?utm_source=rss&amp;v=abc`. Bob submits
  `https://www.youtube.com/watch?v=abc`.
- Right: Ann's `url` ends in `?v=abc`, and Bob gets 200 with 2 votes. NOTES.md says that a tracking
  parameter may be set off by `&amp;` as well as `&`.
- Seen: Ann's `url` is `https://www.youtube.com/watch?amp;v=abc`, which has no parameter `v`. Bob
  gets 201, and each link has 1 vote.
- `?PHPSESSID=ab12&amp;topic=7.0` and `#/t?utm_source=x&amp;id=7` go the same way. With the tracking
  last, as in `?id=7&amp;utm_source=x`, the answer is right.

**2. Tracking in a fragment's `?` part takes a second `#` away with it, so different addresses become
one link.**
- Input: Ann submits `https://docs.example/#/guide?utm_source=mail#install`. Bob submits
  `https://docs.example/#/guide?utm_source=mail#upgrade`.
- Right: two links, ending in `#/guide#install` and `#/guide#upgrade`, as the program gives without
  the tracking. NOTES.md says that this part is tidied as a query is, and a query ends at `#`. By
  rule 2, tracking neither merges pages nor splits votes.
- Seen: Ann's `url` is `https://docs.example/#/guide`, and Bob gets 200 and that link, with 2 votes.
  A later `https://docs.example/#/guide#install` gets 201, apart from Ann's.
- Tracking that begins a fragment does the same: `#utm_source=x#/p/1` and `#utm_source=x#/p/2`
  become one link, with no fragment.

**3. Just after a start, the current page is as old as the outage.** This is minor, and the last
ticket's closing note mentions it too.
- Input: submit a link, kill the server, start it 125 s later, and ask for `GET /front` as soon as
  `GET /healthz` answers.
- Right: an `at` that's up to a second old, as NOTES.md says, and `age_minutes` of 2.
- Seen: an `at` that's 125 s old, and `age_minutes` of 0. It was right 0.15 s later.

### For the owner to decide
Each of these was seen, and could hurt a user, but no rule forbids it.
- **A harmful title can't be taken down.** After "Bob lives at 1 High St" was corrected and its link
  buried, a guest could still read it at `GET /front/:id`, with the link's public `submitted_at` as
  `at`. This is the open question in NOTES.md.
- **A member can pass for another.** `аdmin`, with a Cyrillic `а`, can sign up beside `admin`, and is
  shown as a link's submitter.
- **A title can be invisible.** One that's only U+200B, U+200D or U+3164 is accepted.
- **Hiding one host can hide unrelated sites.** Hiding `chess.on.ca` hides `kites.on.ca`, since
  `on.ca` isn't in the short lists. Hiding `www.gouv.fr` hides `impots.gouv.fr`.
- **Tracking that was appended carelessly stays,** reaches readers and splits votes:
  `?id=7?utm_source=x`, `#comments#xtor=RSS-1` and `#/kites;utm_source=x`.
- **A buried link can come back** as a new one, with `#x=1` on its address.
- **A bad `from` on `GET /links`,** such as `x` or a link's id, gives the first page and no error.

These are settled already, and are as README.md or NOTES.md says:
- If `https://mega.nz/file/abc` is submitted before the same with `#KEYkey`, readers never get the
  key, and nobody can correct the address. A wiki's `#Kites` and `#Knots` are one link.
- 500 accounts from one address submitted 450,000 links. With 32 guests then reading at once, 11 of
  64 pages got 504 after 30 s. At 100,000 links, all were served within 8 s.
- In a simulated scene, a clock that was a year ahead for two seconds faded a new link to 0, and the
  next link hadn't aged two hours later.
- A moderator freshened one link twice by merges.
