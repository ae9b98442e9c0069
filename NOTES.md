# Notes

## Open questions
None.

## Rules that must always hold
1. I count for at most one vote on a link, however often and under whatever spelling I submit it or
   vote for it. I count once in a group, however many of its links I voted for.
2. Spellings of one address are one link, and tidying never merges two different pages, even if only
   their fragments choose them. Tracking that's set off as below changes neither which link an
   address is, nor which page readers reach, and doesn't reach them, even in a fragment.
3. A link's score never rises just because time has passed.
4. A past front page or its explanation never changes, whatever anyone does later, and however
   addresses or sites come to be told apart. It shows the merges and titles of its own time.
5. No site has more than its share of a front page.
6. I never see a site that I've hidden on my front page, and nobody else can see or change what I
   hide. Nothing that I hid comes back when a site is split or renamed. I can hide any link by its
   host, and unhide anything on my list.
7. Only a moderator can penalize a link, give it a second chance, merge it, undo a merge or change
   its title.
8. A link gets at most one second chance, and nothing else makes its own age start again. A group
   ages from its earliest second chance, or else its earliest submission, and never from a merge.
9. Neither merging nor undoing adds, loses or moves a vote of mine.
10. A merge that's undone, with nothing between, leaves every link as it would have been without it.
11. Correcting a title changes nothing else about any link: not its address, submitter, votes, age,
    penalty, group or position.
12. Once I've started the server with a new admin password, nobody gets in by the old one, or by a
    session that it opened. No start changes an ordinary member's password or role.

## Other rules
**Addresses**
- An address is http or https, of at most 2,048 bytes, with no user name. A host has at most 253
  bytes, and one that isn't ASCII has to be sent in its `xn--` form. A longer host can be hidden
  only if its site has an old link with such a host.
- These don't make an address different: http or https, `www.`, the host's case or final dot, the
  usual port, `.` and `..` segments, a final slash, `index.html` or `index.htm`, percent escapes,
  the order of differently named parameters, `?a` for `?a=`, the tracking and session parameters
  that are listed in src/address.stet, and a fragment that doesn't choose the page.
- A fragment loses `:~:` with all that follows, and tracking or session parameters that begin it,
  follow `&`, or are in its own `?` part, which is tidied as a query is. A tracking name goes even
  with no value, but a path such as `#utm_zones/33` stays. A bare `#`, `#/` or `#!` goes.
- A further `#` ends a parameter, and what follows it is tidied as a fragment is. If all between
  two `#`s is tracking, or all after the last, it goes with one `#`: `#utm_id=x#/p/1` is `#/p/1`.
- What's left chooses the page if it begins with `!`, or has `=` or `/`, unescaped. Percent escapes
  make no difference between two such fragments. Either way, readers get what's left.
- In a fragment's own `?` part, an escaped `&`, `=`, `+`, `?` or `#` does make a difference, as in
  a query.
- A parameter such as `ref` or `si` is kept, since it's only tracking on some sites.
- A tracking parameter may be set off by `;` or `&amp;` as well as `&`, so `?PHPSESSID=x;topic=7` and
  `?topic=7;PHPSESSID=x` are `?topic=7`. In a path, only `;jsessionid=` is a session parameter.
- The first parameter that's left loses any `&amp;` before it, and the others keep theirs. So
  `?utm_id=x&amp;v=1&amp;p=2` is `?v=1&amp;p=2`. A real parameter named `amp` stays, so a link that
  was saved as `?amp;v=1` stays apart from `?v=1` until a moderator merges it.
- No address is ever fetched, so a redirect or a shortened address is a link of its own, until a
  moderator merges it.
- A link keeps the first submission's address less the noise, and the site that it was saved with.
  For now not even a moderator can correct those, and a link can't be deleted.
- Stored links don't merge when tidying improves. If two turn out to be the same page, both stay, each
  with its own votes and penalty. Repeats go to the one that was saved in today's form, or else to
  the oldest.
- A title or a reason is one line of at most 300 characters, with no mark that sets the direction of
  text, such as U+200E.
- A site is a registered name with all of its subdomains, so hiding blog.example.com hides all of
  example.com. The lists in src/site.stet make exceptions for names such as example.co.uk,
  kites.asn.au and ann.github.io.
- A link that was saved with the site asn.au, gouv.fr or workers.dev keeps it, and counts against that
  site's three places. Hiding its host hides it too, and not other owners' links.
- Hiding one of those three hides all that's under it, until that very name is unhidden.
- An old link or hide may have a site such as www.gov.uk, which is gov.uk today. Such a link keeps
  that site and its three places. For hiding, the two names are one site, on past pages too: either
  hides the links of both, and unhiding takes both off the list.

**Merges**
- The moderator judges what's the same page, and which link to keep. A kept link and its duplicates
  are a group.
- A vote or repeat submission belongs to the link whose id or address was used. A withdrawal through
  any link of a group removes the member's votes from all of them. Each reply shows the kept link.
- A kept link has its group's votes and age, also in a tie. If any link of the group has had a
  second chance, it shows the earliest, and is refused another. All else is its own, and only its
  own site and penalty count.
- A penalty or second chance given to a kept link stays with it after an undo. A duplicate's can't
  be set, lifted or granted (409, `merged`).
- A duplicate shows its own numbers. It's on no page, takes none of its site's places, and isn't
  counted among the links that others passed. `merged` comes before any other cause of its absence.
- A merge gets 404 for an unknown link, and then 400 for a link into itself. Repeating one that's in
  force changes nothing, even its reason. Otherwise 409 is for `merged`, `has_duplicates` and
  `too_many_duplicates` (a kept link may have 50), in that order.
- Undoing a link that isn't a duplicate changes nothing, even if it's a kept link.

**Titles**
- A link has its first submission's title until a moderator corrects it, which they may do any
  number of times. A repeat submission never changes it.
- Any link's title can be corrected, even a buried link's or a duplicate's. No other link of its
  group gets that title, and it lasts through a merge or an undo.
- Sending the title that a link already has gets 200, and changes nothing.
- A missing or invalid title gets 400, even for an unknown link.
- No reply says that a title was corrected, by whom or why.

**Pages**
- A repeat submission adds a vote, and doesn't renew the link's age.
- A past page leaves out the sites that its reader hides today. The other links keep the order that
  they had. A request that isn't signed in gets the page with nothing hidden.
- A link whose score has faded to 0 is still shown if there's room.
- Only front pages leave out hidden sites and fully penalized links. `GET /links` has them all.
- A reader whose session has ended gets 401, and not a guest's page.
- The current page includes every write that has been acknowledged, and its `at` is up to a second
  old, from the first reply after a start. Asking for that `at` gives the same page again.
- An `at` in the last second, or the next, waits until it's final. A later one gets 400. While the
  disk is full, the last saved page is served, and times after it get 503.
- The machine's clock is believed. If it's set back, links stop aging until it has caught up.
- Past pages are worked out with today's formula and limits, so a change to those has to keep the
  old ones for earlier times.

**Members**
- Anyone may sign up, and each account has its own vote.
- The moderator judges which links were overlooked.
- Who voted is never shown. A link's first submitter is, and so are a moderator's name and reason.
- A link has one penalty at a time, which lasts through repeat submissions and a second chance.
- A member has 1,000 submissions, votes and withdrawals in any 24 hours, and apart from those, 2,000
  hides and unhides. Beyond either they get 429, and nothing changes. A request counts even if it
  changes nothing, and both counts start afresh after a restart.
- A member may hide 1,000 sites.
- Accounts can't be deleted.
- An empty `ADMIN_NAME` or `ADMIN_PASSWORD` counts as unset, and the name's case doesn't matter.
- A start with an admin's name and their present password ends none of their sessions, except for
  the first such start on data from a build that couldn't change it. That one has to save, too.
