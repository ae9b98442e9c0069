# Notes

## Open questions
None.

## Rules that must always hold
1. I count for at most one vote on a link or its group, however often, under whatever spelling and
   through whichever of its links I submit it or vote for it.
2. Spellings of one address are one link, and tidying never makes two different pages one link, even
   if only their fragments choose them. Tracking that's set off as below changes neither which link
   an address is, nor which page readers reach, and doesn't reach them, even in a fragment.
3. A link's score never rises just because time has passed.
4. A past front page or its explanation never changes, whatever anyone does later, and however
   addresses or sites come to be told apart. It shows the merges and titles of its own time. So a
   new formula or limit has to keep the old one for earlier times.
5. No site has more than its share of a front page.
6. I never see a site that I've hidden on my front page, and nobody else can see or change what I
   hide. Nothing that I hid comes back when a site is split or renamed. I can hide any link by its
   host, and unhide anything on my list.
7. Only a moderator can penalize a link, give it a second chance, merge it, undo a merge or change
   its title.
8. A link gets at most one second chance, and nothing else makes its own age start again, not even a
   repeat submission. A group ages from its earliest second chance, or else its earliest submission,
   and never from a merge.
9. Neither merging nor undoing adds, loses or moves a vote of mine.
10. A merge that's undone, with nothing between, leaves every link as it would have been without it.
11. Correcting a title changes nothing else about any link: not its address, submitter, votes, age,
    penalty, group or position.
12. Once I've started the server with a new admin password, nobody gets in by the old one, or by a
    session that it opened. No start changes an ordinary member's password or role.

## Other rules
**Addresses**
- An address is http or https, of at most 2,048 bytes, with no user name. A host has at most 253
  bytes, and one that isn't ASCII has to be sent in its `xn--` form.
- These don't make an address different: http or https, `www.`, the host's case or final dot, the
  usual port, `.` and `..` segments, a final slash, `index.html` or `index.htm`, percent escapes,
  the order of differently named parameters, and `?a` for `?a=`.
- Tracking is the parameters that src/address_noise.stet lists, and `;jsessionid=` in a path. A name
  such as `ref` or `si` is kept, since it's only tracking on some sites.
- Tracking may be set off by `&`, `;` or `&amp;`. The first parameter that's left loses any `&amp;`
  before it, and the others keep theirs, so `?utm_id=x&amp;v=1&amp;p=2` is `?v=1&amp;p=2`. A real
  parameter named `amp` stays, so a link that was saved as `?amp;v=1` is apart from `?v=1`.
- A fragment loses `:~:` with all that follows, and tracking that begins it, follows `&`, or is in
  its own `?` part. A tracking name goes even with no value, but a path such as `#utm_zones/33`
  stays. A bare `#`, `#/` or `#!` goes.
- A further `#` ends a parameter, and what follows it is tidied as a fragment is. If all between
  two `#`s is tracking, or all after the last, it goes with one `#`: `#utm_id=x#/p/1` is `#/p/1`.
- Only an unescaped `!`, `=` or `/` makes a fragment choose the page. Between two that do, escapes
  make no difference, except in the `?` part, which is read as a query is. There it matters whether
  an `&`, `+` or `#`, the first `?`, or the `=` after a name is escaped. An escaped `=` or `?`
  within a value makes no difference.
- A link keeps its first submission's address, less the noise, and the site that it was saved with.
- If tidying improves and two stored links turn out to be the same page, both stay, each with its
  own votes and penalty. Repeats go to the one that was saved in today's form, or else to the
  oldest.

**Sites**
- A site is a registered name with all of its subdomains, so hiding blog.example.com hides all of
  example.com. Names such as example.co.uk, kites.asn.au and ann.github.io are each a site.
- An old link counts against the three places of the site that it was saved with, even if its host
  has another site today. For hiding, on past pages too:
  - asn.au, gouv.fr and workers.dev were each one site. Hiding one hides all that's under it, until
    that very name is unhidden. Hiding one owner's host hides their old links, and nobody else's.
  - www.gov.uk and its like were sites apart from gov.uk. Either name hides the links of both, and
    unhiding takes both off the list.
  - A host of over 253 bytes can be hidden only if its site has an old link with such a host.

**Merges**
- A vote or repeat submission belongs to the link whose id or address was used. The reply to it, or
  to a withdrawal, shows the kept link.
- A kept link takes only its votes and age from its group, and goes by that age in a tie. It shows
  the group's earliest second chance, and is then refused another. Only its own site and penalty
  count.
- A penalty or second chance given to a kept link stays with it after an undo. A duplicate's can't
  be set, lifted or granted (409, `merged`).
- A duplicate takes none of its site's places, and isn't counted among the links that others passed.
- A merge gets 404 for an unknown link, and then 400 for a link into itself. Repeating one that's in
  force changes nothing, even its reason. Otherwise 409 is for `merged`, `has_duplicates` and
  `too_many_duplicates`, in that order.
- Undoing a link that isn't a duplicate changes nothing, even if it's a kept link.

**Titles and penalties**
- A title or a reason is one line of at most 300 characters, with no mark that sets the direction of
  text, such as U+200E. A missing or invalid title gets 400, even for an unknown link.
- A link has its first submission's title until a moderator corrects it. Any link's can be
  corrected, any number of times, even a buried link's or a duplicate's. Sending the title that it
  has gets 200.
- No reply says that a title was corrected, by whom or why.
- A link has one penalty at a time, which lasts through repeat submissions and a second chance.

**Pages**
- A past page leaves out the sites that its reader hides today. The other links keep the order that
  they had.
- A link whose score has faded to 0 is still shown if there's room.
- A reader whose session has ended gets 401, and not a guest's page.
- The current page includes every write that has been acknowledged, and its `at` is up to a second
  old, from the first reply after a start.
- An `at` in the last second, or the next, waits until it's final. A later one gets 400. While the
  disk is full, the last saved page is served, and times after it get 503.
- If the machine's clock is set back, links stop aging until it has caught up.

**Members**
- Who voted is never shown. A link's first submitter is, and so are a moderator's name and reason.
- Beyond a quota a member gets 429, and nothing changes. A request counts even if it changes
  nothing, and both quotas start afresh after a restart.
- A member may hide 1,000 sites.
- An empty `ADMIN_NAME` or `ADMIN_PASSWORD` counts as unset, and the name's case doesn't matter.
- A start with an admin's name and their present password ends none of their sessions, except for
  the first such start on data from a build that couldn't change it. That one has to save, too.
