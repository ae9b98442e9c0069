# Ranked link front page

An HTTP service where the members of a community submit links and vote on them. It merges different
spellings of one address, ranks links by votes and age, and can show and explain the front page as
it was at any earlier moment. NOTES.md has the rules that must always hold, and the smaller ones.

## Running it

    stet build
    ADMIN_NAME=admin ADMIN_PASSWORD='a long admin password' tmp/main

It listens on 127.0.0.1:8080 and saves to data/. `HOST`, `PORT` and `DATA` change those, and `HOSTS`
lists the names that it answers to. Sign up, and use the token that comes back:

    curl 127.0.0.1:8080/join --json '{"name": "ann", "password": "a long password"}'
    curl 127.0.0.1:8080/links -H "Authorization: Bearer $TOKEN" \
      --json '{"url": "https://example.com/kites?utm_source=mail", "title": "Box kites"}'
    curl 127.0.0.1:8080/front
    curl '127.0.0.1:8080/front?at=2027-01-01T12:00:00Z'

| Route | Who | What it does |
|-|-|-|
| `POST /join`, `POST /login` | anyone | Takes `name` and `password`, and returns a `token` |
| `GET /front?at=` | anyone | The front page with each position's `reasons`, now or at an RFC 3339 time |
| `GET /front/:id?at=` | anyone | One link's `position`, or why it's `left_out` |
| `GET /links?from=&limit=` | anyone | Every link, newest first. Pass a reply's `next` as `from` |
| `GET /links/:id` | anyone | One link |
| `POST /links` | member | Submits `url` and `title`, which is also a vote. 201 if it's new, 200 if it's a repeat |
| `PUT`, `DELETE /links/:id/vote` | member | Gives or withdraws a vote |
| `GET /hidden-sites` | member | The sites that they hide |
| `PUT`, `DELETE /hidden-sites/:host` | member | Hides or unhides that host's site |
| `POST /logout` | member | Ends the session |
| `PUT`, `DELETE /links/:id/penalty` | moderator | Sets a `percent` from 1 to 100 with a `reason`, or lifts it |
| `POST /links/:id/second-chance` | moderator | Starts the link's age again, once |
| `PUT /links/:id/merge` | moderator | Makes it a duplicate of the link `into`, with a `reason`, and returns that kept link |
| `DELETE /links/:id/merge` | moderator | Undoes that, and returns link `:id` |
| `PUT /links/:id/title` | moderator | Corrects its `title` from now on, and returns link `:id`. Earlier pages keep the title that they had |
| `PUT`, `DELETE /moderators/:name` | admin | Appoints or dismisses a moderator |
| `GET /healthz` | anyone | Says that the server is up |

## Changing the admin's password

1. Stop the server.
2. Start it with the same `ADMIN_NAME` and a new `ADMIN_PASSWORD`. From its first reply on, the old
   password gets 401, and so does every session that it opened.
3. Put the new password wherever the server's settings are kept, or remove both settings. A later
   start with the old one would bring it back.
4. If the old one leaked, log in and undo what was done with it. Moderators who were appointed with
   it stay until they're dismissed. If there are several admins, each has a password of their own.

The server refuses to start, and says why, if the password is under 8 characters or over 4,096
bytes, is a very common one, has a control character, or is new and can't be saved, as on a full
disk. Until a start with it succeeds, assume that the old one is still the admin's. Nothing changes
if either setting is unset, or if the name is a member's or a moderator's. A name that nobody has
adds another admin.

## Merging duplicates

Tidying can't know that `youtu.be/abc` is `youtube.com/watch?v=abc`, so a moderator can merge one
into the other. The *kept link* and its *duplicates*, at most 50, are a *group*.

The kept link lists its `duplicates`, and has a vote for each member who votes for any link of the
group. It ages from the group's earliest second chance, or else its earliest submission. A duplicate
is on no front page, but can still be read, with its own numbers and `merged_into`. Each vote stays
with the link that it was given to, so after an undo the link stands by its own. A withdrawal takes
a member's votes from the whole group.

A moderator can freshen an old link more than once, by merging into it a link that has had a second
chance, and later undoing that and merging in another. Moderators are trusted with that.

Each change to a group counts its voters again. That took 10 to 15 ms for 51 links with 500 votes
each.

## Warnings for the operator

**Anyone may sign up.** One person can have many accounts, each with its own vote and quotas, and no
route disables one. One address may make 600 at once, and so submit 450,000 links in two minutes.
Those would fill the page, and make each request for it take about 0.7 s for 100 days.

**The machine's clock is believed.** If it's a year ahead for just two seconds, every link fades, and
new ones don't age for a year. Only restoring a backup undoes that.

**A harmful title can still be read on past pages.** A correction or a penalty only applies from
then on. Anyone who asks for the page or the link's explanation at an earlier time gets the old
title.

**A build from before merges can't open data that this one has written.** Nor can one from before
title corrections, once a title has been corrected, or one that couldn't change the admin's
password, once this one has started with `ADMIN_PASSWORD`. Going back takes a backup.

## Limits of tidying

An address can't settle what its fragment means. Once its noise is gone, a fragment is taken to
choose the page if it begins with `!`, or has `=` or `/` in it. So `#page=3` and `#page=4` of one
document are two links, and pages that differ only by a plain `#word` are one. Either way, readers
get the first submission's fragment.

Short lists in src/site.stet stand in for the public suffix list, and get some names wrong. Each
subdomain of `go.to` counts as a site, and all the names under a suffix that isn't listed count as
one.

## Ranking

    freshness = 10,000 / (1 + age in days)²
    score     = votes × freshness × (100 − penalty) / 100

Age counts in whole minutes, and both lines round down. The page has the 30 highest scores, with at
most 3 from one site, and the newer link wins a tie. It leaves out duplicates, links with a penalty
of 100%, and a signed-in reader's hidden sites.

Each request ranks the links of the last 100 days, and older ones if those don't fill the page. That
took about 140 ms for 100,000 links. It keeps only the best 30 as it goes, and counts the rest.

## What's proved, and what's only tested

*Checked* means that the server tests a rule as it runs, and refuses a request that would break it.
The rules below share these gaps:

- **Routes.** The proofs about who may change saved data, and about what never changes, cover every
  route. A proof about one action, such as a vote or a page, covers the function that does the work.
  It's only tested that the route gives that function the right member, link and values, and sends
  back its answer.
- **Roles.** Signing in is only tested, and so is who counts as a moderator or the admin.
- **Votes and age.** It's only tested that a link is shown and ranked with the right votes and age:
  its group's if it's a kept link, and otherwise its own.
- **Sites.** The proofs go by the site that a link was saved with. Working that out from its address
  is only tested.
- **Trust.** The proofs trust the store's own code, and assume that this program wrote the data.
  They don't rule out a request that panics or runs out of time.

### One vote for each member
- **Proved:** A link's saved count of its own votes is the number of members who vote for it. A
  member changes only their own vote. A vote on an existing link is recorded, and a repeat changes
  nothing. A submission that succeeds counts as its member's vote. For a group's votes, see Merges.
- **Only tested:** That a valid submission or vote is accepted, also with races and crashes.

### Spellings of one address are one link
- **Proved:** A submission joins a link with the same tidied address if there is one, and never any
  other. An old link matches both as it was tidied when it was saved, and as it's tidied today.
- **Checked at each change:** No two links were saved in the same form.
- **Only tested:** Tidying itself: which addresses count as the same, and what address readers get.
  REVIEWS.md's lists for the owner have spellings that it still splits or merges.

### Age never raises a score
- **Proved:** A score is exactly what the formula above gives. While a link's votes, moderation and
  group stay the same, its score never rises.
- **Only tested:** That ages keep up with the machine's clock, also after a disk failure, and from
  the first reply after a start.

### A past page never changes
- **Proved:** Saved history is never rewritten. Whatever anyone does later, a page or an explanation
  for a past time stays the same, for a reader who hides the same sites. That includes its titles,
  merges, numbers and reasons.
- **Checked on every call:** No page is shown for a time at which a change could still be saved.
- **Only tested:** That a request for such a time waits. That the past survives crashes, a full disk
  and a clock that's set back. That a guest's pages from earlier builds are as those builds gave
  them.
- **Not covered:** The proof is about one build. Past pages are worked out afresh, so a release that
  changes the formula, the limits, the reasons' wording or what a hide covers changes them too.

### The page is fair
- **Proved:** It's in order, has no link twice and no duplicate, and has at most 30 links, with at
  most 3 from a site. It leaves a link out only if it's a duplicate, fully penalized, hidden, or
  beaten to every place that it could take. An explanation gives the link's position on that page,
  or a true cause for its absence, which for a duplicate is always `merged`.
- **Only tested:** The wording of the reasons, and their counts of links that were passed. That a
  flood of links doesn't use up a request's memory.

### Hidden sites
- **Proved:** A reader's page has no link from a site on their hidden list, or from a site directly
  under a hidden `asn.au`, `gouv.fr` or `workers.dev`. A member changes only their own list, and it
  makes no difference to anyone else's page or explanation.
- **Only tested:** That hiding a host puts the right site on the list, and hides no other site's
  links. That any link can be hidden by its host, even an old one that was saved under those three
  names, under one such as `www.gov.uk`, or with a host that's too long today. That an old hide
  covers its host's new links, and that any name on a list can be unhidden. That an explanation uses
  the reader's list, and that no other route reveals it to others.
- **Not covered:** Whether the time that a reply takes reveals what someone hides.

### Quotas
- **Proved:** The routes that submit, vote, withdraw, hide and unhide charge a quota before they
  save.
- **Only tested:** That it's the caller's quota, and its size: 1,000 submissions, votes and
  withdrawals a day, and 2,000 hides and unhides.

### Moderation
- **Proved:** Only a moderator changes a link's title or penalty, restarts its age, merges it or
  undoes that. A link's own age restarts only at a second chance, and it gets at most one. Only the
  admin appoints or dismisses a moderator.
- **Only tested:** That a penalty, second chance, appointment or dismissal takes effect.

### The admin's password
- **Proved:** The server doesn't listen until the step that sets it has succeeded.
- **Only tested:** That a start with a new one withdraws the old one and its sessions, also with
  crashes and a full disk, and changes nobody else's password, role or sessions.

### Merges
- **Proved:** Neither a merge nor an undo changes any vote, or any link's own title, age, penalty or
  second chance. A merge that succeeds is in force, and one that's refused or repeated changes
  nothing. After an undo, the link is no duplicate. A withdrawal removes the member's votes from the
  kept link and every duplicate that it lists. The functions that find a group's voters and its age
  follow the rules under "Merging duplicates".
- **Checked at each change:** A kept link and its duplicates name each other, and their saved votes
  and age aren't out of date.
- **Only tested:** That a group's saved count is the number of those voters. That an undo leaves
  every explanation as it would have been without the merge. Which merges are refused and how, and
  the order of `duplicates`.

### Titles
- **Proved:** A correction gives its link the new title, and leaves every other link's alone. It
  changes no vote, and no link's address, submitter, age, penalty, second chance or group. One for
  an unknown link, or to the title that the link has, changes nothing.
- **Only tested:** That a correction leaves every position, score and reason as it would have been.
  That a moderator's own vote, repeat submission, penalty or second chance leaves a title alone.
  Which titles are refused, and each refusal's status.

A page's proofs start at `page_for` in src/front.stet and in src/front_proofs.stet, and the rules about
stored data at `check_rules` in src/ledger.stet.
