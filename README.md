# Ranked link front page

This is an HTTP service that gives a hobby community a front page of links. Members submit links and
vote on them, and moderators can penalize a link or give it a second chance. The service treats
different spellings of one address as one link, and ranks links by their votes and age. It gives the
reasons for each position, and can show the page as it was at any earlier moment.

NOTES.md has the rules that must always hold, and the smaller ones that aren't here.

## Running it

Build the server and start it:

    stet build
    ADMIN_NAME=admin ADMIN_PASSWORD='a long admin password' tmp/main

It listens on 127.0.0.1:8080 and saves to data/. `HOST`, `PORT` and `DATA` change those, and `HOSTS`
lists the names that it answers to.

The rest of this example needs curl and jq, a second terminal, and a server with no data yet. Ann
and Bob sign up, and Ann submits two links:

    API=127.0.0.1:8080
    ANN=$(curl -s $API/join --json '{"name": "ann", "password": "a long password"}' | jq -r .token)
    BOB=$(curl -s $API/join --json '{"name": "bob", "password": "a long password"}' | jq -r .token)
    KITES=$(curl -s $API/links -H "Authorization: Bearer $ANN" \
      --json '{"url": "https://example.com/kites?utm_source=mail", "title": "Kites"}' | jq -r .id)
    curl -s -o /dev/null $API/links -H "Authorization: Bearer $ANN" \
      --json '{"url": "https://example.org/knots", "title": "Knots"}'

Ask for the front page, and note its time:

    SHOW='.entries[] | "\(.position). \(.link.title), \(.link.url)", "   " + .reasons[]'
    curl -s $API/front | jq -r "$SHOW"
    EARLIER=$(curl -s $API/front | jq -r .at)

That prints each link with its reasons:

    1. Knots, https://example.org/knots
       It has 1 vote.
       It was submitted 0 minutes ago, so each vote is worth 10000.
       Its score of 10000 is the best of the links that can be shown.
    2. Kites, https://example.com/kites
       It has 1 vote.
       It was submitted 0 minutes ago, so each vote is worth 10000.
       Its score of 10000 ties with the link above, which is newer.

Now Bob votes for Kites. Ask for the page as it is, and as it was:

    curl -s -o /dev/null -X PUT $API/links/$KITES/vote -H "Authorization: Bearer $BOB"
    curl -s $API/front | jq -c '[.entries[].link | {title, votes}]'
    curl -s "$API/front?at=$EARLIER" | jq -c '[.entries[].link | {title, votes}]'

His vote has lifted Kites to the top, and hasn't changed the earlier page:

    [{"title":"Kites","votes":2},{"title":"Knots","votes":1}]
    [{"title":"Knots","votes":1},{"title":"Kites","votes":1}]

## Routes

| Route | Who | What it does |
|-|-|-|
| `POST /join`, `POST /login` | anyone | Takes `name` and `password`, and returns a `token` |
| `GET /front?at=` | anyone | The front page with each position's `reasons`, now or at an RFC 3339 time |
| `GET /front/:id?at=` | anyone | One link's `position`, or why it's `left_out` |
| `GET /links?from=&limit=` | anyone | Every link, even a buried or hidden one, newest first. Pass a reply's `next` as `from` |
| `GET /links/:id` | anyone | One link |
| `POST /links` | member | Submits `url` and `title`, which is also a vote. 201 if it's new, 200 if it's a repeat |
| `PUT`, `DELETE /links/:id/vote` | member | Gives or withdraws a vote |
| `GET /hidden-sites` | member | The sites that they hide |
| `PUT`, `DELETE /hidden-sites/:host` | member | Hides or unhides that host's site |
| `POST /logout` | member | Ends the session |
| `PUT`, `DELETE /links/:id/penalty` | moderator | Sets a `percent` from 1 to 100 with a `reason`, or lifts it |
| `POST /links/:id/second-chance` | moderator | Starts the link's age again, once |
| `PUT /links/:id/merge` | moderator | Makes it a duplicate of the link `into`, with a `reason`, and returns that kept link |
| `DELETE /links/:id/merge` | moderator | Undoes that, and returns link `:id` |
| `PUT /links/:id/title` | moderator | Corrects its `title` from now on, and returns link `:id`. Earlier pages keep the title that they had |
| `PUT`, `DELETE /moderators/:name` | admin | Appoints or dismisses a moderator |
| `GET /healthz` | anyone | Says that the server is up |

In any 24 hours, a member may make 1,000 submissions, votes and withdrawals, and apart from those,
2,000 hides and unhides.

## Ranking

    freshness = 10,000 / (1 + age in days)²
    score     = votes × freshness × (100 − penalty) / 100

Age counts in whole minutes, and both lines round down. The page has the 30 highest scores, with at
most 3 from one site, and the newer link wins a tie. It leaves out duplicates, links with a penalty
of 100%, and a signed-in reader's hidden sites.

Each request ranks the links of the last 100 days, and older ones if those don't fill the page. That
took about 140 ms for 100,000 links. It keeps only the best 30 as it goes, and counts the rest.

## Merging duplicates

No address is ever fetched, so tidying can't know that `youtu.be/abc` is `youtube.com/watch?v=abc`.
A moderator can merge one into the other. The *kept link* and its *duplicates*, at most 50, are a
*group*.

The kept link lists its `duplicates`, and has a vote for each member who votes for any link of the
group. It ages from the group's earliest second chance, or else its earliest submission. A duplicate
is on no front page, but can still be read, with its own numbers and `merged_into`. Each vote stays
with the link that it was given to, so after an undo the link stands by its own. A withdrawal takes
a member's votes from the whole group.

A moderator can freshen an old link more than once, by merging into it a link that has had a second
chance, and later undoing that and merging in another. Moderators are trusted with that.

Each change to a group counts its voters again. That took 10 to 15 ms for 51 links with 500 votes
each.

## Changing the admin's password

1. Stop the server.
2. Start it with the same `ADMIN_NAME` and a new `ADMIN_PASSWORD`. From its first reply on, the old
   password gets 401, and so does every session that it opened.
3. Put the new password wherever the server's settings are kept, or remove both settings. A later
   start with the old one would bring it back.
4. If the old one leaked, log in and undo what was done with it. Moderators who were appointed with
   it stay until they're dismissed. If there are several admins, each has a password of their own.

The server refuses to start, and says why, if the password is under 8 characters or over 4,096
bytes, is a very common one, has a control character, or is new and can't be saved, as on a full
disk. Until a start with it succeeds, assume that the old one is still the admin's. Nothing changes
if either setting is unset, or if the name is a member's or a moderator's. A name that nobody has
adds another admin.

## Warnings for the operator

**Anyone may sign up.** One person can have many accounts, each with its own vote and quotas, and no
route disables one or deletes a link. One address may make 600 at once, and so submit 450,000 links
in two minutes. Those would fill the page, and make each request for it take about 0.7 s for 100
days.

**The machine's clock is believed.** If it's a year ahead for just two seconds, every link fades,
and new ones don't age for a year. Only restoring a backup undoes that.

**A harmful title can still be read on past pages.** A correction or a penalty only applies from
then on. Anyone who asks for the page or the link's explanation at an earlier time gets the old
title.

**A build from before merges can't open data that this one has written.** Nor can one from before
title corrections, once a title has been corrected, or one that couldn't change the admin's
password, once this one has started with `ADMIN_PASSWORD`. Going back takes a backup.

## Known limits

- A malformed token gets a guest's page, with nothing hidden. A bad `from` gets the first links, and
  an empty `at` gets the current page, with no error.
- A title can be invisible, and a member's name can look like another's.
- Short lists in src/site.stet stand in for the public suffix list, and get some names wrong. Each
  subdomain of `go.to` counts as a site, and hiding `chess.on.ca` hides all of `on.ca`. Hiding a
  shared name such as `substack.com` hides nothing under it.
- Once its noise is gone, a fragment is taken to choose the page if it begins with `!`, or has `=`
  or `/` in it. So `#page=3` and `#page=4` of one document are two links, and pages that differ only
  by a plain `#word` are one. Either way, readers get the first submission's fragment.
- Some spellings stay apart, such as `?id=7?utm_source=x`, `#_=_`, `#/kites/`, or parameters that
  are reordered across `;`. So a buried link can come back with `#x=1`.
- A real parameter that looks like tracking, such as `utm_zone`, is lost.
- A link's `url` has its escapes written out, so it can be too long to submit again.

## What's proved, and what's only tested

`stet prove --thorough` proves the claims, and `stet test --thorough --scripts` runs the tests. The
proofs about pages start at `page_for` in src/front.stet, and the rules about stored data are in
src/ledger_rules.stet and src/state.stet.

### Proved

- **Votes.** A link's saved count of its own votes is the number of members who vote for it. A
  member changes only their own vote. A vote for an existing link is recorded, a submission that
  succeeds counts as one, and voting again changes nothing.
- **Repeats.** A submission joins a link with the same tidied address if there is one, and never any
  other. An old link matches both as it was saved, and as it's tidied today.
- **Scores.** A score is exactly what the formula gives. It never rises while the link's votes,
  moderation and group stay the same.
- **The past.** Saved history is never rewritten. Whatever anyone does later, a past page or
  explanation stays the same, for a reader who hides the same sites.
- **The page.** It's in order, and has at most 30 links, at most 3 from a site, and none twice. It
  has no duplicate, fully penalized link or hidden link, and leaves out any other only if better
  links took every place that it could take. An explanation gives the link's position, or a true
  cause for its absence, which for a duplicate is always `merged`.
- **Hiding.** A reader's page has no link from a site on their list, or from one directly under a
  hidden `asn.au`, `gouv.fr` or `workers.dev`. A member changes only their own list, and it makes no
  difference to anyone else's page or explanation.
- **Roles.** Only a moderator changes a link's title or penalty, restarts its age, merges it or
  undoes that. A link's own age restarts only at its one second chance. Only the admin appoints or
  dismisses a moderator.
- **Merges.** Neither a merge nor an undo changes any vote, or any link's own title, age, penalty or
  second chance. Each takes effect if it succeeds, and a refused or repeated merge changes nothing.
  A withdrawal removes the member's votes from the kept link and every duplicate that it lists. The
  functions that find a group's voters and age follow the rules under "Merging duplicates".
- **Titles.** A correction gives its link the new title, and leaves every other link's alone. It
  changes no vote, and no link's address, submitter, age, penalty, second chance or group.
- **Quotas and starts.** The routes that submit, vote, withdraw, hide and unhide charge a quota
  before they save. The server doesn't listen until the step that sets the admin's password has
  succeeded.

### Checked as the server runs

The server refuses a change that would save two links in the same form, leave a kept link and its
duplicates not naming each other, or leave a group's saved votes or age out of date. It also checks
on every call that no page is shown for a time at which a change could still be saved.

### Only tested

Everything else is only tested. These are the gaps that matter most:

- The proofs about who may change saved data, and about what never changes, cover every route. A
  proof about one action, such as a vote or a page, covers just the function that does the work.
  Only tests show that a route gives it the right member, link and values, and sends back its
  answer.
- Signing in is only tested, and so are who counts as a moderator or the admin, whose quota is
  charged and how large it is, and the withdrawal of an old admin password and its sessions.
- Tidying is only tested: which addresses are the same, what address readers get, and which site a
  link is saved with. The proofs go by that saved site. Which site a hide puts on the list is only
  tested too, and so is the rest of how old links and hides match new ones.
- Only tests show that a link is shown and ranked with the right votes and age, which for a kept
  link are its group's. The same goes for the wording of the reasons, and their counts of links
  passed.
- Only tests show that a valid submission, merge, penalty or second chance is accepted, and that an
  undo or a correction leaves every position and reason as it would have been.
- Races, crashes, a full disk and a clock that's set back are only tested. So are ages keeping up
  with the clock, a page's memory in a flood of links, and data that earlier builds wrote.

The proofs trust the store's own code, and assume that this program wrote the data. They don't rule
out a request that panics or runs out of time, and nothing checks whether a reply's timing reveals
what someone hides. They're also about one build: past pages are worked out afresh, so a release
that changes the formula, the limits, the reasons' wording or what a hide covers changes them too.
