# Ranked link front page

An HTTP service where the members of a community submit links and vote on them. It merges different
spellings of one address, ranks links by votes and age, and can show and explain the front page as
it was at any earlier moment. NOTES.md has the open questions and the smaller rules.

## Running it

    stet build
    ADMIN_NAME=admin ADMIN_PASSWORD='a long admin password' tmp/main

It listens on 127.0.0.1:8080 and saves to data/. `HOST`, `PORT` and `DATA` change those, and `HOSTS`
lists the names that it answers to. Sign up, and use the token that comes back:

    curl 127.0.0.1:8080/join --json '{"name": "ann", "password": "a long password"}'
    curl 127.0.0.1:8080/links -H "Authorization: Bearer $TOKEN" \
      --json '{"url": "https://example.com/kites?utm_source=mail", "title": "Box kites"}'
    curl 127.0.0.1:8080/front
    curl '127.0.0.1:8080/front?at=2027-01-01T12:00:00Z'

| Route | Who | What it does |
|-|-|-|
| `POST /join`, `POST /login` | anyone | Takes `name` and `password`, and returns a `token` |
| `GET /front?at=` | anyone | The front page with each position's `reasons`, now or at an RFC 3339 time |
| `GET /front/:id?at=` | anyone | One link's `position`, or why it's `left_out` |
| `GET /links?from=&limit=` | anyone | Every link, newest first. Pass a reply's `next` as `from` |
| `GET /links/:id` | anyone | One link |
| `POST /links` | member | Submits `url` and `title`, which is also a vote. 201 if it's new, 200 if it's a repeat |
| `PUT`, `DELETE /links/:id/vote` | member | Gives or withdraws a vote |
| `GET /hidden-sites` | member | The sites that they hide |
| `PUT`, `DELETE /hidden-sites/:host` | member | Hides or unhides that host's site |
| `POST /logout` | member | Ends the session |
| `PUT`, `DELETE /links/:id/penalty` | moderator | Sets a `percent` from 1 to 100 with a `reason`, or lifts it |
| `POST /links/:id/second-chance` | moderator | Starts the link's age again, once |
| `PUT /links/:id/merge` | moderator | Makes it a duplicate of the link `into`, with a `reason`, and returns that kept link |
| `DELETE /links/:id/merge` | moderator | Undoes that, and returns link `:id` |
| `PUT /links/:id/title` | moderator | Corrects its `title` from now on, and returns link `:id`. Earlier pages keep the title that they had |
| `PUT`, `DELETE /moderators/:name` | admin | Appoints or dismisses a moderator |
| `GET /healthz` | anyone | Says that the server is up |

## Merging duplicates

Tidying can't know that `youtu.be/abc` is `youtube.com/watch?v=abc`, so a moderator can merge one
into the other. The *kept link* and its *duplicates*, at most 50, are a *group*.

The kept link lists its `duplicates`, and has a vote for each member who votes for any link of the
group. It ages from the group's earliest second chance, or else its earliest submission. A duplicate
is on no front page, but can still be read, with its own numbers and `merged_into`. Each vote stays
with the link that it was given to, so after an undo the link stands by its own. A withdrawal takes
a member's votes from the whole group.

A moderator can freshen an old link more than once, by merging into it a link that has had a second
chance, and later undoing that and merging in another. Moderators are trusted with that.

Each change to a group counts its voters again. That took 10 to 15 ms for 51 links with 500 votes
each.

## Warnings for the operator

**Anyone may sign up.** One person can have many accounts, each with its own vote and quotas, and no
route disables one. One address may make 600 at once, and so submit 450,000 links in two minutes.
Those would fill the page, and make each request for it take about 0.7 s for 100 days.

**The machine's clock is believed.** If it's a year ahead for just two seconds, every link fades, and
new ones don't age for a year. Only restoring a backup undoes that.

**A build from before merges can't open data that this one has written.** Nor can one from before
title corrections, once a title has been corrected. Going back takes a backup.

## Limits of tidying

An address can't settle what its fragment means. Once its noise is gone, a fragment is taken to
choose the page if it begins with `!`, or has `=` or `/` in it. So `#page=3` and `#page=4` of one
document are two links, and pages that differ only by a plain `#word` are one. Either way, readers
get the first submission's fragment.

Short lists in src/site.stet stand in for the public suffix list, and get some names wrong. Each
subdomain of `go.to` counts as a site, and all the names under a suffix that isn't listed count as
one.

## Ranking

    freshness = 10,000 / (1 + age in days)²
    score     = votes × freshness × (100 − penalty) / 100

Age counts in whole minutes, and both lines round down. The page has the 30 highest scores, with at
most 3 from one site, and the newer link wins a tie. It leaves out duplicates, links with a penalty
of 100%, and a signed-in reader's hidden sites.

Each request ranks the links of the last 100 days, and older ones if those don't fill the page. That
took about 140 ms for 100,000 links. It keeps only the best 30 as it goes, and counts the rest.

## What's proved, and what's only tested

The proofs about stored data cover every route. They take the store's own code on trust, are about
calls that return, and assume that the data was written by this program. A proof about a reply stops
at the value that a handler's helper builds. Signing in, calling that helper and writing the JSON
are only tested.

| Rule | Proved | Only tested, or checked as it runs |
|-|-|-|
| One vote for each member | A link's own recorded votes are the number of members who vote for it, and a member changes only their own vote. A vote on an existing link is recorded, and a repeat changes nothing. A submission that succeeds leaves its member's vote | That the routes accept a valid submission or vote, also with races and crashes |
| Spellings are merged | Given an address's tidied form, a submission joins a link that was saved in that form or that tidies to it today, if there is one, and never another. Respelling the percent escapes in a path's segment or a parameter loses nothing | Which addresses count as the same, on generated spellings and a second copy of the tracking names, and which site each is from. The store checks at each change that no two links were saved in the same form |
| Age never raises a score | A score is exactly what the formula above gives. With its votes, moderation and group unchanged, it's never higher at a later time | That ages keep up with the machine's clock, also after a disk failure |
| A past page never changes | No change edits a link, or the history up to the latest time that was saved. After any number of changes, a page or a link's explanation for such a time is the same, numbers and reasons included, for a reader who hides the same sites. Each link is shown as it was at that time, title and merges included, and no route can build a page or a link's view for a later one | That a request waits until its time is final. If it didn't, a check on every call would refuse it. That what was saved survives crashes, a full disk and a clock that's set back. That pages from before merges or corrections existed are as the old builds gave them |
| The page is fair | It's in order, has no link twice and no duplicate, and has at most 30 with at most 3 from a site. Of all the links there were, it leaves one out only if it's a duplicate, fully penalized, hidden, or beaten to every place that it could take. An explanation gives the link's position on that page, or a true cause for its absence, which for a duplicate is always `merged` | The wording of the reasons, and their counts of links that were passed. Pages, counts and explanations are compared with a slow model. That a flood of links doesn't use up a request's memory |
| Hidden sites | A reader's page has no link from a site that they've saved as hidden, or from a site directly under a hidden `asn.au`, `gouv.fr` or `workers.dev`. A member changes only their own. What one member hides makes no difference to anyone else's page or explanation, or to a refusal of one | That hiding a host saves its site, that any new link can be hidden, that a link which was saved with one of those three sites can be hidden by its host, that hiding any other name hides only its own links, that an explanation uses the reader's hidden sites, and that no other route reveals them. Timing is neither proved nor tested |
| Quotas | The routes for links, votes and hidden sites save only after charging a quota | That it's the caller's quota, and its size: 1,000 submissions, votes and withdrawals a day, and 2,000 hides and unhides |
| Moderation | Only a moderator changes a link's title or penalty, restarts its age, merges it or undoes that. Its own age restarts only at a second chance, and it gets at most one. The route that sets a role does so only for the admin | That a moderator's valid request takes effect |
| Merges | Neither a merge nor an undo changes any vote, or any link's own title, age, penalty or second chance. A merge that succeeds is in force, one that's refused or repeated changes nothing, and after an undo the link is no duplicate. A withdrawal removes the member's votes from the kept link and every duplicate that it lists. When a group is worked out, its voters are just the members who vote for one of its links, and its age is from the earliest second chance, or else the earliest submission | The store checks at each change that a kept link and its duplicates name each other, and that the group's saved votes and age are up to date. Tested: that a kept link shows those, that an undo leaves every explanation as it would have been, which merges are refused and how, and the order of `duplicates` |
| Titles | A change that corrects a title changes no member's vote, and no link's address, submitter, penalty, second chance, group or the time that it ages from. A correction of an existing link gives it that title, and leaves every other link's alone. One for an unknown link, or to the title that the link has, changes nothing | That a correction leaves every position, score and reason as it would have been. That a moderator's own vote, repeat submission, penalty or second chance leaves a title alone. Which titles are refused, and each refusal's status |

A page's proofs start at `page_for` in src/front.stet and in src/front_proofs.stet, and the rules about
stored data at `check_rules` in src/ledger.stet.
