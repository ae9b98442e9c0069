# Ranked link front page

An HTTP service where the members of a community submit links and vote on them. It merges different
spellings of one address, ranks links by votes and age, and can show and explain the front page as
it was at any earlier moment. NOTES.md has the open questions and the smaller rules.

## Running it

    stet build
    ADMIN_NAME=admin ADMIN_PASSWORD='a long admin password' tmp/main

It listens on 127.0.0.1:8080 and saves to data/. `HOST`, `PORT` and `DATA` change those, and `HOSTS`
lists the names that it answers to. Sign up, and use the token that comes back:

    curl 127.0.0.1:8080/join --json '{"name": "ann", "password": "a long password"}'
    curl 127.0.0.1:8080/links -H "Authorization: Bearer $TOKEN" \
      --json '{"url": "https://example.com/kites?utm_source=mail", "title": "Box kites"}'
    curl 127.0.0.1:8080/front
    curl '127.0.0.1:8080/front?at=2027-01-01T12:00:00Z'

| Route | Who | What it does |
|-|-|-|
| `POST /join`, `POST /login` | anyone | Takes `name` and `password`, and returns a `token` |
| `GET /front?at=` | anyone | The front page with each position's `reasons`, now or at an RFC 3339 time |
| `GET /front/:id?at=` | anyone | One link's `position`, or why it's `left_out` |
| `GET /links?from=&limit=` | anyone | Every link, newest first. Pass a reply's `next` as `from` |
| `GET /links/:id` | anyone | One link |
| `POST /links` | member | Submits `url` and `title`, which is also a vote. 201 if it's new, 200 if it's merged |
| `PUT`, `DELETE /links/:id/vote` | member | Gives or withdraws a vote |
| `GET /hidden-sites` | member | The sites that they hide |
| `PUT`, `DELETE /hidden-sites/:host` | member | Hides or unhides that host's site |
| `POST /logout` | member | Ends the session |
| `PUT`, `DELETE /links/:id/penalty` | moderator | Sets a `percent` from 1 to 100 with a `reason`, or lifts it |
| `POST /links/:id/second-chance` | moderator | Starts the link's age again, once |
| `PUT`, `DELETE /moderators/:name` | admin | Appoints or dismisses a moderator |
| `GET /healthz` | anyone | Says that the server is up |

## Ranking

    freshness = 10,000 / (1 + age in days)²
    score     = votes × freshness × (100 − penalty) / 100

Age counts in whole minutes, and both lines round down. The page has the 30 highest scores, with at
most 3 from one site, and the newer link wins a tie. It leaves out links with a penalty of 100%, and
a signed-in reader's hidden sites.

Each request ranks the links of the last 100 days, and older ones if those don't fill the page. That
took about 20 ms for 20,000 links, and 90 ms for 100,000.

## What's proved, and what's only tested

The proofs about stored data cover every route, and take the store's own code on trust.

| Rule | Proved | Only tested |
|-|-|-|
| One vote for each member | A link's recorded votes are the number of members who vote for it, and a member changes only their own vote | That a submission or a vote is counted, also with races and crashes |
| Spellings are merged | Nothing. The store checks at each change that no two links have the same tidied address | Which addresses count as the same, and which site each is from |
| Age never raises a score | With its votes and moderation unchanged, a link's score is never higher at a later time | The formula's exact numbers |
| A past page never changes | Links are never edited, and history is only added after the latest time that was saved. A link's votes and moderation at a time depend only on its history up to then | That a page is built from just that history, and only for a time that's been saved. It's compared with a slow model, and tried with crashes and a clock that's set back |
| The page is fair | Given the scored links, it's in order, has at most 30 with at most 3 from a site, and leaves one out only if it's fully penalized, hidden, or beaten to every place that it could take | Finding the links to score, and the reasons that are given |
| Hidden sites | The page has no link from the hidden sites that it's given, and a member changes only their own | That it's given that reader's, and that nobody else can tell what they are |
| Moderation | Only a moderator changes a link's penalty or restarts its age | One second chance for each link, and that only the admin appoints moderators |
