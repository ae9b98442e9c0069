# Notes

## Open questions
The spec leaves these open. Each says what the program does until the owner decides otherwise.

- **Which hidden sites apply to a past page?** Those that the reader hides today, so that they're
  never shown one. The other links keep the order that they had. A request that isn't signed in
  gets the past page with nothing hidden.
- **What makes a link "overlooked"?** The moderator judges that. The program only insists that a
  link gets one second chance.
- **Should a repeat submission make an old link new again?** It doesn't. It adds a vote, and the
  link keeps its age until a moderator gives it a second chance.
- **Who is a member?** Anyone who signs up. Nothing stops one person from having several accounts,
  each with its own vote.

## Rules that must always hold
1. I count for at most one vote on a link, however often and under whatever spelling I submit it or
   vote for it.
2. Spellings of one address are one link, and two different pages are never merged.
3. A link's score never rises just because time has passed.
4. A past front page never changes, whatever anyone does later.
5. No site has more than its share of a front page.
6. I never see a site that I've hidden on my front page, and nobody else can see or change what I
   hide.
7. Only a moderator can penalize a link or give it a second chance.
