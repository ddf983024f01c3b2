# Notes

## Open questions about the spec
None.

## What must always hold
1. I'm never sent to raid a pantry that can't be robbed within the turn limit.
2. A cat never sees me through furniture.
3. A mouse never slips past my cat by swapping squares with it.
4. My raid is played once, on the layout that I watched, and both sides get the same replay.
5. A raider learns only the turns that they watched or played. Nobody else sees my patrols, and
   nobody but the two of us sees a raid.
6. Nobody gets more furniture than the host allowed, or plays after the season has ended.
7. Points come only from raids, and one raider's raids on one revision never pay out more than three.
   In a league, that's their raids on one pantry in one round. A theft never pays the owner.
8. My old raids replay as they did when they were played, whatever a later release changes.
9. A failed raid pays the owner 1 point if it lasted 6 turns or fewer, and 2 if it lasted longer, or
   what's left of the purse if that's less. It never pays its raider.
10. The points that a raid has paid never change.
11. Only a league's players furnish, raid or score in it.
12. All raids on a league's pantry in one round face the same layout, and each is played in that round
    or never.
13. Nobody but me learns anything of my queued layout before it opens, not even that there is one,
    however late I send it or the disk fails.
14. Only a season's host can move its end, only while it's running, and only to a later time.
15. A season's name, host, budget, players and number of rounds never change.
16. Adding time to a league never changes which round it's in, moves a round that has ended or cuts one
    short. Its last round ends with the season.
17. While the clock is right, a league's targets never go back a round, and a pantry shows one revision
    throughout each round, even across a restart.
18. No reply shows a round or a season as ended, a raid as lapsed or a layout as open, if a restart could
    take that back. A healthy disk refuses no read for this.
19. If no page says `changed`, paging through the standings shows every player exactly once.

## Other rules
- Anyone may sign up, host a season and play in any season that isn't a league.
- A safe route uses no crumbs, so a pantry that only a crumb can crack is refused.
- An owner may revise while a raid waits, and that raid keeps its layout.
- Outside a league, each raider has a purse of 3 on each revision. Going back to an earlier layout is a
  new revision with a new purse, since a shared purse would tell the raider that the hidden beats were
  the same.
- A raid lasts until the last turn in its replay, however long its plan is, however it ends and
  wherever the mouse spent the time.
- A raid is scored when it's played, by the rule of that day. So a long failed raid from an earlier
  release may have paid 1, and one that has been waiting since then pays by today's rule.
- A season's end is read from the server's clock, so setting that back opens the season again.
- A layout doesn't record which rules it opened under. Old raids must still replay as they did.
- A season starts when it's made. Its budget is 0 to 1,000, its length is 1 to 87,600 hours at first,
  and its name has 1 to 80 characters. The host may play too.
- A new season's name gets 400 if it's all white space, or holds a control character (U+0000 to U+001F,
  or U+007F to U+009F). White space is Unicode's, which leaves out zero-width characters such as U+200B.
  Any other name is kept exactly as sent, and a saved season keeps whatever name it has.
- The limit on adding time counts from now, so a season may come to last more than 87,600 hours in all.
- When time is added to a league, a round that has ended keeps its end, and the current one takes up the
  slack.
- Adding time to a league puts off its next round, and so the opening of any queued layout.
- A round that was over when time was added keeps its end for good, even if the clock is then set back.
- After a season ends, its standings and raids can still be read. A raid that was only watched stays
  unplayed, and scores nothing.
- A refused layout leaves the pantry open with the one that it had. Sending the current layout again
  isn't a revision.
- A raider has one playable raid on a pantry at a time, and watching again returns it. To give it up,
  send an empty plan, which counts as a failed raid of 0 turns. The owner can see it too.
- A plan that steps into a wall or a crate is refused, even if the raid would have ended by then, and
  the raid goes on waiting. Other actions after its end aren't played, but both sides see the whole plan.
- Once a purse's three points are paid out, a raider may still raid it, for nothing.
- At turn 0 a cat faces the way of its first beat.
- Cats may share a square, and don't block each other's sight. The cheese and crumbs don't either.
- A cat notices a crumb from the turn after it's dropped, and eats one that it's standing on. If
  another cat eats the crumb first, it turns back. A crumb under a stool or in the hole is wasted.
- Replays are worked out from the saved layout and plan. If one ever ended differently from its
  saved outcome, that raid and its comic would get 500. The list and the standings would still work.
  One that only went differently on the way would be shown.
- Every member can see each pantry's points and revision number, and so can tell that it was revised,
  or that a raid on it paid out. A gain of 2 for its owner tells them that the raid was a long one.
- Players with equal points share a rank.
- A player's name is shown to every member. It may look like an email address, but nothing checks
  whose that is.
- Accounts can't be deleted or renamed. A member may host 1,000 seasons, open 10,000 layouts and make
  100,000 raids in all. A queued layout counts until it's replaced or canceled, and a lapsed raid counts.
- A write that repeats an `idempotency-key` header within a day gets the first reply. But one that was
  refused runs again under its key, and signing up and logging in ignore the header. A member may use
  5,000 keys in a day, and then a new one gets 429. Writes without a key still work.
- A host names a league's players without asking them. A player needs no pantry to see their targets.
- A refusal's sentence counts players, patrols, beats and turns from 1. Coordinates, and paths such as
  `patrols[0].start.x`, count from 0.
- A bad map or patrol gets 422 before the season is looked at. The other refusals of a layout come in
  this order: `season_over`, `not_in_league`, `no_safe_route`, `over_budget`, `last_round`.
- A plan for a raid that was played gets `already_played`, even after its round or its season.
- Targets get 404 in a season that isn't a league, even once it has ended.
- Setting the clock back returns a league to an earlier round, with that round's layouts, purses and
  unplayed raids. A pantry that was revised or watched in a later round can't be revised until the
  clock is there again, and its owner gets 409 `round_over`. So does the plan of a later round's raid.
- A write belongs to the round in which it gets its turn, and reads see it once it's on disk.
- Every write to a season holds back the same reads, whatever it is and whoever sent it. So a wait or a
  503 doesn't say that a layout was queued or canceled.
