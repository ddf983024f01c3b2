# Notes

## Open questions about the spec
None.

## What must always hold
1. I'm never sent to raid a pantry that can't be robbed within the turn limit.
2. A cat never sees me through furniture.
3. A mouse never slips past my cat by swapping squares with it.
4. My raid is played once, on the layout that I watched. Both sides get the same replay, and no later
   release changes it.
5. A raider learns only the turns that they watched or played. Nobody else sees my patrols, and
   nobody but the two of us sees a raid.
6. Nobody but me learns anything of my queued layout before it opens, not even that there is one,
   however late I send it or the disk fails.
7. Nobody gets more furniture than the host allowed, or plays after the season has ended. Only a
   league's players furnish, raid or score in it.
8. Points come only from raids, and what a raid has paid never changes. One raider's raids on one
   revision never pay out more than three. In a league, that's their raids on one pantry in one round.
9. A theft never pays the owner, and a failed raid never pays its raider. It pays the owner 1 point if
   it lasted 6 turns or fewer, and 2 if it lasted longer, or what's left of the purse if that's less.
10. All raids on a league's pantry in one round face the same layout, and each is played in that round
    or never.
11. A season's name, host, budget, players and number of rounds never change. Only its host can move its
    end, only while it's running, and only to a later time.
12. Adding time to a league never changes which round it's in, moves a round that has ended or cuts one
    short. Its last round ends with the season.
13. While the clock is right, nothing takes back an ending that a reply has shown, not even a restart. A
    round or a season stays ended, a raid stays lapsed, and a league's pantry shows one revision
    throughout each round. A healthy disk refuses no read for this.
14. If no page says `changed`, paging through the standings shows every player exactly once.

## Other rules

### Members
- Accounts can't be deleted or renamed. A player's name is shown to every member. It may look like an
  email address, but nothing checks whose that is.
- A member may host 1,000 seasons, open 10,000 layouts and make 100,000 raids in all. A queued layout
  counts until it's replaced or canceled, and a lapsed raid counts.
- A write that repeats an `idempotency-key` header within a day gets the first reply, and a different
  write under that key gets 409 `key_reused`. But one that was refused runs again under its key, and
  signing up and logging in ignore the header. A member may use 5,000 keys in a day, and then a new one
  gets 429. Writes without a key still work.

### Seasons
- A season starts when it's made, and its host may play too. Its budget is 0 to 1,000. Its length is 1 to
  87,600 hours at first, and added time may take it past that.
- A new season's name has 1 to 80 characters. It gets 400 if it's all white space, or holds a control
  character (U+0000 to U+001F, or U+007F to U+009F). White space is Unicode's, which leaves out
  zero-width characters such as U+200B. Any other name is kept exactly as sent, and so is any that an
  older release saved.
- After a season ends, its standings and raids can still be read. A raid that was only watched stays
  unplayed, and scores nothing.
- Every member can see each pantry's points and revision number, and so can tell that it was revised,
  or that a raid on it paid out. A gain of 2 for its owner tells them that the raid was a long one.
- Players with equal points share a rank.

### Layouts and cats
- A refused layout leaves the pantry open with the one that it had. Sending the current layout again
  isn't a revision.
- At turn 0 a cat faces the way of its first beat.
- Cats may share a square, and don't block each other's sight. The cheese and crumbs don't either.
- A cat notices a crumb from the turn after it's dropped, and eats one that it's standing on. If
  another cat eats the crumb first, it turns back. A crumb under a stool or in the hole is wasted.

### Raids
- A raider has one playable raid on a pantry at a time, and watching again returns it. To give it up,
  send an empty plan, which counts as a failed raid of 0 turns. The owner can see it too.
- A plan that steps into a wall or a crate is refused, even if the raid would have ended by then, and
  the raid goes on waiting. Other actions after its end aren't played, but both sides see the whole plan.
- Once a purse's three points are paid out, a raider may still raid it, for nothing.
- A raid is scored when it's played, so one that has waited since an older release pays by today's rule.
- Replays are worked out from the saved layout and plan. If one ever ended differently from its
  saved outcome, that raid and its comic would get 500. The list and the standings would still work.
  One that only went differently on the way would be shown.

### Leagues
- A host names a league's players without asking them. A player needs no pantry to see their targets.
- Added time puts off the next round, and so the opening of any queued layout.

### Refusals
- A bad map or patrol gets 422 before the season is looked at. The other refusals of a layout come in
  this order: `season_over`, `not_in_league`, `no_safe_route`, `over_budget`, `last_round`.
- A plan for a raid that was played gets `already_played`, even after its round or its season.
- Targets get 404 in a season that isn't a league, even once it has ended.
- A refusal's sentence counts players, patrols, beats and turns from 1. Coordinates, and paths such as
  `patrols[0].start.x`, count from 0.

### The clock and the disk
- Setting the server's clock back can open a season again, or return a league to an earlier round, with
  that round's layouts, purses and unplayed raids. A pantry that was revised or watched in a later round
  can't be revised until the clock is there again, and a later round's raid can't be played. Both get 409
  `round_over`. A round that was over when time was added keeps its end, wherever the clock is set.
- A write belongs to the round in which it gets its turn, and reads see it once it's on disk.
- Every write to a season holds back the same reads, whatever it is and whoever sent it. So a wait or a
  503 doesn't say that a layout was queued or canceled.
