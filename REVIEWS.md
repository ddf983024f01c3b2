# Reviews

## 2027-01-07, at 37642ff
**No bug found,** beyond the gaps that README.md and NOTES.md already name.

### For the owner to decide
Each of these was tried, and could hurt a player. The worst comes first.

1. **A layout that's canceled in a round's last instant can be given away.** Ann queues a layout, and
   sends her open one again up to 3 ms before the round ends, while Bo keeps reading the standings. In 7
   of the 29 cancellations that came in time, Bo saw her revision as 2, and then as 1 again. So he knows
   that she had one queued, though nothing of what it was. NOTES.md names this window, but its rule 13
   says "not even that there is one". It needs no slow disk. Either the window or the rule should change.
2. **One account can take about 130 MB, and accounts are cheap.** 100,000 raids, 5,000 of them with an
   `idempotency-key`, took the server from 19 to 150 MB in 4 minutes. README.md's 85 MB is for the raids
   alone. They also all land in the owner's list of raids, though only the first two paid anything. From
   the server's own machine, 600 accounts signed up in 6 seconds before one got 429.
3. **A second account can feed a player any number of points** outside a league. Each revision is a new
   purse, so switching between two easy layouts 10 times paid 30 points.
4. **Scouting is free once a purse is empty.** In a league, a raider who had paid out their 3 points
   watched 40 more turns for nothing, and took all 3 from the same layout in the next round. An owner
   has to revise each round to stop that.
5. **Time that's added late all goes to the current round.** With 24 hours added 10 minutes before the
   end of three one-hour rounds, the league stays in round 3. So the extra day has no new purses, and a
   revision gets `last_round`. That follows from the open question in NOTES.md.
6. **Setting the clock back reopens a season.** Five minutes after its end, with the clock set back by
   ten, a waiting raid scored and the host added an hour. That hour stays when the clock is put right.
7. **Names can mislead.** `аnn` with a Cyrillic а can sign up beside `Ann`, and anyone can sign up as
   `x@y.com` and be named in a league by it.

A smaller point: a fourth cat or crumb, a 13th beat, a 41st action and a cat that starts off the map all
get 400 with a clear message. README.md's "422 for a layout or a plan that's against the rules" could be
read to cover them.

### What was tried
All of it used the built server, except for 5 and 6 above, which used a simulated clock.
- 1,500 random layouts and 5,624 raids, against a model written for this review. Refusals, lengths of
  safe routes, frames, outcomes and points all agreed. A cat ate a crumb in 179 of the raids.
- README.md's commands. Odd and extreme `hours`, names, maps, plans and page tokens. Strangers, a
  logged-out token, and repeated or reused idempotency keys.
- Leagues with real 36-second rounds: a round that ends while the server is down, 20 extensions at once
  in round 2, and 8 plans at once for one raid. In 45 extensions at a round's end, no queued layout
  was given away.
- 32 players in one league at once, through five `kill -9`s, with retries. The points of 9,388 raids and
  299 added hours each counted once, and the ranks and pages were right.
- A second server on the same data, and a data file cut short, are both refused. A linked folder opens.
- With 100,000 raids and 600 pantries, lists took about 1 ms and a restart 0.6 s.
