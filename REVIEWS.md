# Reviews

## 2027-01-07, at 37642ff
**No bug found,** beyond the gaps that README.md and NOTES.md already name.

### For the owner to decide
Each of these was tried, and could hurt a player. The worst comes first.

1. **A layout that's canceled in a round's last instant can be given away.** Ann queues a layout, and
   sends her open one again up to 3 ms before the round ends, while Bo keeps reading the standings. In 7
   of the 29 cancellations that came in time, Bo saw her revision as 2, and then as 1 again. So he knows
   that she had one queued, though nothing of what it was. NOTES.md names this window, but its rule 13
   says "not even that there is one". It needs no slow disk. Either the window or the rule should change.
2. **One account can take about 130 MB, and accounts are cheap.** 100,000 raids, 5,000 of them with an
   `idempotency-key`, took the server from 19 to 150 MB in 4 minutes. README.md's 85 MB is for the raids
   alone. They also all land in the owner's list of raids, though only the first two paid anything. From
   the server's own machine, 600 accounts signed up in 6 seconds before one got 429.
3. **A second account can feed a player any number of points** outside a league. Each revision is a new
   purse, so switching between two easy layouts 10 times paid 30 points.
4. **Scouting is free once a purse is empty.** In a league, a raider who had paid out their 3 points
   watched 40 more turns for nothing, and took all 3 from the same layout in the next round. An owner
   has to revise each round to stop that.
5. **Time that's added late all goes to the current round.** With 24 hours added 10 minutes before the
   end of three one-hour rounds, the league stays in round 3. So the extra day has no new purses, and a
   revision gets `last_round`. That follows from the open question in NOTES.md.
6. **Setting the clock back reopens a season.** Five minutes after its end, with the clock set back by
   ten, a waiting raid scored and the host added an hour. That hour stays when the clock is put right.
7. **Names can mislead.** `аnn` with a Cyrillic а can sign up beside `Ann`, and anyone can sign up as
   `x@y.com` and be named in a league by it.

A smaller point: a fourth cat or crumb, a 13th beat, a 41st action and a cat that starts off the map all
get 400 with a clear message. README.md's "422 for a layout or a plan that's against the rules" could be
read to cover them.

### What was tried
All of it used the built server, except for 5 and 6 above, which used a simulated clock.
- 1,500 random layouts and 5,624 raids, against a model written for this review. Refusals, lengths of
  safe routes, frames, outcomes and points all agreed. A cat ate a crumb in 179 of the raids.
- README.md's commands. Odd and extreme `hours`, names, maps, plans and page tokens. Strangers, a
  logged-out token, and repeated or reused idempotency keys.
- Leagues with real 36-second rounds: a round that ends while the server is down, 20 extensions at once
  in round 2, and 8 plans at once for one raid. In 45 extensions at a round's end, no queued layout
  was given away.
- 32 players in one league at once, through five `kill -9`s, with retries. The points of 9,388 raids and
  299 added hours each counted once, and the ranks and pages were right.
- A second server on the same data, and a data file cut short, are both refused. A linked folder opens.
- With 100,000 raids and 600 pantries, lists took about 1 ms and a restart 0.6 s.

## 2027-01-07, a second review, at f9c0d90
This one looked where the first didn't. **It found two bugs,** one that needs a failing disk and one
that's small. Neither loses a write that was answered as done.

### Bugs
1. **After a disk failure and a restart, a league can go back to a round that has ended.**
   - Input: Ann hosts a league of 1 hour and 100 rounds for herself and Bo. Both open a pantry, she
     queues a layout, and he watches hers. About 20 seconds before round 1 ends, the disk starts to fail
     both syncs and truncations, as one that goes read-only might. She adds 10 hours, and gets 503
     `unsure`. Bo reads his targets 20 seconds into round 2. Then the server is restarted on a good disk.
   - Right: the hours may or may not count, but a round that players have seen end stays ended, and a
     layout that they've seen open stays open. Those are NOTES.md's rules 13 and 16. NOTES.md excuses
     only a clock that's set back and a write in a round's last instant, and this is neither.
   - Seen: before the restart, Bo's targets show round 2, Ann's revision 2 and no raid to play. After
     it, they show round 1, revision 1 and his lapsed raid, which then pays him 3. Her layout is a
     `next_layout` again, and he knows of it. If she cancels it instead of adding time, round 2 shows
     revision 2 before the restart and revision 1 after.
   - To repeat it, attach `strace -f -p PID -e inject=fdatasync:error=EIO -e inject=ftruncate:error=EIO`
     before her request, and leave it on until the server has stopped. It happened in 3 tries of 3, with
     SIGTERM or `kill -9`. It didn't happen when only the syncs failed.
2. **A sign-up that's retried under its `idempotency-key` is told that the name is taken.**
   - Input: `POST /join` with `{"name": "ann", "password": "a long password"}` and `idempotency-key: j`,
     twice.
   - Right: NOTES.md says that a write that repeats a key within a day "gets the first reply", and
     names no exception.
   - Seen: 200 and a token, and then 409 `taken`, just as if a stranger had the name. She can still log
     in. A repeated `/login` gets a new token, and a write that was refused runs again: a watch got 409
     `no_pantry` and then 201 under one key. If all that is wanted, it's the note that's wrong.

### For the owner to decide
1. **Paging through the standings can miss the leader.** With 60 players on 0 points, I read the first
   page of 50, the last player made a theft, and I read the second. That player, now first, was on
   neither page, and nothing warned of it. With the default `limit`, a league always fits on one page.
2. **The hole also shields the floor behind it, which the rules don't say.** With a top row of `.CH.....`
   and a cat that stares west from (5, 0), `west`, `east` escapes. A test shows that this is meant, and
   the pictures show it. But README.md says that a cat sees "up to the furniture or the wall", and of
   the hole only that it hides the mouse as a stool does.
3. **One account can bury everyone's seasons.** Its 1,000 seasons push a running one back 20 pages in
   `GET /seasons`, which has no filter, and nobody can remove them. A season's name may also be a lone
   space, a NUL or a terminal's escape code, though a player's name can't hold those last two.

### What was tried
All of it used the built server, and all else was right.
- Added time a second before a round's end, with a sync that took 4 or 45 seconds, a host who hung up,
  a failed sync and a full disk. No queued layout was given away.
- Data that 2ea26c1 saved, opened and played on by 9c2d7f5 and then by today's build, with a kill at each
  change. Replies stayed the same to the byte. The standings matched the 1,209 raids, and no purse was
  overpaid.
- Routes of exactly 40 and 42 turns, two cats that reach a crumb together or one after the other, and
  two crumbs in a line.
- 58 odd names, with case folding, ligatures, emoji and addresses. Each that could sign up could also
  log in, be raided and be named in a league. Repeated fields, a byte order mark and deep nesting in JSON.
- The quotas of layouts and seasons, including replacing and canceling a queued layout at the limit.
- Memory filled to a limit of 128 MB by 255,000 raids. New raids got 507, but a waiting plan, added
  time, a login and a restart all worked.
- 200 connections from an outsider, sending refused extensions or the longest search. The league's
  standings still took about 1 ms.
