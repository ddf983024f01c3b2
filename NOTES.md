# Notes

## Open questions about the spec
- **May a safe route use crumbs?** Here it may not. A pantry that only a crumb can crack is refused,
  so a raider is never asked to find the one right lure.
- **Does "between raids" lock a pantry while somebody is planning?** Here it doesn't, since an absent
  raider could lock it all season. An owner may revise at any time, and a raid that has been watched
  keeps its layout.
- **Who is a host?** Here any member may host a season, and any member may play in it. Nothing stops
  one person from signing up twice and feeding points to themselves.
- **How is a season won?** The spec has no score. Here each raider plays for three points on each
  layout: a failed raid hands one to the owner, and a theft takes the rest.

## What must always hold
1. I'm never sent to raid a pantry that can't be robbed within the turn limit.
2. A cat never sees me through furniture.
3. A mouse never slips past my cat by swapping squares with it.
4. My raid is played once, on the layout that I watched, and both sides get the same replay.
5. A raider learns only the turns that they watched or played. Nobody else sees my patrols, and
   nobody but the two of us sees a raid.
6. Nobody gets more furniture than the host allowed, or plays after the season has ended.
7. Points come only from raids, and one raider's raids on one layout never pay out more than three.
