// Proves that a layout's secrets make no difference to what's shown to anyone but its owner. Each
// proof makes a reply, swaps the layout and its safe route for any others, and makes it again.
// Nothing calls this code.
import error
import ./frames
import ./game { Plan }
import ./layout { Layout }
import ./league { League, Player, Round }
import ./pantries
import ./raid_view
import ./raids
import ./state { PantryKey, Revision, RevisionKey, State }
import ./targets
import ./unseen_beats { are_alike, raids_look_alike }

type Reply<T> = sent(T) | refused(error.Error)

fn reply<T>(handler: fn() -> T fails error.Error) -> Reply<T> {
  :sent(handler() catch refusal { return :refused(refusal) })
}

fn is_raiding(state: State, viewer: Str, id: Str, key: RevisionKey) -> Bool {
  state.raids.get(id) is some(raid)
    and raid.raider == viewer
    and (raid.season, raid.owner, raid.revision) == key
}

// A raider may learn the six turns that they watched, and as many as their plan lasted.
fn turns_seen(layout: Layout, plan: Plan) -> Int { max(6, game.play(layout, plan).scenes.size - 1) }

// GET /raids/:id, which is all that its comic is drawn from. Only the raid's raider learns anything
// of the layout, and then only its map and the turns that they've seen.
pub fn secrets_change_no_raid(
  edit state: State,
  viewer: Str,
  id: Str,
  key: RevisionKey,
  other: Revision,
) -> ProofOnly<Bool> fails nothing {
  claim result

  if viewer == key.1 { return proof_only(true) }
  layout = state.revisions.get(key)?.layout else return proof_only(true)
  plan: Plan = state.raids.get(id)?.played?.plan else []
  (is_raider, turns) = (is_raiding(state, viewer, id, key), turns_seen(layout, plan))
  spec is_secret = not is_raider or are_alike(layout, other.layout, turns)

  before = reply(() => raids.view(state, viewer, id))
  state.revisions.put(key, other)
  after = reply(() => raids.view(state, viewer, id))
  proof {
    if is_raider and is_secret {
      raids_look_alike(layout, other.layout, frames.watching, turns)
      raids_look_alike(layout, other.layout, plan, turns)
    }
  }

  proof_only(not is_secret or identical(before, after))
}

// POST /raids/:id/plan, whether it's played or refused. It also saves the same raid and the same
// points, which are all that the list of raids and the standings show.
pub fn secrets_change_no_play(
  edit state: State,
  viewer: Str,
  now: Moment,
  id: Str,
  plan: Plan,
  key: RevisionKey,
  other: Revision,
) -> ProofOnly<Bool> fails nothing {
  claim result

  if viewer == key.1 { return proof_only(true) }
  layout = state.revisions.get(key)?.layout else return proof_only(true)
  is_raider = is_raiding(state, viewer, id, key)

  var swapped = copy state

  // allow(lost-edit): this copy is only for comparing
  swapped.revisions.put(key, other)
  before = reply(() => raids.play_plan(edit state, viewer, now, id, plan))
  after = reply(() => raids.play_plan(edit swapped, viewer, now, id, plan))

  // A plan that's refused plays no turns, so it mustn't hint at how they would have gone.
  turns = turns_seen(layout, if before is :sent(_) { plan } else { [] })
  spec is_secret = not is_raider or are_alike(layout, other.layout, turns)
  proof {
    if is_raider and is_secret and before is :sent(_) {
      raids_look_alike(layout, other.layout, frames.watching, turns)
      raids_look_alike(layout, other.layout, plan, turns)
    }
  }

  prove if is_secret and is_raider {
    identical(layout.room, other.layout.room) and layout.hole == other.layout.hole
  }

  prove if is_secret { (before is :sent(_)) == (after is :sent(_)) }
  prove if is_secret { identical(state.raids.row(id), swapped.raids.row(id)) }
  prove if is_secret { identical(state.raids.contents(), swapped.raids.contents()) }
  prove if is_secret {
    identical(state.pantries.contents(), swapped.pantries.contents())
  }

  prove if is_secret and before is :refused(_) { identical(before, after) }
  prove if is_secret and not is_raider { identical(before, after) }
  proof_only(
    not is_secret
      or (identical(before, after)
        and identical(state.raids.contents(), swapped.raids.contents())
        and identical(state.pantries.contents(), swapped.pantries.contents()))
  )
}

// GET /seasons/:id/pantry.
pub fn secrets_change_no_pantry(
  edit state: State,
  viewer: Str,
  season: Str,
  now: Moment,
  key: RevisionKey,
  other: Revision,
) -> ProofOnly<Bool> fails nothing {
  claim result

  if viewer == key.1 { return proof_only(true) }
  before = reply(() => pantries.own_pantry(state, season, viewer, now))
  state.revisions.put(key, other)
  after = reply(() => pantries.own_pantry(state, season, viewer, now))
  proof_only(identical(before, after))
}

// The rest is about queued layouts. Each proof makes a reply, has the owner queue, replace or
// cancel a layout as the route does, and makes it again before the next round.

// Returns false if the layout is refused, and the route would then save nothing.
fn try_to_queue(
  edit state: State,
  key: PantryKey,
  league: League,
  now: Moment,
  sent: Revision,
) -> Bool {
  pantries.queue(edit state, key.0, key.1, league, now, sent) catch _ { return false }
  true
}

// GET /seasons/:id/targets, for each of its items.
pub fn queues_change_no_target(
  edit state: State,
  viewer: Str,
  shown: Player,
  round: Round,
  key: PantryKey,
  league: League,
  now: Moment,
  sent: Revision,
) -> ProofOnly<Bool> fails nothing {
  claim result

  if round > league.round_at(now) { return proof_only(true) }
  before = targets.target(state, key.0, shown, viewer, round)
  if not try_to_queue(edit state, key, league, now, sent) { return proof_only(true) }
  proof_only(identical(before, targets.target(state, key.0, shown, viewer, round)))
}

// GET /seasons/:id/standings, for all that a pantry gives its row. A new raid gets this revision
// too.
pub fn queues_change_no_standing(
  edit state: State,
  shown: PantryKey,
  round: Round,
  key: PantryKey,
  league: League,
  now: Moment,
  sent: Revision,
) -> ProofOnly<Bool> fails nothing {
  claim result

  if round > league.round_at(now) { return proof_only(true) }
  before = standing(state, shown, round)
  if not try_to_queue(edit state, key, league, now, sent) { return proof_only(true) }
  proof_only(identical(before, standing(state, shown, round)))
}

fn standing(state: State, key: PantryKey, round: Round) -> (Text, Int, Int, Int)? {
  pantry = try state.pantries.get(key)
  (pantry.owner_name, pantry.revision_in(round), pantry.raid_points, pantry.guard_points)
}

// GET /raids/:id. A league's raid has a round, and `State.rules` keeps it on record.
pub fn queues_change_no_raid(
  edit state: State,
  viewer: Str,
  id: Str,
  key: PantryKey,
  league: League,
  now: Moment,
  sent: Revision,
) -> ProofOnly<Bool> fails nothing {
  proved require state.has_raids_on_record()
  claim result

  if state.raids.get(id) is some(raid) and raid.season == key.0 and raid.round is none {
    return proof_only(true)
  }

  before = reply(() => raids.view(state, viewer, id))
  if not try_to_queue(edit state, key, league, now, sent) { return proof_only(true) }
  proof_only(identical(before, reply(() => raids.view(state, viewer, id))))
}

// GET /seasons/:id/pantry.
pub fn queues_change_no_other_pantry(
  edit state: State,
  viewer: Str,
  season: Str,
  key: PantryKey,
  league: League,
  now: Moment,
  sent: Revision,
) -> ProofOnly<Bool> fails nothing {
  claim result

  if viewer == key.1 { return proof_only(true) }
  before = reply(() => pantries.own_pantry(state, season, viewer, now))
  if not try_to_queue(edit state, key, league, now, sent) { return proof_only(true) }
  proof_only(identical(before, reply(() => pantries.own_pantry(state, season, viewer, now))))
}
