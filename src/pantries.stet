// The routes for a player's pantry. Each player has one in each season that they play in.
import error
import format
import json { Json }
import server/http { Request, Response, SignedIn }
import server/verbs { Verbs }
import ./access
import ./game { Plan }
import ./layout { Draft, Layout, Patrols }
import ./league { League }
import ./refusals { against_rules }
import ./saves
import ./search
import ./state { database, Pantry, Revision, State }

pub fn add_routes(edit router: http.Router<Text>) {
  router.write("PUT /seasons/:id/pantry", furnish)
  router.read("GET /seasons/:id/pantry", show)
}

// This has the patrols and the way past them, so it's only for the owner.
pub data OwnLayout is Json {
  map: List<Text>,
  patrols: Patrols,
  furniture_cost: Int,
  safe_route: Plan,
}

pub data OwnPantry is Json { revision: Int, open: format.Flat<OwnLayout>, next_layout: OwnLayout? }

pub fn own_pantry(state: State, season: Str, owner: Str, now: Moment) -> OwnPantry {
  pantry = error.found(state.pantries.get((season, owner)))
  round = error.found(state.seasons.get(season)).round_at(now)
  revision = pantry.revision_in(round)
  OwnPantry {
    revision,
    open: format.Flat(own_layout(state.revision((season, owner, revision)))),
    next_layout: pantry.queued_in(round)
      .map(next => own_layout(state.revision((season, owner, next)))),
  }
}

fn own_layout(revision: Revision) -> OwnLayout {
  Revision { layout, safe_route } = revision
  OwnLayout {
    map: layout.room.to_map(),
    patrols: layout.patrols,
    furniture_cost: layout.room.cost(),
    safe_route,
  }
}

fn show(caller: SignedIn<Text>, id: Str) -> OwnPantry {
  now = saves.wait_and_get_time(:pantries_in(id))
  own_pantry(database.state(), id, caller.id, now)
}

// If the new layout is refused, the pantry stays open with the one that it had.
fn furnish(caller: SignedIn<Text>, request: Request, id: Str, draft: Draft) -> Response {
  proposed = draft.to_layout()
  solution = request.compute(() => search.solve(proposed))
  saves.write(request, caller, id, (state, tx) => {
    season = access.season_to_play(state, id, tx.user_id, tx.now)
    solved = solution else fail against_rules(
      "No mouse could fetch the cheese in {game.turn_limit} turns without using crumbs.",
      "no_safe_route",
    )

    (cost, budget) = (solved.layout.room.cost(), season.furniture_budget)
    if cost > budget {
      fail against_rules("The furniture costs {cost}, and the budget is {budget}.", "over_budget")
    }

    member = tx.members.get(tx.user_id) else panic("the caller is a member")
    revision = Revision { layout: solved.layout, safe_route: solved.route }
    if season.league is some(league) and state.pantries.has((id, tx.user_id)) {
      queue(edit state, id, tx.user_id, league, tx.now, revision)
    } else {
      open_now(edit state, id, tx.user_id, member.name, revision)
    }

    http.json_of(200, own_pantry(state, id, tx.user_id, tx.now))
  })
}

// Opens the owner's first layout, or outside a league a later one. If it's the one that's open
// already, nothing changes.
fn open_now(edit state: State, season: Str, owner: Str, owner_name: Str, revision: Revision) {
  var pantry = Pantry { owner_name, revision: 1 }
  if state.pantries.get((season, owner)) is some(current) {
    if state.revision((season, owner, current.revision)).layout == revision.layout { return }
    pantry = Pantry { ..current, revision: current.revision + 1 }
  }

  state.revisions.insert((season, owner, pantry.revision), revision)
  state.pantries.put((season, owner), pantry)
}

// The layout takes the place of any that's queued, unless it's the open one, which leaves none.
pub fn queue(
  edit state: State,
  season: Str,
  owner: Str,
  league: League,
  now: Moment,
  revision: Revision,
) {
  var pantry = state.pantry((season, owner))
  round = league.round_at(now)
  if round < pantry.round() {
    fail error.conflict(
      "The clock has been set back to a round that has ended.",
      code: "round_over",
    )
  }

  pantry.reach(round)
  is_new = state.revision((season, owner, pantry.revision)).layout != revision.layout
  if is_new and round == league.rounds {
    fail error.conflict("There's no later round for this layout to open in.", code: "last_round")
  }

  next = (season, owner, pantry.revision + 1)
  if pantry.has_queued { state.revisions.remove(next) }
  if is_new { state.revisions.insert(next, revision) }
  pantry.has_queued = is_new
  state.pantries.put((season, owner), pantry)
}
