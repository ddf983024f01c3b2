// The routes for a player's pantry. Each player has one in each season that they play in.
import error
import json { Json }
import server/http { Request, Response, SignedIn }
import server/verbs { Verbs }
import ./game { Plan }
import ./layout { Draft, Layout, Patrols, refusal }
import ./search
import ./seasons
import ./state { database, Pantry, Revision, State }

pub fn add_routes(edit router: http.Router<Text>) {
  router.write("PUT /seasons/:id/pantry", furnish)
  router.read("GET /seasons/:id/pantry", show)
}

// This has the patrols and the way past them, so it's only for the owner.
pub data OwnPantry is Json {
  revision: Int,
  map: List<Text>,
  patrols: Patrols,
  furniture_cost: Int,
  safe_route: Plan,
}

pub fn own_pantry(state: State, season: Str, owner: Str) -> OwnPantry {
  pantry = error.found(state.pantries.get((season, owner)))
  Revision { layout, safe_route } = state.revision((season, owner, pantry.revision))
  OwnPantry {
    revision: pantry.revision,
    map: layout.room.to_map(),
    patrols: layout.patrols,
    furniture_cost: layout.room.cost(),
    safe_route,
  }
}

fn show(caller: SignedIn<Text>, id: Str) -> OwnPantry {
  own_pantry(database.state(), id, caller.id)
}

// If the new layout is refused, the pantry stays open with the one that it had.
fn furnish(caller: SignedIn<Text>, request: Request, id: Str, draft: Draft) -> Response {
  proposed = draft.to_layout()
  solution = request.compute(() => search.solve(proposed))
  database.write(request, caller, (state, tx) => {
    budget = seasons.open_to(state, id, tx.user_id, tx.now).furniture_budget
    solved = solution else fail refusal(
      "No mouse could fetch the cheese in {game.turn_limit} turns without using crumbs.",
      "no_safe_route",
    )

    cost = solved.layout.room.cost()
    if cost > budget {
      fail refusal("The furniture costs {cost}, and the budget is {budget}.", "over_budget")
    }

    member = tx.members.get(tx.user_id) else panic("the caller is a member")
    revise(edit state, id, tx.user_id, member.name, Revision {
      layout: solved.layout,
      safe_route: solved.route,
    })

    http.json_of(200, own_pantry(state, id, tx.user_id))
  })
}

fn revise(edit state: State, season: Str, owner: Str, owner_name: Str, revision: Revision) {
  var pantry = Pantry { owner_name, revision: 1 }
  if state.pantries.get((season, owner)) is some(current) {
    if state.revision((season, owner, current.revision)).layout == revision.layout { return }
    pantry = Pantry { ..current, revision: current.revision + 1 }
  }

  state.revisions.insert((season, owner, pantry.revision), revision)
  state.pantries.put((season, owner), pantry)
}
