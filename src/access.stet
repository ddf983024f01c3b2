// Who may see a raid, and who may play it.
import error
import ./state { Raid, State }

// Anyone but the two sides gets 404, as if there were no such raid.
pub fn raid_to_see(state: State, member: Str, id: Str) -> Raid {
  claim succeeds
    == (state.raids.row(id) is some(saved) and (member == saved.raider or member == saved.owner))
  claim if succeeds { state.raids.row(id) == result }

  raid = error.found(state.raids.get(id))
  if member != raid.raider and member != raid.owner { fail error.not_found() }
  raid
}

pub fn raid_to_play(state: State, member: Str, id: Str) -> Raid {
  claim succeeds == (state.raids.row(id) is some(saved) and member == saved.raider)
  claim if succeeds { state.raids.row(id) == result }

  raid = raid_to_see(state, member, id)
  if member != raid.raider {
    fail error.forbidden("Only the raider sends the plan.", code: "not_raider")
  }

  raid
}
