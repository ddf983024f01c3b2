// Who may play in a season, who may see a raid, and who may play it.
import error
import ./state { Raid, Season, State }

// Returns a season that may still be played in.
pub fn running_season(state: State, id: Str, now: Moment) -> Season {
  season = error.found(state.seasons.get(id))
  if season.is_over(now) {
    fail error.conflict("The season has ended.", code: "season_over")
  }

  season
}

// Returns a season that this member may still play in.
pub fn season_to_play(state: State, id: Str, member: Str, now: Moment) -> Season {
  season = running_season(state, id, now)
  if not season.admits(member) {
    fail error.forbidden("Only the league's players may do that.", code: "not_in_league")
  }

  season
}

// Anyone but the two sides gets 404, as if there were no such raid.
pub fn raid_to_see(state: State, member: Str, id: Str) -> Raid {
  claim succeeds
    == (state.raids.row(id) is some(saved) and (member == saved.raider or member == saved.owner))
  claim if succeeds { state.raids.row(id) == result }

  raid = error.found(state.raids.get(id))
  if member != raid.raider and member != raid.owner { fail error.not_found() }
  raid
}

pub fn raid_to_play(state: State, member: Str, id: Str) -> Raid {
  claim succeeds == (state.raids.row(id) is some(saved) and member == saved.raider)
  claim if succeeds { state.raids.row(id) == result }

  raid = raid_to_see(state, member, id)
  if member != raid.raider {
    fail error.forbidden("Only the raider sends the plan.", code: "not_raider")
  }

  raid
}
