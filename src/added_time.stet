// The route by which a host adds time to a season or a league.
import error
import json { Json }
import server/http { Request, Response, SignedIn }
import server/verbs { Verbs }
import ./access
import ./league { Hours, max_hours }
import ./refusals { against_rules }
import ./saves
import ./seasons
import ./state { Season, State }

pub fn add_routes(edit router: http.Router<Text>) {
  router.write("POST /seasons/:id/extend", extend)
}

data Extension is Json { hours: Hours }

fn extend(caller: SignedIn<Text>, request: Request, id: Str, extension: Extension) -> Response {
  saves.write(request, caller, id, (state, tx) => {
    season = add_time(edit state, tx.user_id, tx.now, id, extension.hours)
    http.json_of(200, seasons.view(id, season, tx.now))
  })
}

// Returns the longer season.
fn add_time(edit state: State, member: Str, now: Moment, id: Str, hours: Hours) -> Season {
  claim succeeds
    == ((old state).seasons.row(id) is some(was)
      and now < was.ends
      and member == was.host
      and was.ends + 1h * hours - now <= 87_600h)
  claim if succeeds and (old state).seasons.row(id) is some(was) {
    state.seasons.row(id) == result and result.ends == was.ends + 1h * hours
  }

  claim if succeeds and (old state).seasons.row(id)?.league is some(league) {
    result.league == league.extended(hours, now)
  }

  // Nobody loses a pantry, a layout, a raid or a point.
  claim identical(state, State { ..old state, seasons: state.seasons })
  claim state.seasons.differs_only_at((old state).seasons, id)
  claim if fails { identical(state, old state) }

  season = access.running_season(state, id, now)
  if member != season.host {
    fail error.forbidden("Only the season's host may add time.", code: "not_host")
  }

  ends = season.ends + 1h * hours
  if ends - now > 1h * max_hours {
    fail against_rules("A season can't end over {max_hours} hours from now.", "too_long")
  }

  longer = Season {
    ..season,
    ends,
    league: season.league.map(league => league.extended(hours, now)),
  }

  state.seasons.put(id, longer)
  longer
}
