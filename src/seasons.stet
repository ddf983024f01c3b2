// The routes for seasons. Any member may host one, and every member may see them all.
import json { Json }
import server/http { Created, Reply, Request, Response, SignedIn }
import server/verbs { Verbs }
import ./state { Budget, database, Season, SeasonName }

pub fn add_routes(edit router: http.Router<Text>) { router.write("POST /seasons", create) }

type Hours = Int where 1 <= it <= 87_600  // ten years

data NewSeason is Json { name: SeasonName, furniture_budget: Budget, length_hours: Hours }

data SeasonView is Json { id: Text, name: Text, furniture_budget: Int, ends: Moment }

fn view(id: Str, season: Season) -> SeasonView {
  SeasonView { id, name: season.name, furniture_budget: season.furniture_budget, ends: season.ends }
}

fn create(caller: SignedIn<Text>, request: Request, new: NewSeason) -> Response {
  database.write(request, caller, (state, tx) => {
    id = tx.new_id()
    season = Season {
      name: new.name,
      host: tx.user_id,
      furniture_budget: new.furniture_budget,
      ends: tx.now + 1h * new.length_hours,
    }

    state.seasons.insert(id, season)
    Created(view(id, season)).respond()
  })
}
