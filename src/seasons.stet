// The routes for seasons. Any member may host one, and every member may see them all.
import error
import json { Json }
import server/http { Created, Request, Response, SignedIn }
import server/members { Members }
import server/verbs { Verbs }
import ./league { Hours, League, Player, Round }
import ./paging { Page, Wanted }
import ./refusals { against_rules }
import ./saves
import ./state { Budget, database, Season, SeasonName }

pub fn add_routes(edit router: http.Router<Text>) {
  router.write("POST /seasons", create)
  router.read("GET /seasons", list)
  router.read("GET /seasons/:id", show)
}

// A saved season may have a name that a new one can't.
type NewName = SeasonName
  where it.char_list().any(symbol => not symbol.is_space()) and not it.char_list().any(is_control),
    "can't be blank or hold a control character"

fn is_control(symbol: Char) -> Bool { Int(symbol) is 0..=0x1f | 0x7f..=0x9f }

type PlayerNames = List<Text> where 2 <= it.size <= 32

data NewLeague { players: PlayerNames, rounds: Round }

data NewSeason is Json {
  name: NewName,
  furniture_budget: Budget,
  length_hours: Hours,
  league: NewLeague?,
}

pub data LeagueView { players: List<Text>, rounds: Int, round: Int, round_ends: Moment }

pub data SeasonView is Json {
  id: Text,
  name: Text,
  furniture_budget: Int,
  ends: Moment,
  is_over: Bool,
  league: LeagueView?,
}

pub fn view(id: Str, season: Season, now: Moment) -> SeasonView {
  SeasonView {
    id,
    name: season.name,
    furniture_budget: season.furniture_budget,
    ends: season.ends,
    is_over: season.is_over(now),
    league: season.league.map(league => league_view(league, now)),
  }
}

fn league_view(league: League, now: Moment) -> LeagueView {
  round = league.round_at(now)
  LeagueView {
    players: league.players.map(player => player.name),
    rounds: league.rounds,
    round,
    round_ends: league.round_ends(round),
  }
}

fn create(caller: SignedIn<Text>, request: Request, new: NewSeason) -> Response {
  saves.write(request, caller, season: none, (state, tx) => {
    id = tx.new_id()
    season = Season {
      name: new.name,
      host: tx.user_id,
      furniture_budget: new.furniture_budget,
      ends: tx.now + 1h * new.length_hours,
      league: new.league.map(wanted => League {
        players: find_players(tx.members, wanted.players),
        rounds: wanted.rounds,
        starts: tx.now,
        hours: new.length_hours,
      }),
    }

    state.seasons.insert(id, season)
    Created(view(id, season, tx.now)).respond()
  })
}

// As with a raid's `owner`, a name that looks like an email address is never confirmed.
fn find_players(everyone: Members, names: [Text]) -> List<Player> {
  var players = List<Player>()
  for index, name in names {
    member = everyone.any_by_name(name)
      else fail against_rules("Player {index + 1} isn't a member.", "bad_players")
    if players.any(player => player.id == member.id) {
      fail against_rules("Player {index + 1} has been named already.", "bad_players")
    }

    players.push(Player { id: member.id, name: member.name })
  }

  players
}

// The newest come first.
fn list(_: SignedIn<Text>, request: Request, wanted: Wanted) -> Page<SeasonView> {
  now = saves.wait_and_get_time(:every_season)
  database.read(request, state => {
    page = state.seasons.all()
      .reversed()
      .page(wanted.from, wanted.limit, (id, season) => view(id, season, now))
    Page { items: page.items, next: page.next }
  })
}

fn show(_: SignedIn<Text>, id: Str) -> SeasonView {
  now = saves.wait_and_get_time(:season(id))
  view(id, error.found(database.state().seasons.get(id)), now)
}
