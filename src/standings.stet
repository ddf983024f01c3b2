// The route for a season's standings. Its pages are live, so a later one says if they've `changed`
// since the first. To tell, each `next` carries the season's tally as it was at the first page.
import error
import format
import json { Json }
import server/http { Request, SignedIn }
import server/verbs { Verbs }
import ./league { Round }
import ./paging { Page, Wanted }
import ./saves
import ./state { database, Pantry, State }

pub fn add_routes(edit router: http.Router<Text>) {
  router.read("GET /seasons/:id/standings", list)
}

data Standing is Json {
  rank: Int,
  owner: Text,
  revision: Int,
  points: Int,
  raid_points: Int,
  guard_points: Int,
}

// `changed` is left out unless it's true.
data Standings is Json { page: format.Flat<Page<Standing>>, changed: Bool? }

// A season's pantries and their points, added together. Neither is ever taken away, so this changes
// exactly when someone scores or opens their first pantry.
fn tally_of(state: State, season: Str) -> Int {
  state.pantries.count_under(season) + state.pantries.sum_by(it => it.points, season)
}

// How far a reading of the standings has got, and the season's tally at its first page.
data Bookmark { tally: Int, cursor: Text }

fn Bookmark.to_next(self, season: Str) -> Text { "{season}.{@tally}.{@cursor}" }

fn parse_bookmark(next: Str, season: Str) -> Bookmark? {
  (tally, cursor) = (try next.strip_prefix("{season}.")).cut('.')
  Bookmark { tally: try tally.to_int(), cursor: try cursor }
}

// Every open pantry of a season, with the leader first.
fn list(_: SignedIn<Text>, request: Request, id: Str, wanted: Wanted) -> Standings {
  now = saves.wait_and_get_time(:pantries_in(id))
  database.read(request, state => {
    round = error.found(state.seasons.get(id)).round_at(now)
    tally = tally_of(state, id)
    from = if wanted.from == "" {
      Bookmark { tally, cursor: "" }
    } else {
      error.check_field("from", parse_bookmark(wanted.from, id), "isn't a next of these standings")
    }

    page = state.pantries
      .all_by(it => it.standing)
      .under(id)
      .page(from.cursor, wanted.limit, (_, pantry) => standing(state, id, pantry, round))

    next = page.next.map(cursor => Bookmark { ..from, cursor }.to_next(id))
    Standings {
      page: format.Flat(Page { items: page.items, next }),
      changed: if tally != from.tally { true } else { none },
    }
  })
}

// Players with equal points share a rank.
fn standing(state: State, season: Str, pantry: Pantry, round: Round?) -> Standing {
  ahead = state.pantries.all_by(it => it.standing).under(season).before((season, -pantry.points()))
  Standing {
    rank: ahead.count() + 1,
    owner: pantry.owner_name,
    revision: pantry.revision_in(round),
    points: pantry.points(),
    raid_points: pantry.raid_points,
    guard_points: pantry.guard_points,
  }
}
