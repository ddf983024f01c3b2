// The route that tells a league's player what's left to raid in this round.
import error
import json { Json }
import server/http { Request, SignedIn }
import server/verbs { Verbs }
import ./access
import ./league { Player, Round }
import ./saves
import ./score
import ./state { database, purse_key, State, waiting_key }

pub fn add_routes(edit router: http.Router<Text>) { router.read("GET /seasons/:id/targets", list) }

// `raid` is the caller's raid there that can still be played.
pub data Target { owner: Text, revision: Int, points_left: Int, raid: Text? }

pub data Targets is Json { round: Int, items: List<Target> }

fn list(caller: SignedIn<Text>, request: Request, id: Str) -> Targets {
  now = saves.wait_and_get_time(:pantries_in(id))
  database.read(request, state => {
    league = error.found(state.seasons.get(id)?.league)
    _ = access.season_to_play(state, id, caller.id, now)
    round = league.round_at(now)
    Targets {
      round,
      items: league.players.filter_map(owner => target(state, id, owner, caller.id, round)),
    }
  })
}

// Returns none if the owner is the raider, or hasn't opened a pantry.
pub fn target(state: State, season: Str, owner: Player, raider: Str, round: Round) -> Target? {
  if owner.id == raider { return none }
  pantry = try state.pantries.get((season, owner.id))
  revision = pantry.revision_in(round)
  paid = state.paid_from(purse_key(season, owner.id, raider, round, revision))
  waiting = state.raids.find(it => it.waiting, waiting_key(season, owner.id, raider, round))
  Target {
    owner: owner.name,
    revision,
    points_left: score.purse - paid,
    raid: waiting.map(((id, _)) => id),
  }
}
