// A raid as both of its sides are shown it.
import format
import json { Json }
import ./frames { Frame }
import ./game { Outcome, Plan, Replay }
import ./layout { Layout }
import ./score { Award }
import ./state { Played, Raid, State }

// Only a league's raid has a `round`. The other optional fields here and below are left out until
// the raid has been played.
pub data Summary is Json {
  id: Text,
  season: Text,
  owner: Text,
  raider: Text,
  revision: Int,
  round: Int?,
  outcome: Outcome?,
  points: Award?,
}

pub data RaidView is Json {
  summary: format.Flat<Summary>,
  map: List<Text>,
  turn_limit: Int,
  watched: List<Frame>,
  plan: Plan?,
  replay: List<Frame>?,
}

pub fn summary(state: State, id: Str, raid: Raid) -> Summary {
  Summary {
    id,
    season: raid.season,
    owner: state.pantry((raid.season, raid.owner)).owner_name,
    raider: state.pantry((raid.season, raid.raider)).owner_name,
    revision: raid.revision,
    round: raid.round,
    outcome: raid.played?.outcome,
    points: raid.played?.award,
  }
}

pub fn in_full(state: State, id: Str, raid: Raid) -> RaidView {
  layout = state.revision(raid.revision_key()).layout
  RaidView {
    summary: format.Flat(summary(state, id, raid)),
    map: layout.room.to_map(),
    turn_limit: game.turn_limit,
    watched: frames.watched(layout),
    plan: raid.played?.plan,
    replay: raid.played.map(played => frames.of_scenes(layout, replay(layout, played).scenes)),
  }
}

// A raid may have been saved by an older release, so the rules on saved data can't vouch for this.
fn replay(layout: Layout, played: Played) -> Replay {
  again = game.play(layout, played.plan)
  if again.outcome != played.outcome { panic("the game has changed since this raid was played") }
  again
}
