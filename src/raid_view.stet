// A raid as both of its sides are shown it.
import format
import json { Json }
import ./frames { Frame }
import ./state { Raid, State }
import ./game

pub data Summary is Json { id: Text, season: Text, owner: Text, raider: Text, revision: Int }

pub data RaidView is Json {
  summary: format.Flat<Summary>,
  map: List<Text>,
  turn_limit: Int,
  watched: List<Frame>,
}

pub fn summary(state: State, id: Str, raid: Raid) -> Summary {
  Summary {
    id,
    season: raid.season,
    owner: state.pantry((raid.season, raid.owner)).owner_name,
    raider: state.pantry((raid.season, raid.raider)).owner_name,
    revision: raid.revision,
  }
}

pub fn in_full(state: State, id: Str, raid: Raid) -> RaidView {
  layout = state.revision(raid.revision_key()).layout
  RaidView {
    summary: format.Flat(summary(state, id, raid)),
    map: layout.room.to_map(),
    turn_limit: game.turn_limit,
    watched: frames.watched(layout),
  }
}
