// Short ways for tests to write layouts and plans.
import ./game { Action, Plan }
import ./layout { Beat, Beats, Draft, Layout, Patrol, Patrols }
import ./room { Coordinate, Square }

// The beats are words, as in "east look_north west".
pub fn patrol(x: Coordinate, y: Coordinate, words: Str) -> Patrol {
  beats = words.words().map(word => Beat.from_name(word) else panic("no such beat"))
  Patrol { start: Square { x, y }, beats }
}

// The rows are the top of the map, with spaces between them. The rest is floor.
pub fn draft(top_rows: Str, patrols: Patrols) -> Draft {
  var map = top_rows.words().map(row => row.pad_end(8, '.'))
  map.grow_to(8, "........")
  Draft { map, patrols }
}

// A cat that stares at a wall in the far corner.
pub fn idle_cat() -> Patrol { patrol(7, 7, "look_south") }

pub fn pantry(top_rows: Str, patrols: Patrols) -> Layout {
  draft(top_rows, patrols).to_layout() catch e { panic("the sample isn't legal: {e}") }
}

// The actions are words, as in "east wait west".
pub fn plan(words: Str) -> Plan {
  words.words().map(word => Action.from_name(word) else panic("no such action"))
}
