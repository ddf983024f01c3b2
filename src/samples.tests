// Short ways for tests to write layouts and plans.
import random { Rng }
import ./game { Action, Plan }
import ./layout { Beat, Beats, Draft, Layout, Patrol, Patrols }
import ./model
import ./room { Coordinate, Square }

// The beats are words, as in "east look_north west".
pub fn patrol(x: Coordinate, y: Coordinate, words: Str) -> Patrol {
  beats = words.words().map(word => Beat.from_name(word) else panic("no such beat"))
  Patrol { start: Square { x, y }, beats }
}

// The rows are the top of the map, with spaces between them. The rest is floor.
pub fn draft(top_rows: Str, patrols: Patrols) -> Draft {
  var map = top_rows.words().map(row => row.pad_end(8, '.'))
  map.grow_to(8, "........")
  Draft { map, patrols }
}

// A cat that stares at a wall in the far corner.
pub fn idle_cat() -> Patrol { patrol(7, 7, "look_south") }

pub fn pantry(top_rows: Str, patrols: Patrols) -> Layout {
  draft(top_rows, patrols).to_layout() catch e { panic("the sample isn't legal: {e}") }
}

// The actions are words, as in "east wait west".
pub fn plan(words: Str) -> Plan {
  words.words().map(word => Action.from_name(word) else panic("no such action"))
}

// Returns a legal draft, which may have no safe route.
pub fn random_draft(edit rng: Rng) -> Draft {
  clutter = rng.below(30)
  loop {
    var symbols = List.filled_by(64, _ => if rng.below(100) >= clutter {
      "."
    } else if rng.below(3) == 0 {
      "n"
    } else {
      "#"
    })

    symbols[rng.below(64)] = "C"
    symbols[rng.below(64)] = "H"
    map = List.filled_by(8, y => symbols[y * 8..y * 8 + 8].join(""))
    candidate = Draft {
      map,
      patrols: List.filled_by(1 + rng.below(3), _ => random_patrol(edit rng)),
    }

    _ = candidate.to_layout() catch _ { continue }
    return candidate
  }
}

// The cat wanders off, and comes back the same way.
fn random_patrol(edit rng: Rng) -> Patrol {
  out = List.filled_by(1 + rng.below(6), _ => Beat.all[rng.below(8)])
  back = out.reversed().map(beat => match beat {
    :north => Beat.south
    :east => Beat.west
    :south => Beat.north
    :west => Beat.east
    else => Beat.all[4 + rng.below(4)]
  })

  Patrol { start: Square { x: rng.below(8), y: rng.below(8) }, beats: out + back }
}

// The mouse mostly dodges the cats, so that raids last long enough for crumbs to be eaten.
pub fn random_plan(edit rng: Rng, given: Draft) -> Plan {
  var actions = List<Action>(), world = model.new_world(given)
  for _ in 0..game.turn_limit {
    var choices = copy Action.all[..]
    if actions.count(action => action is :crumb) == 3 or rng.below(3) > 0 {
      choices.retain(action => action is not :crumb)
    }

    rng.shuffle(edit choices)
    careful =
      choices.first_where(action => world.after(given, action.name).ending is "gave_up" | "escaped")
    chosen = if rng.below(20) > 0 and careful is some(action) { action } else { choices[0] }
    actions.push(chosen)
    world = world.after(given, chosen.name)
  }

  actions
}
