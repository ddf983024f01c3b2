// A slow, plain version of the game, written from its rules in words. It works on the map's
// symbols, and calls none of the game's code.
import ./layout { Draft, Patrol }

pub data Spot { x: Int, y: Int }

// `trail` has the squares that it left to follow crumbs, with the latest last.
pub data ModelCat {
  at: Spot,
  facing: Text,
  beats_played: Int = 0,
  meal: Int = 0,
  trail: List<Spot> = [],
}

pub data World {
  mouse: Spot,
  has_cheese: Bool = false,
  cats: List<ModelCat>,
  crumbs: List<Spot> = [],
  ending: Text = "gave_up",
}

fn symbol(draft: Draft, at: Spot) -> u8 {
  if 0 <= at.x < 8 and 0 <= at.y < 8 { draft.map[at.y].bytes[at.x] } else { '#' }
}

fn Spot.toward(self, way: Str) -> Spot {
  match way {
    "north" => Spot { x: @x, y: @y - 1 }
    "south" => Spot { x: @x, y: @y + 1 }
    "east" => Spot { x: @x + 1, y: @y }
    "west" => Spot { x: @x - 1, y: @y }
    else => self
  }
}

fn ModelCat.view(self, draft: Draft) -> List<Spot> {
  var seen = List<Spot>(), at = @at.toward(@facing)
  while symbol(draft, at) is '.' | 'C' {
    seen.push(at)
    at = at.toward(@facing)
  }

  seen
}

fn ModelCat.act(edit self, draft: Draft, patrol: Patrol, crumbs: [Spot]) {
  if @meal > 0 { @meal -= 1 }
  if @meal > 0 { return }

  if crumbs.has(@at) {
    @meal = 3
  } else if @view(draft).any(at => crumbs.has(at)) {
    ahead = @at.toward(@facing)
    if @trail.last() == ahead { _ = @trail.pop() } else { @trail.push(@at) }
    @at = ahead
  } else if @trail.pop() is some(behind) {
    for way in ["north", "south", "east", "west"] {
      if @at.toward(way) == behind { @facing = way }
    }

    @at = behind
  } else {
    beat = patrol.beats[@beats_played % patrol.beats.size].name
    @beats_played += 1
    @facing = beat.trim_prefix("look_")
    @at = @at.toward(beat)
  }
}

pub fn new_world(draft: Draft) -> World {
  hole = draft.map.join("").find('H') else panic("there's no hole")
  cats = draft.patrols.map(patrol => ModelCat {
    at: Spot { x: patrol.start.x, y: patrol.start.y },
    facing: patrol.beats[0].name.trim_prefix("look_"),
  })

  World { mouse: Spot { x: hole % 8, y: hole / 8 }, cats }
}

pub fn World.after(self, draft: Draft, action: Str) -> World {
  var world = copy self
  if symbol(draft, @mouse.toward(action)) != '#' { world.mouse = @mouse.toward(action) }
  target = world.mouse
  for i, cat in @cats {
    world.cats[i].act(draft, draft.patrols[i], @crumbs)
    if cat.at == target and world.cats[i].at == @mouse { world.mouse = @mouse }
    if world.cats[i].meal == 3 { world.crumbs.retain(crumb => crumb != cat.at) }
  }

  if action == "crumb" and not world.crumbs.has(@mouse) { world.crumbs.push(@mouse) }
  if symbol(draft, world.mouse) == 'C' { world.has_cheese = true }

  if world.cats.any(cat => cat.at == world.mouse) {
    world.ending = "pounced"
  } else if world.cats.any(cat => cat.meal == 0 and cat.view(draft).has(world.mouse)) {
    world.ending = "spotted"
  } else if world.has_cheese and symbol(draft, world.mouse) == 'H' {
    world.ending = "escaped"
  }

  world
}
