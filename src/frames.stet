// What players are shown of a scene. That's only what an onlooker could see, and so not how far a
// cat is through its patrol.
import json { Json }
import ./game { Action, Plan, Scene }
import ./layout { Layout }
import ./room { Direction, Pose, Room, Square }

// A raider watches six turns, as if this were their plan.
pub const watching: Plan = List.filled(game.watched_turns, Action.wait)

pub data CatView is Json { at: Square, facing: Direction, is_eating: Bool }

pub data Frame is Json {
  turn: Int,
  mouse: Square,
  has_cheese: Bool,
  cats: List<CatView>,
  crumbs: List<Square>,
  picture: List<Text>,
}

// A frame is drawn from one of these and the room alone, so it can't show any more of a patrol.
pub data Sighting {
  mouse: Square,
  has_cheese: Bool,
  is_caught: Bool,
  cats: List<CatView>,
  crumbs: List<Square>,
}

pub fn Sighting.of(layout: Layout, scene: Scene) -> Sighting {
  Sighting {
    mouse: scene.mouse,
    has_cheese: scene.has_cheese,
    is_caught: scene.ending(layout) is some(:spotted | :pounced),
    cats: scene.cats.map(cat => CatView {
      at: cat.pose.at,
      facing: cat.pose.facing,
      is_eating: cat.is_eating(),
    }),
    crumbs: scene.crumbs,
  }
}

pub fn sightings(layout: Layout, scenes: [Scene]) -> List<Sighting> {
  scenes.map(scene => Sighting.of(layout, scene))
}

pub fn of_scenes(layout: Layout, scenes: [Scene]) -> List<Frame> {
  of_sightings(layout.room, sightings(layout, scenes))
}

fn of_sightings(furnished: Room, turns: [Sighting]) -> List<Frame> {
  List.filled_by(turns.size, turn => {
    seen = turns[turn]
    Frame {
      turn,
      mouse: seen.mouse,
      has_cheese: seen.has_cheese,
      cats: seen.cats,
      crumbs: seen.crumbs,
      picture: room.draw(at => symbol(furnished, seen, at)),
    }
  })
}

// What a raider sees from the hole. The raid then starts from the same opening.
pub fn watched(layout: Layout) -> List<Frame> {
  of_scenes(layout, game.play(layout, watching).scenes)
}

fn symbol(furnished: Room, seen: Sighting, at: Square) -> Char {
  if at == seen.mouse {
    if seen.is_caught { return 'X' }
    return if seen.has_cheese { 'M' } else { 'm' }
  }

  if seen.cats.first_where(cat => cat.at == at) is some(cat) { return cat_symbol(cat) }
  if seen.crumbs.has(at) and furnished.tile(at).is_clear { return '*' }

  tile = furnished.tile(at)
  if not (tile is :floor or (tile is :cheese and seen.has_cheese)) { return tile.symbol }
  match seen.cats.first_where(cat => cat.sees(furnished, at))?.facing {
    some(:north | :south) => '|'
    some(:east | :west) => '-'
    none => '.'
  }
}

fn CatView.sees(self, furnished: Room, target: Square) -> Bool {
  not @is_eating and furnished.sees(Pose { at: @at, facing: @facing }, target)
}

fn cat_symbol(cat: CatView) -> Char {
  if cat.is_eating { return '@' }
  match cat.facing {
    :north => '^'
    :east => '>'
    :south => 'v'
    :west => '<'
  }
}
