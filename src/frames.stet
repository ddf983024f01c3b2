// What players are shown of a scene. That's only what an onlooker could see, and so not how far a
// cat is through its patrol.
import json { Json }
import ./cats { Cat }
import ./game { Scene }
import ./layout { Layout }
import ./room { Direction, Room, Square }

const watched_turns = 6

pub data CatView is Json { at: Square, facing: Direction, is_eating: Bool }

pub data Frame is Json {
  turn: Int,
  mouse: Square,
  has_cheese: Bool,
  cats: List<CatView>,
  crumbs: List<Square>,
  picture: List<Text>,
}

pub fn of_scenes(layout: Layout, scenes: [Scene]) -> List<Frame> {
  List.filled_by(scenes.size, turn => {
    scene = scenes[turn]
    Frame {
      turn,
      mouse: scene.mouse,
      has_cheese: scene.has_cheese,
      cats: scene.cats.map(cat => CatView {
        at: cat.pose.at,
        facing: cat.pose.facing,
        is_eating: cat.is_eating(),
      }),
      crumbs: scene.crumbs,
      picture: room.draw(at => symbol(layout, scene, at)),
    }
  })
}

// What a raider sees from the hole. The raid then starts from the same opening.
pub fn watched(layout: Layout) -> List<Frame> {
  of_scenes(layout, game.play(layout, List.filled(watched_turns, game.Action.wait)).scenes)
}

fn symbol(layout: Layout, scene: Scene, at: Square) -> Char {
  if at == scene.mouse {
    if scene.ending(layout) is some(:spotted | :pounced) { return 'X' }
    return if scene.has_cheese { 'M' } else { 'm' }
  }

  if scene.cats.first_where(cat => cat.pose.at == at) is some(cat) { return cat_symbol(cat) }
  if scene.crumbs.has(at) and layout.room.tile(at).is_clear { return '*' }

  tile = layout.room.tile(at)
  if not (tile is :floor or (tile is :cheese and scene.has_cheese)) { return tile.symbol }
  match scene.cats.first_where(cat => cat.sees(layout.room, at))?.pose.facing {
    some(:north | :south) => '|'
    some(:east | :west) => '-'
    none => '.'
  }
}

fn cat_symbol(cat: Cat) -> Char {
  if cat.is_eating() { return '@' }
  match cat.pose.facing {
    :north => '^'
    :east => '>'
    :south => 'v'
    :west => '<'
  }
}
