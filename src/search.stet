// Looks for the safe route that a pantry needs before it can open.
import ./game { Action, Plan, Scene }
import ./layout { Layout }
import ./room { Square }

const moves: List<Action> = [:wait, :north, :east, :south, :west]

data Attempt { scene: Scene, actions: List<Action> }

// A layout that may open, with the route that shows it.
pub type Solved { pub readonly layout: Layout, pub readonly route: Plan }
  claim game.play(@layout, @route).outcome is :escaped

pub fn solve(layout: Layout) -> Solved? { Solved { layout, route: try safe_route(layout) } }

// Returns one of the shortest plans that steal the cheese without using a crumb.
fn safe_route(layout: Layout) -> Plan? {
  claim if result is some(route) { game.play(layout, route).outcome is :escaped }

  route = try shortest_escape(layout)
  if game.play(layout, route).outcome is not :escaped {
    panic("the route that was found isn't safe")
  }

  route
}

// With no crumbs, the cats take no notice of the mouse. So two attempts that are on the same square
// on the same turn, both with the cheese or both without, have the same future, and one is enough.
fn shortest_escape(layout: Layout) -> Plan? {
  var attempts: List<Attempt> = [Attempt { scene: game.opening(layout), actions: [] }]
  for _ in 0..game.turn_limit {
    invariant every attempt in attempts { attempt.scene.has_cats_on_course(layout) }

    var survivors = Map<(Square, Bool), Attempt>()
    for attempt in attempts {
      invariant every _, kept in survivors { kept.scene.has_cats_on_course(layout) }

      for move in moves {
        if game.destination(layout.room, attempt.scene.mouse, move) is none { continue }
        scene = attempt.scene.next(layout, move)
        place = (scene.mouse, scene.has_cheese)
        if survivors.has(place) { continue }

        match scene.ending(layout) {
          none => survivors[place] = Attempt { scene, actions: attempt.actions + [move] }
          some(:escaped) => return attempt.actions + [move]
          some(_) => {}
        }
      }
    }

    attempts = survivors.values()
  }

  none
}
