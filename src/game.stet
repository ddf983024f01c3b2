// Plays a mouse's plan against a layout. The same two always give the same replay.
import json { Json }
import ./cats { Cat }
import ./layout { Layout }
import ./refusals { against_rules }
import ./room { Room, Square }

pub const turn_limit = 40
pub const watched_turns = 6
const max_crumbs = 3

// `crumb` spends the turn dropping one where the mouse stands.
pub type Action = north | east | south | west | wait | crumb
pub Action is Json

// One action for each turn.
pub type Plan = List<Action>
  where it.size <= turn_limit and it.count(action => action is :crumb) <= max_crumbs,
    "may have at most 40 turns and 3 crumbs"

// `gave_up` is for a plan that ends before the mouse is home with the cheese.
pub type Outcome = escaped | spotted | pounced | gave_up
pub Outcome is Json

// How things stand between two turns. The cats are in the order of their patrols.
pub data Scene { mouse: Square, has_cheese: Bool, cats: List<Cat>, crumbs: List<Square> = [] }

// The first scene is the opening, and there's one more for each turn that was played.
pub data Replay { scenes: List<Scene>, outcome: Outcome }

pub fn Replay.last_turn(self) -> Int { @scenes.size - 1 }

// Returns none if a wall or a crate is in the way.
pub fn destination(room: Room, from: Square, action: Action) -> Square? {
  to = try match action {
    :north => from.next(:north)
    :east => from.next(:east)
    :south => from.next(:south)
    :west => from.next(:west)
    :wait | :crumb => some(from)
  }

  if room.tile(to).admits_mouse { to } else { none }
}

// Refuses a plan that's surely a slip. It looks only at the map, so it gives no patrol away.
pub fn check_plan(room: Room, hole: Square, plan: Plan) {
  var at = hole
  for index, action in plan {
    at = destination(room, at, action)
      else fail against_rules("Turn {index + 1} steps into a wall or a crate.", "bad_plan")
  }
}

pub fn opening(layout: Layout) -> Scene {
  claim result.mouse == layout.hole and not result.has_cheese and result.crumbs.is_empty()
  claim result.has_cats_on_course(layout)

  Scene { mouse: layout.hole, has_cheese: false, cats: layout.patrols.map(patrol => Cat(patrol)) }
}

// The mouse and the cats all move at once, so a cat can't notice a crumb until the next turn.
pub fn Scene.next(self, layout: Layout, action: Action) -> Scene {
  proved require @has_cats_on_course(layout)
  claim result.has_cats_on_course(layout)
  claim is_fair_turn(layout, self, result)
  claim is_as_planned(layout, self, action, result)
  claim result.crumbs == crumbs_after(self, action, result)
  claim every i, cat in @cats {
    result.cats[i] == cat.next(layout.room, layout.patrols[i], @crumbs)
  }

  cats = List.filled_by(@cats.size, i => @cats[i].next(layout.room, layout.patrols[i], @crumbs))
  wanted = destination(layout.room, @mouse, action) else @mouse

  // A cat that comes head on stops the mouse where it is, and lands on it.
  mouse = if any_moves(@cats, cats, from: wanted, to: @mouse) { @mouse } else { wanted }

  var crumbs =
    @crumbs.filter(crumb => not cats.any(cat => cat.is_eating() and cat.pose.at == crumb))
  if action is :crumb { crumbs.push_unique(mouse) }
  Scene { mouse, has_cheese: @has_cheese or mouse == layout.cheese, cats, crumbs }
}

fn any_moves(before: [Cat], after: [Cat], from: Square, to: Square) -> Bool {
  for i, cat in before {
    if cat.pose.at == from and after[i].pose.at == to { return true }
  }

  false
}

// Returns none if the raid goes on.
pub fn Scene.ending(self, layout: Layout) -> Outcome? {
  claim (result is some(:pounced | :spotted)) == not @is_safe(layout)
  claim if result is some(:spotted) { @is_in_plain_sight(layout) }
  claim (result is some(:pounced)) == @is_under_a_cat()
  claim (result is some(:escaped)) == (@is_safe(layout) and @has_cheese and @mouse == layout.hole)
  claim result is not some(:gave_up)

  if @cats.any(cat => cat.pose.at == @mouse) { return :pounced }
  if @cats.any(cat => cat.sees(layout.room, @mouse)) { return :spotted }
  if @has_cheese and @mouse == layout.hole { :escaped } else { none }
}

pub fn play(layout: Layout, plan: Plan) -> Replay {
  claim 1 <= result.scenes.size <= plan.size + 1
  claim never panics
  claim terminates
  claim are_fair_turns(layout, result.scenes)
  claim every scene in result.scenes { scene.has_cats_off_furniture(layout) }
  claim every scene in result.scenes { scene.has_cats_on_course(layout) }
  claim result.scenes[0] == opening(layout)
  claim every i in 1..result.scenes.size {
    result.scenes[i - 1].next(layout, plan[i - 1]) returns _
      and result.scenes[i - 1].next(layout, plan[i - 1]) == result.scenes[i]
  }

  claim if result.outcome is :spotted {
    result.scenes[result.scenes.size - 1].is_in_plain_sight(layout)
  }

  claim if result.outcome is :pounced { result.scenes[result.scenes.size - 1].is_under_a_cat() }
  claim if result.outcome is :escaped { is_clean_theft(layout, result.scenes) }

  // A raid ends at the first turn that settles it, and only gives up if no turn of the plan does.
  claim every i in 1..result.scenes.size - 1 { result.scenes[i].is_unsettled(layout) }
  claim if result.outcome is not :gave_up {
    result.scenes.size > 1
      and result.scenes[result.scenes.size - 1].ending(layout) == result.outcome
  }

  claim if result.outcome is :gave_up {
    result.scenes.size == plan.size + 1
      and every i in 1..result.scenes.size { result.scenes[i].is_unsettled(layout) }
  }

  var scenes: List<Scene> = [opening(layout)]
  for turn, action in plan {
    invariant if scenes[turn].has_cheese { scenes.any(scene => scene.mouse == layout.cheese) }

    scenes.push(scenes[turn].next(layout, action))
    if scenes[turn + 1].ending(layout) is some(outcome) { return Replay { scenes, outcome } }
  }

  Replay { scenes, outcome: :gave_up }
}

// A cat's turn depends only on the crumbs that it's standing on, or faces with no furniture in the
// way. So it makes no difference where any others are, or where the mouse is.
pub proof fn hidden_crumbs_lure_no_cat(layout: Layout, a: Scene, b: Scene, action: Action, i: Int) {
  require a.has_cats_on_course(layout), b.has_cats_on_course(layout)
  require 0 <= i < a.cats.size, a.cats[i] == b.cats[i]
  require every at: Square {
    if at == a.cats[i].pose.at or is_in_line_of_sight(layout, a.cats[i], at) {
      a.crumbs.has(at) == b.crumbs.has(at)
    }
  }

  claim a.next(layout, action).cats[i] == b.next(layout, action).cats[i]

  cat = a.cats[i]
  prove a.crumbs.any(crumb => layout.room.sees(cat.pose, crumb))
    == b.crumbs.any(crumb => layout.room.sees(cat.pose, crumb))
}

// The rest is what the claims above mean.

// The mouse moves one square at most, not onto a crate and not through a cat, and it only gets the
// cheese by standing on it. Each cat moves one square at most.
spec fn is_fair_turn(layout: Layout, before: Scene, after: Scene) -> Bool {
  before.mouse.steps_to(after.mouse) <= 1
    and (after.mouse == before.mouse or layout.room.tile(after.mouse) is not :crate)
    and after.has_cheese == (before.has_cheese or after.mouse == layout.cheese)
    and after.cats.size == before.cats.size
    and every i in 0..before.cats.size { not is_swap(before, after, i) }
    and every i, cat in before.cats { cat.pose.at.steps_to(after.cats[i].pose.at) <= 1 }
}

// The mouse goes where the action says, unless a wall or a crate is there, or a cat comes at it
// from there. A crumb only appears when it's dropped, and then under the mouse.
spec fn is_as_planned(layout: Layout, before: Scene, action: Action, after: Scene) -> Bool {
  x = before.mouse.x + match action {
    :east => 1
    :west => -1
    else => 0
  }

  y = before.mouse.y + match action {
    :south => 1
    :north => -1
    else => 0
  }

  is_open = 0 <= x < 8 and 0 <= y < 8 and layout.room.tile(Square { x, y }) is not :crate
  has_arrived = after.mouse.x == x and after.mouse.y == y
  is_head_on = any i, cat in before.cats {
    cat.pose.at.x == x and cat.pose.at.y == y and after.cats.get(i)?.pose.at == before.mouse
  }

  is_stopped = after.mouse == before.mouse and (not is_open or is_head_on)

  (has_arrived or is_stopped)
    and (action is not :crumb or after.crumbs.has(after.mouse))
    and every crumb in after.crumbs {
      before.crumbs.has(crumb) or (action is :crumb and crumb == after.mouse)
    }
}

// A crumb stays until a cat eats it, and a square has one at most.
pub spec fn crumbs_after(before: Scene, action: Action, after: Scene) -> [Square] {
  left = before.crumbs.filter(crumb => not after.has_meal_at(crumb))
  if action is :crumb and not left.has(after.mouse) { left + [after.mouse] } else { left }
}

pub spec fn Scene.has_meal_at(self, at: Square) -> Bool {
  any cat in @cats { cat.meal_left > 0 and cat.pose.at == at }
}

pub spec fn Scene.has_cats_on_course(self, layout: Layout) -> Bool {
  @cats.size == layout.patrols.size
    and every i, cat in @cats { cat.is_on_course(layout.room, layout.patrols[i]) }
}

spec fn Scene.has_cats_off_furniture(self, layout: Layout) -> Bool {
  every cat in @cats { layout.room.tile(cat.pose.at) is :floor | :cheese }
}

spec fn is_swap(before: Scene, after: Scene, cat: Int) -> Bool {
  after.mouse != before.mouse
    and before.cats.get(cat)?.pose.at == after.mouse
    and after.cats.get(cat)?.pose.at == before.mouse
}

spec fn are_fair_turns(layout: Layout, scenes: [Scene]) -> Bool {
  every i in 1..scenes.size { is_fair_turn(layout, scenes[i - 1], scenes[i]) }
}

// A cat that isn't eating faces the mouse, with no furniture between them or over the mouse.
spec fn Scene.is_in_plain_sight(self, layout: Layout) -> Bool {
  any cat in @cats {
    cat.meal_left == 0 and is_in_line_of_sight(layout, cat, @mouse)
  }
}

spec fn is_in_line_of_sight(layout: Layout, cat: Cat, at: Square) -> Bool {
  room.is_ahead(cat.pose, at) and layout.room.is_open_between(cat.pose.at, at)
}

spec fn Scene.is_safe(self, layout: Layout) -> Bool {
  not @is_in_plain_sight(layout) and not @is_under_a_cat()
}

spec fn Scene.is_under_a_cat(self) -> Bool {
  any cat in @cats { cat.pose.at == @mouse }
}

spec fn Scene.is_unsettled(self, layout: Layout) -> Bool {
  @is_safe(layout) and not (@has_cheese and @mouse == layout.hole)
}

// The mouse goes from the hole to the cheese and back in time, and is never touched or seen.
pub spec fn is_clean_theft(layout: Layout, scenes: [Scene]) -> Bool {
  1 <= scenes.size <= 40 + 1
    and scenes[0].mouse == layout.hole
    and scenes[scenes.size - 1].mouse == layout.hole
    and scenes.any(scene => scene.mouse == layout.cheese)
    and are_fair_turns(layout, scenes)
    and every i in 1..scenes.size { scenes[i].is_safe(layout) }
}
