import error
import random
import ./model { Spot }
import ./layout { Draft, Patrol }
import ./room { Pose }
import ./samples { idle_cat, pantry, patrol, plan }

// Returns the outcome, and the turn that it came on.
fn result_of(layout: Layout, words: Str) -> (Outcome, Int) {
  replay = play(layout, plan(words))
  (replay.outcome, replay.scenes.size - 1)
}

test "the mouse escapes once it's home with the cheese" {
  layout = pantry("H.C", [idle_cat()])
  expect result_of(layout, "east east west west east") == (:escaped, 4)
  expect result_of(layout, "east east west") == (:gave_up, 3)
  expect result_of(layout, "east west") == (:gave_up, 2)
  expect result_of(layout, "") == (:gave_up, 0)
}

test "a patrol loops, and the mouse can time it" {
  layout = pantry("H.C", [patrol(1, 5, "look_north look_east look_east look_east")])
  expect result_of(layout, "east east west west") == (:spotted, 1)
  expect result_of(layout, "wait east east west west") == (:escaped, 5)
  expect result_of(layout, "wait wait east east west west") == (:spotted, 5)
}

test "furniture hides the mouse, whether it's behind it or under it" {
  cat = patrol(1, 5, "look_north")
  expect result_of(pantry(each("H.C .#", "H.C .n", "HnC"), [cat]), "east east west west")
    == (:escaped, 4)
}

test "a cat pounces on a mouse that walks into its back" {
  expect result_of(pantry("H.C", [patrol(1, 0, "look_south")]), "east") == (:pounced, 1)
}

test "a mouse that meets a cat head on is caught where it stood" {
  layout = pantry("H..C", [patrol(2, 0, "look_south west east")])
  replay = play(layout, plan("east east east"))
  expect replay.outcome == :pounced and replay.scenes.size == 3
  expect replay.scenes[2].mouse == Square { x: 1, y: 0 }
}

test "a mouse gets away from a cat that steps onto the square that it leaves" {
  layout = pantry("H.C", [patrol(1, 1, "look_south north south look_south")])
  expect result_of(layout, "east east wait west west") == (:escaped, 5)
}

test "a mouse may follow a cat onto the square that it leaves" {
  layout = pantry("H.C", [patrol(1, 0, "south south look_east look_east north north")])
  expect result_of(layout, "east east west west") == (:escaped, 4)
}

test "a plan that steps into a wall or a crate is refused" {
  layout = pantry("Hn#C", [idle_cat()])
  check_plan(layout.room, layout.hole, plan("east south east east north"))
  expect check_plan(
    layout.room,
    layout.hole,
    plan(each("north", "wait west", "east east")),
  ) fails error.Error { status: 422, .. }
}

// This cat looks up the second column on every fourth turn.
fn glancing_cat() -> Patrol { patrol(1, 2, "look_south look_south look_south look_north") }

test "a cat leaves its patrol for a crumb, eats it, goes back and carries on" {
  replay = play(pantry("H.C", [glancing_cat()]), plan("east crumb west {"wait ".repeat(12)}"))
  cats = replay.scenes.map(scene => scene.cats[0])
  expect cats[4..].map(cat => Int(cat.pose.at.y)) == [2, 1, 0, 0, 0, 0, 1, 2, 2, 2, 2, 2]
  expect cats[6..11].map(cat => cat.is_eating()) == [false, true, true, true, false]
  expect replay.scenes[6].crumbs == [Square { x: 1, y: 0 }] and replay.scenes[7].crumbs.is_empty()
  expect cats[14].pose.facing == :south and cats[15].pose.facing == :north
}

test "a cat that's eating sees nothing" {
  layout =
    pantry("Hn.C n", [patrol(2, 2, "look_south look_south look_south look_south look_north")])
  cat = Cat {
    pose: Pose { at: Square { x: 2, y: 2 }, facing: :north },
    post: Square { x: 2, y: 2 },
  }

  scene = Scene { mouse: Square { x: 2, y: 0 }, has_cheese: false, cats: [cat] }
  expect scene.ending(layout) == :spotted
  expect Scene { ..scene, cats: [Cat { ..cat, meal_left: 1 }] }.ending(layout) is none
}

test "a crumb behind furniture lures nobody" {
  replay = play(pantry("H.C .#", [glancing_cat()]), plan("east crumb west {"wait ".repeat(12)}"))
  expect replay.scenes.all(scene => scene.cats[0].pose.at == Square { x: 1, y: 2 })
}

test "a crumb throws a patrol out of step" {
  layout = pantry("H.C", [glancing_cat()])
  rest = "west {"wait ".repeat(12)} east east west west"
  expect result_of(layout, "east wait {rest}") == (:spotted, 16)
  expect result_of(layout, "east crumb {rest}") == (:escaped, 19)
}

fn spot(at: Square) -> Spot { Spot { x: at.x, y: at.y } }

test "random raids go just as they do in the model" {
  var rng = random.new(1), outcomes = Set<Outcome>(), meals = 0
  for _ in 0..5_000 {
    given = samples.random_draft(edit rng)
    actions = samples.random_plan(edit rng, given)
    replay = play(given.to_layout(), actions)

    var world = model.new_world(given)
    for turn, scene in replay.scenes {
      expect world.ending == "gave_up"
      if turn > 0 { world = world.after(given, actions[turn - 1].name) }
      expect spot(scene.mouse) == world.mouse and scene.has_cheese == world.has_cheese
      expect scene.crumbs.map(crumb => spot(crumb)) == world.crumbs
      for i, cat in scene.cats {
        expect spot(cat.pose.at) == world.cats[i].at
          and cat.pose.facing.name == world.cats[i].facing
        expect cat.meal_left == world.cats[i].meal
        if cat.meal_left == 1 { meals += 1 }
      }
    }

    expect replay.outcome.name == world.ending
    if replay.outcome is :gave_up { expect replay.scenes.size == actions.size + 1 }
    outcomes.add(replay.outcome)
  }

  expect outcomes.size == Outcome.all.size and meals > 200  // The raids reached every rule.
}
