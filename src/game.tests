import error
import ./samples { idle_cat, pantry, patrol, plan }

// Returns the outcome, and the turn that it came on.
fn result_of(layout: Layout, words: Str) -> (Outcome, Int) {
  replay = play(layout, plan(words))
  (replay.outcome, replay.scenes.size - 1)
}

test "the mouse escapes once it's home with the cheese" {
  layout = pantry("H.C", [idle_cat()])
  expect result_of(layout, "east east west west east") == (:escaped, 4)
  expect result_of(layout, "east east west") == (:gave_up, 3)
  expect result_of(layout, "east west") == (:gave_up, 2)
  expect result_of(layout, "") == (:gave_up, 0)
}

test "a patrol loops, and the mouse can time it" {
  layout = pantry("H.C", [patrol(1, 5, "look_north look_east look_east look_east")])
  expect result_of(layout, "east east west west") == (:spotted, 1)
  expect result_of(layout, "wait east east west west") == (:escaped, 5)
  expect result_of(layout, "wait wait east east west west") == (:spotted, 5)
}

test "furniture hides the mouse, whether it's behind it or under it" {
  cat = patrol(1, 5, "look_north")
  expect result_of(pantry(each("H.C .#", "H.C .n", "HnC"), [cat]), "east east west west")
    == (:escaped, 4)
}

test "a cat pounces on a mouse that walks into its back" {
  expect result_of(pantry("H.C", [patrol(1, 0, "look_south")]), "east") == (:pounced, 1)
}

test "a mouse that meets a cat head on is caught where it stood" {
  layout = pantry("H..C", [patrol(2, 0, "look_south west east")])
  replay = play(layout, plan("east east east"))
  expect replay.outcome == :pounced and replay.scenes.size == 3
  expect replay.scenes[2].mouse == Square { x: 1, y: 0 }
}

test "a mouse may follow a cat onto the square that it leaves" {
  layout = pantry("H.C", [patrol(1, 0, "south south look_east look_east north north")])
  expect result_of(layout, "east east west west") == (:escaped, 4)
}

test "a plan that steps into a wall or a crate is refused" {
  layout = pantry("Hn#C", [idle_cat()])
  check_plan(layout.room, layout.hole, plan("east south east east north"))
  expect check_plan(
    layout.room,
    layout.hole,
    plan(each("north", "wait west", "east east")),
  ) fails error.Error { status: 422, .. }
}
