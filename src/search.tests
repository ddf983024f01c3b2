import random
import ./layout { Draft }
import ./model { World }
import ./samples { idle_cat, pantry, patrol, plan }

test "the route is as short as the cats allow" {
  expect safe_route(pantry("H.C", [idle_cat()])) == plan("east east west west")
  glancing = patrol(1, 5, "look_north look_east look_east look_east")
  expect safe_route(pantry("H.C", [glancing])) == plan("wait east east west west")
}

test "there's no route to a cheese that's walled in, or never out of sight" {
  expect safe_route(pantry("H#C# ..#", [idle_cat()])) is none
  expect safe_route(pantry("H.C", [patrol(2, 5, "look_north")])) is none
}

test "a route may take the whole turn limit, and no more" {
  maze = "H....... #######. ........ .####### "
  expect safe_route(pantry("{maze} C", [idle_cat()]))?.size == 36
  expect safe_route(pantry("{maze} ..C", [idle_cat()]))?.size == 40
  expect safe_route(pantry("{maze} ...C", [idle_cat()])) is none

  // This cat sees the cheese on every tenth turn, which makes the best route one turn too long.
  cat = patrol(2, 7, "{"look_south ".repeat(9)} look_north")
  expect safe_route(pantry("{maze} ..C", [cat])) is none
}

// Tries every plan without crumbs in the model, and returns the turns that the shortest escape
// takes.
fn fewest_turns(given: Draft) -> Int? {
  var worlds: Set<World> = Set.of([model.new_world(given)])
  for turn in 1..=40 {
    var next = Set<World>()
    for world in worlds {
      for action in ["north", "east", "south", "west", "wait"] {
        after = world.after(given, action)
        if after.ending == "escaped" { return turn }
        if after.ending == "gave_up" { next.add(after) }
      }
    }

    worlds = next
  }

  none
}

test "a route is found just when the model has one, and is as short" {
  var rng = random.new(2), refused = 0
  for _ in 0..400 {
    given = samples.random_draft(edit rng)
    layout = given.to_layout()
    route = safe_route(layout)
    expect route?.size == fewest_turns(given)
    if route is some(found) {
      game.check_plan(layout.room, layout.hole, found)
    } else {
      refused += 1
    }
  }

  expect 10 < refused < 200
}
