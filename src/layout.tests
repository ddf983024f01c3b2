import ./samples { draft, idle_cat, patrol }

fn why_refused(given: Draft) -> Text {
  _ = given.to_layout() catch e { return e.public_message() }
  ""
}

test "a legal draft becomes a layout" {
  layout = draft(".H ...C", [patrol(2, 1, "east look_north west")]).to_layout()
  expect layout.hole == Square { x: 1, y: 0 } and layout.cheese == Square { x: 3, y: 1 }
}

test "a map has one cheese, and one hole by a wall" {
  expect why_refused(draft(each("H", "HCC"), [idle_cat()]))
    == "The map must have exactly one cheese."
  expect why_refused(draft(each("C", "HHC"), [idle_cat()])) == "The map must have exactly one hole."
  expect why_refused(draft("C .H", [idle_cat()])) == "The hole must be by a wall."
}

fn why_patrol_refused(x: room.Coordinate, words: Str) -> Text {
  why_refused(draft("H.n.#.C", [idle_cat(), patrol(x, 0, words)]))
}

test "a patrol is a loop over clear squares" {
  expect why_patrol_refused(each(0, 2, 4), "look_east")
    == "Patrol 2 starts on furniture or in the hole."
  expect why_patrol_refused(1, "north south") == "Beat 1 of patrol 2 walks into a wall."
  expect why_patrol_refused(1, "west east") == "Beat 1 of patrol 2 walks into a hole."
  expect why_patrol_refused(3, "look_east east west") == "Beat 2 of patrol 2 walks into a crate."
  expect why_patrol_refused(3, "west east") == "Beat 1 of patrol 2 walks into a stool."
  expect why_patrol_refused(3, "south") == "Patrol 2 doesn't end where it starts."
}

// The count is of what was written up to and including the mistake.
test "a refusal names the patrol and the beat, wherever they come" {
  (sound_patrols, sound_beats) = (each(0..=2), each(0..=11))
  (x, step, sentence) = each(
    (0, "look_east", "Patrol P starts on furniture or in the hole."),
    (1, "north", "Beat B of patrol P walks into a wall."),
    (3, "east", "Beat B of patrol P walks into a crate."),
    (3, "south", "Patrol P doesn't end where it starts."),
  )

  faulty = patrol(x, 0, "look_east ".repeat(sound_beats) + step)
  patrols = List.filled(sound_patrols, idle_cat()) + [faulty]
  expect why_refused(draft("H.n.#.C", patrols))
    == sentence.replace(" P ", " {patrols.size} ").replace(" B ", " {faulty.beats.size} ")
}
