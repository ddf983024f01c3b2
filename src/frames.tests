import random
import ./layout { Beat, Draft }
import ./samples { pantry, patrol, plan }

// Returns the top left corner of the last frame's picture.
fn last_picture(layout: Layout, words: Str) -> Text {
  shown = of_scenes(layout, game.play(layout, plan(words)).scenes)
  shown[shown.size - 1].picture[..3].map(row => row[..5]).join(" ")
}

test "a picture has the furniture, the animals, the crumbs and the sight lines" {
  layout = pantry("H.C n#", [
    patrol(1, 2, "look_west"),
    patrol(2, 2, "look_east look_east look_east look_north"),
  ])
  expect last_picture(layout, "") == "m.C.. n#... -<>--"
  expect last_picture(layout, "east crumb east") == "H*M.. n#... -<>--"
  expect last_picture(layout, "east east crumb west") == "HM*.. n#|.. -<^.."
  expect last_picture(layout, "east east crumb wait") == "H.X.. n#|.. -<^.."
  expect last_picture(layout, "east east crumb west wait wait wait") == "HM@.. n#... -<..."
}

test "watching shows six turns, and nothing of what a patrol does after them" {
  var rng = random.new(3)
  for _ in 0..200 {
    given = samples.random_draft(edit rng)
    var longer = copy given
    if longer.patrols[0].beats.size is not 6..=11 { continue }
    longer.patrols[0].beats = longer.patrols[0].beats + [Beat.all[4 + rng.below(4)]]

    seen = watched(given.to_layout())
    expect seen.size == 7 and seen == watched(longer.to_layout())
  }
}

test "a frame shows the cats where the scene has them, and marks just the squares that they see" {
  var rng = random.new(5)
  for _ in 0..200 {
    given = samples.random_draft(edit rng)
    layout = given.to_layout()
    scenes = game.play(layout, samples.random_plan(edit rng, given)).scenes
    for turn, frame in of_scenes(layout, scenes) {
      Scene { mouse, has_cheese, cats, crumbs } = scenes[turn]
      expect (frame.turn, frame.mouse, frame.has_cheese) == (turn, mouse, has_cheese)
      expect frame.crumbs == crumbs
      expect frame.cats.map(cat => (cat.at, cat.facing, cat.is_eating))
        == cats.map(cat => (cat.pose.at, cat.pose.facing, cat.meal_left > 0))

      for at in room.squares() {
        drawn = frame.picture[at.y].bytes[at.x]
        if drawn is not '.' | '|' | '-' { continue }
        expect (drawn != '.') == cats.any(cat => cat.sees(layout.room, at))
      }
    }
  }
}
