// The layouts and plans that scenes send.
import /src/layout { Draft }
import /src/samples { draft, patrol }

// The cat looks across the mouse's way on the first turn of every four.
pub fn glancing(top_rows: Str = "H.C") -> Draft {
  draft(top_rows, [patrol(1, 5, "look_north look_east look_east look_east")])
}

// Two plans for the `glancing` layout.
pub const patient = "wait east east west west"
pub const hasty = "east east west west"

// The pantry of the README's first raid, and a plan that robs it in 14 turns.
pub fn readme_pantry(last_row: Str = "........") -> Draft {
  draft("........ .##.#.#. Hn....C. .##.#.#. . . . {last_row}", [
    patrol(3, 5, "look_east look_east look_south look_north"),
    patrol(5, 0, "east east south north west west look_south look_south"),
  ])
}

pub const theft = "east ".repeat(7) + "west ".repeat(7)

// `readme_pantry`, but its first cat spots the `theft` on turn 3.
pub fn watchful_pantry() -> Draft {
  var changed = readme_pantry()
  changed.patrols[0] = patrol(3, 5, "look_east look_east look_north look_south")
  changed
}

pub fn stool_pantry() -> Draft { readme_pantry(last_row: "n") }
