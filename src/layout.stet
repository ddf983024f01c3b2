// A furnished room with its cats' patrols, and what makes one legal.
import json { Json }
import server/store
import ./refusals { against_rules }
import ./room { Direction, Pose, Room, Square, Tile }

const max_cats = 3
const max_beats = 12

// What a cat does in one turn of its patrol.
pub table Beat | facing: Direction | walks: Bool {
  north        | :north            | true
  east         | :east             | true
  south        | :south            | true
  west         | :west             | true
  look_north   | :north            | false
  look_east    | :east             | false
  look_south   | :south            | false
  look_west    | :west             | false
}

pub type Beats = List<Beat> where 1 <= it.size <= max_beats

// The beats repeat for ever, so they have to end where they start.
pub data Patrol is Json { start: Square, beats: Beats }

// Before the first turn a cat faces the way of its first beat, since its last would give away the
// end of the patrol.
pub fn Patrol.first_pose(self) -> Pose { Pose { at: @start, facing: @beats[0].facing } }

pub type Patrols = List<Patrol> where 1 <= it.size <= max_cats

// A layout as its owner writes it.
pub data Draft is Json { map: List<Text>, patrols: Patrols }

// Only `Draft.to_layout` makes one. It has no JSON, so that no reply can hold its patrols by
// accident.
pub type Layout {
  pub readonly room: Room,
  pub readonly hole: Square,
  pub readonly cheese: Square,
  pub readonly patrols: Patrols,
}
  claim @room.tile(@hole) is :hole and @room.tile(@cheese) is :cheese
  claim every patrol in @patrols { patrol.is_loop_in(@room) }

pub Layout is store.Row

pub fn Draft.to_layout(self) -> Layout {
  furnished = room.parse(@map)
    else fail against_rules("The map must be 8 rows of 8 symbols, each one of . # n H C", "bad_map")

  hole = only(furnished, :hole)
  cheese = only(furnished, :cheese)
  if not hole.is_by_wall() { fail against_rules("The hole must be by a wall.", "bad_map") }
  for index, patrol in @patrols { check_patrol(furnished, index + 1, patrol) }

  Layout { room: furnished, hole, cheese, patrols: @patrols }
}

fn only(furnished: Room, wanted: Tile) -> Square {
  claim if succeeds { furnished.tile(result) == wanted }

  [at] = room.squares().filter(at => furnished.tile(at) == wanted)
    else fail against_rules("The map must have exactly one {wanted}.", "bad_map")

  at
}

// `cat` is the patrol's number in a refusal, which counts from 1.
fn check_patrol(furnished: Room, cat: Int, patrol: Patrol) {
  claim succeeds == patrol.is_loop_in(furnished)

  var at = patrol.start
  if not furnished.tile(at).is_clear {
    fail against_rules("Patrol {cat} starts on furniture or in the hole.", "bad_patrol")
  }

  for index, beat in patrol.beats {
    invariant at.x == patrol.x_after(index) and at.y == patrol.y_after(index)
    invariant every played in 0..=index { patrol.is_clear_after(played, furnished) }

    // Counting the beats agrees with walking them.
    prove patrol.x_after(index + 1) == at.x + (if beat.walks { beat.facing.dx } else { 0 })
      and patrol.y_after(index + 1) == at.y + (if beat.walks { beat.facing.dy } else { 0 })

    if not beat.walks { continue }
    at = at.next(beat.facing)
      else fail against_rules("Beat {index + 1} of patrol {cat} walks into a wall.", "bad_patrol")
    if not furnished.tile(at).is_clear {
      fail against_rules(
        "Beat {index + 1} of patrol {cat} walks into a {furnished.tile(at)}.",
        "bad_patrol",
      )
    }
  }

  if at != patrol.start {
    fail against_rules("Patrol {cat} doesn't end where it starts.", "bad_patrol")
  }
}

// The rest is what the claims above mean.

// The patrol keeps to the floor and the cheese, and ends where it starts.
pub spec fn Patrol.is_loop_in(self, furnished: Room) -> Bool {
  @x_after(@beats.size) == @start.x
    and @y_after(@beats.size) == @start.y
    and every played in 0..=@beats.size { @is_clear_after(played, furnished) }
}

pub spec fn Patrol.is_clear_after(self, played: Int, furnished: Room) -> Bool {
  (x, y) = (@x_after(played), @y_after(played))
  0 <= x < 8 and 0 <= y < 8 and furnished.tile(Square { x, y }) is :floor | :cheese
}

// Where a patrol has got to after its first few beats.
pub spec fn Patrol.x_after(self, played: Int) -> Int {
  @start.x + @count(:east, played) - @count(:west, played)
}

pub spec fn Patrol.y_after(self, played: Int) -> Int {
  @start.y + @count(:south, played) - @count(:north, played)
}

spec fn Patrol.count(self, wanted: Beat, played: Int) -> Int {
  @beats[..played.clamp(0, @beats.size)].count(beat => beat == wanted)
}
