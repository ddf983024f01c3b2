// How a cat moves from one turn to the next.
import ./layout { Patrol }
import ./room { Direction, Pose, Room, Square }

const meal_turns = 3

pub data Cat {
  pose: Pose,
  post: Square,         // Where its patrol has got to. Only a crumb draws it away from there.
  beat: Size = 0,       // The next one that it will play.
  meal_left: Size = 0,  // The turns of its meal that remain, counting this one.
}

pub fn Cat.new(patrol: Patrol) -> Cat { Cat { pose: patrol.first_pose(), post: patrol.start } }

pub fn Cat.is_eating(self) -> Bool { @meal_left > 0 }

// A cat that's eating has its head down.
pub fn Cat.sees(self, room: Room, target: Square) -> Bool {
  not @is_eating() and room.sees(@pose, target)
}

pub fn Cat.next(self, room: Room, patrol: Patrol, crumbs: [Square]) -> Cat {
  proved require patrol.is_loop_in(room) and @is_on_course(room, patrol)
  claim result.is_on_course(room, patrol)
  claim @pose.at.steps_to(result.pose.at) <= 1
  claim never panics
  claim terminates

  if @meal_left > 1 { return Cat { ..self, meal_left: @meal_left - 1 } }
  if crumbs.has(@pose.at) { return Cat { ..self, meal_left: meal_turns } }

  awake = Cat { ..self, meal_left: 0 }
  if crumbs.any(crumb => room.sees(@pose, crumb)) { return awake.stepped(@pose.facing) }
  if @pose.at != @post { return awake.stepped(@way_back()) }

  prove patrol.is_clear_after(@beat + 1, room)  // So its next beat doesn't hit a wall.
  awake.on_patrol(patrol)
}

fn Cat.on_patrol(self, patrol: Patrol) -> Cat {
  beat = patrol.beats[@beat]
  pose = if beat.walks { @stepped(beat.facing).pose } else { Pose { ..@pose, facing: beat.facing } }
  Cat { pose, post: pose.at, beat: (@beat + 1) % patrol.beats.size }
}

// A cat only follows a crumb that's straight ahead, so it's always in a clear line with its post.
fn Cat.way_back(self) -> Direction {
  if @post.x > @pose.at.x { return :east }
  if @post.x < @pose.at.x { return :west }
  if @post.y > @pose.at.y { :south } else { :north }
}

fn Cat.stepped(self, facing: Direction) -> Cat {
  at = @pose.at.next(facing) else panic("a cat's way never leads into a wall")
  Cat { ..self, pose: Pose { at, facing } }
}

// The cat is clear of the furniture, and its post is where its patrol has got to. If a crumb has
// drawn it away, it faces along an open line between the two, and so can always walk back.
pub spec fn Cat.is_on_course(self, room: Room, patrol: Patrol) -> Bool {
  at = @pose.at
  room.tile(at) is :floor | :cheese
    and @beat < patrol.beats.size
    and @post.x == patrol.x_after(@beat)
    and @post.y == patrol.y_after(@beat)
    and if @pose.facing is :north | :south { at.x == @post.x } else { at.y == @post.y }
    and room.is_open_between(@post, at)
}
