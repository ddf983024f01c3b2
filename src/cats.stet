// How a cat moves from one turn to the next.
import ./layout { Patrol }
import ./room { Pose, Room, Square }

// `beat` is the next one that it will play.
pub data Cat { pose: Pose, beat: Size = 0 }

pub fn Cat.sees(self, room: Room, target: Square) -> Bool { room.sees(@pose, target) }

pub fn Cat.next(self, patrol: Patrol) -> Cat {
  beat = patrol.beats[@beat]
  turned = Pose { at: @pose.at, facing: beat.facing }
  Cat {
    pose: if beat.walks { forward(turned) } else { turned },
    beat: (@beat + 1) % patrol.beats.size,
  }
}

fn forward(pose: Pose) -> Pose {
  Pose { ..pose, at: pose.at.next(pose.facing) else panic("a cat's way never leads into a wall") }
}
