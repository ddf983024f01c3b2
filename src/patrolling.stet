// Proves that with no crumbs about, each cat plays its owner's beats in order, round and round.
// Nothing here runs.
import ./cats { Cat }
import ./game { Plan }
import ./layout { Beat, Layout, Patrol }
import ./room { Direction }

pub proof fn cats_keep_their_patrols(layout: Layout, plan: Plan, turn: Int, cat: Int) {
  require not plan.has(:crumb)
  require 0 <= turn < game.play(layout, plan).scenes.size, 0 <= cat < layout.patrols.size

  claim game.play(layout, plan).scenes[turn].crumbs.is_empty()
  claim has_played(game.play(layout, plan).scenes[turn].cats[cat], layout.patrols[cat], turn)
  decreases turn

  if turn > 0 { cats_keep_their_patrols(layout, plan, turn - 1, cat) }
}

// The cat is on watch where that many beats take it, and faces the way of the last of them.
spec fn has_played(cat: Cat, patrol: Patrol, turns: Int) -> Bool {
  beat = turns % patrol.beats.size
  cat.beat == beat
    and cat.meal_left == 0
    and cat.pose.at.x == patrol.x_after(beat)
    and cat.pose.at.y == patrol.y_after(beat)
    and cat.pose.facing == way_of(patrol.beats[max(turns - 1, 0) % patrol.beats.size])
}

// This doesn't read `Beat.facing`, or a slip there would change the claim along with the cats.
spec fn way_of(beat: Beat) -> Direction {
  match beat {
    :north | :look_north => :north
    :east | :look_east => :east
    :south | :look_south => :south
    :west | :look_west => :west
  }
}
