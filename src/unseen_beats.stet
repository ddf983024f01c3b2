// Proves that a raid looks the same on two layouts that differ only in beats that it didn't reach.
// Nothing here runs.
import ./cats { Cat }
import ./frames { Sighting }
import ./game { Action, Plan, Scene }
import ./layout { Layout, Patrol }
import ./room { Room, Square }

// The maps are the same, and each cat starts on the same square and has the same beats for this
// many turns. The patrols may differ in anything else, including their lengths.
pub spec fn are_alike(a: Layout, b: Layout, turns: Int) -> Bool {
  have_same_map(a, b) and every i, patrol in a.patrols {
    patrol.start == b.patrols[i].start and have_same_beats(patrol, 0, b.patrols[i], 0, turns)
  }
}

spec fn have_same_map(a: Layout, b: Layout) -> Bool {
  a.room == b.room
    and a.hole == b.hole
    and a.cheese == b.cheese
    and a.patrols.size == b.patrols.size
}

spec fn have_same_beats(a: Patrol, from_a: Int, b: Patrol, from_b: Int, count: Int) -> Bool {
  every k in 0..count {
    a.beats[(from_a + k).floor_mod(a.beats.size)] == b.beats[(from_b + k).floor_mod(b.beats.size)]
  }
}

pub proof fn raids_look_alike(a: Layout, b: Layout, plan: Plan, turns: Int) {
  require are_alike(a, b, turns), turns >= 1, turns >= game.play(a, plan).scenes.size - 1

  claim game.play(a, plan).outcome == game.play(b, plan).outcome
  claim frames.sightings(a, game.play(a, plan).scenes)
    == frames.sightings(b, game.play(b, plan).scenes)

  (in_a, in_b) = (game.play(a, plan).scenes, game.play(b, plan).scenes)
  last = in_a.size - 1
  replays_keep_in_step(a, b, plan, turns, last)
  scenes_look_alike(a, in_a[last], b, in_b[last], turns - last)
  prove in_a.size == in_b.size
  prove every turn in 0..in_a.size { Sighting.of(a, in_a[turn]) == Sighting.of(b, in_b[turn]) } by {
    replays_keep_in_step(a, b, plan, turns, turn)
    scenes_look_alike(a, in_a[turn], b, in_b[turn], turns - turn)
  }
}

// The rest is the proof, which goes one turn at a time. Two cats or scenes are in step if they
// differ only in how far each patrol has got, and the next `left` beats are the same.

spec fn are_cats_in_step(a: Patrol, cat_a: Cat, b: Patrol, cat_b: Cat, left: Int) -> Bool {
  cat_a.pose == cat_b.pose
    and cat_a.post == cat_b.post
    and cat_a.meal_left == cat_b.meal_left
    and have_same_beats(a, cat_a.beat, b, cat_b.beat, left)
}

spec fn are_in_step(a: Layout, in_a: Scene, b: Layout, in_b: Scene, left: Int) -> Bool {
  have_same_map(a, b)
    and in_a.has_cats_on_course(a)
    and in_b.has_cats_on_course(b)
    and in_a.mouse == in_b.mouse
    and in_a.has_cheese == in_b.has_cheese
    and in_a.crumbs == in_b.crumbs
    and every i in 0..a.patrols.size {
      are_cats_in_step(a.patrols[i], in_a.cats[i], b.patrols[i], in_b.cats[i], left)
    }
}

proof fn replays_keep_in_step(a: Layout, b: Layout, plan: Plan, turns: Int, turn: Int) {
  require are_alike(a, b, turns), turns >= 1
  require 0 <= turn <= turns, turn < game.play(a, plan).scenes.size

  claim turn < game.play(b, plan).scenes.size
  claim are_in_step(
    a,
    game.play(a, plan).scenes[turn],
    b,
    game.play(b, plan).scenes[turn],
    turns - turn,
  )
  decreases turn

  if turn > 0 {
    replays_keep_in_step(a, b, plan, turns, turn - 1)
    (in_a, in_b) = (game.play(a, plan).scenes[turn - 1], game.play(b, plan).scenes[turn - 1])
    scenes_look_alike(a, in_a, b, in_b, turns - turn + 1)
    scenes_keep_in_step(a, in_a, b, in_b, plan[turn - 1], turns - turn + 1)
  }
}

proof fn scenes_look_alike(a: Layout, in_a: Scene, b: Layout, in_b: Scene, left: Int) {
  require are_in_step(a, in_a, b, in_b, left)

  claim in_a.ending(a) == in_b.ending(b)
  claim Sighting.of(a, in_a) == Sighting.of(b, in_b)
}

proof fn scenes_keep_in_step(
  a: Layout,
  in_a: Scene,
  b: Layout,
  in_b: Scene,
  action: Action,
  left: Int,
) {
  require are_in_step(a, in_a, b, in_b, left), left >= 1

  claim are_in_step(a, in_a.next(a, action), b, in_b.next(b, action), left - 1)

  (next_a, next_b) = (in_a.next(a, action), in_b.next(b, action))
  prove every i in 0..a.patrols.size {
    are_cats_in_step(a.patrols[i], next_a.cats[i], b.patrols[i], next_b.cats[i], left - 1)
  } by {
    cats_keep_in_step(
      a.room,
      a.patrols[i],
      in_a.cats[i],
      b.patrols[i],
      in_b.cats[i],
      in_a.crumbs,
      left,
    )
  }

  prove next_a.mouse == next_b.mouse
  filter_same(in_a.crumbs, at => not next_a.has_meal_at(at), at => not next_b.has_meal_at(at))
  prove next_a.crumbs == next_b.crumbs  // The cats eat the same ones.
}

proof fn cats_keep_in_step(
  room: Room,
  a: Patrol,
  cat_a: Cat,
  b: Patrol,
  cat_b: Cat,
  crumbs: List<Square>,
  left: Int,
) {
  require a.is_loop_in(room), cat_a.is_on_course(room, a)
  require b.is_loop_in(room), cat_b.is_on_course(room, b)
  require are_cats_in_step(a, cat_a, b, cat_b, left), left >= 1

  claim are_cats_in_step(a, cat_a.next(room, a, crumbs), b, cat_b.next(room, b, crumbs), left - 1)

  beats_move_on(a, cat_a.beat, b, cat_b.beat, left)
}

proof fn beats_move_on(a: Patrol, from_a: Int, b: Patrol, from_b: Int, count: Int) {
  require 0 <= from_a < a.beats.size, 0 <= from_b < b.beats.size
  require have_same_beats(a, from_a, b, from_b, count), count >= 1

  claim a.beats[from_a] == b.beats[from_b]
  claim have_same_beats(a, (from_a + 1) % a.beats.size, b, (from_b + 1) % b.beats.size, count - 1)

  prove every k in 0..count - 1 {
    a.beats[((from_a + 1) % a.beats.size + k).floor_mod(a.beats.size)]
      == b.beats[((from_b + 1) % b.beats.size + k).floor_mod(b.beats.size)]
  } by {
    // In each patrol, going round early comes to the same beat as going round late.
    prove ((from_a + 1) % a.beats.size + k).floor_mod(a.beats.size)
        == (from_a + (k + 1)).floor_mod(a.beats.size)
      and ((from_b + 1) % b.beats.size + k).floor_mod(b.beats.size)
        == (from_b + (k + 1)).floor_mod(b.beats.size)
  }
}
