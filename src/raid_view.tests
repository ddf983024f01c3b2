import random { Rng }
import sim
import tasks
import ./game
import ./layout { Beat, Draft, Patrol }
import ./model
import ./samples
import ./state { Pantry, Played, Revision }
import ./comic

// Bo's raid on Ann's pantry.
fn view_of(layout: Layout, played: Played?) -> RaidView {
  var state = State {}
  for name in ["ann", "bo"] {
    state.pantries.insert(("s", name), Pantry { owner_name: name, revision: 1 })
  }

  state.revisions.insert(("s", "ann", 1), Revision { layout, safe_route: [] })
  in_full(state, "r", Raid { season: "s", owner: "ann", raider: "bo", revision: 1, played })
}

test "a replay that doesn't end as the raid was saved is never shown" {
  layout = samples.pantry("HC", [samples.idle_cat()])
  outcome = each(Outcome.all)
  played = Played { plan: samples.plan("east west"), outcome, award: score.award(outcome, 2, 0) }
  if outcome is not :escaped { sim.allow_panics(1) }
  was_shown = tasks.isolated(() => view_of(layout, played).replay is not none) catch _ { false }
  expect was_shown == (outcome is :escaped)
}

// All that a raider is sent of a raid on this layout, which is still waiting if there's no plan.
fn shown(given: Draft, plan: Plan?) -> (Text, Text) {
  layout = given.to_layout() catch e { panic("the sample isn't legal: {e}") }
  played = plan.map(sent => {
    raid = game.play(layout, sent)
    award = score.award(raid.outcome, raid.last_turn(), 0)
    Played { plan: sent, outcome: raid.outcome, award }
  })

  view = view_of(layout, played)
  (json.encode(view), comic.draw(view))
}

// Returns a patrol that begins with the same `seen` beats, going round again if it has to, and then
// goes its own way. It may not be legal.
fn with_other_ending(edit rng: Rng, given: Patrol, seen: Int) -> Patrol {
  if seen >= 12 { return given }
  beats = List.filled_by(seen + rng.below(13 - seen), i => {
    if i < seen { given.beats[i % given.beats.size] } else { Beat.all[rng.below(8)] }
  })

  Patrol { ..given, beats }
}

// How many beats each cat has played by the end of the raid. Crumbs make that fewer than the turns.
fn beats_played(given: Draft, plan: Plan, turns: Int) -> List<Int> {
  var world = model.new_world(given)
  for action in plan[..turns] { world = world.after(given, action.name) }
  world.cats.map(cat => cat.beats_played)
}

test "a raid and its comic are the same, whatever any cat does in the beats that weren't seen" {
  var rng = random.new(4), compared = 0, delayed = 0
  for _ in 0..3_000 {
    given = samples.random_draft(edit rng)
    plan: Plan = copy samples.random_plan(edit rng, given)[..rng.below(41)]
    turns = game.play(given.to_layout(), plan).scenes.size - 1
    played = beats_played(given, plan, turns)

    var other = copy given
    for cat, patrol in given.patrols {
      for _ in 0..20 {
        var attempt = copy other
        attempt.patrols[cat] = with_other_ending(edit rng, patrol, max(6, played[cat]))
        _ = attempt.to_layout() catch _ { continue }
        other = attempt
        break
      }
    }

    if other == given { continue }
    expect shown(other, none) == shown(given, none)
    expect shown(other, plan) == shown(given, plan)
    compared += 1
    if played.any(beats => 6 <= beats < turns) { delayed += 1 }
  }

  expect compared > 500 and delayed > 10
}
