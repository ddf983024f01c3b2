// Each test here plays a scene in two worlds, with a different secret in each. Then the outsiders
// try every route, and all that they were ever sent has to be the same, byte for byte.
import server/scenarios { anonymous }
import server/two_worlds
import /src/layout { Draft }
import /src/samples { draft, patrol }
import /src/search
import /test/helpers/layouts { glancing, hasty, patient, readme_pantry, theft, watchful_pantry }
import /test/helpers/replies { report_of, standings, targets_of }
import /test/helpers/steps {
  Cast, cup, extend, furnish, raid_ann, rivals, submit, watch, with_server,
}

with scenarios

// For eight turns, these two look alike. The first cat then takes a walk or repeats itself, and the
// second gets in the way of the shortest route or doesn't, so the safe routes differ too.
fn alike_for_eight_turns() -> (Draft, Draft) {
  glance = "look_north look_east look_east look_east"
  stare = "look_south ".repeat(8)
  (
    draft("H....C ...#", [patrol(1, 5, glance), patrol(2, 6, "look_south")]),
    draft("H....C ...#", [
      patrol(1, 5, "{glance} {glance} south north"),
      patrol(2, 6, "{stare} look_north"),
    ]),
  )
}

test "a raider learns nothing of the beats that they haven't seen" {
  set_time_limit(5m)
  (first, second) = alike_for_eight_turns()
  expect search.solve(first.to_layout())?.route != search.solve(second.to_layout())?.route

  // A plan that the test makes up may play a ninth turn, which rightly shows the difference.
  two_worlds.run(with_server, except: ["POST /raids/:id/plan"], scene: worlds => {
    Cast { season, ann, bo, .. } = rivals()
    _ = worlds.secretly_either(
      owner: ann,
      outsiders: [bo],
      () => furnish(ann, season, first),
      () => furnish(ann, season, second),
    )

    id = watch(bo, season, "ann").text_at("id")
    expect watch(bo, season, "ann").status() == 200
    expect bo.get("/raids/{id}").status() == 200 and bo.get("/raids/{id}/comic").status() == 200

    // This would be spotted on turn 9 in one world, and only later steps into the crate.
    expect submit(bo, id, "{"wait ".repeat(6)} east east wait east south").status() == 422
    expect submit(bo, id, "wait ".repeat(41)).status() == 400
    expect submit(bo, id, "wait east east crumb east east east west").int_at("replay.size") == 9
    expect submit(bo, id, "wait ".repeat(40)).status() == 409

    // The turns that come after the mouse is caught aren't played.
    caught = raid_ann(bo, season, "east {"wait ".repeat(39)}")
    expect caught.int_at("replay.size") == 2

    expect watch(bo, season, "ann").status() == 201
    worlds.also_get(["/raids?limit=1", "/seasons/{season}/standings?limit=1"])
  })
}

test "a raider learns nothing of a layout that opened after they watched" {
  set_time_limit(5m)

  // Watching again rightly shows the new layout.
  two_worlds.run(with_server, except: ["POST /seasons/:id/raids"], scene: worlds => {
    Cast { season, ann, bo, .. } = rivals()
    id = watch(bo, season, "ann").text_at("id")
    _ = worlds.secretly_either(
      owner: ann,
      outsiders: [bo],
      () => furnish(ann, season, glancing("H#C")),
      () => furnish(ann, season, draft("HnC", [patrol(4, 4, "east west")])),
    )

    expect watch(bo, season, "ann").status() == 200
    expect submit(bo, id, "{"wait ".repeat(12)} {patient}").text_at("outcome") == "escaped"
  })
}

test "nobody else can tell that a pantry is being watched" {
  set_time_limit(5m)
  two_worlds.run(with_server, worlds => {
    Cast { season, ann, bo, cy, .. } = rivals()
    _ = furnish(cy, season)
    id = worlds
      .secretly(owner: bo, outsiders: [cy, anonymous()], () => watch(bo, season, "ann"))
      .text_at("id")

    expect submit(cy, id, hasty).status() == 404
    expect watch(cy, season, "ann").status() == 201
  })
}

test "nobody else learns more of a raid than its points" {
  set_time_limit(5m)
  two_worlds.run(with_server, worlds => {
    Cast { season, ann, bo, cy, .. } = rivals()
    id = watch(bo, season, "ann").text_at("id")
    _ = furnish(cy, season)
    _ = worlds.secretly_either(
      owner: ann,
      outsiders: [cy, anonymous()],
      () => submit(bo, id, hasty),
      () => submit(bo, id, "wait crumb"),
    )

    expect standings(cy, season)[0] == "1 ann 1"
  })
}

test "nobody else can tell that a layout is queued" {
  set_time_limit(5m)
  two_worlds.run(with_server, worlds => {
    Cast { season, ann, bo, cy, dee, .. } = rivals(readme_pantry(), cup)

    // In the second round, so that queuing also records the first as past.
    scenarios.move_clock(1h)
    _ = worlds.secretly(
      owner: ann,
      outsiders: [bo, cy, dee, anonymous()],
      () => furnish(ann, season, watchful_pantry()),
    )

    expect targets_of(bo, season) == ["ann 1 3"]
    expect report_of(raid_ann(bo, season, theft)) == "escaped on 14 pays 3 and 0"
    id = watch(bo, season, "ann").text_at("id")
    expect bo.get("/raids/{id}/comic").status() == 200
    worlds.also_get(["/raids?limit=1", "/seasons/{season}/standings?limit=1"])
  })
}

test "a host who adds time can't tell that a layout is queued" {
  set_time_limit(5m)
  two_worlds.run(with_server, worlds => {
    Cast { season, ann, bo, .. } = rivals(readme_pantry(), cup)
    scenarios.move_clock(1h)
    _ = worlds.secretly(owner: bo, outsiders: [ann], () => furnish(bo, season, watchful_pantry()))

    // This passes the second round's old end.
    expect extend(ann, season, 3).int_at("league.round") == 2
    scenarios.move_clock(2h)
    expect targets_of(ann, season) == ["bo 1 3"]
  })
}
