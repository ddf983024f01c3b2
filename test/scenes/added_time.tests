// A host adds hours to a season or a league.
import tasks
import server/scenarios { anonymous, TestClient, wait }
import /test/helpers/layouts { readme_pantry, stool_pantry, theft, watchful_pantry }
import /test/helpers/replies { layouts_in, moment_at, refusal_of, report_of, targets_of }
import /test/helpers/steps {
  Cast, cup, extend, furnish, host_season, league_for, new_season, raid_ann, restart, rivals,
  set_clock, sign_up, submit, Terms, wait_until, watch, with_server,
}

with scenarios

test "a host adds time to a season, again and again" {
  with_server(() => {
    Cast { season, starts, ann, bo, .. } = new_season(Terms { length_hours: 2 })
    longer = extend(ann, season, 3)
    expect longer.status() == 200 and moment_at(longer, "ends") == starts + 5h
    expect longer.text_at("name") == "Spring" and longer.int_at("furniture_budget") == 20
    expect not longer.contains("league") and bo.get("/seasons/{season}").body == longer.body

    longest = extend(ann, season, 1)
    expect moment_at(longest, "ends") == starts + 6h
    for _ in 0..2 {
      expect bo.get("/seasons/{season}").body == longest.body
      expect bo.get("/seasons").json_at("items.0") == longest.body
      restart()
    }
  })
}

test "play goes on until the new end, and then no more time can be added" {
  with_server(() => {
    Cast { season, starts, ann, bo, cy, .. } = rivals(readme_pantry(), Terms { length_hours: 1 })
    waiting = watch(bo, season, "ann").text_at("id")
    expect extend(ann, season, 1).status() == 200

    wait_until(starts + 90m)
    expect bo.get("/seasons/{season}").json_at("is_over") == "false"
    expect submit(bo, waiting, theft).int_at("points.to_raider") == 3
    expect furnish(cy, season, readme_pantry()).status() == 200

    wait_until(starts + 2h)
    expect bo.get("/seasons/{season}").json_at("is_over") == "true"
    expect refusal_of(furnish(cy, season)) == "409 season_over"
    for member in [ann, bo] {
      expect refusal_of(extend(member, season, 1)) == "409 season_over"
    }
  })
}

test "a request for more time is refused in order, and changes nothing" {
  with_server(() => {
    (ann, bo, cy) = (sign_up("ann"), sign_up("bo"), sign_up("cy"))
    made = host_season(ann, Terms { length_hours: 2 })
    season = made.text_at("id")
    _ = furnish(bo, season)
    for body in [`{"hours":0}`, `{"hours":-1}`, `{"hours":1.5}`, `{"hours":87601}`, `{}`] {
      for (member, id) in [(ann, season), (bo, season), (ann, "missing")] {
        expect member.post("/seasons/{id}/extend", body).status() == 400
      }
    }

    for (member, hours) in [(bo, 1), (cy, 1), (bo, 87_600)] {
      expect refusal_of(extend(member, season, hours)) == "403 not_host"
    }

    expect extend(ann, "missing", 1).status() == 404
    expect extend(anonymous(), season, 1).status() == 401
    expect ann.get("/seasons/{season}").body == made.body
  })
}

test "a season's end is never more than 87,600 hours away, though it may last longer" {
  terms = each(Terms { length_hours: 1 }, league_for(["ann", "bo"], rounds: 100, hours: 1))
  with_server(() => {
    Cast { season, starts, ann, .. } = new_season(terms)
    expect refusal_of(extend(ann, season, 87_600)) == "422 too_long"
    expect extend(ann, season, 87_599).status() == 200
    expect refusal_of(extend(ann, season, 1)) == "422 too_long"

    wait_until(starts + 1h - 10ms)
    expect refusal_of(extend(ann, season, 1)) == "422 too_long"
    wait_until(starts + 1h)
    expect moment_at(extend(ann, season, 1), "ends") == starts + 87_601h

    restart()
    expect moment_at(ann.get("/seasons/{season}"), "ends") == starts + 87_601h
  })
}

// Waits out each of a league's rounds, and returns how long after its start each one ended.
fn ends_of_rounds(member: TestClient, season: Str, starts: Moment) -> List<Duration> {
  var ends = List<Duration>()
  loop {
    shown = member.get("/seasons/{season}")
    if shown.json_at("is_over") == "true" { return ends }
    expect shown.int_at("league.round") == ends.size + 1
    ends.push(moment_at(shown, "league.round_ends") - starts)
    wait_until(moment_at(shown, "league.round_ends"))
  }
}

test "a league's rounds stretch to fill the added time, and its host needn't play" {
  with_server(() => {
    Cast { season, starts, ann, bo, .. } = new_season(league_for(["bo", "cy"]))
    expect refusal_of(extend(bo, season, 3)) == "403 not_host"
    longer = extend(ann, season, 3)
    expect longer.int_at("league.rounds") == 3 and longer.int_at("league.round") == 1
    expect longer.json_at("league.players") == `["bo","cy"]`
    expect moment_at(longer, "league.round_ends") == starts + 2h
    expect moment_at(longer, "ends") == starts + 6h
    expect ends_of_rounds(bo, season, starts) == [2h, 4h, 6h]
  })
}

test "stretched rounds end on whole seconds from the start" {
  with_server(() => {
    Cast { season, starts, ann, .. } = new_season(league_for(["ann", "bo"], rounds: 7, hours: 1))
    expect extend(ann, season, 1).status() == 200
    expect ends_of_rounds(ann, season, starts)
      == [1_028s, 2_057s, 3_085s, 4_114s, 5_142s, 6_171s, 7_200s]
  })
}

// If every round stretched, the first would now end after 2 hours.
test "added time doesn't take a league back to a round that has ended" {
  with_server(() => {
    Cast { season, starts, ann, bo, cy, dee } = rivals(readme_pantry(), cup)
    _ = furnish(cy, season, readme_pantry())
    lapsed = watch(bo, season, "ann").text_at("id")
    _ = furnish(ann, season, watchful_pantry())
    wait_until(starts + each(1h, 90m))
    waiting = watch(bo, season, "cy").text_at("id")
    expect refusal_of(extend(dee, season, 3)) == "403 not_host"

    longer = extend(ann, season, 3)
    expect longer.int_at("league.round") == 2
    expect moment_at(longer, "league.round_ends") == starts + 4h
    restart()
    expect targets_of(bo, season) == ["ann 2 3", "cy 1 3 {waiting}"]
    expect refusal_of(submit(bo, lapsed, theft)) == "409 round_over"
    expect submit(bo, waiting, theft).int_at("points.to_raider") == 3
    expect report_of(raid_ann(bo, season, theft)) == "spotted on 3 pays 0 and 1"
    expect layouts_in(furnish(ann, season, stool_pantry()))
      == (2, watchful_pantry(), stool_pantry())

    // Round 2 keeps its layouts and its purses for the whole of its new length.
    wait_until(starts + 4h - 10ms)
    expect targets_of(bo, season) == ["ann 2 2", "cy 1 0"]
    wait_until(starts + 4h)
    expect targets_of(bo, season) == ["ann 3 3", "cy 1 3"]
  })
}

test "hours that are added at once all count, as far as the limit" {
  with_server(() => {
    Cast { season, starts, ann, .. } = new_season(Terms { length_hours: 1 })
    statuses =
      simulate(only: [], () => tasks.map_index(3, _ => extend(ann, season, 40_000).status()))

    expect statuses.sorted() == [200, 200, 422]
    expect moment_at(ann.get("/seasons/{season}"), "ends") == starts + 80_001h
  })
}

test "whatever races added time at a round's end, the league never goes back" {
  with_server(() => {
    Cast { season, starts, ann, bo, .. } = rivals(readme_pantry(), cup)
    _ = furnish(ann, season, watchful_pantry())
    wait_until(starts + 1h - 1ms * each(1, 2, 5))
    replies = simulate(only: [], () => tasks.map_index(2, i => {
      if i == 0 { extend(ann, season, 3) } else { watch(bo, season, "ann") }
    }))

    // The time was added in round 1 or in round 2, and the league stays there.
    wait(1s)
    (round, raid) = (replies[0].int_at("league.round"), replies[1])
    expect bo.get("/seasons/{season}").body == replies[0].body
    expect moment_at(replies[0], "league.round_ends") == starts + 2h * round
    expect raid.int_at("round") <= round and raid.int_at("revision") == raid.int_at("round")
    expect submit(bo, raid.text_at("id"), theft).status()
      == if raid.int_at("round") == round { 200 } else { 409 }
  })
}

test "whatever fails, added time that was answered is kept, and a retry doesn't add it twice" {
  with_server(() => {
    Cast { season, starts, ann, bo, .. } = new_season(cup)
    host = ann.with_header("idempotency-key", "k")
    reply = simulate(() => extend(host, season, 3))

    set_clock(starts + 30m)  // A fault may have moved it.
    if reply.end is :status(200) {
      expect moment_at(bo.get("/seasons/{season}"), "ends") == starts + 6h
    }

    expect extend(host, season, 3).status() == 200
    expect moment_at(bo.get("/seasons/{season}"), "ends") == starts + 6h
  })
}
