// A league's pantry has one layout for each round, so a revision waits for the next.
import json
import tasks
import server/scenarios { start, TestClient, wait }
import /test/helpers/layouts { glancing, readme_pantry, stool_pantry, theft, watchful_pantry }
import /test/helpers/replies { all_items, layouts_in, points_of, refusal_of, report_of, targets_of }
import /test/helpers/steps {
  Cast, cup, furnish, new_season, raid_ann, rivals, set_clock, submit, wait_until, watch,
  with_server,
}

with scenarios

fn revisions_shown(member: TestClient, season: Str) -> List<Text> {
  all_items(member, "/seasons/{season}/standings", ["owner", "revision"]).sorted()
}

test "a league's revision opens with the next round, though the server was down when it began" {
  with_server(() => {
    Cast { season, starts, ann, bo, cy, .. } = rivals(readme_pantry(), cup)
    expect targets_of(bo, season) == ["ann 1 3"]
    expect report_of(raid_ann(bo, season, theft)) == "escaped on 14 pays 3 and 0"

    queued = furnish(ann, season, watchful_pantry())
    expect layouts_in(queued) == (1, readme_pantry(), watchful_pantry())
    expect ann.get("/seasons/{season}/pantry").body == queued.body
    expect revisions_shown(bo, season) == ["ann 1", "bo 1"]

    expect layouts_in(furnish(cy, season, readme_pantry())) == (1, readme_pantry(), none)
    expect report_of(raid_ann(cy, season, theft)) == "escaped on 14 pays 3 and 0"
    expect report_of(raid_ann(bo, season, theft)) == "escaped on 14 pays 0 and 0"
    expect targets_of(bo, season) == ["ann 1 0", "cy 1 3"]
    expect all_items(ann, "/raids", ["round", "revision"]) == ["1 1", "1 1", "1 1"]
    old_raids = all_items(ann, "/raids", ["id"]).map(id => (id, ann.get("/raids/{id}").body))

    scenarios.send_sigterm()
    wait_until(starts + 1h)
    start([])
    expect bo.get("/seasons/{season}").int_at("league.round") == 2
    expect revisions_shown(bo, season) == ["ann 2", "bo 1", "cy 1"]
    expect targets_of(bo, season) == ["ann 2 3", "cy 1 3"]
    expect report_of(raid_ann(bo, season, theft)) == "spotted on 3 pays 0 and 1"
    expect all_items(bo, "/raids", ["round", "revision"])[0] == "2 2"

    opened = ann.get("/seasons/{season}/pantry")
    expect layouts_in(opened) == (2, watchful_pantry(), none)
    for field in ["furniture_cost", "safe_route"] {
      expect opened.json_at(field) == queued.json_at("next_layout.{field}")
    }

    for (id, body) in old_raids { expect ann.get("/raids/{id}").body == body }
  })
}

test "a queued layout can be replaced or canceled, and the last round has none" {
  with_server(() => {
    Cast { season, starts, ann, cy, .. } = new_season(cup)
    (plain, watchful, stool) = (readme_pantry(), watchful_pantry(), stool_pantry())
    path = "/seasons/{season}/pantry"
    expect layouts_in(furnish(ann, season, plain)) == (1, plain, none)
    expect layouts_in(furnish(ann, season, watchful)) == (1, plain, watchful)
    expect layouts_in(furnish(ann, season, stool)) == (1, plain, stool)
    refused = [readme_pantry(last_row: "H"), glancing("H#C #"), readme_pantry(last_row: "..##")]
    expect refused.map(given => refusal_of(furnish(ann, season, given)))
      == ["422 bad_map", "422 no_safe_route", "422 over_budget"]
    expect layouts_in(ann.get(path)) == (1, plain, stool)

    wait_until(starts + 1h)
    expect layouts_in(ann.get(path)) == (2, stool, none)
    expect layouts_in(furnish(ann, season, watchful)) == (2, stool, watchful)
    expect layouts_in(furnish(ann, season, stool)) == (2, stool, none)

    wait_until(starts + 2h)
    expect layouts_in(ann.get(path)) == (2, stool, none)
    expect refusal_of(furnish(ann, season, watchful)) == "409 last_round"
    expect refusal_of(furnish(ann, season, refused[2])) == "422 over_budget"
    expect layouts_in(furnish(ann, season, stool)) == (2, stool, none)
    expect layouts_in(furnish(cy, season, plain)) == (1, plain, none)
    expect refusal_of(furnish(cy, season, watchful)) == "409 last_round"

    wait_until(starts + 3h)
    expect refusal_of(furnish(ann, season, watchful)) == "409 season_over"
  })
}

test "a queued layout opens even if nobody calls until the season has ended" {
  with_server(() => {
    Cast { season, ann, bo, .. } = rivals(readme_pantry(), cup)
    _ = furnish(ann, season, watchful_pantry())
    wait(24h)
    expect revisions_shown(bo, season) == ["ann 2", "bo 1"]
    expect layouts_in(ann.get("/seasons/{season}/pantry")) == (2, watchful_pantry(), none)
  })
}

test "setting the clock back gives no round a second layout or a second purse" {
  with_server(() => {
    Cast { season, starts, ann, bo, .. } = rivals(readme_pantry(), cup)
    expect report_of(raid_ann(bo, season, "wait")) == "gave_up on 1 pays 0 and 1"
    _ = furnish(ann, season, watchful_pantry())
    wait_until(starts + 90m)
    watched = watch(bo, season, "ann")

    scenarios.move_clock(-1h)
    for given in [readme_pantry(), stool_pantry()] {
      expect refusal_of(furnish(ann, season, given)) == "409 round_over"
    }

    expect refusal_of(submit(bo, watched.text_at("id"), theft)) == "409 round_over"
    expect revisions_shown(bo, season) == ["ann 1", "bo 1"]
    expect report_of(raid_ann(bo, season, theft)) == "escaped on 14 pays 2 and 0"

    scenarios.move_clock(1h)
    expect watch(bo, season, "ann").body == watched.body
    expect report_of(raid_ann(bo, season, theft)) == "spotted on 3 pays 0 and 1"
  })
}

test "whatever races a round's end, each round's raids face one layout" {
  with_server(() => {
    Cast { season, starts, ann, bo, cy, .. } = rivals(readme_pantry(), cup)
    _ = furnish(cy, season)
    _ = furnish(ann, season, watchful_pantry())
    wait_until(starts + 1h - 1ms * each(1, 2, 5))
    _ = simulate(only: [], () => tasks.map_index(3, i => {
      if i == 1 {
        furnish(ann, season, stool_pantry())
      } else {
        watch([bo, ann, cy][i], season, "ann")
      }
    }))

    // Her new layout either replaced the queued one in time, or waits behind it.
    wait(1s)
    (revision, open, next) = layouts_in(ann.get("/seasons/{season}/pantry"))
    expect revision == 2
    expect (open, next) == (stool_pantry(), none)
      or (open, next) == (watchful_pantry(), stool_pantry())
    for raider in [bo, cy] {
      expect watch(raider, season, "ann").json_at("map") == json.encode(open.map)
      expect all_items(raider, "/raids", ["round", "revision"]).all(raid => raid is "1 1" | "2 2")
      expect points_of(raid_ann(raider, season, theft))
        == if next is none { (3, 0) } else { (0, 1) }
    }
  })
}

test "whatever fails, a queued layout that was answered opens" {
  with_server(() => {
    Cast { season, starts, ann, bo, .. } = rivals(readme_pantry(), cup)
    _ = furnish(ann, season, watchful_pantry())
    reply = simulate(() => furnish(ann, season, stool_pantry()))

    set_clock(starts + 90m)  // A fault may have moved it.
    (revision, open, next) = layouts_in(ann.get("/seasons/{season}/pantry"))
    expect revision == 2 and next is none
    expect open == stool_pantry() or (open == watchful_pantry() and reply.end is not :status(200))
    expect watch(bo, season, "ann").json_at("map") == json.encode(open.map)
  })
}
