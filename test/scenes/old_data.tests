// Today's server, on the data that older releases saved in test/old_data. Each folder there is
// named for what its release didn't have yet. Don't record any of them again with a later release.
import json
import server/scenarios { start, TestClient, wait }
import /src/main
import /test/helpers/layouts { readme_pantry, stool_pantry, theft }
import /test/helpers/replies { moment_at, page_of, points_of, standings, summarize }
import /test/helpers/steps {
  extend, furnish, host_season, log_in, raid_ann, restart, sign_up, submit,
}

with scenarios

// Starts the server on the files that an older release left in its data folder.
fn with_old_data(files: [(Str, [u8])], scene: fn()) {
  scenarios.run(main.main, autostart: false, () => {
    for (name, bytes) in files { scenarios.write_file("data/{name}", bytes) }
    start([])
    scene()
  })
}

// Each line of `recorded` has a path, and what Ann was sent for it. Returns the paths for which she
// now gets something else.
fn changed_paths(ann: TestClient, recorded: Str) -> List<Text> {
  recorded.lines().filter_map(line => {
    (path, body) = line.cut(' ')
    if ann.get(path).body == body { none } else { "{path}" }
  })
}

// The last release in which every failed raid paid 1 saved this data. Ann and Bo each have
// `readme_pantry`. Bo has played 40 waits on hers, and was sent `first_raid_reply`. He has a second
// raid waiting.
const data_before_scouting_cost = embed "../old_data/before_scouting_cost/data/"
const first_raid_reply: [u8] = embed "../old_data/before_scouting_cost/first_raid.json"

test "an older release's raids keep their points, and one that waited is scored by today's rule" {
  with_old_data(data_before_scouting_cost, () => {
    (ann, bo) = (log_in("ann"), log_in("bo"))
    raids = bo.get("/raids")
    (season, first) = (raids.text_at("items.0.season"), raids.text_at("items.1.id"))
    for side in [ann, bo] {
      expect side.get("/raids/{first}").bytes() == first_raid_reply
    }

    expect standings(bo, season) == ["1 ann 1", "2 bo 0"]
    expect ann.get("/seasons/{season}/pantry").json_at("map") == json.encode(readme_pantry().map)

    waiting = raids.text_at("items.0.id")
    second = submit(bo, waiting, "wait ".repeat(40))
    expect second.json_at("points") == `{"to_raider":0,"to_owner":2}`
    expect standings(bo, season) == ["1 ann 3", "2 bo 0"]

    restart()
    for side in [ann, bo] {
      expect side.get("/raids/{first}").bytes() == first_raid_reply
      expect side.get("/raids/{waiting}").body == second.body
    }

    expect standings(bo, season) == ["1 ann 3", "2 bo 0"]
  })
}

// The last release without leagues saved this data. Ann and Bo each opened `readme_pantry`. Bo
// failed once on hers and watched it again, and then she added a stool.
const data_before_leagues = embed "../old_data/before_leagues/data/"
const replies_before_leagues: Str = embed "../old_data/before_leagues/replies.txt"

test "a season from before there were leagues reads exactly as it did" {
  with_old_data(data_before_leagues, () => {
    expect replies_before_leagues.lines().size == 7
    expect changed_paths(log_in("ann"), replies_before_leagues) == []
  })
}

test "anyone may play in a season that isn't a league, and a revision opens at once" {
  is_old = each(true, false)
  with_old_data(data_before_leagues, () => {
    (ann, dee) = (log_in("ann"), sign_up("dee"))
    saved = ann.get("/seasons").text_at("items.0.id")
    season = if is_old { saved } else { host_season(ann).text_at("id") }
    for player in [ann, dee] {
      expect furnish(player, season, readme_pantry()).status() == 200
    }

    expect [theft, theft].map(words => points_of(raid_ann(dee, season, words))) == [(3, 0), (0, 0)]

    revised = furnish(ann, season, readme_pantry(last_row: "n"))
    expect revised.text_at("map.7") == "n......." and not revised.contains("next_layout")
    expect points_of(raid_ann(dee, season, theft)) == (3, 0)
    expect not dee.get("/raids").contains("round")
    expect not dee.get("/seasons/{season}").contains("league")
    expect dee.get("/seasons/{season}/targets").status() == 404
  })
}

// The last release that couldn't add time saved this data. Ann hosts a season of 3 hours, and a
// league of 3 hours and 3 rounds. In each, she and Bo opened `readme_pantry`, and his `theft` paid
// him 3.
const data_before_extensions = embed "../old_data/before_extensions/data/"
const replies_before_extensions: Str = embed "../old_data/before_extensions/replies.txt"

test "seasons from before time could be added read as they did, and can be given more" {
  with_old_data(data_before_extensions, () => {
    wait(10m)
    ann = log_in("ann")
    expect replies_before_extensions.lines().size == 11
    expect changed_paths(ann, replies_before_extensions) == []

    listed = ann.get("/seasons")
    (league, season) = (listed.text_at("items.0.id"), listed.text_at("items.1.id"))
    for index, id in [league, season] {
      starts = moment_at(listed, "items.{index}.ends") - 3h
      longer = extend(ann, id, 3)
      expect moment_at(longer, "ends") == starts + 6h
      if id == league { expect moment_at(longer, "league.round_ends") == starts + 2h }
    }

    restart()
    expect changed_paths(ann, replies_before_extensions)
      == ["/seasons", "/seasons/{season}", "/seasons/{league}"]
  })
}

// The last release that took any name for a season, and whose standings had no `changed`, saved
// this data. Ann hosts a season named " " and then a league named "a\nb". She and Bo have opened
// `readme_pantry` in each. `old_next` is from the league's standings.
const data_before_name_checks = embed "../old_data/before_name_checks/data/"

const old_next =
  "H21B_qCAMDY2OGExM2UwOTZmNDg0M2Y2ZDhkMGUzNWFiZThlMzMAbTA2NjhhMTNlMDkxZDFhOWQzMjc0Yzg2YmU5NDkyNTE1"

test "an older release's standings say when they change, and refuse its next" {
  with_old_data(data_before_name_checks, () => {
    bo = log_in("bo")
    league = bo.get("/seasons").text_at("items.0.id")
    expect page_of(bo, league, old_next).status() == 400

    next = page_of(bo, league, limit: 1).text_at("next")
    expect summarize(page_of(bo, league, next)) == ["bo"]
    expect points_of(raid_ann(bo, league, theft)) == (3, 0)
    expect summarize(page_of(bo, league, next)) == ["changed=true"]
  })
}

test "a season that an older release saved keeps its name, and can be played and extended" {
  with_old_data(data_before_name_checks, () => {
    (ann, bo) = (log_in("ann"), log_in("bo"))
    for i, name in ["a\nb", " "] {
      season = bo.get("/seasons").text_at("items.{i}.id")
      expect furnish(ann, season, stool_pantry()).status() == 200
      expect points_of(raid_ann(bo, season, theft)) == (3, 0)
      expect extend(ann, season, 1).text_at("name") == name
      restart()
      expect bo.get("/seasons/{season}").text_at("name") == name
    }
  })
}
