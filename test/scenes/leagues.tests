// Hosting a league, who may play in it, its rounds and its targets.
import json
import server/scenarios { TestClient, wait }
import /test/helpers/layouts { hasty, readme_pantry, theft }
import /test/helpers/replies { all_items, moment_at, points_of, refusal_of, standings, targets_of }
import /test/helpers/steps {
  Cast, cup, furnish, host_season, league_for, new_season, raid_ann, rivals, sign_up, submit,
  wait_until, watch, with_server,
}

with scenarios

test "a league shows its players, and the round that the clock has reached" {
  with_server(() => {
    Cast { season, starts, dee, .. } = new_season(cup)
    for (hours, round) in [(0, 1), (1, 2), (2, 3), (3, 3), (50, 3)] {
      if hours > 0 { wait_until(starts + 1h * hours) }
      expected = json.object()
        .put("players", ["ann", "bo", "cy"])
        .put("rounds", 3)
        .put("round", round)
        .put("round_ends", starts + 1h * round)
        .finish()

      expect dee.get("/seasons/{season}").json_at("league") == expected
      expect dee.get("/seasons").json_at("items.0.league") == expected
    }
  })
}

test "a league keeps the host's order, and each member's spelling" {
  with_server(() => {
    hal = sign_up("hal")
    for name in ["Zoe", "cy@example.com", "al"] { _ = sign_up(name) }
    made = host_season(hal, league_for(["zOE", "CY@example.com", "Al"], rounds: 7, hours: 1))
    expect made.json_at("league.players") == `["Zoe","cy@example.com","al"]`
    expect made.int_at("league.rounds") == 7 and made.int_at("league.round") == 1
    expect moment_at(made, "league.round_ends") == moment_at(made, "ends") - 1h + 514s
  })
}

test "a league has 2 to 32 different members, and 1 to 100 rounds" {
  with_server(() => {
    ann = sign_up("ann")
    names = List.filled_by(33, i => "player{i}")
    for name in names { _ = sign_up(name) }

    for count in [0, 1, 33] {
      expect host_season(ann, league_for(copy names[..count])).status() == 400
    }

    for rounds in [0, 101] {
      expect host_season(ann, league_for(copy names[..2], rounds)).status() == 400
    }

    expect host_season(ann, league_for(["ann"])).status() == 400
    for second in ["ANN", "nobody", "", "x".repeat(60_000)] {
      refused = host_season(ann, league_for(["ann", second]))
      expect refused.status() == 422 and refused.text_at("error") == "bad_players"
    }

    expect ann.get("/seasons").int_at("items.size") == 0
    expect host_season(ann, league_for(copy names[..2], rounds: 1)).status() == 201
    expect host_season(ann, league_for(copy names[..32], rounds: 100)).status() == 201
  })
}

test "a refusal names the player, wherever they come" {
  with_server(() => {
    names = List.filled_by(32, i => "player{i}")
    host = names.map(name => sign_up(name))[0]
    for sound in 0..32 {
      for (faulty, words) in [("nobody", "isn't a member"), ("player0", "has been named already")] {
        if sound == 0 and faulty == "player0" { continue }
        up_to_mistake = names[..sound] + [faulty]
        expect host_season(host, league_for(up_to_mistake + names[sound + 1..])).text_at("message")
          == "Player {up_to_mistake.size} {words}."
      }
    }
  })
}

// What a member gets for each thing that only a player may do.
fn refusals_of(member: TestClient, season: Str) -> List<Text> {
  [
    furnish(member, season, readme_pantry()),
    watch(member, season, "bo"),
    member.get("/seasons/{season}/targets"),
  ].map(refusal_of)
}

test "other members can read a league, but not play in it, even if they host it" {
  with_server(() => {
    Cast { season: for_three, starts, ann, bo, dee, .. } = new_season(cup)
    for_two = host_season(ann, league_for(["bo", "cy"])).text_at("id")
    for (outsider, season) in [(dee, for_three), (ann, for_two)] {
      expect furnish(bo, season, readme_pantry()).status() == 200
      expect refusals_of(outsider, season).all(refusal => refusal == "403 not_in_league")
      expect outsider.get("/seasons/{season}").status() == 200
      expect standings(outsider, season) == ["1 bo 0"]
    }

    expect watch(bo, for_three, "dee").status() == 404
    wait_until(starts + 3h)
    for member in [dee, ann] {
      expect refusals_of(member, for_three).all(refusal => refusal == "409 season_over")
    }
  })
}

test "a league's pantry can be robbed afresh each round, and unpaid points don't carry over" {
  with_server(() => {
    Cast { season, starts, bo, .. } = rivals(readme_pantry(), cup)
    expect points_of(raid_ann(bo, season, "wait ".repeat(40))) == (0, 2)
    for hours in [1, 2] {
      wait_until(starts + 1h * hours)
      expect points_of(raid_ann(bo, season, theft)) == (3, 0)
    }

    expect standings(bo, season) == ["1 bo 6", "2 ann 2"]
    expect points_of(raid_ann(bo, season, theft)) == (0, 0)
    expect all_items(bo, "/raids", ["round", "revision"]) == ["3 1", "3 1", "2 1", "1 1"]
  })
}

test "a raid that's unplayed when its round ends lapses" {
  with_server(() => {
    Cast { season, starts, ann, bo, .. } = rivals(readme_pantry(), cup)
    watched = watch(bo, season, "ann")
    lapsed = watched.text_at("id")
    expect watched.int_at("round") == 1 and not watched.contains("outcome")
    wait_until(starts + 1h - 10ms)
    expect watch(bo, season, "ann").body == watched.body
    expect targets_of(bo, season) == ["ann 1 3 {lapsed}"]

    wait_until(starts + 1h)
    expect targets_of(bo, season) == ["ann 1 3"]
    expect refusal_of(submit(bo, lapsed, theft)) == "409 round_over"
    for side in [ann, bo] { expect side.get("/raids/{lapsed}").body == watched.body }
    again = watch(bo, season, "ann")
    expect again.status() == 201 and again.text_at("id") != lapsed and again.int_at("round") == 2
    expect submit(bo, again.text_at("id"), theft).int_at("points.to_raider") == 3

    wait_until(starts + 2h)
    last = watch(bo, season, "ann").text_at("id")
    wait_until(starts + 3h)
    for id in [lapsed, last] {
      expect refusal_of(submit(bo, id, theft)) == "409 season_over"
    }

    expect refusal_of(bo.get("/seasons/{season}/targets")) == "409 season_over"
    expect refusal_of(submit(bo, again.text_at("id"), theft)) == "409 already_played"
    expect standings(bo, season) == ["1 bo 3", "2 ann 0"]
  })
}

test "targets come in the host's order, with the caller's own purses and raids" {
  with_server(() => {
    (ann, bo, cy) = (sign_up("Ann"), sign_up("bo"), sign_up("cy"))
    season = host_season(ann, league_for(["cy", "ann", "bo"])).text_at("id")
    expect bo.get("/seasons/{season}/targets").body == `{"round":1,"items":[]}`

    for owner in [ann, cy] { _ = furnish(owner, season) }
    expect targets_of(bo, season) == ["cy 1 3", "Ann 1 3"]  // He has no pantry yet.
    _ = furnish(bo, season)
    expect points_of(raid_ann(bo, season, hasty)) == (0, 1)
    id = watch(bo, season, "ann").text_at("id")
    expect targets_of(bo, season) == ["cy 1 3", "Ann 1 2 {id}"]
    expect targets_of(cy, season) == ["Ann 1 3", "bo 1 3"]
    expect targets_of(ann, season) == ["cy 1 3", "bo 1 3"]

    wait(1h)
    expect bo.get("/seasons/{season}/targets").int_at("round") == 2
  })
}

test "only a league has targets" {
  with_server(() => {
    Cast { season, bo, .. } = rivals()
    expect bo.get("/seasons/missing/targets").status() == 404
    wait(24h)
    expect bo.get("/seasons/{season}/targets").status() == 404
  })
}
