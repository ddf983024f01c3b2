// Opening and revising a pantry. queued_layouts.tests has what's different in a league.
import json
import server/scenarios { TestClient, wait }
import /src/layout { Draft }
import /src/samples { draft, patrol }
import /test/helpers/layouts { glancing, readme_pantry }
import /test/helpers/replies { refusal_of, sentence_of }
import /test/helpers/steps {
  Cast, furnish, host_season, league_for, new_season, rivals, sign_up, Terms, with_server,
}

with scenarios

test "a pantry opens with a safe route, and its owner can revise it" {
  with_server(() => {
    (ann, bo) = (sign_up("ann"), sign_up("bo"))
    season = host_season(bo, Terms { furniture_budget: 3 }).text_at("id")
    opened = furnish(ann, season)
    expect opened.int_at("revision") == 1
    expect opened.json_at("safe_route") == `["wait","east","east","west","west"]`
    expect furnish(ann, season).int_at("revision") == 1  // Nothing changed.

    revised = furnish(ann, season, glancing("H.C#n"))
    expect revised.int_at("revision") == 2 and revised.int_at("furniture_cost") == 3
    expect ann.get("/seasons/{season}/pantry").body == revised.body
    expect bo.get("/seasons/{season}/pantry").status() == 404
  })
}

test "a refused layout leaves the pantry as it was" {
  with_server(() => {
    ann = sign_up("ann")
    season = host_season(ann, Terms { furniture_budget: 4 }).text_at("id")
    expect furnish(ann, season, glancing("H#C #")).text_at("error") == "no_safe_route"
    expect ann.get("/seasons/{season}/pantry").status() == 404

    opened = furnish(ann, season)
    expect furnish(ann, season, glancing("H#C #")).status() == 422
    expect furnish(ann, season, glancing("H.C##n")).text_at("error") == "over_budget"
    expect furnish(ann, season, glancing("H")).text_at("error") == "bad_map"
    expect furnish(ann, season, draft("HC", [patrol(4, 4, "east")])).text_at("error")
      == "bad_patrol"
    expect furnish(ann, "missing").status() == 404
    wait(24h)
    expect furnish(ann, season, glancing("HC")).text_at("error") == "season_over"
    expect ann.get("/seasons/{season}/pantry").body == opened.body
  })
}

test "a layout is refused for its map, then for its sender, and for its route before its cost" {
  with_server(() => {
    Cast { season, ann, cy, .. } = new_season(league_for(["ann", "bo"]))
    for id in [season, "missing"] {
      expect refusal_of(furnish(cy, id, Draft { ..readme_pantry(), map: ["..."] })) == "422 bad_map"
    }

    var walled_in = readme_pantry()
    walled_in.map[2] = "Hn...#C#"
    expect walled_in.to_layout().room.cost() == 21
    expect refusal_of(furnish(cy, season, walled_in)) == "403 not_in_league"
    expect refusal_of(furnish(ann, season, walled_in)) == "422 no_safe_route"
  })
}

// This writes its own JSON, since a `Draft` can't be over the limits.
fn furnish_with_cats(owner: TestClient, season: Str, cats: Int, beats: Int) -> Int {
  cat = json
    .object()
    .object("start", json.object().put("x", 7).put("y", 7))
    .put("beats", List.filled(beats, "look_south"))
    .finish()

  (map, patrols) = (json.encode(glancing().map), List.filled(cats, cat).join(","))
  owner.put("/seasons/{season}/pantry", "\{\"map\":{map},\"patrols\":[{patrols}]}").status()
}

test "a pantry has 1 to 3 cats, with 1 to 12 beats each" {
  with_server(() => {
    ann = sign_up("ann")
    season = host_season(ann).text_at("id")
    expect [0, 1, 3, 4].map(cats => furnish_with_cats(ann, season, cats, 1)) == [400, 200, 200, 400]
    expect [0, 1, 12, 13].map(beats => furnish_with_cats(ann, season, 1, beats))
      == [400, 200, 200, 400]
  })
}

test "a refusal counts players, patrols and beats from 1, but a path doesn't" {
  with_server(() => {
    Cast { season, ann, .. } = rivals()
    expect sentence_of(host_season(ann, league_for(["ann", "nobody"])))
      == "422 bad_players Player 2 isn't a member."
    expect sentence_of(host_season(ann, league_for(["ann", "bo", "ANN"])))
      == "422 bad_players Player 3 has been named already."

    crashing = Draft { ..readme_pantry(), patrols: [patrol(1, 0, "south north")] }
    expect sentence_of(furnish(ann, season, crashing))
      == "422 bad_patrol Beat 1 of patrol 1 walks into a crate."
    straying = Draft { ..readme_pantry(), patrols: [patrol(0, 7, "east")] }
    expect sentence_of(furnish(ann, season, straying))
      == "422 bad_patrol Patrol 1 doesn't end where it starts."

    outside = ann.put("/seasons/{season}/pantry", json.encode(straying).replace(`"x":0`, `"x":9`))
    expect outside.status() == 400 and outside.text_at("field") == "patrols[0].start.x"
  })
}
