// Watching a pantry, playing a plan on it, and reading the replay and its comic.
import json
import random
import tasks
import server/scenarios { anonymous, as_user, wait }
import /src/samples { draft, patrol }
import /test/helpers/layouts { glancing, hasty, patient, readme_pantry, theft }
import /test/helpers/replies { all_items, report_of, sentence_of, standings }
import /test/helpers/steps {
  Cast, furnish, raid_ann, restart, rivals, sign_up, submit, watch, with_server,
}

with scenarios

test "a raider watches six turns, and only the two sides can see the raid" {
  with_server(() => {
    Cast { season, ann, bo, cy, .. } = rivals()
    raid = watch(bo, season, "ann")
    id = raid.text_at("id")
    expect raid.status() == 201 and raid.text_at("map.0") == "H.C....."
    expect raid.int_at("watched.size") == 7 and raid.text_at("watched.5.cats.0.facing") == "north"
    expect not raid.contains("look_") and not raid.contains("safe_route")

    for side in [ann, bo] {
      expect side.get("/raids/{id}").body == raid.body
      expect side.get("/raids").text_at("items.0.raider") == "bo"
    }

    expect cy.get("/raids/{id}").status() == 404 and cy.get("/raids").int_at("items.size") == 0
  })
}

test "a raider needs a pantry, somebody else's to raid, and a season that's running" {
  with_server(() => {
    Cast { season, bo, cy, .. } = rivals()
    expect watch(cy, season, "ann").text_at("error") == "no_pantry"
    expect watch(bo, season, "bo").text_at("error") == "own_pantry"
    expect watch(bo, season, "cy").status() == 404 and watch(bo, season, "nobody").status() == 404
    wait(24h)
    expect watch(bo, season, "ann").text_at("error") == "season_over"
  })
}

test "a player whose name is an email address can be raided" {
  with_server(() => {
    Cast { season, bo, .. } = rivals()
    expect furnish(sign_up("cy@example.com"), season).status() == 200
    expect watch(bo, season, "cy@example.com").status() == 201
  })
}

const name_parts: List<Text> = [
  "cy", "Di", "7", " ", "@", "example.com", ".", "+", "/", "%40", "\"", "é", "ß", "İ", "猫",
]

test "whoever is in the standings can be raided by the name that's shown there" {
  with_server(() => {
    Cast { season, bo, .. } = rivals()
    var rng = random.new(6)
    for _ in 0..100 {
      name = List.filled_by(1 + rng.below(4), _ => name_parts[rng.below(name_parts.size)]).join("")
      login = json.object().put("name", name).put("password", "a long password").finish()
      joined = anonymous().post("/join", login)
      if joined.status() is 400 | 409 { continue }  // It isn't a name, or it's taken.
      expect furnish(as_user("newcomer").with_login(joined), season).status() == 200
    }

    owners = all_items(bo, "/seasons/{season}/standings", ["owner"]).filter(name => name != "bo")
    expect owners.size > 40
    for owner in owners {
      raid = watch(bo, season, owner)
      expect (owner, raid.status()) == (owner, 201)
      expect raid.text_at("owner") == owner
    }
  })
}

test "a plan is played once, and both sides get the same replay" {
  with_server(() => {
    Cast { season, ann, bo, cy, .. } = rivals()
    id = watch(bo, season, "ann").text_at("id")
    expect submit(ann, id, hasty).status() == 403 and submit(cy, id, hasty).status() == 404

    raid = submit(bo, id, hasty)
    expect raid.text_at("outcome") == "spotted" and raid.int_at("replay.size") == 2
    expect raid.text_at("replay.1.picture.0") == "HXC....."
    expect submit(bo, id, patient).text_at("error") == "already_played"

    restart()
    for side in [ann, bo] { expect side.get("/raids/{id}").body == raid.body }
  })
}

test "a raid uses the layout that was watched, and the next one gets the revision" {
  with_server(() => {
    Cast { season, ann, bo, .. } = rivals()
    watched = watch(bo, season, "ann")
    expect furnish(ann, season, glancing("H#C")).int_at("revision") == 2
    again = watch(bo, season, "ann")
    expect again.status() == 200 and again.body == watched.body
    expect submit(bo, watched.text_at("id"), patient).text_at("outcome") == "escaped"

    next = watch(bo, season, "ann")
    expect next.int_at("revision") == 2 and next.text_at("map.0") == "H#C....."
    expect submit(bo, next.text_at("id"), patient).text_at("error") == "bad_plan"
  })
}

test "a refused plan doesn't use up the raid, but the season's end does" {
  with_server(() => {
    Cast { season, ann, bo, .. } = rivals()
    (id, late) = (watch(bo, season, "ann").text_at("id"), watch(ann, season, "bo").text_at("id"))
    for words in ["wait ".repeat(41), "crumb ".repeat(4), "fly"] {
      expect submit(bo, id, words).status() == 400
    }

    expect submit(bo, id, "north").status() == 422
    expect submit(bo, id, "crumb ".repeat(3) + "wait ".repeat(37)).int_at("replay.size") == 41

    wait(24h)
    expect submit(ann, late, patient).text_at("error") == "season_over"
    expect ann.get("/raids/{id}").text_at("outcome") == "gave_up"
  })
}

test "a step into a wall is refused even after the theft, but other actions there are kept" {
  with_server(() => {
    Cast { season, bo, .. } = rivals(readme_pantry())
    id = watch(bo, season, "ann").text_at("id")
    expect sentence_of(submit(bo, id, theft + "west"))
      == "422 bad_plan Turn 15 steps into a wall or a crate."

    words = theft + "wait wait"
    raid = submit(bo, id, words)
    expect raid.text_at("outcome") == "escaped" and raid.int_at("replay.size") == 15
    expect raid.json_at("plan") == json.encode(words.words().list())
  })
}

test "the hole blocks a cat's sight of the floor behind it" {
  with_server(() => {
    Cast { season, ann, bo, .. } = rivals(readme_pantry())
    revised = furnish(ann, season, draft(".CH", [patrol(5, 0, "look_west")]))
    expect revised.json_at("safe_route") == `["west","east"]`
    expect watch(bo, season, "ann").text_at("watched.0.picture.0") == ".Cm--<.."
    expect report_of(raid_ann(bo, season, "west east")) == "escaped on 2 pays 3 and 0"
  })
}

test "a crumb in the hole or under a stool lures no cat, and a square holds only one" {
  with_server(() => {
    Cast { season, bo, .. } = rivals(readme_pantry())
    raid = raid_ann(bo, season, "crumb east crumb crumb west")
    expect raid.text_at("outcome") == "gave_up" and raid.int_at("replay.size") == 6
    expect raid.json_at("replay.5.crumbs") == `[{"x":0,"y":2},{"x":1,"y":2}]`
    expect raid.text_at("replay.5.picture.2") == "mn....C."
    for turn in 0..=5 {
      expect raid.json_at("replay.{turn}.cats") == raid.json_at("watched.{turn}.cats")
    }
  })
}

test "a comic shows what was watched, and then the replay" {
  with_server(() => {
    Cast { season, ann, bo, cy, .. } = rivals()
    id = watch(bo, season, "ann").text_at("id")
    watching = bo.get("/raids/{id}/comic")
    expect watching.contains("is watching")
      and watching.contains("turn 6")
      and not watching.contains("turn 7")

    _ = submit(bo, id, hasty)
    expect ann.get("/raids/{id}/comic").body.lines()[..5] == [
      "In ann's pantry, bo's mouse was spotted.",
      "",
      "start               turn 1: east",
      "m | C . . . . .     H X C . . . . .",
      ". | . . . . . .     . | . . . . . .",
    ]
    expect cy.get("/raids/{id}/comic").status() == 404
  })
}

test "a comic says how its raid ended" {
  with_server(() => {
    Cast { season, bo, .. } = rivals()
    for (words, ending) in [(patient, "got away with the cheese"), ("wait", "gave up")] {
      id = raid_ann(bo, season, words).text_at("id")
      expect bo.get("/raids/{id}/comic").body.lines()[0] == "In ann's pantry, bo's mouse {ending}."
    }
  })
}

test "a comic shows where the mouse was pounced on" {
  with_server(() => {
    Cast { season, ann, bo, .. } = rivals(readme_pantry())
    _ = furnish(ann, season, draft("H..C", [patrol(2, 0, "look_south west east")]))
    raid = raid_ann(bo, season, "east east east")
    expect report_of(raid) == "pounced on 2 pays 0 and 1"

    comic = bo.get("/raids/{raid.text_at("id")}/comic").body.lines().map(line => "{line}")
    expect comic[0] == "In ann's pantry, bo's mouse was pounced on."
    expect comic[2].ends_with("turn 2: east") and comic[3].ends_with("H X . C . . . .")
  })
}

// With `only: []` there are no faults, and just the order of the server's tasks changes.
test "of two plans that are sent at once, only one is played" {
  with_server(() => {
    Cast { season, bo, .. } = rivals()
    id = watch(bo, season, "ann").text_at("id")
    plans = [patient, hasty]
    statuses = simulate(only: [], () => tasks.map_index(2, i => submit(bo, id, plans[i]).status()))

    expect statuses.sorted() == [200, 409]
    expect standings(bo, season)
      == if statuses[0] == 200 { ["1 bo 3", "2 ann 0"] } else { ["1 ann 1", "2 bo 0"] }
  })
}

test "two watches that race a revision get one raid, which plays as they saw it" {
  with_server(() => {
    Cast { season, ann, bo, .. } = rivals()
    later_glance = draft("H.C", [patrol(1, 5, "look_east look_north look_east")])
    replies = simulate(only: [], () => tasks.map_index(3, i => {
      if i == 1 { furnish(ann, season, later_glance) } else { watch(bo, season, "ann") }
    }))

    expect replies[0].body == replies[2].body and bo.get("/raids").int_at("items.size") == 1
    saw_first_layout = replies[0].text_at("watched.1.cats.0.facing") == "north"
    expect submit(bo, replies[0].text_at("id"), patient).text_at("outcome")
      == if saw_first_layout { "escaped" } else { "spotted" }
  })
}

// This runs many times, with a crash, a power loss or a disk fault at each write and sync in turn.
test "whatever fails, a raid that was answered is kept, and a retry doesn't score twice" {
  with_server(() => {
    Cast { season, ann, bo, .. } = rivals()
    raids = [
      (bo, watch(bo, season, "ann").text_at("id"), patient),
      (ann, watch(ann, season, "bo").text_at("id"), hasty),
    ]
    replies = simulate(() => tasks.map_index(2, i => submit(raids[i].0, raids[i].1, raids[i].2)))

    for i, (raider, id, words) in raids {
      if replies[i].end is :status(200) {
        expect raider.get("/raids/{id}").body == replies[i].body
      } else {
        was_saved = raider.get("/raids/{id}").contains("outcome")
        expect submit(raider, id, words).status() == if was_saved { 409 } else { 200 }
      }
    }

    expect standings(bo, season) == ["1 bo 4", "2 ann 0"]
  })
}
