// Paging through the standings while they change.
import random
import server/scenarios
import /test/helpers/layouts {
  glancing, hasty, patient, readme_pantry, stool_pantry, theft, watchful_pantry,
}
import /test/helpers/replies { owners_in, page_of, points_of, summarize, values_of }
import /test/helpers/steps {
  Cast, cup, extend, furnish, host_season, league_for, new_season, raid_ann, restart, rivals,
  sign_up, submit, Terms, watch, with_server,
}

with scenarios

test "a later page of the standings says if points or players have changed, and only then" {
  with_server(() => {
    Cast { season, ann, bo, cy, dee, .. } = new_season()
    other = host_season(ann).text_at("id")
    for owner in [ann, bo, cy] {
      for id in [season, other] { _ = furnish(owner, id, readme_pantry()) }
    }

    first = page_of(bo, season)
    next = first.text_at("next")
    expect summarize(first) == ["ann", "bo"] and summarize(page_of(bo, season, next)) == ["cy"]
    restart()
    expect summarize(page_of(bo, season, next)) == ["cy"]

    expect points_of(raid_ann(cy, season, theft)) == (3, 0)
    expect page_of(bo, season, next).body == `{"items":[],"next":null,"changed":true}`
    again = page_of(bo, season)
    newest = again.text_at("next")
    expect summarize(again) == ["cy", "ann"] and summarize(page_of(bo, season, newest)) == ["bo"]

    expect points_of(raid_ann(cy, season, theft)) == (0, 0)
    expect watch(bo, season, "cy").status() == 201
    expect furnish(ann, season, stool_pantry()).int_at("revision") == 2
    expect extend(ann, season, 1).status() == 200
    expect points_of(raid_ann(cy, other, theft)) == (3, 0)
    expect summarize(page_of(bo, season, newest)) == ["bo"]

    _ = furnish(dee, season, readme_pantry())
    expect summarize(page_of(bo, season, newest)) == ["bo", "dee", "changed=true"]
  })
}

test "a queued layout changes neither a next nor the page that it gives" {
  with_server(() => {
    Cast { season, ann, bo, cy, .. } = rivals(readme_pantry(), cup)
    first = page_of(cy, season, limit: 1)
    second = page_of(cy, season, first.text_at("next"))
    for owner in [ann, bo] {
      for given in [stool_pantry(), watchful_pantry(), readme_pantry()] {
        expect furnish(owner, season, given).status() == 200
        expect page_of(cy, season, limit: 1).body == first.body
        expect page_of(cy, season, first.text_at("next")).body == second.body
      }
    }
  })
}

// It only knows what each player's replies say that they've opened and been paid.
test "whatever happens between pages, they say so or show every player once" (
  is_league: Bool,
  seed: u64,
) {
  set_time_limit(120s)
  with_server(() => {
    var rng = random.new(seed)
    names: List<Text> = ["ann", "bo", "cy", "dee", "eve", "fay"]
    players = names.map(name => sign_up(name))
    terms = if is_league { league_for(names, 100, 100) } else { Terms { length_hours: 100 } }
    season = host_season(players[0], terms).text_at("id")
    var opened = copy names[..3]
    for player in players[..3] { _ = furnish(player, season) }

    var from = "", shown = List<Text>(), has_changed = false
    for _ in 0..50 {
      i = rng.below(names.size)
      match rng.below(10) {
        0 => {
          _ = furnish(players[i], season, glancing(["H.C", "H.C#"][rng.below(2)]))
          if not opened.has(names[i]) { has_changed = true }
          opened.push_unique(names[i])
        }
        1 | 2 | 3 => {
          raid = watch(players[i], season, names[rng.below(3)])
          if raid.status() >= 400 { continue }
          played = submit(players[i], raid.text_at("id"), [patient, hasty][rng.below(2)])
          paid = played.int_at("points.to_raider") + played.int_at("points.to_owner")
          if paid > 0 { has_changed = true }
        }
        4 => match rng.below(3) {
          0 => scenarios.move_clock(1h)
          1 => expect extend(players[0], season, 1).status() == 200
          else => restart()
        }
        else => {
          if from == "" { (shown, has_changed) = ([], false) }
          page = page_of(players[i], season, from, limit: 1 + rng.below(2))
          expect values_of("changed", page.body) == if has_changed { ["changed=true"] } else { [] }
          shown += owners_in(page)
          from = if page.json_at("next") == "null" { "" } else { page.text_at("next") }
          if from == "" and not page.contains("changed") {
            expect shown.sorted() == opened.sorted()
          }
        }
      }
    }
  })
}

test "the standings refuse a next that isn't theirs, since starting again would repeat players" {
  with_server(() => {
    Cast { season, ann, bo, .. } = rivals()
    other = host_season(ann).text_at("id")
    for owner in [ann, bo] { _ = furnish(owner, other) }
    of_other = page_of(bo, other, limit: 1).text_at("next")
    of_list = bo.get("/seasons?limit=1").text_at("next")
    for from in [of_other, of_list, "junk", "{season}.", "{season}.2", "{season}.x.y"] {
      expect page_of(bo, season, from).status() == 400
      expect page_of(bo, "missing", from).status() == 404
    }
  })
}
