// What raids pay out of a purse. leagues.tests has the purses of a league's rounds.
import server/scenarios { wait }
import /src/samples { draft, patrol }
import /test/helpers/layouts { glancing, hasty, patient, readme_pantry, theft }
import /test/helpers/replies { points_of, report_of, standings }
import /test/helpers/steps { Cast, furnish, host_season, raid_ann, rivals, with_server }

with scenarios

test "each raider plays for three points on each layout" {
  with_server(() => {
    Cast { season, ann, bo, cy, .. } = rivals()
    _ = furnish(cy, season)
    other_season = host_season(cy).text_at("id")
    _ = furnish(cy, other_season)
    expect standings(ann, season).sorted() == ["1 ann 0", "1 bo 0", "1 cy 0"]

    expect [hasty, patient, patient, hasty].map(words => points_of(raid_ann(bo, season, words)))
      == [(0, 1), (2, 0), (0, 0), (0, 0)]
    expect [hasty, "", hasty, hasty, patient].map(words => points_of(raid_ann(cy, season, words)))
      == [(0, 1), (0, 1), (0, 1), (0, 0), (0, 0)]
    expect standings(ann, season) == ["1 ann 4", "2 bo 2", "3 cy 0"]

    _ = furnish(ann, season, glancing("H.C#"))
    expect points_of(raid_ann(bo, season, patient)) == (3, 0)
    wait(24h)
    expect standings(cy, season) == ["1 bo 5", "2 ann 4", "3 cy 0"]
    expect standings(cy, other_season) == ["1 cy 0"]
    expect cy.get("/seasons/missing/standings").status() == 404
  })
}

test "a theft at the first try takes the whole purse, however long it took" {
  with_server(() => {
    Cast { season, bo, .. } = rivals(readme_pantry())
    expect report_of(raid_ann(bo, season, theft)) == "escaped on 14 pays 3 and 0"
  })
}

test "a look at the whole of each patrol costs more than the theft then brings" {
  with_server(() => {
    Cast { season, bo, .. } = rivals(readme_pantry())
    expect report_of(raid_ann(bo, season, "wait ".repeat(40))) == "gave_up on 40 pays 0 and 2"
    expect report_of(raid_ann(bo, season, theft)) == "escaped on 14 pays 1 and 0"
    expect standings(bo, season) == ["1 ann 2", "2 bo 1"]
  })
}

test "a short failure and a long one empty the purse" {
  with_server(() => {
    Cast { season, bo, .. } = rivals(readme_pantry())
    expect report_of(raid_ann(bo, season, "wait ".repeat(6))) == "gave_up on 6 pays 0 and 1"
    expect report_of(raid_ann(bo, season, "wait ".repeat(7))) == "gave_up on 7 pays 0 and 2"
    expect report_of(raid_ann(bo, season, theft)) == "escaped on 14 pays 0 and 0"
  })
}

test "a long plan that's cut short costs one point" {
  with_server(() => {
    Cast { season, bo, .. } = rivals(readme_pantry())
    expect report_of(raid_ann(bo, season, "east ".repeat(3) + "wait ".repeat(37)))
      == "spotted on 4 pays 0 and 1"
    expect report_of(raid_ann(bo, season, theft)) == "escaped on 14 pays 2 and 0"
  })
}

test "an owner who is due more than is left gets what's left" {
  with_server(() => {
    Cast { season, bo, .. } = rivals(readme_pantry())
    for paid in [2, 1, 0] {
      expect report_of(raid_ann(bo, season, "east ".repeat(6) + "west ".repeat(6)))
        == "spotted on 7 pays 0 and {paid}"
    }
  })
}

test "a long look costs two points again on each revision, even of an earlier layout" {
  with_server(() => {
    Cast { season, ann, bo, .. } = rivals(readme_pantry())
    look = "wait ".repeat(39) + "east"
    expect report_of(raid_ann(bo, season, look)) == "gave_up on 40 pays 0 and 2"
    expect furnish(ann, season, readme_pantry(last_row: "n")).int_at("revision") == 2
    expect report_of(raid_ann(bo, season, look)) == "gave_up on 40 pays 0 and 2"
    expect furnish(ann, season, readme_pantry()).int_at("revision") == 3
    expect report_of(raid_ann(bo, season, look)) == "gave_up on 40 pays 0 and 2"
  })
}

test "the seventh turn costs a second point, however the raid fails" {
  (turn, due) = each((6, 1), (7, 2))
  (outcome, beats, plan_size) = each(
    ("spotted", "look_north", 40),
    ("pounced", "north south", 40),
    ("gave_up", "west east", turn),
  )

  // The mouse waits on the cheese, behind a cat that looks away until that turn.
  with_server(() => {
    cat = patrol(1, 1, "look_south ".repeat(turn - 1) + beats)
    Cast { season, bo, .. } = rivals(draft("HC", [cat]))
    expect report_of(raid_ann(bo, season, "east " + "wait ".repeat(plan_size - 1)))
      == "{outcome} on {turn} pays 0 and {due}"
  })
}
