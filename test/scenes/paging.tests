// What the lists have in common. standings.tests has what's special to the standings.
import server/scenarios
import /test/helpers/layouts { readme_pantry }
import /test/helpers/steps { Cast, host_season, rivals, with_server }

with scenarios

test "a list's limit is 1 to 200" {
  with_server(() => {
    Cast { season, bo, .. } = rivals(readme_pantry())
    for path in ["/seasons", "/raids", "/seasons/{season}/standings"] {
      expect [0, 1, 200, 201].map(limit => bo.get("{path}?limit={limit}").status())
        == [400, 200, 200, 400]
    }
  })
}

test "a page has 50 items unless it's given a limit" {
  with_server(() => {
    Cast { season: oldest, ann, .. } = rivals(readme_pantry())
    for _ in 0..50 { _ = host_season(ann) }
    first = ann.get("/seasons")
    expect first.int_at("items.size") == 50

    second = ann.get("/seasons?from={first.text_at("next")}")
    expect second.int_at("items.size") == 1 and second.text_at("items.0.id") == oldest
    expect second.json_at("next") == "null"
  })
}
