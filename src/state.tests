// These tests break each rule in `State.rules` on purpose. The routes never do, so nothing else
// would notice if a rule were weakened or removed.

const season = Season {
  name: "Spring",
  host: "hal",
  furniture_budget: 4,
  ends: Moment.epoch() + 1h,
}

fn mid_season() -> State {
  var state = State {}
  state.seasons.insert("s", season)
  state
}

// Returns the rule that `user_id` breaks by making this edit in mid-season, or "" if there's none.
fn broken_by(user_id: Str, make_edit: fn(edit State)) -> Text {
  before = mid_season()
  var after = copy before, tx = saved_state.fake_tx(user_id, Moment.epoch())
  make_edit(edit after)
  saved_state.run_rules(before, after, edit tx)
  if tx.broken_rule is some(broken) { "{broken.text()}" } else { "" }
}

test "a season's terms never change" {
  rule = "a season's terms never change"
  expect broken_by("hal", state => state.seasons.insert("t", season)) == ""
  expect broken_by("hal", state => state.seasons.remove("s")) == rule
  expect broken_by("hal", state => state.seasons.put("s", Season { ..season, furniture_budget: 1 }))
    == rule
}

test "a member hosts at most 1,000 seasons" {
  expect broken_by("hal", state => for i in 0..999 { state.seasons.insert("{i}", season) }) == ""
  expect broken_by("hal", state => for i in 0..1_000 { state.seasons.insert("{i}", season) })
    == "You have hosted too many seasons."
}
