test "a member hosts at most 1,000 seasons" {
  expect broken_by("hal", state => for i in 0..999 { state.seasons.insert("{i}", season) }) == ""
  expect broken_by("hal", state => for i in 0..1_000 { state.seasons.insert("{i}", season) })
    == "You have hosted too many seasons."
}

test "a member opens at most 10,000 layouts" {
  expect broken_by("ann", state => for i in 2..=10_000 { revise(edit state, revision(), i) }) == ""
  expect broken_by("ann", state => for i in 2..=10_001 { revise(edit state, revision(), i) })
    == "You have opened too many layouts."
}

// So a layout that opens by itself can never take its owner over the quota.
test "a queued layout counts towards its owner's 10,000" {
  (elsewhere, broken) = each((9_998, ""), (9_999, "You have opened too many layouts."))
  var before = mid_league()
  for i in 1..=elsewhere { before.revisions.insert(("t", "ann", i), revision()) }
  expect broken_from(before, "ann", queue, start_of(1)) == broken
}

// The first raid empties the purse, so the rest pay nothing.
fn add_raids(edit state: State, count: Int) {
  settle(edit state, "0", theft(3))
  for i in 1..count { state.raids.insert("{i}", played("", :gave_up)) }
}

test "a member makes at most 100,000 raids" {
  set_time_limit(120s)
  expect broken_by("bo", state => add_raids(edit state, 99_998)) == ""  // Bo has made two already.
  expect broken_by("bo", state => add_raids(edit state, 99_999)) == "You have made too many raids."
}
