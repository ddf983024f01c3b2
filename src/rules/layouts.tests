test "a layout never changes once it has opened" {
  rule = "a layout never changes once it has opened"
  expect broken_by("ann", state => revise(edit state, revision("HC#"), 1)) == rule
  expect broken_by("ann", state => state.revisions.remove(("s", "ann", 1))) == rule
}

test "a queued layout can only change until it opens, even if the clock is then set back" {
  rule = "a layout never changes once it has opened"
  (round, reached, broken) = each((1, 1, ""), (2, 1, rule), (2, 2, rule), (1, 2, rule))
  expect broken_after_queuing(round, "ann", state => revise(edit state, revision("HCn")), reached)
    == broken
  expect broken_after_queuing(round, "ann", cancel, reached) == broken
  expect broken_after_queuing(
    round,
    "ann",
    state => revise(edit state, revision("HCn"), 1),
    reached,
  ) == rule
}

test "a layout opens only with a safe route" {
  expect broken_by("ann", state => revise(edit state, revision("H.C")))
    == "a layout opens only with a safe route"
}

test "only its owner furnishes a pantry, in season and within budget" {
  rule = "only its owner furnishes a pantry, in season and within budget"
  expect broken_by("ann", state => revise(edit state, revision("HC##"))) == ""
  expect broken_by("ann", state => revise(edit state, revision("HC##n"))) == rule
  expect broken_by("bo", state => revise(edit state, revision())) == rule
  expect broken_by("ann", state => revise(edit state, revision()), now: season.ends) == rule
}

test "a pantry has a layout that its owner opened in season" {
  rule = "a pantry has a layout that its owner opened in season"
  expect broken_by("ann", state => state.pantries.put(("s", "ann"), Pantry {
    owner_name: "ann",
    revision: 2,
  })) == rule

  expect broken_by("ann", state => state.pantries.remove(("s", "ann"))) == rule
}

fn go_back(edit state: State) {
  state.pantries.put(("s", "cy"), Pantry { owner_name: "cy", revision: 1 })
}

test "only its owner could put a pantry back to an earlier layout, and only in season" {
  rule = "a pantry has a layout that its owner opened in season"
  expect broken_by("cy", go_back) == ""
  expect broken_by("bo", go_back) == rule
  expect broken_by("cy", go_back, now: season.ends) == rule
}

test "only its owner queues or cancels a layout, and only in season" {
  rule = "only its owner furnishes a pantry, in season and within budget"
  expect broken_in_round(1, "ann", queue) == ""
  expect broken_in_round(1, "bo", queue) == rule and broken_in_round(5, "ann", queue) == rule
  expect broken_after_queuing(1, "bo", cancel) == rule

  opened = "a pantry has a layout that its owner opened in season"
  expect broken_in_round(1, "ann", state => edit_pantry(edit state, row => {
    row.has_queued = true
  })) == opened

  expect broken_after_queuing(1, "bo", state => edit_pantry(edit state, row => {
    row.has_queued = false
  })) == opened

  expect broken_after_queuing(5, "bo", state => edit_pantry(edit state, row => row.reach(4)))
    == opened
}
