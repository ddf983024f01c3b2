test "a player's points are those that raids awarded" {
  rule = "a player's points are those that raids awarded"
  expect broken_by("bo", state => settle(edit state, "r", theft(3))) == ""

  miscounted = each(-3, 1)
  expect broken_by("bo", state => {
    settle(edit state, "r", theft(3))
    _ = state.pantries.update(("s", "bo"), row => { row.raid_points += miscounted })
  }) == rule

  expect broken_by("bo", state => state.raids.put("r", played("", :gave_up, to_owner: 1))) == rule
}

fn fail_raids(edit state: State, count: Int) {
  for i in 0..count { settle(edit state, "{i}", played("", :gave_up, to_owner: 1)) }
}

test "a purse is never overpaid" {
  rule = "a purse is never overpaid"
  expect broken_by("bo", state => for id in ["r", "q"] { settle(edit state, id, theft(2)) }) == rule
  expect broken_by("bo", state => fail_raids(edit state, 3)) == ""
  expect broken_by("bo", state => fail_raids(edit state, 4)) == rule
  expect broken_by("bo", state => {
    fail_raids(edit state, 1)
    settle(edit state, "r", theft(3))
  }) == rule

  expect broken_by("bo", state => settle(edit state, "r", played("east west", :escaped, 3, 1)))
    == rule
}

test "a league's purse belongs to the round, whatever the revision" {
  (round, revision_number) = (each(1, 2), each(1, 2))
  var before = mid_league()
  earlier = Raid { ..theft(3), revision: revision_number, round: 1 }
  settle(edit before, "earlier", earlier)
  stolen = Raid { ..theft(3), round }
  expect broken_from(before, "bo", state => {
    begin(edit state, stolen)
    settle(edit state, "r", stolen)
  }, start_of(round)) == if round == 1 { "a purse is never overpaid" } else { "" }
}

test "a raid's points follow from its outcome and how long it lasted" {
  rule = "a raid's points follow from its outcome and how long it lasted"
  (failures, to_raider, to_owner) = (each(0..=3), each(0..=3), each(0..=3))
  left = 3 - failures
  if to_raider + to_owner > left { return }  // That overpays the purse, which is another rule.

  (waits, words, outcome, due) = each(
    (0, "east west", Outcome.escaped, (left, 0)),
    (6, "east west", Outcome.escaped, (left, 0)),
    (0, "east", Outcome.gave_up, (0, min(left, 1))),
    (5, "east", Outcome.gave_up, (0, min(left, 1))),
    (6, "east", Outcome.gave_up, (0, min(left, 2))),
  )

  expect broken_by("bo", state => {
    fail_raids(edit state, failures)
    settle(edit state, "r", played("wait ".repeat(waits) + words, outcome, to_raider, to_owner))
  }) == if (to_raider, to_owner) == due { "" } else { rule }
}
