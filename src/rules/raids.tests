test "only its raider moves a raid on, and only in season" {
  rule = "only its raider moves a raid on, and only in season"
  expect broken_by("ann", state => state.raids.insert("q", return_raid)) == ""
  expect broken_by("bo", state => state.raids.insert("q", return_raid)) == rule
  expect broken_by("ann", state => state.raids.insert("q", return_raid), now: season.ends) == rule
  expect broken_by("bo", state => state.raids.remove("r")) == rule
}

test "a raid keeps the layout that was open when it began" {
  rule = "a raid keeps the layout that was open when it began"
  expect broken_by("ann", state => state.raids.insert("q", Raid { ..return_raid, revision: 2 }))
    == rule
  expect broken_by("bo", state => state.raids.put("r", Raid { ..raid, revision: 2 })) == rule
}

test "a league's raid gets its round's layout, and makes that final" {
  rule = "a raid keeps the layout that was open when it began"
  (round, number) = (each(1, 2), each(1, 2))
  begun = Raid { ..raid, revision: number, round }
  expect broken_after_queuing(round, "bo", state => begin(edit state, begun))
    == if number == round { "" } else { rule }
  expect broken_after_queuing(2, "bo", state => state.raids.insert("r", Raid { ..begun, round: 2 }))
    == rule
}

test "a raid is played only once" {
  expect broken_by("bo", state => state.raids.put("done", played("east west", :escaped)))
    == "a raid is played only once"
}

test "the points that a raid has paid never change" {
  expect broken_by("bo", state => settle(edit state, "done", played("wait", :gave_up, 0, 1)))
    == "a raid is played only once"
}

test "a raid's outcome is what its plan does on the layout that was watched" {
  expect broken_by("bo", state => settle(edit state, "r", played("east", :gave_up, 0, 1))) == ""
  expect broken_by("bo", state => state.raids.put("r", played("east", :escaped)))
    == "a raid's outcome is what its plan does on the layout that was watched"
}
