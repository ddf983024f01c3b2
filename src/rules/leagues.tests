test "only a league's players furnish, raid or score in it" {
  rule = "only a league's players furnish, raid or score in it"
  (member, broken) = each(("cy", ""), ("dee", rule), ("hal", rule))
  expect broken_in_round(1, member, state => open_pantry(edit state, member)) == broken
  expect broken_in_round(1, member, state => state.revisions.insert(("s", member, 1), revision()))
    == broken
  expect broken_in_round(1, member, state => state.raids.insert("r", Raid {
    ..raid,
    raider: member,
    round: 1,
  })) == broken

  // The layout is there already, so only the pantry is new.
  var before = mid_league()
  before.revisions.insert(("s", member, 1), revision())
  opened = Pantry { owner_name: member, revision: 1 }
  expect broken_from(
    before,
    member,
    state => state.pantries.insert(("s", member), opened),
    Moment.epoch(),
  ) == broken
}

test "a league's raid is played in the round that it began in" {
  rule = "a league's raid is played in the round that it began in"
  (round, broken) = each((1, rule), (2, ""), (3, rule))
  waiting = Raid { ..raid, round: 2 }
  expect broken_in_round(round, "bo", state => begin(edit state, waiting)) == broken

  var before = mid_league()
  before.raids.insert("r", waiting)
  stolen = Raid { ..theft(3), round: 2 }
  expect broken_from(before, "bo", state => settle(edit state, "r", stolen), start_of(round))
    == broken
}

test "a raid has a round just when it's in a league" {
  rule = "a league's raid is played in the round that it began in"
  expect broken_in_round(1, "bo", state => state.raids.insert("r", raid)) == rule
  expect broken_by("ann", state => state.raids.insert("q", Raid { ..return_raid, round: 1 }))
    == rule
}

fn set_rounds(edit state: State, earlier: List<Int>, number: Int) {
  state.pantries.put(("s", "ann"), Pantry { owner_name: "ann", revision: number, earlier })
}

test "a league's pantry has one layout for each round" {
  rule = "a league's pantry has one layout for each round"
  member = each("ann", "bo")
  expect broken_after_queuing(3, member, state => set_rounds(edit state, [1, 2], 2)) == ""
  expect broken_after_queuing(1, member, state => set_rounds(edit state, [], 2)) == rule  // early

  // late
  expect broken_after_queuing(3, member, state => set_rounds(edit state, [1, 1], 2)) == rule
  expect broken_after_queuing(3, member, state => set_rounds(edit state, [1], 2), reached: 3)
    == rule

  // This would open in round 2, which has begun.
  expect broken_in_round(2, "ann", queue) == rule

  // Nobody else may put it off, either.
  expect broken_after_queuing(1, "bo", state => set_rounds(edit state, [1, 1], 2)) == rule
}
