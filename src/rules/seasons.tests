test "a season's terms never change, except for its length" {
  rule = "a season's terms never change, except for its length"
  expect broken_by("hal", state => state.seasons.insert("t", season)) == ""
  expect broken_by("hal", state => state.seasons.remove("s")) == rule
  expect broken_by("hal", state => state.seasons.put("s", Season { ..season, furniture_budget: 1 }))
    == rule
}

fn edit_season(edit state: State, change: fn(edit Season)) { _ = state.seasons.update("s", change) }

test "only its host moves a season's end, only in season, and only later" {
  rule = "only its host moves a season's end, only in season, and only later"
  (member, now, added, broken) = each(
    ("hal", season.ends - 1ms, 1h, ""),
    ("ann", season.ends - 1ms, 1h, rule),
    ("hal", season.ends, 1h, rule),
    ("hal", Moment.epoch(), -1ms, rule),
  )

  expect broken_by(member, state => edit_season(edit state, row => { row.ends += added }), now)
    == broken
}

// Hal adds an hour to the league as its second round begins, and also makes this change.
fn broken_by_extension(change: fn(edit Season, edit League)) -> Text {
  broken_in_round(2, "hal", state => edit_season(edit state, row => {
    var league = row.league else panic("it's a league")
    (league.hours, league.fixed_ends) = (2, [start_of(2)])
    row.ends += 1h
    row.league = league
    change(edit row, edit league)
    row.league = row.league.map(_ => league)
  }))
}

test "added time changes no name, host, budget, players or number of rounds" {
  rule = "a season's terms never change, except for its length"
  expect broken_by_extension((_, _) => {}) == ""
  expect broken_by_extension((row, _) => { row.name = "Summer" }) == rule
  expect broken_by_extension((row, _) => { row.host = "ann" }) == rule
  expect broken_by_extension((row, _) => { row.furniture_budget = 5 }) == rule
  expect broken_by_extension((row, _) => { row.league = none }) == rule
  expect broken_by_extension((_, league) => league.players.reverse()) == rule
  expect broken_by_extension((_, league) => { league.rounds = 5 }) == rule
  expect broken_by_extension((_, league) => { league.starts += 1s }) == rule

  league = mid_league().seasons.get("s")?.league
  expect broken_by("hal", state => edit_season(edit state, row => { row.league = league })) == rule
}

test "added time moves no round that has ended, and cuts none short" {
  rule = "added time moves no round that has ended, and cuts none short"
  (fixed_ends, broken): (List<Moment>, Str) = each(
    ([start_of(2), start_of(3)], ""),
    ([], rule),  // back in round 1
    ([start_of(2) - 1s], rule),
    ([start_of(2), start_of(3) - 1s], rule),
    ([start_of(2), start_of(3), start_of(4) - 1s], rule),
  )

  expect broken_by_extension((_, league) => { league.fixed_ends = fixed_ends }) == broken

  // This would leave it in round 4, but move the ends of the first three.
  expect broken_from(
    mid_league(),
    "hal",
    state => edit_season(edit state, row => {
      row.ends += 1h
      row.league = row.league.map(league => League {
        ..league,
        hours: 2,
        fixed_ends: [2, 3, 4].map(round => start_of(round) + 1s),
      })
    }),
    start_of(4) + 1m,
  ) == rule
}

test "a league's last round ends with its season" {
  rule = "a league's last round ends with its season"
  expect broken_by_extension((row, _) => { row.ends += 1s }) == rule
  expect broken_by_extension((_, league) => { league.hours = each(1, 3) }) == rule

  league = mid_league().seasons.get("s")?.league
  (ends, broken) = each((season.ends, ""), (season.ends + 1s, rule))
  expect broken_by("hal", state => state.seasons.insert("t", Season { ..season, ends, league }))
    == broken
}
