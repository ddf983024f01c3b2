// These tests break each rule in `State.rules` on purpose. The routes never do, so nothing else
// would notice if a rule were weakened or removed.
import ./league { Player }
import ./samples { idle_cat, pantry, plan }

const season = Season {
  name: "Spring",
  host: "hal",
  furniture_budget: 4,
  ends: Moment.epoch() + 1h,
}

// Each of these maps has the same safe route.
fn revision(top_rows: Str = "HC") -> Revision {
  Revision { layout: pantry(top_rows, [idle_cat()]), safe_route: plan("east west") }
}

const raid = Raid { season: "s", owner: "ann", raider: "bo", revision: 1 }

fn played(
  words: Str,
  outcome: Outcome,
  to_raider: score.Points = 0,
  to_owner: score.Points = 0,
) -> Raid {
  Raid {
    ..raid,
    played: Played { plan: plan(words), outcome, award: Award { to_raider, to_owner } },
  }
}

fn theft(to_raider: score.Points) -> Raid { played("east west", :escaped, to_raider) }

// Saves one of Bo's raids on Ann, and credits both of them with its award.
fn settle(edit state: State, id: Str, settled: Raid) {
  state.raids.put(id, settled)
  award = settled.award()
  _ = state.pantries.update(("s", "bo"), row => { row.raid_points += award.to_raider })
  _ = state.pantries.update(("s", "ann"), row => { row.guard_points += award.to_owner })
}

fn open_pantry(edit state: State, owner: Str) {
  state.revisions.insert(("s", owner, 1), revision())
  state.pantries.insert(("s", owner), Pantry { owner_name: owner, revision: 1 })
}

// Cy has revised once. Bo has played one raid on Ann, and has another waiting.
fn mid_season() -> State {
  var state = State {}
  state.seasons.insert("s", season)
  for owner in ["ann", "bo", "cy"] { open_pantry(edit state, owner) }
  state.revisions.insert(("s", "cy", 2), revision())
  state.pantries.put(("s", "cy"), Pantry { owner_name: "cy", revision: 2 })

  state.raids.insert("r", raid)
  state.raids.insert("done", played("wait", :gave_up))
  state
}

// Returns the rule that `user_id` breaks by making this edit in mid-season, or "" if there's none.
fn broken_by(user_id: Str, make_edit: fn(edit State), now: Moment = Moment.epoch()) -> Text {
  broken_from(mid_season(), user_id, make_edit, now)
}

fn broken_from(before: State, user_id: Str, make_edit: fn(edit State), now: Moment) -> Text {
  var after = copy before, tx = saved_state.fake_tx(user_id, now)
  make_edit(edit after)
  saved_state.run_rules(before, after, edit tx)
  if tx.broken_rule is some(broken) { "{broken.text()}" } else { "" }
}

test "a member hosts at most 1,000 seasons" {
  expect broken_by("hal", state => for i in 0..999 { state.seasons.insert("{i}", season) }) == ""
  expect broken_by("hal", state => for i in 0..1_000 { state.seasons.insert("{i}", season) })
    == "You have hosted too many seasons."
}

fn revise(edit state: State, take opened: Revision, number: Int = 2) {
  state.revisions.put(("s", "ann", number), opened)
}

test "a member opens at most 10,000 layouts" {
  expect broken_by("ann", state => for i in 2..=10_000 { revise(edit state, revision(), i) }) == ""
  expect broken_by("ann", state => for i in 2..=10_001 { revise(edit state, revision(), i) })
    == "You have opened too many layouts."
}

const return_raid = Raid { ..raid, owner: "bo", raider: "ann" }

// The first raid empties the purse, so the rest pay nothing.
fn add_raids(edit state: State, count: Int) {
  settle(edit state, "0", theft(3))
  for i in 1..count { state.raids.insert("{i}", played("", :gave_up)) }
}

test "a member makes at most 100,000 raids" {
  set_time_limit(120s)
  expect broken_by("bo", state => add_raids(edit state, 99_998)) == ""  // Bo has made two already.
  expect broken_by("bo", state => add_raids(edit state, 99_999)) == "You have made too many raids."
}

// Ann, Bo and Cy play four rounds of 15 minutes. Ann and Bo have opened their pantries.
fn mid_league() -> State {
  players = ["ann", "bo", "cy"].map(name => Player { id: name, name })
  terms = League { players, rounds: 4, starts: Moment.epoch(), hours: 1 }
  var state = State {}
  state.seasons.insert("s", Season { ..season, league: terms })
  for owner in ["ann", "bo"] { open_pantry(edit state, owner) }
  state
}

fn start_of(round: Int) -> Moment { Moment.epoch() + 15m * (round - 1) }

// Like `broken_by`, at the start of one of the league's rounds.
fn broken_in_round(round: Int, user_id: Str, make_edit: fn(edit State)) -> Text {
  broken_from(mid_league(), user_id, make_edit, start_of(round))
}

test "only a league's players furnish, raid or score in it" {
  rule = "only a league's players furnish, raid or score in it"
  (member, broken) = each(("cy", ""), ("dee", rule), ("hal", rule))
  expect broken_in_round(1, member, state => open_pantry(edit state, member)) == broken
  expect broken_in_round(1, member, state => state.revisions.insert(("s", member, 1), revision()))
    == broken
  expect broken_in_round(1, member, state => state.raids.insert("r", Raid {
    ..raid,
    raider: member,
    round: 1,
  })) == broken

  // The layout is there already, so only the pantry is new.
  var before = mid_league()
  before.revisions.insert(("s", member, 1), revision())
  opened = Pantry { owner_name: member, revision: 1 }
  expect broken_from(
    before,
    member,
    state => state.pantries.insert(("s", member), opened),
    Moment.epoch(),
  ) == broken
}

fn edit_pantry(edit state: State, change: fn(edit Pantry)) {
  _ = state.pantries.update(("s", "ann"), change)
}

fn begin(edit state: State, begun: Raid) {
  edit_pantry(edit state, row => row.reach(begun.round else 1))
  state.raids.insert("r", begun)
}

test "a league's raid is played in the round that it began in" {
  rule = "a league's raid is played in the round that it began in"
  (round, broken) = each((1, rule), (2, ""), (3, rule))
  waiting = Raid { ..raid, round: 2 }
  expect broken_in_round(round, "bo", state => begin(edit state, waiting)) == broken

  var before = mid_league()
  before.raids.insert("r", waiting)
  stolen = Raid { ..theft(3), round: 2 }
  expect broken_from(before, "bo", state => settle(edit state, "r", stolen), start_of(round))
    == broken
}

test "a raid has a round just when it's in a league" {
  rule = "a league's raid is played in the round that it began in"
  expect broken_in_round(1, "bo", state => state.raids.insert("r", raid)) == rule
  expect broken_by("ann", state => state.raids.insert("q", Raid { ..return_raid, round: 1 }))
    == rule
}

// Ann queues her second layout.
fn queue(edit state: State) {
  revise(edit state, revision("HC#"))
  edit_pantry(edit state, row => { row.has_queued = true })
}

fn cancel(edit state: State) {
  state.revisions.remove(("s", "ann", 2))
  edit_pantry(edit state, row => { row.has_queued = false })
}

// Like `broken_in_round`, when Ann queued in round 1, and her pantry has since `reached` a round.
fn broken_after_queuing(
  round: Int,
  user_id: Str,
  make_edit: fn(edit State),
  reached: Round = 1,
) -> Text {
  var before = mid_league()
  queue(edit before)
  edit_pantry(edit before, row => row.reach(reached))
  broken_from(before, user_id, make_edit, start_of(round))
}

fn set_rounds(edit state: State, earlier: List<Int>, number: Int) {
  state.pantries.put(("s", "ann"), Pantry { owner_name: "ann", revision: number, earlier })
}

test "a league's pantry has one layout for each round" {
  rule = "a league's pantry has one layout for each round"
  member = each("ann", "bo")
  expect broken_after_queuing(3, member, state => set_rounds(edit state, [1, 2], 2)) == ""
  expect broken_after_queuing(1, member, state => set_rounds(edit state, [], 2)) == rule  // early

  // late
  expect broken_after_queuing(3, member, state => set_rounds(edit state, [1, 1], 2)) == rule
  expect broken_after_queuing(3, member, state => set_rounds(edit state, [1], 2), reached: 3)
    == rule

  // This would open in round 2, which has begun.
  expect broken_in_round(2, "ann", queue) == rule

  // Nobody else may put it off, either.
  expect broken_after_queuing(1, "bo", state => set_rounds(edit state, [1, 1], 2)) == rule
}

// So a layout that opens by itself can never take its owner over the quota.
test "a queued layout counts towards its owner's 10,000" {
  (elsewhere, broken) = each((9_998, ""), (9_999, "You have opened too many layouts."))
  var before = mid_league()
  for i in 1..=elsewhere { before.revisions.insert(("t", "ann", i), revision()) }
  expect broken_from(before, "ann", queue, start_of(1)) == broken
}
