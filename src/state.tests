// What the tests in rules/ share. They break each rule in `State.rules` on purpose. The routes
// never do, so nothing else would notice if a rule were weakened or removed.
import ./league { Player }
import ./samples { idle_cat, pantry, plan }

const season = Season {
  name: "Spring",
  host: "hal",
  furniture_budget: 4,
  ends: Moment.epoch() + 1h,
}

// Each of these maps has the same safe route.
fn revision(top_rows: Str = "HC") -> Revision {
  Revision { layout: pantry(top_rows, [idle_cat()]), safe_route: plan("east west") }
}

const raid = Raid { season: "s", owner: "ann", raider: "bo", revision: 1 }

fn played(
  words: Str,
  outcome: Outcome,
  to_raider: score.Points = 0,
  to_owner: score.Points = 0,
) -> Raid {
  Raid {
    ..raid,
    played: Played { plan: plan(words), outcome, award: Award { to_raider, to_owner } },
  }
}

fn theft(to_raider: score.Points) -> Raid { played("east west", :escaped, to_raider) }

// Saves one of Bo's raids on Ann, and credits both of them with its award.
fn settle(edit state: State, id: Str, settled: Raid) {
  state.raids.put(id, settled)
  award = settled.award()
  _ = state.pantries.update(("s", "bo"), row => { row.raid_points += award.to_raider })
  _ = state.pantries.update(("s", "ann"), row => { row.guard_points += award.to_owner })
}

fn open_pantry(edit state: State, owner: Str) {
  state.revisions.insert(("s", owner, 1), revision())
  state.pantries.insert(("s", owner), Pantry { owner_name: owner, revision: 1 })
}

// Cy has revised once. Bo has played one raid on Ann, and has another waiting.
fn mid_season() -> State {
  var state = State {}
  state.seasons.insert("s", season)
  for owner in ["ann", "bo", "cy"] { open_pantry(edit state, owner) }
  state.revisions.insert(("s", "cy", 2), revision())
  state.pantries.put(("s", "cy"), Pantry { owner_name: "cy", revision: 2 })

  state.raids.insert("r", raid)
  state.raids.insert("done", played("wait", :gave_up))
  state
}

// Returns the rule that `user_id` breaks by making this edit in mid-season, or "" if there's none.
fn broken_by(user_id: Str, make_edit: fn(edit State), now: Moment = Moment.epoch()) -> Text {
  broken_from(mid_season(), user_id, make_edit, now)
}

fn broken_from(before: State, user_id: Str, make_edit: fn(edit State), now: Moment) -> Text {
  var after = copy before, tx = saved_state.fake_tx(user_id, now)
  make_edit(edit after)
  saved_state.run_rules(before, after, edit tx)
  if tx.broken_rule is some(broken) { "{broken.text()}" } else { "" }
}

fn revise(edit state: State, take opened: Revision, number: Int = 2) {
  state.revisions.put(("s", "ann", number), opened)
}

const return_raid = Raid { ..raid, owner: "bo", raider: "ann" }

// Ann, Bo and Cy play four rounds of 15 minutes. Ann and Bo have opened their pantries.
fn mid_league() -> State {
  players = ["ann", "bo", "cy"].map(name => Player { id: name, name })
  league = League { players, rounds: 4, starts: Moment.epoch(), hours: 1 }
  var state = State {}
  state.seasons.insert("s", Season { ..season, league: league })
  for owner in ["ann", "bo"] { open_pantry(edit state, owner) }
  state
}

fn start_of(round: Int) -> Moment { Moment.epoch() + 15m * (round - 1) }

// Like `broken_by`, at the start of one of the league's rounds.
fn broken_in_round(round: Int, user_id: Str, make_edit: fn(edit State)) -> Text {
  broken_from(mid_league(), user_id, make_edit, start_of(round))
}

fn edit_pantry(edit state: State, change: fn(edit Pantry)) {
  _ = state.pantries.update(("s", "ann"), change)
}

fn begin(edit state: State, begun: Raid) {
  edit_pantry(edit state, row => row.reach(begun.round else 1))
  state.raids.insert("r", begun)
}

// Ann queues her second layout.
fn queue(edit state: State) {
  revise(edit state, revision("HC#"))
  edit_pantry(edit state, row => { row.has_queued = true })
}

fn cancel(edit state: State) {
  state.revisions.remove(("s", "ann", 2))
  edit_pantry(edit state, row => { row.has_queued = false })
}

// Like `broken_in_round`, when Ann queued in round 1, and her pantry has since `reached` a round.
fn broken_after_queuing(
  round: Int,
  user_id: Str,
  make_edit: fn(edit State),
  reached: Round = 1,
) -> Text {
  var before = mid_league()
  queue(edit before)
  edit_pantry(edit before, row => row.reach(reached))
  broken_from(before, user_id, make_edit, start_of(round))
}
