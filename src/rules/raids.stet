// The rules about who begins and plays a raid, on which layout, and with what outcome.
part of state

inline fn keep_raid_rules(before: State, after: State, edit tx: Tx) {
  raiders_raid = tx.keeps_rule(
    "only its raider moves a raid on, and only in season",
    raids_are_allowed(before, after, tx),
  )
  proved require raiders_raid

  watched_layouts_are_kept = tx.keeps_rule(
    "a raid keeps the layout that was open when it began",
    raids_keep_their_layouts(before, after),
  )
  proved require watched_layouts_are_kept

  played_raids_are_fixed = tx.keeps_rule(
    "a raid is played only once",
    after.raids.all_old_rows(before.raids, raid => raid.played is none),
  )
  proved require played_raids_are_fixed

  outcomes_follow_plans = tx.keeps_rule(
    "a raid's outcome is what its plan does on the layout that was watched",
    outcomes_are_true(before, after),
  )
  proved require outcomes_follow_plans
}

fn raids_are_allowed(before: State, after: State, tx: Tx) -> Bool {
  after.raids.all_changes(before.raids, (_, _, new) => {
    new is some(raid)
      and raid.raider == tx.user_id
      and after.seasons.get(raid.season) is some(season)
      and tx.now < season.ends
  })
}

fn raids_keep_their_layouts(before: State, after: State) -> Bool {
  after.raids.all_changes(before.raids, (_, old_raid, new) => match (old_raid, new) {
    (none, some(raid)) => after.pantries.get((raid.season, raid.owner)) is some(pantry)
      and pantry.revision_in(raid.round) == raid.revision
      and (raid.round else 1) <= pantry.round()
    (some(was), some(raid)) => Raid { ..was, played: raid.played } == raid
    (_, none) => false
  })
}

fn outcomes_are_true(before: State, after: State) -> Bool {
  after.raids.all_changes(before.raids, (_, _, new) => {
    raid = new else return true
    played = raid.played else return true
    after.revisions.get((raid.season, raid.owner, raid.revision)) is some(watched)
      and game.play(watched.layout, played.plan).outcome == played.outcome
  })
}
