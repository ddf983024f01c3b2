// The rules about what a raid pays, and the points that a player has.
part of state

inline fn keep_point_rules(before: State, after: State, edit tx: Tx) {
  totals_agree =
    tx.keeps_rule("a player's points are those that raids awarded", points_add_up(before, after))
  proved require totals_agree

  purses_suffice = tx.keeps_rule("a purse is never overpaid", awards_fit_purses(before, after))
  proved require purses_suffice

  awards_are_due = tx.keeps_rule(
    "a raid's points follow from its outcome and how long it lasted",
    awards_fit_outcomes(before, after),
  )
  proved require awards_are_due
}

// This doesn't call `Raid.award`, or a slip there would change the rule along with the route.
fn points_add_up(before: State, after: State) -> Bool {
  raid_points_add_up = after.raids.totals_match(
    before.raids,
    key: raid => (raid.season, raid.raider),
    amount: raid => raid.played?.award.to_raider else 0,
    totals: after.pantries,
    totals_before: before.pantries,
    total: pantry => pantry.raid_points,
  )

  guard_points_add_up = after.raids.totals_match(
    before.raids,
    key: raid => (raid.season, raid.owner),
    amount: raid => raid.played?.award.to_owner else 0,
    totals: after.pantries,
    totals_before: before.pantries,
    total: pantry => pantry.guard_points,
  )

  raid_points_add_up and guard_points_add_up
}

// `paid_from` wouldn't count a raid that paid more than 3 by itself.
fn awards_fit_purses(before: State, after: State) -> Bool {
  after.raids.all_changes(before.raids, (_, _, new) => {
    new is some(raid)
      and raid.award().total() <= 3
      and (raid.played is none or after.paid_from(raid.purse_key()) <= 3)
  })
}

// A theft empties the purse for the raider. Any other raid pays the owner 1, or 2 if it lasted over
// 6 turns, and only pays less if that empties the purse. This doesn't call `score.award` or
// `Replay.last_turn`, or a slip there would change the rule along with the route.
fn awards_fit_outcomes(before: State, after: State) -> Bool {
  after.raids.all_changes(before.raids, (_, _, new) => {
    raid = new else return true
    Played { plan, outcome, award } = raid.played else return true
    is_empty = after.paid_from(raid.purse_key()) == 3
    if outcome is :escaped {
      award.to_owner == 0 and is_empty
    } else {
      watched = after.revisions.get((raid.season, raid.owner, raid.revision)) else return false
      turns = game.play(watched.layout, plan).scenes.size - 1
      due = if turns <= 6 { 1 } else { 2 }
      award.to_raider == 0 and (award.to_owner == due or (award.to_owner < due and is_empty))
    }
  })
}
