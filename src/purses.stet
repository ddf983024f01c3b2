// What one raider's raids on one layout have paid out, and the rules about that. In a league, it's
// their raids on one pantry in one round.
part of state

// This counts raids, since a proof can follow an index's counts through a change, but not its
// `sum_by`.
pub fn State.paid_from(self, purse: PurseKey) -> Int {
  @raids.count_by(it => it.paid, (purse, 1))
    + 2 * @raids.count_by(it => it.paid, (purse, 2))
    + 3 * @raids.count_by(it => it.paid, (purse, 3))
}

// The rules' proofs are slow to work this claim out by themselves.
pub fn State.save_played(edit self, id: Str, raid: Raid) {
  claim if (old self).raids.row(id) is some(was)
      and was.played is none
      and (old self).paid_from(raid.purse_key()) + raid.award().total() <= 3 {
    @paid_from(raid.purse_key()) == (old self).paid_from(raid.purse_key()) + raid.award().total()
  }

  @raids.put(id, raid)
}

// `paid_from` wouldn't count a raid that paid more than 3 by itself.
fn awards_fit_purses(before: State, after: State) -> Bool {
  after.raids.all_changes(before.raids, (_, _, new) => {
    new is some(raid)
      and raid.award().total() <= 3
      and (raid.played is none or after.paid_from(raid.purse_key()) <= 3)
  })
}

// A theft empties the purse for the raider. Any other raid pays the owner 1, or 2 if it lasted over
// 6 turns, and only pays less if that empties the purse. This doesn't call `score.award` or
// `Replay.last_turn`, or a slip there would change the rule along with the route.
fn awards_fit_outcomes(before: State, after: State) -> Bool {
  after.raids.all_changes(before.raids, (_, _, new) => {
    raid = new else return true
    Played { plan, outcome, award } = raid.played else return true
    is_empty = after.paid_from(raid.purse_key()) == 3
    if outcome is :escaped {
      award.to_owner == 0 and is_empty
    } else {
      watched = after.revisions.get((raid.season, raid.owner, raid.revision)) else return false
      turns = game.play(watched.layout, plan).scenes.size - 1
      due = if turns <= 6 { 1 } else { 2 }
      award.to_raider == 0 and (award.to_owner == due or (award.to_owner < due and is_empty))
    }
  })
}

// The route and the rules both trust `paid_from`, so these two show that it adds up the raids
// themselves. The second covers each save that the rules allow, short of 2^40 raids.
pub proof fn purses_start_unpaid(purse: PurseKey) { claim State {}.paid_from(purse) == 0 }

pub fn paid_from_follows_raids(
  edit state: State,
  id: Text,
  raid: Raid,
  purse: PurseKey,
) -> ProofOnly<Bool> {
  claim result

  if state.raids.size() > 1 << 40 or raid.award().total() > 3 { return proof_only(true) }
  if state.raids.get(id) is some(was) and was.played is not none { return proof_only(true) }

  before = state.paid_from(purse)
  state.raids.put(id, raid)
  after = state.paid_from(purse)
  prove after == before + paid_by(raid, purse) by { cases raid.award().total() }
  proof_only(after == before + paid_by(raid, purse))
}

spec fn paid_by(raid: Raid, purse: PurseKey) -> Int {
  played = raid.played else return 0
  if (raid.season, raid.owner, raid.raider) != (purse.0, purse.1, purse.3) { return 0 }
  is_from_purse = if raid.round is some(round) {
    round == purse.2
  } else {
    raid.revision == purse.2
  }

  if not is_from_purse { return 0 }
  played.award.to_raider + played.award.to_owner
}
