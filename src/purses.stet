// What one raider's raids on one layout have paid out. In a league, it's their raids on one pantry
// in one round.
part of state

// This counts raids, since a proof can follow an index's counts through a change, but not its
// `sum_by`.
pub fn State.paid_from(self, purse: Matchup) -> Int {
  @raids.count_by(it => it.paid, (purse, 1))
    + 2 * @raids.count_by(it => it.paid, (purse, 2))
    + 3 * @raids.count_by(it => it.paid, (purse, 3))
}

// The rules' proofs are slow to work this claim out by themselves.
pub fn State.save_played(edit self, id: Str, raid: Raid) {
  claim if (old self).raids.row(id) is some(was)
      and was.played is none
      and (old self).paid_from(raid.purse_key()) + raid.award().total() <= 3 {
    @paid_from(raid.purse_key()) == (old self).paid_from(raid.purse_key()) + raid.award().total()
  }

  @raids.put(id, raid)
}

// The route and the rules both trust `paid_from`, so these two show that it adds up the raids
// themselves. The second covers each save that the rules allow, short of 2^40 raids.
pub proof fn purses_start_unpaid(purse: Matchup) { claim State {}.paid_from(purse) == 0 }

pub fn paid_from_follows_raids(
  edit state: State,
  id: Text,
  raid: Raid,
  purse: Matchup,
) -> ProofOnly<Bool> {
  claim result

  if state.raids.size() > 1 << 40 or raid.award().total() > 3 { return proof_only(true) }
  if state.raids.get(id) is some(was) and was.played is not none { return proof_only(true) }

  before = state.paid_from(purse)
  state.raids.put(id, raid)
  after = state.paid_from(purse)
  prove after == before + paid_by(raid, purse) by { cases raid.award().total() }
  proof_only(after == before + paid_by(raid, purse))
}

spec fn paid_by(raid: Raid, purse: Matchup) -> Int {
  played = raid.played else return 0
  if (raid.season, raid.owner, raid.raider) != (purse.0, purse.1, purse.2) { return 0 }
  is_from_purse = if raid.round is some(round) {
    round == purse.3
  } else {
    raid.revision == purse.3
  }

  if not is_from_purse { return 0 }
  played.award.to_raider + played.award.to_owner
}
