// The rules about who plays in a league, and about its rounds. rules/seasons.stet has those about
// when the rounds end.
part of state

inline fn keep_league_rules(before: State, after: State, edit tx: Tx) {
  players_play = tx.keeps_rule(
    "only a league's players furnish, raid or score in it",
    only_players_play(before, after),
  )
  proved require players_play

  raids_stay_in_rounds = tx.keeps_rule(
    "a league's raid is played in the round that it began in",
    raids_keep_to_their_rounds(before, after, tx),
  )
  proved require raids_stay_in_rounds

  round_layouts_are_fixed = tx.keeps_rule(
    "a league's pantry has one layout for each round",
    rounds_keep_their_layouts(before, after, tx),
  )
  proved require round_layouts_are_fixed
}

// Points are kept in pantries, so nobody scores without one. This doesn't call `Season.admits`, or
// a slip there would change the rule along with the routes.
fn only_players_play(before: State, after: State) -> Bool {
  after.revisions.all_changes(
    before.revisions,
    ((id, owner, _), _, _) => may_play(after, id, owner),
  )
    and after.pantries.all_changes(before.pantries, ((id, owner), old_pantry, _) => {
      old_pantry is not none or may_play(after, id, owner)
    })
    and after.raids.all_changes(before.raids, (_, old_raid, new) => {
      old_raid is not none or (new is some(raid) and may_play(after, raid.season, raid.raider))
    })
}

fn may_play(state: State, season: Str, member: Str) -> Bool {
  league = state.seasons.get(season)?.league else return true
  league.players.any(player => player.id == member)
}

// This also says that a raid has a round just when it's in a league, which decides its purse.
fn raids_keep_to_their_rounds(before: State, after: State, tx: Tx) -> Bool {
  after.raids.all_changes(before.raids, (_, _, new) => {
    new is some(raid) and after.seasons.get(raid.season) is some(season) and match season.league {
      none => raid.round is none
      some(league) => raid.round == league.round_at(tx.now)
    }
  })
}

// Only the owner can change a round's revision, and only until the clock or the pantry reaches it.
// So for anyone else, every round that a league could have is fixed.
fn rounds_keep_their_layouts(before: State, after: State, tx: Tx) -> Bool {
  after.pantries.all_changes(before.pantries, ((id, owner), old_pantry, new) => {
    league = after.seasons.get(id)?.league else return true
    was = old_pantry else return true
    pantry = new else return false
    last_fixed = if owner == tx.user_id {
      max(league.round_at(tx.now), was.round())
    } else {
      max_rounds
    }

    pantry.round() >= was.round() and has_same_revisions(was, pantry, last_fixed)
  })
}

fn has_same_revisions(was: Pantry, pantry: Pantry, last_round: Int) -> Bool {
  for round in 1..=min(last_round, max_rounds) {
    if pantry.revision_in(round) != was.revision_in(round) { return false }
  }

  true
}

// The rules each look at one change. The rest shows what they add up to: all raids on a league's
// pantry in one round face the same layout, however the clock moves. `State.rules` requires the
// next two of every change.

// Each league's raid has the revision that its pantry has on record for its round. That's also true
// of any data from before there were leagues.
pub spec fn State.has_raids_on_record(self) -> Bool {
  every id: Text {
    if @raids.row(id) is some(raid) and raid.round is some(round) {
      @seasons.row(raid.season)?.league is not none
        and @pantries.row((raid.season, raid.owner)) is some(pantry)
        and round <= pantry.round()
        and raid.revision == (pantry.earlier.get(round - 1) else pantry.revision)
    }
  }
}

spec fn keeps_raided_layouts(before: State, after: State) -> Bool {
  every id: Text {
    if before.raids.row(id) is some(raid)
        and raid.round is not none
        and before.revisions.row((raid.season, raid.owner, raid.revision)) is some(watched) {
      after.revisions.row((raid.season, raid.owner, raid.revision)) == watched
    }
  }
}

pub proof fn raids_start_on_record() { claim State {}.has_raids_on_record() }

pub proof fn a_round_has_one_revision(state: State, first_id: Text, second_id: Text) {
  require state.has_raids_on_record()

  claim if state.raids.row(first_id) is some(first)
      and state.raids.row(second_id) is some(second)
      and first.round is not none
      and (first.season, first.owner, first.round) == (second.season, second.owner, second.round) {
    first.revision == second.revision
  }
}
