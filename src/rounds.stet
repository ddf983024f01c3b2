// Which layout a league's pantry has in each round, and the rule about that. Nothing is saved when
// a round begins, so whatever shows a pantry's revision has to ask `revision_in`.
part of state

// The latest round in which it was revised or watched, or else 1.
pub fn Pantry.round(self) -> Int { @earlier.size + 1 }

// There's no round outside a league.
pub fn Pantry.revision_in(self, round: Round?) -> Int {
  wanted = round else return @revision
  if wanted < @round() { return @earlier[wanted - 1] }  // The clock has been set back.
  if wanted > @round() and @has_queued { @revision + 1 } else { @revision }
}

// The revision that's still waiting to open, which is only for the owner to know.
pub fn Pantry.queued_in(self, round: Round?) -> Int? {
  if @has_queued and (try round) <= @round() { @revision + 1 } else { none }
}

// Records the layouts of this round and those before it, so that they're final even if the clock is
// set back.
pub fn Pantry.reach(edit self, round: Round) {
  if round <= @round() { return }
  @earlier.push(@revision)
  @revision = if @has_queued { @revision + 1 } else { @revision }
  @has_queued = false
  @earlier.grow_to(round - 1, @revision)
}

// Only the owner can change a round's revision, and only until the clock or the pantry reaches it.
fn rounds_keep_their_layouts(before: State, after: State, tx: Tx) -> Bool {
  after.pantries.all_changes(before.pantries, ((id, owner), old_pantry, new) => {
    terms = after.seasons.get(id)?.league else return true
    was = old_pantry else return true
    pantry = new else return false
    last_fixed = if owner == tx.user_id { max(terms.round_at(tx.now), was.round()) } else { 100 }
    pantry.round() >= was.round() and has_same_revisions(was, pantry, last_fixed)
  })
}

fn has_same_revisions(was: Pantry, pantry: Pantry, last_round: Int) -> Bool {
  for round in 1..=min(last_round, 100) {
    if pantry.revision_in(round) != was.revision_in(round) { return false }
  }

  true
}

// The rules each look at one change. The rest shows what they add up to: all raids on a league's
// pantry in one round face the same layout, however the clock moves.

// Each league's raid has the revision that its pantry has on record for its round. That's also true
// of any data from before there were leagues.
pub spec fn State.has_raids_on_record(self) -> Bool {
  every id: Text {
    if @raids.row(id) is some(raid) and raid.round is some(round) {
      @seasons.row(raid.season)?.league is not none
        and @pantries.row((raid.season, raid.owner)) is some(pantry)
        and round <= pantry.round()
        and raid.revision == (pantry.earlier.get(round - 1) else pantry.revision)
    }
  }
}

spec fn keeps_raided_layouts(before: State, after: State) -> Bool {
  every id: Text {
    if before.raids.row(id) is some(raid)
        and raid.round is not none
        and before.revisions.row((raid.season, raid.owner, raid.revision)) is some(watched) {
      after.revisions.row((raid.season, raid.owner, raid.revision)) == watched
    }
  }
}

pub proof fn raids_start_on_record() { claim State {}.has_raids_on_record() }

pub proof fn a_round_has_one_revision(state: State, first_id: Text, second_id: Text) {
  require state.has_raids_on_record()

  claim if state.raids.row(first_id) is some(first)
      and state.raids.row(second_id) is some(second)
      and first.round is not none
      and (first.season, first.owner, first.round) == (second.season, second.owner, second.round) {
    first.revision == second.revision
  }
}
