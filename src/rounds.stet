// Which layout a league's pantry has in each round. Nothing is saved when a round begins, so
// whatever shows a pantry's revision has to ask `revision_in`.
part of state

// The latest round in which it was revised or watched, or else 1.
pub fn Pantry.round(self) -> Int { @earlier.size + 1 }

// There's no round outside a league.
pub fn Pantry.revision_in(self, round: Round?) -> Int {
  wanted = round else return @revision
  if wanted < @round() { return @earlier[wanted - 1] }  // The clock has been set back.
  if wanted > @round() and @has_queued { @revision + 1 } else { @revision }
}

// The revision that's still waiting to open, which is only for the owner to know.
pub fn Pantry.queued_in(self, round: Round?) -> Int? {
  if @has_queued and (try round) <= @round() { @revision + 1 } else { none }
}

// Records the layouts of this round and those before it, so that they're final even if the clock is
// set back.
pub fn Pantry.reach(edit self, round: Round) {
  if round <= @round() { return }
  @earlier.push(@revision)
  @revision = if @has_queued { @revision + 1 } else { @revision }
  @has_queued = false
  @earlier.grow_to(round - 1, @revision)
}
