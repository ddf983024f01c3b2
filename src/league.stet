// Who plays in a league, and when each of its rounds ends.

pub const max_rounds = 100
pub const max_hours = 87_600  // ten years

pub type Round = Int where 1 <= it <= max_rounds
pub type Hours = Int where 1 <= it <= max_hours

// A host may add time again and again, so this allows more than the whole range of a Moment.
pub type TotalHours = Int where 1 <= it <= 1 << 29

// `name` is as the member spells it, which never changes.
pub data Player { id: Text, name: Text }

// `starts` and `hours` are its season's. The players are in the host's order. `fixed_ends` has the
// end of each round that was over when time was added.
pub data League {
  players: List<Player>,
  rounds: Round,
  starts: Moment,
  hours: TotalHours,
  fixed_ends: List<Moment> = [],
} where fixed_ends.size < rounds

// This instant belongs to the next round.
pub fn League.round_ends(self, round: Round) -> Moment {
  // Unless it's fixed, it's the last whole second from the start that isn't past the round's share
  // of the season. The bounds are over 7,000 years away, and keep it within a Moment's range.
  spec micros = result.micros() - @starts.micros()
  claim if round > @fixed_ends.size
      and @starts.micros() < 1 << 58
      and round * @hours < (1 << 26) * @rounds {
    micros % 1_000_000 == 0
      and micros * @rounds <= round * @hours * 3_600_000_000 < (micros + 1_000_000) * @rounds
  }

  @fixed_ends.get(round - 1)
    else (@starts + Duration.from_seconds(round * @hours * 3_600 / @rounds))
}

// The first round that hasn't ended, or else the last.
pub fn League.round_at(self, now: Moment) -> Round {
  claim result <= @rounds
  claim every ended in 1..result { now >= @round_ends(ended) }
  claim result == @rounds or now < @round_ends(result)

  var round: Round = 1
  while round < @rounds and now >= @round_ends(round) { round += 1 }
  round
}

// Stretches the current round and those after it. If the rounds that have ended stretched too, the
// league could fall back into one of them.
pub fn League.extended(self, added: Hours, now: Moment) -> League {
  // No round is fixed unless it has ended, so the others get their share of the new length.
  claim result.hours == @hours + added
  claim result.fixed_ends.size == @fixed_ends.size or result.fixed_ends.size < @round_at(now)

  claim every round in 1..=@rounds { result.round_ends(round) >= @round_ends(round) }
  claim every round in 1..@round_at(now) { result.round_ends(round) == @round_ends(round) }

  // Whatever round a player was in, now or earlier, they still were. Nor does any come sooner.
  claim every moment: Moment {
    if moment <= now {
      result.round_at(moment) == @round_at(moment)
    } else {
      result.round_at(moment) <= @round_at(moment)
    }
  }

  ended = max(@round_at(now) - 1, @fixed_ends.size)
  League {
    ..self,
    hours: @hours + added,
    fixed_ends: List.filled_by(ended, index => @round_ends(index + 1)),
  }
}
