// A league's terms: who plays in it, and when each of its rounds ends.

pub type Round = Int where 1 <= it <= 100
pub type Hours = Int where 1 <= it <= 87_600  // ten years

// `name` is as the member spells it, which never changes.
pub data Player { id: Text, name: Text }

// `starts` and `hours` are its season's. The players are in the host's order.
pub data League { players: List<Player>, rounds: Round, starts: Moment, hours: Hours }

// This instant belongs to the next round.
pub fn League.round_ends(self, round: Round) -> Moment {
  // It's the last whole second from the start that isn't past the round's share of the season.
  spec micros = result.micros() - @starts.micros()
  claim if @starts.micros() < 1 << 58 {
    micros % 1_000_000 == 0
      and micros * @rounds <= round * @hours * 3_600_000_000 < (micros + 1_000_000) * @rounds
  }

  @starts + Duration.from_seconds(round * @hours * 3_600 / @rounds)
}

// The first round that hasn't ended, or else the last.
pub fn League.round_at(self, now: Moment) -> Round {
  claim result <= @rounds
  claim every ended in 1..result { now >= @round_ends(ended) }
  claim result == @rounds or now < @round_ends(result)

  var round: Round = 1
  while round < @rounds and now >= @round_ends(round) { round += 1 }
  round
}
