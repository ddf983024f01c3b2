// A season starts when it's made, which is seldom on a whole second.
const starts = Moment.from_ms(1_800_000_000_250)

test "a round ends on a whole second from the start" {
  league = League { players: [], rounds: 7, starts, hours: 1 }
  expect [1, 2, 4, 7].map(round => league.round_ends(round) - starts) == [514s, 1_028s, 2_057s, 1h]
}

test "the instant that a round ends belongs to the next" (rounds: Round, hours: Hours) {
  league = League { players: [], rounds, starts, hours }
  expect league.round_at(starts) == 1 and league.round_at(starts - 1h) == 1
  for round in 1..=rounds {
    ends = league.round_ends(round)
    expect league.round_at(ends - 1us) == round
    expect league.round_at(ends) == min(round + 1, rounds)
  }

  expect league.round_ends(rounds) == starts + 1h * hours
  expect league.round_at(starts + 100_000h) == rounds
}

fn League.ends_from_start(self) -> List<Duration> {
  List.filled_by(@rounds, index => @round_ends(index + 1) - starts)
}

test "added time stretches the current round and the later ones, but none that has ended" {
  league = League { players: [], rounds: 3, starts, hours: 3 }
  expect league.extended(3, starts + each(-1h, 0s, 1h - 1us)).ends_from_start() == [2h, 4h, 6h]
  expect league.extended(3, starts + 1h).ends_from_start() == [1h, 4h, 6h]
  expect league.extended(3, starts + 2h).ends_from_start() == [1h, 2h, 6h]

  twice = league.extended(3, starts + 90m).extended(3, starts + 3h)
  expect twice.ends_from_start() == [1h, 6h, 9h]
  expect twice.extended(3, starts + 6h).ends_from_start() == [1h, 6h, 12h]
}

test "a round that had ended keeps its end, even if the clock is set back before more is added" {
  league = League { players: [], rounds: 3, starts, hours: 3 }.extended(3, starts + 90m)
  expect league.extended(3, starts + 30m).ends_from_start() == [1h, 6h, 9h]
}

type Percent = Int where 0 <= it < 100

// Each addition comes when that much of the season's remaining time has passed.
test "however time is added, the league stays in its round, and ends with its season" (
  rounds: Round,
  hours: Hours,
  additions: [(Percent, Hours); 4],
) {
  var league = League { players: [], rounds, starts, hours }
  var now = starts, ends = starts + 1h * hours
  for (passed, added) in additions {
    now += (ends - now) / 100 * passed
    ends += 1h * added
    longer = league.extended(added, now)
    round = league.round_at(now)
    expect longer.round_at(now) == round and longer.round_ends(round) > league.round_ends(round)
    expect longer.ends_from_start()[..round - 1] == league.ends_from_start()[..round - 1]
    expect longer.ends_from_start().is_sorted() and longer.round_ends(rounds) == ends
    league = longer
  }
}
