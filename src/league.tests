// A season starts when it's made, which is seldom on a whole second.
const starts = Moment.from_ms(1_800_000_000_250)

test "a round ends on a whole second from the start" {
  league = League { players: [], rounds: 7, starts, hours: 1 }
  expect [1, 2, 4, 7].map(round => league.round_ends(round) - starts) == [514s, 1_028s, 2_057s, 1h]
}

test "the instant that a round ends belongs to the next" (rounds: Round, hours: Hours) {
  league = League { players: [], rounds, starts, hours }
  expect league.round_at(starts) == 1 and league.round_at(starts - 1h) == 1
  for round in 1..=rounds {
    ends = league.round_ends(round)
    expect league.round_at(ends - 1us) == round
    expect league.round_at(ends) == min(round + 1, rounds)
  }

  expect league.round_ends(rounds) == starts + 1h * hours
  expect league.round_at(starts + 100_000h) == rounds
}
