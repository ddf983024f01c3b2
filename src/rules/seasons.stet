// The rules about a season's own row, which only changes when its host adds time. None of them
// calls `League.extended`, or a slip there would change the rule along with the route.
part of state

inline fn keep_season_rules(before: State, after: State, edit tx: Tx) {
  terms_are_fixed = tx.keeps_rule(
    "a season's terms never change, except for its length",
    seasons_keep_their_terms(before, after),
  )
  proved require terms_are_fixed

  host_moves_end = tx.keeps_rule(
    "only its host moves a season's end, only in season, and only later",
    only_hosts_add_time(before, after, tx),
  )
  proved require host_moves_end

  rounds_stretch = tx.keeps_rule(
    "added time moves no round that has ended, and cuts none short",
    rounds_only_stretch(before, after, tx),
  )
  proved require rounds_stretch

  ends_agree = tx.keeps_rule(
    "a league's last round ends with its season",
    leagues_end_with_their_seasons(before, after),
  )
  proved require ends_agree
}

fn seasons_keep_their_terms(before: State, after: State) -> Bool {
  after.seasons.all_changes(before.seasons, (_, old_season, new) => {
    was = old_season else return true
    season = new else return false
    Season { ..was, ends: season.ends, league: season.league } == season
      and match (was.league, season.league) {
        (none, none) => true
        (some(old_league), some(league)) =>
          League { ..old_league, hours: league.hours, fixed_ends: league.fixed_ends } == league
        else => false
      }
  })
}

fn only_hosts_add_time(before: State, after: State, tx: Tx) -> Bool {
  after.seasons.all_changes(before.seasons, (_, old_season, new) => {
    was = old_season else return true
    was.host == tx.user_id and tx.now < was.ends and new is some(season) and season.ends > was.ends
  })
}

// The league stays in its round, so a raid that's waiting can be played, one that has lapsed can't,
// and no layout opens or closes.
fn rounds_only_stretch(before: State, after: State, tx: Tx) -> Bool {
  after.seasons.all_changes(before.seasons, (_, old_season, new) => {
    was = old_season?.league else return true
    league = new?.league else return false
    current = was.round_at(tx.now)
    for round in 1..=was.rounds {
      (old_end, end) = (was.round_ends(round), league.round_ends(round))
      if end < old_end or (round < current and end != old_end) { return false }
    }

    league.round_at(tx.now) == current
  })
}

// A proof starts from any rows at all, so this lets off one that was wrong already.
fn leagues_end_with_their_seasons(before: State, after: State) -> Bool {
  after.seasons.all_changes(before.seasons, (_, old_season, new) => {
    ends_with_last_round(new else return true)
      or (old_season is some(was) and not ends_with_last_round(was))
  })
}

fn ends_with_last_round(season: Season) -> Bool {
  league = season.league else return true
  league.round_ends(league.rounds) == season.ends
}
