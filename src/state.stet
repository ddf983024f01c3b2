// The stored data. The rules that every change to it follows are in rules/, a file to each subject.
part purses, rounds
part rules/seasons, rules/layouts, rules/raids, rules/points, rules/leagues, rules/quotas

import server/saved_state { Tx }
import server/store
import ./game { Outcome, Plan }
import ./layout { Layout }
import ./league { League, max_rounds, Round }
import ./score { Award }

pub type SeasonName = Text where 1 <= it.char_count() <= 80
pub type Budget = Int where 0 <= it <= 1_000

pub data Season {
  name: SeasonName,
  host: Text,
  furniture_budget: Budget,
  ends: Moment,
  league: League? = none,
}

pub fn Season.is_over(self, now: Moment) -> Bool { now >= @ends }

// Only a league has rounds.
pub fn Season.round_at(self, now: Moment) -> Round? { @league.map(league => league.round_at(now)) }

// Whether a round or the season itself ends after `since`, and by `now`.
pub fn Season.has_ending_between(self, since: Moment, now: Moment) -> Bool {
  since < now and (@round_at(since) != @round_at(now) or @is_over(since) != @is_over(now))
}

pub fn Season.admits(self, member: Str) -> Bool {
  if @league is some(league) { league.players.any(player => player.id == member) } else { true }
}

pub data SeasonIndexes { host: store.Index<Text> }

pub SeasonIndexes is store.Indexes<Text, Season> {
  fn add_keys(edit self, _id: Text, season: Season) { @host.add(season.host) }
}

// The season and the owner.
pub type PantryKey = (Text, Text)

// `revision` is the one that new raids get. In a league, it's the one for the pantry's `round()`.
// `earlier` has those for the rounds before that, and `has_queued` says that the next revision
// opens in the round after it.
pub data Pantry {
  owner_name: Text,
  revision: Int,
  raid_points: Int = 0,
  guard_points: Int = 0,
  earlier: List<Int> = [],
  has_queued: Bool = false,
} where every number in earlier { number <= revision }

pub fn Pantry.points(self) -> Int { @raid_points + @guard_points }

pub data PantryIndexes {
  standing: store.Index<(Text, Int)>,  // by season, and points negated so that the leader is first
  points: store.Index<Text>,           // by season, to sum its pantries' points
}

pub PantryIndexes is store.Indexes<PantryKey, Pantry> {
  fn add_keys(edit self, key: PantryKey, pantry: Pantry) {
    @standing.add((key.0, -pantry.points()))
    @points.add_amount(key.0, pantry.points())
  }
}

// The season, the owner, and a number that counts up from 1.
pub type RevisionKey = (Text, Text, Int)

// A layout that a pantry has opened with or has queued. Once it opens it's kept for good, for the
// raids that watched it.
pub data Revision { layout: Layout, safe_route: Plan }

pub data RevisionIndexes { owner: store.Index<Text> }

pub RevisionIndexes is store.Indexes<RevisionKey, Revision> {
  fn add_keys(edit self, key: RevisionKey, _revision: Revision) { @owner.add(key.1) }
}

// The replay isn't stored, since the plan and the layout always give the same one.
pub data Played { plan: Plan, outcome: Outcome, award: Award }

// `revision` is the one that the raider watched, and `round` is when they did so, in a league.
pub data Raid {
  season: Text,
  owner: Text,
  raider: Text,
  revision: Int,
  round: Round? = none,
  played: Played? = none,
} where owner != raider

pub fn Raid.revision_key(self) -> RevisionKey { (@season, @owner, @revision) }

// One raider's raids on one pantry, in one period: the season, the owner, the raider and the
// period's number. In a league, a period is a round.
pub type Matchup = (Text, Text, Text, Int)

// The raids that share a purse. Outside a league, each revision has its own.
pub fn purse_key(season: Str, owner: Str, raider: Str, round: Round?, revision: Int) -> Matchup {
  (season, owner, raider, round else revision)
}

pub fn Raid.purse_key(self) -> Matchup { purse_key(@season, @owner, @raider, @round, @revision) }

// The raids of which only one may be unplayed. Outside a league, that's all of them, whatever their
// revision. One that has lapsed is still unplayed, so its round keeps it out of the next one's way.
pub fn waiting_key(season: Str, owner: Str, raider: Str, round: Round?) -> Matchup {
  (season, owner, raider, round else 0)
}

pub fn Raid.award(self) -> Award { @played?.award else Award { to_raider: 0, to_owner: 0 } }

pub data RaidIndexes {
  side: store.Index<Text>,
  raider: store.Index<Text>,
  waiting: store.Index<Matchup>,
  paid: store.Index<(Matchup, Int)>,  // by purse, and the points that the raid paid out
}

pub RaidIndexes is store.Indexes<Text, Raid> {
  fn add_keys(edit self, _id: Text, raid: Raid) {
    @side.add(raid.owner)
    @side.add(raid.raider)
    @raider.add(raid.raider)
    @paid.add((raid.purse_key(), raid.award().total()))
    if raid.played is none {
      @waiting.add_unique(waiting_key(raid.season, raid.owner, raid.raider, raid.round))
    }
  }
}

pub type State {
  pub seasons: store.Table<Text, Season, store.InMemory, SeasonIndexes> = store.Table(),
  pub pantries: store.Table<PantryKey, Pantry, store.InMemory, PantryIndexes> = store.Table(),
  pub revisions: store.Table<RevisionKey, Revision, store.InMemory, RevisionIndexes> =
    store.Table(),
  pub raids: store.Table<Text, Raid, store.InMemory, RaidIndexes> = store.Table(),
}

pub State is store.Tables

pub const database = saved_state.Database<State>.new()

pub fn State.pantry(self, key: PantryKey) -> Pantry {
  @pantries.get(key) else panic("both sides of a raid have a pantry, which is never removed")
}

pub fn State.revision(self, key: RevisionKey) -> Revision {
  @revisions.get(key) else panic("a revision that a row names is never removed")
}

pub State is saved_state.Stored {
  keeps_members = true

  // This runs after every change, whichever route made it. If a rule is broken, nothing is saved.
  // The `proved require` after a rule also says that no route can break it.
  fn rules(before: State, after: State, edit tx: Tx) {
    // A new table won't compile until it's listed here.
    State { seasons: _, pantries: _, revisions: _, raids: _ } = after

    keep_season_rules(before, after, edit tx)
    keep_layout_rules(before, after, edit tx)
    keep_raid_rules(before, after, edit tx)
    keep_point_rules(before, after, edit tx)
    keep_league_rules(before, after, edit tx)

    // These show that a league's raids in one round face one layout (rules/leagues.stet). They're
    // about every raid, so they're proved but never run. The `if` lets off the tests that break a
    // rule on purpose, and package.stet lets no route skip its proof. They stay in this function,
    // since the prover only passes the groups' rules on to the routes if it has some of its own.
    if not tx.skips_proof {
      proved require if before.has_raids_on_record() { after.has_raids_on_record() }
      proved require if before.has_raids_on_record() { keeps_raided_layouts(before, after) }
    }

    guard_quotas(after, edit tx)
  }
}
