// The stored data, and the rules that every change to it follows.
import server/saved_state { Tx }
import server/store

pub type SeasonName = Text where 1 <= it.char_count() <= 80
pub type Budget = Int where 0 <= it <= 1_000

pub data Season { name: SeasonName, host: Text, furniture_budget: Budget, ends: Moment }

pub fn Season.is_over(self, now: Moment) -> Bool { now >= @ends }

pub data SeasonIndexes { host: store.Index<Text> }

pub SeasonIndexes is store.Indexes<Text, Season> {
  fn add_keys(edit self, _id: Text, season: Season) { @host.add(season.host) }
}

pub type State {
  pub seasons: store.Table<Text, Season, store.InMemory, SeasonIndexes> = store.Table(),
}

pub State is store.Tables

pub const database = saved_state.Database<State>.new()

pub State is saved_state.Stored {
  keeps_members = true

  // This runs after every change, whichever route made it. If a rule is broken, nothing is saved.
  fn rules(before: State, after: State, edit tx: Tx) {
    State { seasons: _ } = after  // A new table won't compile until it's listed here.
    season_rules(before, after, edit tx)
    quota_rules(after, edit tx)
  }
}

fn season_rules(before: State, after: State, edit tx: Tx) {
  are_fixed = after.seasons.all_old_rows(before.seasons, _ => false)
  tx.guard_rule("a season's terms never change", are_fixed)
}

// A request may break these, and then gets 409 with the message.
fn quota_rules(after: State, edit tx: Tx) {
  tx.guard_rule(
    "a member hosts at most 1,000 seasons",
    after.seasons.count_by(it => it.host, tx.user_id) <= 1_000,
    message: "You have hosted too many seasons.",
  )
}
