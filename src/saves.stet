// Keeps reads from getting ahead of the disk. A round or a season ends by the clock, with no write,
// but a write from before then can change how it ended, and reads only see that once it's saved.
// If the disk fails, they may not see it until a restart.
//
// All writes to a season are treated alike, so a wait or a refusal says nothing of whose write it's
// for, or of whether a layout is queued.
import error
import tasks
import server/http { Request, Response, SignedIn }
import server/rules
import server/saved_state
import ./state { database, Season, State }

// A write to a season, which began no earlier than `since`. It's unsure if its request has ended
// without learning whether it was saved.
pub data Save { season: Text, since: Moment, is_unsure: Bool = false }

// The writes whose outcome isn't known yet, by number.
pub type OpenSaves { count: Int = 0, open: Map<Int, Save> = Map() }

pub fn OpenSaves.new() -> OpenSaves { OpenSaves {} }

pub locked port Saves = OpenSaves { begin, end, mark_unsure, all, unsure_numbers }

const changed = tasks.Notify.new()
const turned_unsure = tasks.Notify.new()

// A save that's still open when this is dropped is unsure, as it is if its request is stopped.
unique type Saving { number: Int } cleanup Saves.mark_unsure(number)

fn OpenSaves.begin(edit self, take save: Save) -> Saving {
  @count += 1
  @open[@count] = save
  Saving { number: @count }
}

fn OpenSaves.end(edit self, number: Int) {
  _ = @open.swap_remove(number)
  changed.wake_all()
}

fn OpenSaves.mark_unsure(edit self, number: Int) {
  edit save = @open.get(number) else return
  save.is_unsure = true
  changed.wake_all()
  turned_unsure.wake_all()
}

fn OpenSaves.all(self) -> List<Save> { @open.values() }

fn OpenSaves.unsure_numbers(self) -> List<Int> {
  @open.filter_map((number, save) => if save.is_unsure { number } else { none })
}

// Makes a route's change. `season` is the one that it's about, unless that doesn't exist yet.
pub inline fn write(
  request: Request,
  caller: SignedIn<Text>,
  season: Str?,
  change: saved_state.Edit<State, Response>,
) -> Response {
  id = season else return database.write(request, caller, change)
  saving = Saves.begin(Save { season: id, since: Clock.now() })
  response = database.write(request, caller, change) catch failure {
    if failure.had_no_effect() { Saves.end(saving.number) }
    fail failure
  }

  Saves.end(saving.number)
  response
}

// Runs for as long as the server does. The store takes no change until it has saved or undone the
// earlier ones, so once an empty one goes through, a restart has nothing more to find.
pub fn settle_unsure_writes() {
  while turned_unsure.wait_until(forever, () => not Saves.unsure_numbers().is_empty()) {
    numbers = Saves.unsure_numbers()
    database.change(rules.no_caller(), (_, _) => {}) catch _ {
      if tasks.sleep(1s) is not :woke { return }
      continue
    }

    for number in numbers { Saves.end(number) }
  }
}

// What a read shows, which decides the seasons whose writes it may have to wait for.
pub type Scope = every_season | season(Str) | pantries_in(season: Str) | raids_of(member: Str)

fn Scope.covers(self, state: State, id: Str, season: Season) -> Bool {
  match self {
    :every_season => true
    :season(shown) => id == shown

    // Only a league's pantries change by the clock, so in any other season there's no wait.
    :pantries_in(shown) => id == shown and season.league is not none

    // Both sides of a raid have a pantry in its season. So this finds every season that could add
    // to the member's raids, even by one that's still being saved.
    :raids_of(member) => state.pantries.has((id, member))
  }
}

// A read calls this before it gets the state. It waits for the writes in its scope that began
// before an ending that has passed, and fails with 503 if one is unsure.
pub fn wait_for(scope: Scope) { wait_as_of(Clock.now(), scope) }

// The same, for a read that goes by the clock. It has to use the time that this returns, since
// something else may have ended during the wait.
pub fn wait_and_get_time(scope: Scope) -> Moment {
  now = Clock.now()
  wait_as_of(now, scope)
  now
}

// A write that begins after `now` comes too late to change what had ended by then.
fn wait_as_of(now: Moment, scope: Scope) {
  if overdue(now, scope).is_empty() { return }
  _ = changed.wait_until(forever, () => overdue(now, scope).all(save => save.is_unsure))
  if not overdue(now, scope).is_empty() {
    fail error.unavailable("a write from before a round's or a season's end may yet count")
  }
}

fn overdue(now: Moment, scope: Scope) -> List<Save> {
  // In this order, since the state then has any added time that's no longer among the saves.
  saves = Saves.all()
  state = database.state()
  saves.filter(save => {
    season = state.seasons.get(save.season) else return false
    scope.covers(state, save.season, season) and season.has_ending_between(save.since, now)
  })
}
