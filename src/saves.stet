// Keeps reads from getting ahead of the disk. A round or a season ends by the clock, with no write,
// but a write from before then can change how it ended, and reads only see that once it's saved.
//
// All writes to a season are treated alike, so a wait says nothing of whose write it's for, or of
// whether a layout is queued.
import error
import tasks
import server/http { Request, Response, SignedIn }
import server/saved_state
import ./state { database, Season, State }

// A write to a season, which began no earlier than `since`.
pub data Save { season: Text, since: Moment }

// The writes that haven't been answered yet, by number.
pub type OpenSaves { count: Int = 0, open: Map<Int, Save> = Map() }

pub fn OpenSaves.new() -> OpenSaves { OpenSaves {} }

pub locked port Saves = OpenSaves { begin, end, all }

const ended = tasks.Notify.new()

unique type Saving { number: Int } cleanup Saves.end(number)

fn OpenSaves.begin(edit self, take save: Save) -> Saving {
  @count += 1
  @open[@count] = save
  Saving { number: @count }
}

fn OpenSaves.end(edit self, number: Int) {
  _ = @open.swap_remove(number)
  ended.wake_all()
}

fn OpenSaves.all(self) -> List<Save> { @open.values() }

// Makes a route's change. `season` is the one that it's about, unless that doesn't exist yet.
pub inline fn write(
  request: Request,
  caller: SignedIn<Text>,
  season: Str?,
  change: saved_state.Edit<State, Response>,
) -> Response {
  saving = season.map(id => Saves.begin(Save { season: id, since: Clock.now() }))
  response = database.write(request, caller, change)
  _ = take saving
  response
}

// The time for a read of the seasons that `shows` picks. Call it before you get the state. It waits
// for their writes that began before an ending that has passed. One that begins later comes too
// late to change what had ended by this time.
pub fn settled_now(shows: nonblocking fn(Str, Season) -> Bool) -> Moment {
  now = Clock.now()
  if not ended.wait_until(forever, () => overdue(now, shows).is_empty()) {
    fail error.unavailable("the request ended while it waited for a write to be saved")
  }

  now
}

// The time for a read of a season's pantries, which only a league's rounds can change.
pub fn league_now(id: Str) -> Moment {
  settled_now((shown, season) => shown == id and season.league is not none)
}

fn overdue(now: Moment, shows: nonblocking fn(Str, Season) -> Bool) -> List<Save> {
  // In this order, since the state then has any added time that's no longer among the saves.
  saves = Saves.all()
  state = database.state()
  saves.filter(save => {
    season = state.seasons.get(save.season) else return false
    shows(save.season, season) and season.has_ending_between(save.since, now)
  })
}
