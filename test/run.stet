// Runs the built server, for what a simulation can't show: real sockets, files and time. It sends
// the largest season, league, extension, layout and plan that the game allows.
//
// It starts in an empty folder, with the program's path in PROGRAM and its address in URL.
import exec
import json { Json }
import settings
import unix
import web

data Login is Json { name: Text, password: Text }
data Joined is Json { token: Text }
data League is Json { players: List<Text>, rounds: Int }
data Terms is Json { name: Text, furniture_budget: Int, length_hours: Int, league: League? = none }
data Made is Json { id: Text }
data Season is Json { id: Text, ends: Moment }
data Square is Json { x: Int, y: Int }
data Patrol is Json { start: Square, beats: List<Text> }
data Draft is Json { map: List<Text>, patrols: List<Patrol> }
data Frame is Json { picture: List<Text> }
data Raid is Json { outcome: Text, replay: List<Frame> }
data Pantry is Json { revision: Int, next_layout: Draft? }
data Target is Json { owner: Text, points_left: Int }
data Targets is Json { items: List<Target> }
data Standing is Json { owner: Text }
data Standings is Json { items: List<Standing>, next: Text?, changed: Bool = false }

// The largest league has Ann and these others.
const other_players = List.filled_by(31, i => "player{i}")
const largest_league = League { players: other_players + ["ann"], rounds: 100 }

// Starts the server, and waits until it says that it's ready.
fn start() -> exec.Child {
  program = settings.program("PROGRAM") else panic("PROGRAM isn't set")
  options = exec.Start { output: :pipe, error: :inherit, overrides: exec.any_environment() }
  :started(server) = exec.start(program, options) else panic("the server didn't start")
  if Exec.stream(server, :output)?.next() is none { panic("the server didn't start") }
  server
}

fn join(name: Str) -> web.Client {
  url = settings.url("URL") else panic("URL isn't set")
  var player = web.Client { site: web.site(url) }
  login = Login { name, password: "a long password" }
  token = player.post_json<Joined>("/join", json.encode(login)).token
  player.auth = web.bearer_from_secret(copy token, url)
  player
}

// Three cats with twelve beats each face the south wall, so the search has the whole room to try.
// Returns the reply's status.
fn furnish(owner: web.Client, season: Str, top_rows: [Str]) -> u16? {
  var map = top_rows.map(row => "{row}")
  map.grow_to(8, "........")
  patrol = Patrol { start: Square { x: 7, y: 7 }, beats: List.filled(12, "look_south") }
  body = json.encode(Draft { map, patrols: List.filled(3, patrol) })
  owner.send("/seasons/{season}/pantry", web.Request { method: "PUT", body: :json(body) }).status()
}

// Ann hosts the largest league, robs each of the others, and queues a layout. Returns its id.
fn play_largest_league(ann: web.Client, terms: Terms) -> Text {
  others = other_players.map(name => join(name))
  season =
    ann.post_json<Made>("/seasons", json.encode(Terms { ..terms, league: largest_league })).id
  if furnish(ann, season, ["HC......"]) != 200 { panic("a player's pantry didn't open") }
  for i, other in others {
    if furnish(other, season, ["HC......"]) != 200 { panic("a player's pantry didn't open") }
    target = json.object().put("owner", other_players[i]).finish()
    id = ann.post_json<Made>("/seasons/{season}/raids", target).id
    _ = ann.post_json<Raid>("/raids/{id}/plan", `{"plan":["east","west"]}`)
  }

  targets = ann.get_json<Targets>("/seasons/{season}/targets").items
  if targets != other_players.map(owner => Target { owner, points_left: 0 }) {
    panic("the targets are wrong")
  }

  if furnish(ann, season, ["H.C....."]) != 200 { panic("a layout wasn't queued") }
  season
}

// Reads the standings one to a page, and returns how many different players they show.
fn count_standings(member: web.Client, season: Str) -> Int {
  var owners = Set<Text>(), from = ""
  loop {
    page = member.get_json<Standings>("/seasons/{season}/standings?limit=1&from={from}")
    if page.changed or not owners.add(page.items[0].owner) { panic("the standings moved") }
    from = page.next else return owners.size
  }
}

// Ann gives the largest league all the time that she can. Returns it as it's shown then.
fn extend_largest_league(ann: web.Client, terms: Terms) -> Season {
  shortest = Terms { ..terms, length_hours: 1, league: largest_league }
  made = ann.post_json<Season>("/seasons", json.encode(shortest))
  longer = ann.post_json<Season>("/seasons/{made.id}/extend", `{"hours":87599}`)
  if longer.ends != made.ends + 87_599h { panic("the time wasn't added") }
  longer
}

fn main() {
  var server = start()
  (ann, bo) = (join("ann"), join("bo"))
  terms = Terms { name: "a".repeat(80), furniture_budget: 1_000, length_hours: 87_600 }
  season = ann.post_json<Made>("/seasons", json.encode(terms)).id

  // A cheese that's walled in makes the longest search.
  if furnish(ann, season, ["H.....#C", ".......#"]) != 422 {
    panic("a pantry with no safe route wasn't refused")
  }

  if furnish(ann, season, ["HC......"]) != 200 or furnish(bo, season, ["HC......"]) != 200 {
    panic("a pantry didn't open")
  }

  id = bo.post_json<Made>("/seasons/{season}/raids", `{"owner":"ann"}`).id
  plan = "south crumb east crumb east crumb west north {"wait ".repeat(31)} west".words().list()
  raid = bo.post_json<Raid>("/raids/{id}/plan", json.object().put("plan", plan).finish())
  if raid.outcome != "escaped" or raid.replay.size != 41 { panic("the longest plan didn't escape") }

  cup = play_largest_league(ann, terms)
  if count_standings(ann, cup) != 32 { panic("the standings left out a player") }
  longer = extend_largest_league(ann, terms)

  // The raid, the queued layout and the added time are really on the disk.
  _ = exec.stop(server, :kill, 0s)
  server = start()
  if ann.get_json<Raid>("/raids/{id}") != raid { panic("the replay is lost") }
  pantry = ann.get_json<Pantry>("/seasons/{cup}/pantry")
  if pantry.revision != 1 or pantry.next_layout is none { panic("the queued layout is lost") }
  if ann.get_json<Season>("/seasons/{longer.id}") != longer { panic("the added time is lost") }

  // On Windows, :term is a kill.
  stopped = exec.stop(server, :term, 10s)
  if stopped is not :exited(0) and Process.system() is not :windows {
    panic("the server didn't stop cleanly")
  }
}
