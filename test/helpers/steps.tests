// The steps that scenes are made of. A scene runs the real server on a simulated network, disk and
// clock.
import json { Json }
import server/scenarios { anonymous, as_user, kill, Reply, start, TestClient, wait }
import /src/layout { Draft }
import /src/main
import ./layouts { glancing }
import ./replies { moment_at }

pub fn with_server(scenario: fn()) { scenarios.run(main.main, scenario) }

// The server is killed, so it gets no chance to save anything more.
pub fn restart() {
  kill()
  start([])
}

// A scene waits for whole milliseconds.
pub fn wait_until(moment: Moment) {
  wait((moment - Clock.now()).round_up(1ms))
  expect Clock.now().ms() == moment.ms()
}

// This jumps from wherever the server's clock is.
pub fn set_clock(moment: Moment) {
  scenarios.move_clock(moment - Moment.from_ms(scenarios.checkpoint().at))
}

pub fn sign_up(name: Str) -> TestClient {
  as_user(name).with_login(anonymous().post("/join", "name={name}&password={name}+password", :form))
}

pub fn log_in(name: Str) -> TestClient {
  as_user(name)
    .with_login(anonymous().post("/login", "name={name}&password={name}+password", :form))
}

// These have no limits, so that a test can send what the server should refuse.
pub data LeagueTerms { players: List<Text>, rounds: Int }

pub data Terms is Json {
  name: Text = "Spring",
  furniture_budget: Int = 20,
  length_hours: Int = 24,
  league: LeagueTerms? = none,
}

pub fn league_for(players: List<Text>, rounds: Int = 3, hours: Int = 3) -> Terms {
  Terms { name: "Cup", length_hours: hours, league: LeagueTerms { players, rounds } }
}

// Three rounds of an hour each, for Ann, Bo and Cy. Dee is only a member.
pub const cup = league_for(["ann", "BO", "cy"])

pub fn host_season(host: TestClient, terms: Terms = Terms {}) -> Reply {
  host.post("/seasons", json.encode(terms))
}

pub fn extend(host: TestClient, season: Str, hours: Int) -> Reply {
  host.post("/seasons/{season}/extend", json.object().put("hours", hours).finish())
}

pub fn furnish(owner: TestClient, season: Str, given: Draft = glancing()) -> Reply {
  owner.put("/seasons/{season}/pantry", json.encode(given))
}

pub fn watch(raider: TestClient, season: Str, owner: Str) -> Reply {
  raider.post("/seasons/{season}/raids", json.object().put("owner", owner).finish())
}

pub fn submit(raider: TestClient, raid: Str, words: Str) -> Reply {
  raider.post("/raids/{raid}/plan", json.object().put("plan", words.words().list()).finish())
}

// Watches Ann's pantry, and plays this plan on it.
pub fn raid_ann(raider: TestClient, season: Str, words: Str) -> Reply {
  submit(raider, watch(raider, season, "ann").text_at("id"), words)
}

// A season that Ann hosts, and the members that a scene can call on.
pub data Cast {
  season: Text,
  starts: Moment,
  ann: TestClient,
  bo: TestClient,
  cy: TestClient,
  dee: TestClient,
}

// Nobody has opened a pantry yet.
pub fn new_season(terms: Terms = Terms {}) -> Cast {
  (ann, bo, cy, dee) = (sign_up("ann"), sign_up("bo"), sign_up("cy"), sign_up("dee"))
  made = host_season(ann, terms)
  expect made.status() == 201
  starts = moment_at(made, "ends") - 1h * terms.length_hours
  Cast { season: made.text_at("id"), starts, ann, bo, cy, dee }
}

// Ann and Bo have each opened this layout.
pub fn rivals(given: Draft = glancing(), terms: Terms = Terms {}) -> Cast {
  cast = new_season(terms)
  for owner in [cast.ann, cast.bo] { expect furnish(owner, cast.season, given).status() == 200 }
  cast
}
