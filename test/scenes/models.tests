// Random play, compared with plain models of a season and a league. They repeat the rules on
// purpose, and call none of the server's code, so that one slip can't change both.
import random
import server/scenarios { TestClient }
import /test/helpers/layouts { glancing, hasty, patient }
import /test/helpers/replies { all_items, layouts_in, moment_at, points_of, refusal_of, targets_of }
import /test/helpers/steps {
  Cast, extend, furnish, league_for, new_season, restart, set_clock, submit, watch, with_server,
}

with scenarios

type Player = ann | bo | cy

data PlainRaid { id: Text, raider: Player, owner: Player, revision: Int, is_played: Bool = false }

// A season as the README describes it. Each list has an item for each player.
data PlainSeason {
  revisions: List<Int> = [1, 1, 1],
  raid_points: List<Int> = [0, 0, 0],
  guard_points: List<Int> = [0, 0, 0],
  raids: List<PlainRaid> = [],
  purses: Map<(Player, Player, Int), Int> = Map(),
}

// Returns the points that go to the raider and to the owner.
fn PlainSeason.play(edit self, at: Int, steals: Bool, turns: Int) -> (Int, Int) {
  PlainRaid { raider, owner, revision, .. } = @raids[at]
  left = @purses.get((raider, owner, revision)) else 3
  due = if turns >= 7 { 2 } else { 1 }
  (to_raider, to_owner) = if steals { (left, 0) } else { (0, min(left, due)) }
  @purses[(raider, owner, revision)] = left - to_raider - to_owner
  @raid_points[Int(raider)] += to_raider
  @guard_points[Int(owner)] += to_owner
  @raids[at].is_played = true
  (to_raider, to_owner)
}

fn PlainSeason.standings(self) -> List<Text> {
  points = List.filled_by(3, i => @raid_points[i] + @guard_points[i])
  Player.all.map(player => {
    i = Int(player)
    rank = 1 + points.count(other => other > points[i])
    "{rank} {player} {@revisions[i]} {points[i]} {@raid_points[i]} {@guard_points[i]}"
  })
}

fn PlainSeason.raids_of(self, player: Player) -> List<Text> {
  @raids
    .filter(raid => raid.raider == player or raid.owner == player)
    .reversed()
    .map(raid => "{raid.id} {raid.raider} {raid.owner} {raid.revision}")
}

test "a season's raids and standings agree with a plain model" (seed: u64) {
  set_time_limit(120s)
  with_server(() => {
    Cast { season, ann, bo, cy, .. } = new_season()
    players = [ann, bo, cy]
    for player in players { _ = furnish(player, season, glancing("H.C#")) }

    var rng = random.new(seed), plain = PlainSeason {}
    for _ in 0..40 {
      i = rng.below(3)
      (raider, owner) = (Player.all[i], Player.all[(i + 1 + rng.below(2)) % 3])
      waiting =
        plain.raids.find_where(it => it.raider == raider and it.owner == owner and not it.is_played)

      if rng.below(8) == 0 {
        plain.revisions[i] += 1
        map = if plain.revisions[i] % 2 == 0 { "H.Cn" } else { "H.C#" }
        expect furnish(players[i], season, glancing(map)).status() == 200
      } else if waiting is some(at) {
        // The cat's glance comes round every four turns.
        (delay, waits) = (4 * rng.below(3), rng.below(14))
        (words, steals, turns) = match rng.below(3) {
          0 => ("wait ".repeat(delay) + patient, true, delay + 5)
          1 => ("wait ".repeat(delay) + hasty, false, delay + 1)
          else => ("wait ".repeat(waits), false, waits)
        }

        raid = submit(players[i], plain.raids[at].id, words)
        expect points_of(raid) == plain.play(at, steals, turns)
      } else {
        id = watch(players[i], season, owner.name).text_at("id")
        plain.raids.push(PlainRaid { id, raider, owner, revision: plain.revisions[Int(owner)] })
      }

      if rng.below(20) == 0 { restart() }
    }

    for player in Player.all {
      expect all_items(players[Int(player)], "/raids", ["id", "raider", "owner", "revision"])
        == plain.raids_of(player)
    }

    columns = ["rank", "owner", "revision", "points", "raid_points", "guard_points"]
    shown = all_items(players[0], "/seasons/{season}/standings", columns)
    expect shown.sorted() == plain.standings().sorted()
    expect shown.map(row => row.bytes[0]).is_sorted()  // The best rank comes first.
  })
}

// A layout here is the top row of a `glancing` map.
data PlainPantry { revision: Int, open: Text, queued: Text? = none, points: Int = 0 }

// A league as the README describes it, which does its work as each round begins. The keys of
// `purses` and `waiting` are a raider and an owner.
data PlainLeague {
  starts: Moment,
  hours: Int,
  rounds: Int,
  round: Int = 1,
  pantries: Map<Player, PlainPantry> = Map(),
  purses: Map<(Player, Player), Int> = Map(),
  waiting: Map<(Player, Player), Text> = Map(),
  lapsed: List<(Player, Text)> = [],
}

fn PlainLeague.round_ends(self) -> Moment { @starts + 1s * (3_600 * @hours * @round / @rounds) }

fn PlainLeague.begin_round(edit self) {
  @round += 1
  for (raider, _), id in @waiting { @lapsed.push((raider, id)) }
  (@purses, @waiting) = (Map(), Map())
  for player in Player.all {
    edit pantry = @pantries.get(player) else continue
    pantry.open = pantry.queued.take() else continue
    pantry.revision += 1
  }
}

// Returns false if it's refused.
fn PlainLeague.furnish(edit self, owner: Player, row: Str) -> Bool {
  edit pantry = @pantries.get_or_insert(owner, PlainPantry { revision: 1, open: row })
  if row != pantry.open and @round == @rounds { return false }
  pantry.queued = if row == pantry.open { none } else { "{row}" }
  true
}

fn PlainLeague.play(edit self, raider: Player, owner: Player, steals: Bool, turns: Int) {
  left = @purses.get((raider, owner)) else 3
  paid = if steals {
    left
  } else {
    min(left, if turns >= 7 { 2 } else { 1 })
  }

  @purses[(raider, owner)] = left - paid
  edit winner = @pantries.get(if steals { raider } else { owner }) else panic("they have a pantry")
  winner.points += paid
  _ = @waiting.swap_remove((raider, owner))
}

fn PlainLeague.targets(self, raider: Player) -> List<Text> {
  Player.all.filter(owner => owner != raider).filter_map(owner => {
    revision = try @pantries.get(owner)?.revision
    raid = @waiting.get((raider, owner)).map(id => " {id}") else ""
    "{owner} {revision} {@purses.get((raider, owner)) else 3}{raid}"
  })
}

// Compares all that a player can read of the league's present state.
fn PlainLeague.check(self, player: Player, client: TestClient, season: Str) {
  shown = client.get("/seasons/{season}")
  expect (shown.int_at("league.round"), moment_at(shown, "league.round_ends"))
    == (@round, @round_ends())
  expect moment_at(shown, "ends") == @starts + 1h * @hours
  expect targets_of(client, season) == @targets(player)
  expect all_items(client, "/seasons/{season}/standings", ["owner", "revision", "points"]).sorted()
    == @pantries.map((owner, pantry) => "{owner} {pantry.revision} {pantry.points}").sorted()

  own = @pantries.get(player) else return
  expect layouts_in(client.get("/seasons/{season}/pantry"))
    == (own.revision, glancing(own.open), own.queued.map(row => glancing(row)))
}

test "a league agrees with a plain model" (seed: u64) {
  set_time_limit(120s)
  with_server(() => {
    var rng = random.new(seed)
    rounds = 1 + rng.below(8)
    terms = league_for(["ann", "bo", "cy"], rounds, hours: rounds)
    Cast { season, starts, ann, bo, cy, .. } = new_season(terms)
    players = [ann, bo, cy]
    var plain = PlainLeague { starts, hours: rounds, rounds }

    for _ in 0..55 {
      i = rng.below(3)
      (client, player, owner) = (players[i], Player.all[i], Player.all[(i + 1 + rng.below(2)) % 3])
      if rng.below(8) == 0 and plain.round < plain.rounds {
        set_clock(plain.round_ends())
        plain.begin_round()
        if rng.below(2) == 0 { continue }  // Some rounds pass without a call.
      } else if rng.below(10) == 0 {
        added = 1 + rng.below(12)
        expect extend(client, season, added).status() == if player is :ann { 200 } else { 403 }
        if player is :ann { plain.hours += added }
      } else if rng.below(4) == 0 or not plain.pantries.has(player) {
        row = ["H.C.....", "H.C#....", "H.Cn...."][rng.below(3)]
        expect furnish(client, season, glancing(row)).status()
          == if plain.furnish(player, row) { 200 } else { 409 }
      } else if plain.waiting.get((player, owner)) is some(id) {
        (steals, turns) = (rng.below(3) == 0, rng.below(14))
        expect submit(client, id, if steals { patient } else { "wait ".repeat(turns) }).status()
          == 200
        plain.play(player, owner, steals, turns)
      } else if plain.pantries.get(owner) is some(pantry) {
        raid = watch(client, season, owner.name)
        expect (raid.status(), raid.int_at("round")) == (201, plain.round)
        expect (raid.int_at("revision"), raid.text_at("map.0")) == (pantry.revision, pantry.open)
        plain.waiting[(player, owner)] = raid.text_at("id")
      }

      if rng.below(25) == 0 { restart() }

      reader = rng.below(3)
      plain.check(Player.all[reader], players[reader], season)
    }

    for (raider, id) in plain.lapsed {
      expect refusal_of(submit(players[Int(raider)], id, patient)) == "409 round_over"
    }
  })
}
