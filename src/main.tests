// These tests run the real server on a simulated network, disk and clock.
import random
import tasks
import server/access_test { Customer }
import server/request_search
import server/scenarios { kill, Reply, start, TestClient, wait }
import /test/helpers/layouts {
  glancing, hasty, patient, readme_pantry, stool_pantry, theft, watchful_pantry,
}
import /test/helpers/replies {
  all_items, layouts_in, moment_at, points_of, refusal_of, targets_of, values_of,
}
import /test/helpers/steps {
  Cast, cup, extend, furnish, host_season, league_for, log_in, new_season, restart, rivals,
  set_clock, sign_up, submit, Terms, wait_until, watch, with_server,
}

type Player = ann | bo | cy
data PlainRaid { id: Text, raider: Player, owner: Player, revision: Int, is_played: Bool = false }

// A season as the README describes it. Each list has an item for each player.
data PlainSeason {
  revisions: List<Int> = [1, 1, 1],
  raid_points: List<Int> = [0, 0, 0],
  guard_points: List<Int> = [0, 0, 0],
  raids: List<PlainRaid> = [],
  purses: Map<(Player, Player, Int), Int> = Map(),
}

// Returns the points that go to the raider and to the owner.
fn PlainSeason.play(edit self, at: Int, steals: Bool, turns: Int) -> (Int, Int) {
  PlainRaid { raider, owner, revision, .. } = @raids[at]
  left = @purses.get((raider, owner, revision)) else 3
  due = if turns >= 7 { 2 } else { 1 }
  (to_raider, to_owner) = if steals { (left, 0) } else { (0, min(left, due)) }
  @purses[(raider, owner, revision)] = left - to_raider - to_owner
  @raid_points[Int(raider)] += to_raider
  @guard_points[Int(owner)] += to_owner
  @raids[at].is_played = true
  (to_raider, to_owner)
}

fn PlainSeason.standings(self) -> List<Text> {
  points = List.filled_by(3, i => @raid_points[i] + @guard_points[i])
  Player.all.map(player => {
    i = Int(player)
    rank = 1 + points.count(other => other > points[i])
    "{rank} {player} {@revisions[i]} {points[i]} {@raid_points[i]} {@guard_points[i]}"
  })
}

fn PlainSeason.raids_of(self, player: Player) -> List<Text> {
  @raids
    .filter(raid => raid.raider == player or raid.owner == player)
    .reversed()
    .map(raid => "{raid.id} {raid.raider} {raid.owner} {raid.revision}")
}

test "a season's raids and standings agree with a plain model" (seed: u64) with scenarios {
  set_time_limit(120s)
  with_server(() => {
    Cast { season, ann, bo, cy, .. } = new_season()
    players = [ann, bo, cy]
    for player in players { _ = furnish(player, season, glancing("H.C#")) }

    var rng = random.new(seed), plain = PlainSeason {}
    for _ in 0..40 {
      i = rng.below(3)
      (raider, owner) = (Player.all[i], Player.all[(i + 1 + rng.below(2)) % 3])
      waiting =
        plain.raids.find_where(it => it.raider == raider and it.owner == owner and not it.is_played)

      if rng.below(8) == 0 {
        plain.revisions[i] += 1
        map = if plain.revisions[i] % 2 == 0 { "H.Cn" } else { "H.C#" }
        expect furnish(players[i], season, glancing(map)).status() == 200
      } else if waiting is some(at) {
        // The cat's glance comes round every four turns.
        (delay, waits) = (4 * rng.below(3), rng.below(14))
        (words, steals, turns) = match rng.below(3) {
          0 => ("wait ".repeat(delay) + patient, true, delay + 5)
          1 => ("wait ".repeat(delay) + hasty, false, delay + 1)
          else => ("wait ".repeat(waits), false, waits)
        }

        raid = submit(players[i], plain.raids[at].id, words)
        expect points_of(raid) == plain.play(at, steals, turns)
      } else {
        id = watch(players[i], season, owner.name).text_at("id")
        plain.raids.push(PlainRaid { id, raider, owner, revision: plain.revisions[Int(owner)] })
      }

      if rng.below(20) == 0 { restart() }
    }

    for player in Player.all {
      expect all_items(players[Int(player)], "/raids", ["id", "raider", "owner", "revision"])
        == plain.raids_of(player)
    }

    columns = ["rank", "owner", "revision", "points", "raid_points", "guard_points"]
    shown = all_items(players[0], "/seasons/{season}/standings", columns)
    expect shown.sorted() == plain.standings().sorted()
    expect shown.map(row => row.bytes[0]).is_sorted()  // The best rank comes first.
  })
}

// A layout here is the top row of a `glancing` map.
data PlainPantry { revision: Int, open: Text, queued: Text? = none, points: Int = 0 }

// A league as the README describes it, which does its work as each round begins. The keys of
// `purses` and `waiting` are a raider and an owner.
data PlainLeague {
  starts: Moment,
  hours: Int,
  rounds: Int,
  round: Int = 1,
  pantries: Map<Player, PlainPantry> = Map(),
  purses: Map<(Player, Player), Int> = Map(),
  waiting: Map<(Player, Player), Text> = Map(),
  lapsed: List<(Player, Text)> = [],
}

fn PlainLeague.round_ends(self) -> Moment { @starts + 1s * (3_600 * @hours * @round / @rounds) }

fn PlainLeague.begin_round(edit self) {
  @round += 1
  for (raider, _), id in @waiting { @lapsed.push((raider, id)) }
  (@purses, @waiting) = (Map(), Map())
  for player in Player.all {
    edit pantry = @pantries.get(player) else continue
    pantry.open = pantry.queued.take() else continue
    pantry.revision += 1
  }
}

// Returns false if it's refused.
fn PlainLeague.furnish(edit self, owner: Player, row: Str) -> Bool {
  edit pantry = @pantries.get_or_insert(owner, PlainPantry { revision: 1, open: row })
  if row != pantry.open and @round == @rounds { return false }
  pantry.queued = if row == pantry.open { none } else { "{row}" }
  true
}

fn PlainLeague.play(edit self, raider: Player, owner: Player, steals: Bool, turns: Int) {
  left = @purses.get((raider, owner)) else 3
  paid = if steals {
    left
  } else {
    min(left, if turns >= 7 { 2 } else { 1 })
  }

  @purses[(raider, owner)] = left - paid
  edit winner = @pantries.get(if steals { raider } else { owner }) else panic("they have a pantry")
  winner.points += paid
  _ = @waiting.swap_remove((raider, owner))
}

fn PlainLeague.targets(self, raider: Player) -> List<Text> {
  Player.all.filter(owner => owner != raider).filter_map(owner => {
    revision = try @pantries.get(owner)?.revision
    raid = @waiting.get((raider, owner)).map(id => " {id}") else ""
    "{owner} {revision} {@purses.get((raider, owner)) else 3}{raid}"
  })
}

// Compares all that a player can read of the league's present state.
fn PlainLeague.check(self, player: Player, client: TestClient, season: Str) {
  shown = client.get("/seasons/{season}")
  expect (shown.int_at("league.round"), moment_at(shown, "league.round_ends"))
    == (@round, @round_ends())
  expect moment_at(shown, "ends") == @starts + 1h * @hours
  expect targets_of(client, season) == @targets(player)
  expect all_items(client, "/seasons/{season}/standings", ["owner", "revision", "points"]).sorted()
    == @pantries.map((owner, pantry) => "{owner} {pantry.revision} {pantry.points}").sorted()

  own = @pantries.get(player) else return
  expect layouts_in(client.get("/seasons/{season}/pantry"))
    == (own.revision, glancing(own.open), own.queued.map(row => glancing(row)))
}

test "a league agrees with a plain model" (seed: u64) with scenarios {
  set_time_limit(120s)
  with_server(() => {
    var rng = random.new(seed)
    rounds = 1 + rng.below(8)
    terms = league_for(["ann", "bo", "cy"], rounds, hours: rounds)
    Cast { season, starts, ann, bo, cy, .. } = new_season(terms)
    players = [ann, bo, cy]
    var plain = PlainLeague { starts, hours: rounds, rounds }

    for _ in 0..55 {
      i = rng.below(3)
      (client, player, owner) = (players[i], Player.all[i], Player.all[(i + 1 + rng.below(2)) % 3])
      if rng.below(8) == 0 and plain.round < plain.rounds {
        set_clock(plain.round_ends())
        plain.begin_round()
        if rng.below(2) == 0 { continue }  // Some rounds pass without a call.
      } else if rng.below(10) == 0 {
        added = 1 + rng.below(12)
        expect extend(client, season, added).status() == if player is :ann { 200 } else { 403 }
        if player is :ann { plain.hours += added }
      } else if rng.below(4) == 0 or not plain.pantries.has(player) {
        row = ["H.C.....", "H.C#....", "H.Cn...."][rng.below(3)]
        expect furnish(client, season, glancing(row)).status()
          == if plain.furnish(player, row) { 200 } else { 409 }
      } else if plain.waiting.get((player, owner)) is some(id) {
        (steals, turns) = (rng.below(3) == 0, rng.below(14))
        expect submit(client, id, if steals { patient } else { "wait ".repeat(turns) }).status()
          == 200
        plain.play(player, owner, steals, turns)
      } else if plain.pantries.get(owner) is some(pantry) {
        raid = watch(client, season, owner.name)
        expect (raid.status(), raid.int_at("round")) == (201, plain.round)
        expect (raid.int_at("revision"), raid.text_at("map.0")) == (pantry.revision, pantry.open)
        plain.waiting[(player, owner)] = raid.text_at("id")
      }

      if rng.below(25) == 0 { restart() }

      reader = rng.below(3)
      plain.check(Player.all[reader], players[reader], season)
    }

    for (raider, id) in plain.lapsed {
      expect refusal_of(submit(players[Int(raider)], id, patient)) == "409 round_over"
    }
  })
}

// By the saved terms, round 2 begins while the added time is still on its way to the disk.
test "time that's added in a round's last instant gives away no queued layout" with scenarios {
  list = each("standings", "targets")
  with_server(() => {
    Cast { season, starts, ann, bo, .. } = rivals(readme_pantry(), cup)
    _ = furnish(bo, season, watchful_pantry())
    path = "/seasons/{season}/{list}"
    before = ann.get(path).body
    wait_until(starts + 1h - 100ms)
    scenarios.set_disk_fault(:slow(1s))
    replies = tasks.map_index(2, i => {
      if i == 0 { return extend(ann, season, 3) }
      wait(200ms)
      ann.get(path)
    })

    expect replies[0].int_at("league.round") == 1
    expect replies[1].body == before
  })
}

// What's about to end: a league's first round, its only round, or a season that isn't a league.
type Ending = round | league | season

// A season whose `ending` is `due` at that time. Ann and Bo have each opened `readme_pantry`, and
// `raid` is his watch of hers.
data Countdown {
  ending: Ending,
  due: Moment,
  season: Text,
  ann: TestClient,
  bo: TestClient,
  raid: Text,
}

// If `has_queued` and there's a later round, Ann has also queued `stool_pantry`.
fn before_ending(ending: Ending, has_queued: Bool = true) -> Countdown {
  (terms, time_left): (Terms, Duration) = match ending {
    :round => (league_for(["ann", "bo"], rounds: 100, hours: 1), 36s)
    :league => (league_for(["ann", "bo"], rounds: 1, hours: 1), 1h)
    :season => (Terms { length_hours: 1 }, 1h)
  }

  Cast { season, starts, ann, bo, .. } = rivals(readme_pantry(), terms)
  if has_queued and ending is :round { expect furnish(ann, season, stool_pantry()).status() == 200 }
  raid = watch(bo, season, "ann").text_at("id")
  Countdown { ending, due: starts + time_left, season, ann, bo, raid }
}

test "a layout that's sent in a round's last instant shows one revision in the next round"
    with scenarios {
  list = each("standings", "targets")
  cancels = each(true, false)
  with_server(() => {
    Countdown { due, season, ann, bo, .. } = before_ending(:round, has_queued: cancels)
    sent = if cancels { readme_pantry() } else { stool_pantry() }
    wait_until(due - 300ms)
    scenarios.set_disk_fault(:slow(1_100ms))

    // Bo reads every 100 ms, from before she sends it until after it's saved.
    (reply, reads) = tasks.all(
      () => {
        wait(200ms)
        furnish(ann, season, sent)
      },
      () => tasks.map_index(16, i => {
        wait(100ms * i)
        bo.get("/seasons/{season}/{list}")
      }),
    )

    expect reply.int_at("revision") == 1  // It was in time.
    expect reads.all(shown => shown.status() == 200 and shown.text_at("items.0.owner") == "ann")
    expect reads.map(shown => shown.int_at("items.0.revision"))
      == [1, 1, 1] + List.filled(13, if cancels { 1 } else { 2 })
  })
}

type Move = add_time | send_open_layout | send_new_layout | watch_bo | send_plan

fn Countdown.make(self, move: Move) -> Reply {
  match move {
    :add_time => extend(@ann, @season, 10)
    :send_open_layout => furnish(@ann, @season, readme_pantry())
    :send_new_layout => furnish(@ann, @season, watchful_pantry())
    :watch_bo => watch(@ann, @season, "bo")
    :send_plan => submit(@bo, @raid, theft)
  }
}

// The fields of the reply to `path` that an ending settles, after these moves. Only a league's
// revisions go by the clock.
fn settled_fields(path: Str, ending: Ending, moves: [Move]) -> List<Text> {
  var fields: List<Text> = ["round", "is_over", "error", "outcome"]
  if ending is not :season { fields.push("revision") }

  // If time is added then nothing ends, so a plan or a new raid only shows once it's saved.
  if moves.has(:add_time) {
    if moves.has(:send_plan) { fields.retain(field => field != "outcome") }
    if moves.has(:watch_bo) and path == "/raids" { fields.clear() }
  }

  fields
}

// Both players read every route at once, including any that's added later. For each read, this
// returns its status and what the ending settles after these moves, or none for a 503.
fn Countdown.read_everything(self, moves: [Move]) -> List<Text?> {
  paths = scenarios.served_routes()
    .filter(((method, _)) => method == "GET")
    .flat_map(((_, pattern)) => scenarios.fill_in_path(pattern, [@season, @raid]))
  expect paths.has("/seasons/{@season}/targets") and paths.has("/raids/{@raid}")

  tasks.map_index(2 * paths.size, i => {
    path = paths[i / 2]
    reply = [@ann, @bo][i % 2].get(path)
    if reply.status() == 503 { return none }
    fields = settled_fields(path, @ending, moves)
    var values = fields.flat_map(field => values_of(field, reply.body))
    if fields.has("outcome") and reply.body.contains("is watching") { values.push("no outcome") }
    "{path} {reply.status()} {values}"
  })
}

test "whatever is still being saved at an ending, reads after it show how things really ended" (
  ending: Ending,
  has_queued: Bool,
  first: Move,
  second: Move?,
  seed: u64,
) with scenarios {
  set_time_limit(120s)
  with_server(() => {
    countdown = before_ending(ending, has_queued)
    var rng = random.new(seed)
    wait_until(countdown.due - 1ms * (50 + rng.below(200)))
    scenarios.set_disk_fault(:slow(1ms * (300 + rng.below(2_000))), optional: true)
    moves = [some(first), second].filter_map(move => move)
    lateness = 1ms * rng.below(40)
    (_, early) = tasks.all(
      () => tasks.map(moves, move => countdown.make(move)),
      () => {
        wait((countdown.due + lateness - Clock.now()).round_up(1ms))
        countdown.read_everything(moves)
      },
    )

    expect not early.has(none)
    expect early == countdown.read_everything(moves)
  })
}

// The disk takes one more write, and then fails every sync, truncation and other change.
fn break_disk() {
  scenarios.main_host().edit_disk(disk => { disk.failing_changes = [1] + List.filled(10_000, 0) })
}

fn mend_disk() {
  scenarios.main_host().edit_disk(disk => { disk.failing_changes = [] })
  scenarios.set_disk_fault(:ok)
}

// Bo's targets, the standings, the season, the list of seasons and his raid.
fn Countdown.read_as_bo(self) -> List<Reply> {
  at = "/seasons/{@season}"
  ["{at}/targets", "{at}/standings", "{at}", "/seasons", "/raids/{@raid}"].map(
    path => @bo.get(path)
  )
}

test "a write that's unsure takes no round back at a restart" with scenarios {
  move = each(Move.add_time, Move.send_open_layout)
  with_server(() => {
    countdown = before_ending(:round)
    wait_until(countdown.due - 20s)
    break_disk()
    expect refusal_of(countdown.make(move)) == "503 unsure"
    wait_until(countdown.due + 10s)
    earlier = countdown.read_as_bo()

    wait_until(countdown.due + 14s)
    kill()
    mend_disk()
    start([])
    for i, later in countdown.read_as_bo() {
      expect later.status() == 200
      expect earlier[i].status() == 503 or earlier[i].body == later.body
    }

    // The write did count.
    expect targets_of(countdown.bo, countdown.season)
      == if move is :add_time { ["ann 1 3 {countdown.raid}"] } else { ["ann 1 3"] }
  })
}

// The first leaves a write on the disk for a restart to find, and the second only part of one.
type DiskTrouble = keeps_write | tears_write | fails_syncs | fails_one_sync

fn cause(trouble: DiskTrouble) {
  match trouble {
    :keeps_write => break_disk()
    :tears_write =>
      scenarios.main_host().edit_disk(disk => { disk.failing_changes = List.filled(10_000, 0) })
    :fails_syncs => scenarios.set_disk_fault(:error, optional: true)
    :fails_one_sync => scenarios.main_host().edit_disk(disk => { disk.failing_syncs = 1 })
  }
}

type Recovery = restart | power_cut | no_restart

test "whatever the disk does to a write, nothing that was shown as ended is taken back" (
  ending: Ending,
  has_queued: Bool,
  move: Move,
  trouble: DiskTrouble,
  recovery: Recovery,
) with scenarios {
  set_time_limit(120s)
  with_server(() => {
    countdown = before_ending(ending, has_queued)
    wait_until(countdown.due - 20s)
    cause(trouble)
    _ = countdown.make(move)
    wait_until(countdown.due + 10s)
    earlier = countdown.read_everything([move])
    late_plan = countdown.make(:send_plan)

    if recovery is :restart { kill() }
    if recovery is :power_cut { scenarios.power_loss() }
    mend_disk()
    if recovery is :no_restart { wait(2s) } else { start([]) }
    for i, later in countdown.read_everything([move]) {
      expect later is not none
      if earlier[i] is not none { expect earlier[i] == later }
    }

    if late_plan.status() != 503 { expect countdown.make(:send_plan).body == late_plan.body }
  })
}

test "an unsure write only holds back its own season, from its round's end until the disk is mended"
    with scenarios {
  with_server(() => {
    countdown = before_ending(:round)
    Countdown { due, ann, bo, .. } = countdown
    other = host_season(ann, league_for(["ann", "bo"], rounds: 100, hours: 1)).text_at("id")
    _ = furnish(ann, other)
    before = countdown.read_as_bo().map(reply => reply.body)
    break_disk()
    expect refusal_of(countdown.make(:add_time)) == "503 unsure"
    wait_until(due - 1s)
    expect countdown.read_as_bo().map(reply => reply.body) == before

    wait_until(due + 10s)
    expect countdown.read_as_bo().all(reply => reply.status() == 503)
    expect bo.get("/seasons/{other}").int_at("league.round") == 2
    expect targets_of(bo, other) == ["ann 1 3"]

    // The store undoes the write, so a restart no longer finds it.
    mend_disk()
    wait(2s)
    for _ in 0..2 {
      expect targets_of(bo, countdown.season) == ["ann 2 3"]
      restart()
    }
  })
}

// The answers are the same whatever she had queued, and whatever she sent.
test "a disk that fails gives away no queued layout" with scenarios {
  has_queued = each(true, false)
  move = each(Move.all)
  with_server(() => {
    countdown = before_ending(:round, has_queued)
    before = countdown.read_as_bo().map(reply => reply.body)
    break_disk()
    expect refusal_of(countdown.make(move)) == "503 unsure"
    expect countdown.read_as_bo().map(reply => reply.body) == before
    expect refusal_of(watch(countdown.bo, countdown.season, "ann")) == "503 unavailable"

    wait_until(countdown.due + 10s)
    for reply in countdown.read_as_bo() {
      expect reply.body == `{"error":"unavailable","message":"it can't be done now"}`
    }
  })
}

test "in whatever order writes and reads meet a round's end, each round shows one revision"
    with scenarios {
  move = each(Move.add_time, Move.send_open_layout)
  with_server(() => {
    countdown = before_ending(:round)
    wait_until(countdown.due - 1ms * each(1, 3))
    (_, seen) = simulate(
      only: [],
      () => tasks.all(
        () => countdown.make(move),
        () => List.filled_by(3, _ => countdown.bo.get("/seasons/{countdown.season}/targets")),
      ),
    )

    wait(1s)
    reads = seen + [countdown.bo.get("/seasons/{countdown.season}/targets")]
    var shown = reads.map(reply => (reply.int_at("round"), reply.int_at("items.0.revision")))
    shown.dedup()
    expect shown.map(((round, _)) => round) is [1] | [2] | [1, 2]
  })
}

// The next two tests find each route by themselves, and start from what this sets up.
fn set_up_customer(name: Str) -> Customer {
  (owner, raider, spare) = (sign_up(name), sign_up("{name}-raider"), log_in(name))
  season = host_season(owner).text_at("id")
  _ = furnish(owner, season)
  _ = furnish(raider, season)
  _ = submit(raider, watch(raider, season, name).text_at("id"), hasty)
  _ = watch(raider, season, name)

  league = host_season(owner, league_for([name, "{name}-raider"])).text_at("id")
  for player in [owner, raider] { _ = furnish(player, league) }
  _ = furnish(owner, league, glancing("H.C#"))
  _ = submit(raider, watch(raider, league, name).text_at("id"), hasty)
  _ = watch(raider, league, name)
  _ = raider.get("/seasons/{league}/targets")
  _ = extend(owner, league, 1)
  Customer { people: [owner, raider], leavers: [(spare, spare.new_request("POST", "/logout", ""))] }
}

test "each route keeps players apart" with scenarios {
  set_time_limit(5m)
  access_test.run(with_server, set_up_customer, [:shared("/seasons/*")])
}

// This sends thousands of generated requests, and fails if one breaks a rule in state.stet, causes
// a panic or gets a 500.
test "no sequence of requests breaks a rule" (seed: request_search.Seed) with scenarios {
  request_search.run(with_server, seed, set_up_customer)
}
