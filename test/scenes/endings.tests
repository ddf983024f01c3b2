// A round or a season ends while a write to it is still being saved, or after one has failed. These
// test src/saves.stet.
import random
import tasks
import server/scenarios { kill, Reply, start, TestClient, wait }
import /test/helpers/layouts { readme_pantry, stool_pantry, theft, watchful_pantry }
import /test/helpers/replies { refusal_of, targets_of, values_of }
import /test/helpers/steps {
  Cast, cup, extend, furnish, host_season, league_for, restart, rivals, submit, Terms, wait_until,
  watch, with_server,
}

with scenarios

// What's about to end: a league's first round, its only round, or a season that isn't a league.
type Ending = round | league | season

// A season whose `ending` is `due` at that time. Ann and Bo have each opened `readme_pantry`, and
// `raid` is his watch of hers.
data Countdown {
  ending: Ending,
  due: Moment,
  season: Text,
  ann: TestClient,
  bo: TestClient,
  raid: Text,
}

// If `has_queued` and there's a later round, Ann has also queued `stool_pantry`.
fn before_ending(ending: Ending, has_queued: Bool = true) -> Countdown {
  (terms, time_left): (Terms, Duration) = match ending {
    :round => (league_for(["ann", "bo"], rounds: 100, hours: 1), 36s)
    :league => (league_for(["ann", "bo"], rounds: 1, hours: 1), 1h)
    :season => (Terms { length_hours: 1 }, 1h)
  }

  Cast { season, starts, ann, bo, .. } = rivals(readme_pantry(), terms)
  if has_queued and ending is :round { expect furnish(ann, season, stool_pantry()).status() == 200 }
  raid = watch(bo, season, "ann").text_at("id")
  Countdown { ending, due: starts + time_left, season, ann, bo, raid }
}

type Move = add_time | send_open_layout | send_new_layout | watch_bo | send_plan

fn Countdown.make(self, move: Move) -> Reply {
  match move {
    :add_time => extend(@ann, @season, 10)
    :send_open_layout => furnish(@ann, @season, readme_pantry())
    :send_new_layout => furnish(@ann, @season, watchful_pantry())
    :watch_bo => watch(@ann, @season, "bo")
    :send_plan => submit(@bo, @raid, theft)
  }
}

// The fields of the reply to `path` that an ending settles, after these moves. Only a league's
// revisions go by the clock.
fn settled_fields(path: Str, ending: Ending, moves: [Move]) -> List<Text> {
  var fields: List<Text> = ["round", "is_over", "error", "outcome"]
  if ending is not :season { fields.push("revision") }

  // If time is added then nothing ends, so a plan or a new raid only shows once it's saved.
  if moves.has(:add_time) {
    if moves.has(:send_plan) { fields.retain(field => field != "outcome") }
    if moves.has(:watch_bo) and path == "/raids" { fields.clear() }
  }

  fields
}

// Both players read every route at once, including any that's added later. For each read, this
// returns its status and what the ending settles after these moves, or none for a 503.
fn Countdown.read_everything(self, moves: [Move]) -> List<Text?> {
  paths = scenarios.served_routes()
    .filter(((method, _)) => method == "GET")
    .flat_map(((_, pattern)) => scenarios.fill_in_path(pattern, [@season, @raid]))
  expect paths.has("/seasons/{@season}/targets") and paths.has("/raids/{@raid}")

  tasks.map_index(2 * paths.size, i => {
    path = paths[i / 2]
    reply = [@ann, @bo][i % 2].get(path)
    if reply.status() == 503 { return none }
    fields = settled_fields(path, @ending, moves)
    var values = fields.flat_map(field => values_of(field, reply.body))
    if fields.has("outcome") and reply.body.contains("is watching") { values.push("no outcome") }
    "{path} {reply.status()} {values}"
  })
}

// Bo's targets, the standings, the season, the list of seasons and his raid.
fn Countdown.read_as_bo(self) -> List<Reply> {
  at = "/seasons/{@season}"
  ["{at}/targets", "{at}/standings", "{at}", "/seasons", "/raids/{@raid}"].map(
    path => @bo.get(path)
  )
}

// First, the disk is sound, but may be slow.

// By the saved terms, round 2 begins while the added time is still on its way to the disk.
test "time that's added in a round's last instant gives away no queued layout" {
  list = each("standings", "targets")
  with_server(() => {
    Cast { season, starts, ann, bo, .. } = rivals(readme_pantry(), cup)
    _ = furnish(bo, season, watchful_pantry())
    path = "/seasons/{season}/{list}"
    before = ann.get(path).body
    wait_until(starts + 1h - 100ms)
    scenarios.set_disk_fault(:slow(1s))
    replies = tasks.map_index(2, i => {
      if i == 0 { return extend(ann, season, 3) }
      wait(200ms)
      ann.get(path)
    })

    expect replies[0].int_at("league.round") == 1
    expect replies[1].body == before
  })
}

test "a layout that's sent in a round's last instant shows one revision in the next round" {
  list = each("standings", "targets")
  cancels = each(true, false)
  with_server(() => {
    Countdown { due, season, ann, bo, .. } = before_ending(:round, has_queued: cancels)
    sent = if cancels { readme_pantry() } else { stool_pantry() }
    wait_until(due - 300ms)
    scenarios.set_disk_fault(:slow(1_100ms))

    // Bo reads every 100 ms, from before she sends it until after it's saved.
    (reply, reads) = tasks.all(
      () => {
        wait(200ms)
        furnish(ann, season, sent)
      },
      () => tasks.map_index(16, i => {
        wait(100ms * i)
        bo.get("/seasons/{season}/{list}")
      }),
    )

    expect reply.int_at("revision") == 1  // It was in time.
    expect reads.all(shown => shown.status() == 200 and shown.text_at("items.0.owner") == "ann")
    expect reads.map(shown => shown.int_at("items.0.revision"))
      == [1, 1, 1] + List.filled(13, if cancels { 1 } else { 2 })
  })
}

test "whatever is still being saved at an ending, reads after it show how things really ended" (
  ending: Ending,
  has_queued: Bool,
  first: Move,
  second: Move?,
  seed: u64,
) {
  set_time_limit(120s)
  with_server(() => {
    countdown = before_ending(ending, has_queued)
    var rng = random.new(seed)
    wait_until(countdown.due - 1ms * (50 + rng.below(200)))
    scenarios.set_disk_fault(:slow(1ms * (300 + rng.below(2_000))), optional: true)
    moves = [some(first), second].filter_map(move => move)
    lateness = 1ms * rng.below(40)
    (_, early) = tasks.all(
      () => tasks.map(moves, move => countdown.make(move)),
      () => {
        wait((countdown.due + lateness - Clock.now()).round_up(1ms))
        countdown.read_everything(moves)
      },
    )

    expect not early.has(none)
    expect early == countdown.read_everything(moves)
  })
}

test "in whatever order writes and reads meet a round's end, each round shows one revision" {
  move = each(Move.add_time, Move.send_open_layout)
  with_server(() => {
    countdown = before_ending(:round)
    wait_until(countdown.due - 1ms * each(1, 3))
    (_, seen) = simulate(
      only: [],
      () => tasks.all(
        () => countdown.make(move),
        () => List.filled_by(3, _ => countdown.bo.get("/seasons/{countdown.season}/targets")),
      ),
    )

    wait(1s)
    reads = seen + [countdown.bo.get("/seasons/{countdown.season}/targets")]
    var shown = reads.map(reply => (reply.int_at("round"), reply.int_at("items.0.revision")))
    shown.dedup()
    expect shown.map(((round, _)) => round) is [1] | [2] | [1, 2]
  })
}

// In the rest, the disk fails.

// The disk takes one more write, and then fails every sync, truncation and other change.
fn break_disk() {
  scenarios.main_host().edit_disk(disk => { disk.failing_changes = [1] + List.filled(10_000, 0) })
}

fn mend_disk() {
  scenarios.main_host().edit_disk(disk => { disk.failing_changes = [] })
  scenarios.set_disk_fault(:ok)
}

test "a write that's unsure takes no round back at a restart" {
  move = each(Move.add_time, Move.send_open_layout)
  with_server(() => {
    countdown = before_ending(:round)
    wait_until(countdown.due - 20s)
    break_disk()
    expect refusal_of(countdown.make(move)) == "503 unsure"
    wait_until(countdown.due + 10s)
    earlier = countdown.read_as_bo()

    wait_until(countdown.due + 14s)
    kill()
    mend_disk()
    start([])
    for i, later in countdown.read_as_bo() {
      expect later.status() == 200
      expect earlier[i].status() == 503 or earlier[i].body == later.body
    }

    // The write did count.
    expect targets_of(countdown.bo, countdown.season)
      == if move is :add_time { ["ann 1 3 {countdown.raid}"] } else { ["ann 1 3"] }
  })
}

// The first leaves a write on the disk for a restart to find, and the second only part of one.
type DiskTrouble = keeps_write | tears_write | fails_syncs | fails_one_sync

fn cause(trouble: DiskTrouble) {
  match trouble {
    :keeps_write => break_disk()
    :tears_write =>
      scenarios.main_host().edit_disk(disk => { disk.failing_changes = List.filled(10_000, 0) })
    :fails_syncs => scenarios.set_disk_fault(:error, optional: true)
    :fails_one_sync => scenarios.main_host().edit_disk(disk => { disk.failing_syncs = 1 })
  }
}

type Recovery = restart | power_cut | no_restart

test "whatever the disk does to a write, nothing that was shown as ended is taken back" (
  ending: Ending,
  has_queued: Bool,
  move: Move,
  trouble: DiskTrouble,
  recovery: Recovery,
) {
  set_time_limit(120s)
  with_server(() => {
    countdown = before_ending(ending, has_queued)
    wait_until(countdown.due - 20s)
    cause(trouble)
    _ = countdown.make(move)
    wait_until(countdown.due + 10s)
    earlier = countdown.read_everything([move])
    late_plan = countdown.make(:send_plan)

    if recovery is :restart { kill() }
    if recovery is :power_cut { scenarios.power_loss() }
    mend_disk()
    if recovery is :no_restart { wait(2s) } else { start([]) }
    for i, later in countdown.read_everything([move]) {
      expect later is not none
      if earlier[i] is not none { expect earlier[i] == later }
    }

    if late_plan.status() != 503 { expect countdown.make(:send_plan).body == late_plan.body }
  })
}

test "an unsure write only holds back its own season, from its round's end until the disk is mended" {
  with_server(() => {
    countdown = before_ending(:round)
    Countdown { due, ann, bo, .. } = countdown
    other = host_season(ann, league_for(["ann", "bo"], rounds: 100, hours: 1)).text_at("id")
    _ = furnish(ann, other)
    before = countdown.read_as_bo().map(reply => reply.body)
    break_disk()
    expect refusal_of(countdown.make(:add_time)) == "503 unsure"
    wait_until(due - 1s)
    expect countdown.read_as_bo().map(reply => reply.body) == before

    wait_until(due + 10s)
    expect countdown.read_as_bo().all(reply => reply.status() == 503)
    expect bo.get("/seasons/{other}").int_at("league.round") == 2
    expect targets_of(bo, other) == ["ann 1 3"]

    // The store undoes the write, so a restart no longer finds it.
    mend_disk()
    wait(2s)
    for _ in 0..2 {
      expect targets_of(bo, countdown.season) == ["ann 2 3"]
      restart()
    }
  })
}

// The answers are the same whatever she had queued, and whatever she sent.
test "a disk that fails gives away no queued layout" {
  has_queued = each(true, false)
  move = each(Move.all)
  with_server(() => {
    countdown = before_ending(:round, has_queued)
    before = countdown.read_as_bo().map(reply => reply.body)
    break_disk()
    expect refusal_of(countdown.make(move)) == "503 unsure"
    expect countdown.read_as_bo().map(reply => reply.body) == before
    expect refusal_of(watch(countdown.bo, countdown.season, "ann")) == "503 unavailable"

    wait_until(countdown.due + 10s)
    for reply in countdown.read_as_bo() {
      expect reply.body == `{"error":"unavailable","message":"it can't be done now"}`
    }
  })
}
