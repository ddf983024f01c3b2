// Writes that are sent with an `idempotency-key`.
import server/scenarios { anonymous, wait }
import /src/samples { draft }
import /test/helpers/layouts { readme_pantry }
import /test/helpers/replies { moment_at, refusal_of }
import /test/helpers/steps {
  Cast, extend, furnish, host_season, log_in, restart, rivals, sign_up, submit, watch, with_server,
}

with scenarios

test "a season is saved once for each idempotency key, and survives a crash" {
  with_server(() => {
    hal = sign_up("hal").with_header("idempotency-key", "k")
    id = host_season(hal).text_at("id")
    restart()
    expect host_season(hal).text_at("id") == id
  })
}

test "time is added once for each key, and a different write can't reuse the key" {
  with_server(() => {
    Cast { season, starts, ann, .. } = rivals(readme_pantry())
    host = ann.with_header("idempotency-key", "k")
    (first, again) = (extend(host, season, 1), extend(host, season, 1))
    expect first.status() == 200 and again.status() == 200 and again.body == first.body
    expect refusal_of(extend(host, season, 2)) == "409 key_reused"
    expect moment_at(ann.get("/seasons/{season}"), "ends") == starts + 25h
  })
}

test "signing up and logging in ignore an idempotency key, and a refused write runs again" {
  with_server(() => {
    keyed = anonymous().with_header("idempotency-key", "k")
    details = "name=eve&password=eve+password"
    expect keyed.post("/join", details, :form).status() == 200
    expect refusal_of(keyed.post("/join", details, :form)) == "409 taken"
    expect keyed.post("/login", details, :form).text_at("token")
      != keyed.post("/login", details, :form).text_at("token")

    (eve, season) = (log_in("eve"), rivals().season)
    raider = eve.with_header("idempotency-key", "k")
    expect refusal_of(watch(raider, season, "ann")) == "409 no_pantry"
    _ = furnish(eve, season)
    expect watch(raider, season, "ann").status() == 201
  })
}

// The reply to a write with an idempotency key is kept in memory for a day, and a replay is the
// longest reply.
test "one member can't make the server keep more than 100 MB of replies" {
  set_time_limit(120s)
  with_server(() => {
    Cast { season, ann, bo, .. } = rivals()
    _ = furnish(ann, season, draft("H.C", List.filled(3, samples.idle_cat())))
    id = watch(bo, season, "ann").text_at("id")
    longest = "crumb east crumb east crumb {"wait ".repeat(35)}"
    first = bo.with_header("idempotency-key", "first")
    replay = submit(first, id, longest)
    expect replay.int_at("replay.size") == 41

    var keys = 1
    loop {
      status = furnish(bo.with_header("idempotency-key", "key-{keys}"), season).status()
      if status == 429 { break }
      expect status == 200
      keys += 1
      expect keys * replay.body.size <= 100_000_000
    }

    // That's room for a raid a minute, all day. Past it, only Bo's new keys are refused.
    expect keys >= 2 * 24 * 60
    expect submit(first, id, longest).body == replay.body
    expect watch(bo, season, "ann").status() == 201
    expect watch(ann.with_header("idempotency-key", "k"), season, "bo").status() == 201
    wait(25h)
    expect host_season(bo.with_header("idempotency-key", "k")).status() == 201
  })
}
