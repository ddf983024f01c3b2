// These tests run the real server on a simulated network, disk and clock.
import json
import server/access_test { Customer }
import server/request_search
import server/scenarios { Reply, TestClient, anonymous, as_user, kill, start, wait }

fn with_server(scenario: fn()) { scenarios.run(main, scenario) }

fn sign_up(name: Str) -> TestClient {
  as_user(name).with_login(anonymous().post("/join", "name={name}&password={name}+password", :form))
}

fn log_in(name: Str) -> TestClient {
  as_user(name)
    .with_login(anonymous().post("/login", "name={name}&password={name}+password", :form))
}

fn host_season(host: TestClient, budget: Int = 20, hours: Int = 24) -> Reply {
  terms = json.object().put("name", "Spring").put("furniture_budget", budget)
  host.post("/seasons", terms.put("length_hours", hours).finish())
}

test "a host sets a season's furniture budget and length" with scenarios {
  with_server(() => {
    hal = sign_up("hal")
    season = host_season(hal, budget: 12, hours: 48)
    expect season.status() == 201
    expect season.int_at("furniture_budget") == 12
    expect season.text_at("ends").starts_with("2027-03-03T09:00")

    expect host_season(hal, budget: -1).status() == 400
    expect host_season(hal, hours: 0).status() == 400
    expect host_season(anonymous()).status() == 401
  })
}

test "a season is saved once for each idempotency key, and survives a crash" with scenarios {
  with_server(() => {
    hal = sign_up("hal").with_header("idempotency-key", "k")
    id = host_season(hal).text_at("id")
    kill()
    start([])
    expect host_season(hal).text_at("id") == id
  })
}

test "every member sees the seasons, newest first, and which are over" with scenarios {
  with_server(() => {
    (hal, ann) = (sign_up("hal"), sign_up("ann"))
    short = host_season(hal, hours: 1).text_at("id")
    long = host_season(hal, hours: 2).text_at("id")
    wait(1h)

    first = ann.get("/seasons?limit=1")
    expect first.text_at("items.0.id") == long and first.json_at("items.0.is_over") == "false"
    second = ann.get("/seasons?from={first.text_at("next")}")
    expect second.int_at("items.size") == 1 and second.json_at("items.0.is_over") == "true"
    expect ann.get("/seasons/{short}").json_at("is_over") == "true"
    expect ann.get("/seasons/missing").status() == 404
  })
}

// The next two tests find each route by themselves, and start from what this sets up.
fn set_up_customer(name: Str) -> Customer {
  (owner, spare) = (sign_up(name), log_in(name))
  Customer { people: [owner], leavers: [(spare, spare.new_request("POST", "/logout", ""))] }
}

test "each route keeps players apart" with scenarios {
  set_time_limit(5m)
  access_test.run(with_server, set_up_customer, [:shared("/seasons/*")])
}

// This sends thousands of generated requests, and fails if one breaks a rule in state.stet, causes
// a panic or gets a 500.
test "no sequence of requests breaks a rule" (seed: request_search.Seed) with scenarios {
  request_search.run(with_server, seed, set_up_customer)
}
