// These tests find each route by themselves, and start from what `set_up_customer` leaves.
import server/access_test { Customer }
import server/request_search
import server/scenarios
import /test/helpers/layouts { glancing, hasty }
import /test/helpers/steps {
  extend, furnish, host_season, league_for, log_in, sign_up, submit, watch, with_server,
}

with scenarios

fn set_up_customer(name: Str) -> Customer {
  (owner, raider, spare) = (sign_up(name), sign_up("{name}-raider"), log_in(name))
  season = host_season(owner).text_at("id")
  _ = furnish(owner, season)
  _ = furnish(raider, season)
  _ = submit(raider, watch(raider, season, name).text_at("id"), hasty)
  _ = watch(raider, season, name)

  league = host_season(owner, league_for([name, "{name}-raider"])).text_at("id")
  for player in [owner, raider] { _ = furnish(player, league) }
  _ = furnish(owner, league, glancing("H.C#"))
  _ = submit(raider, watch(raider, league, name).text_at("id"), hasty)
  _ = watch(raider, league, name)
  _ = raider.get("/seasons/{league}/targets")
  _ = extend(owner, league, 1)
  Customer { people: [owner, raider], leavers: [(spare, spare.new_request("POST", "/logout", ""))] }
}

test "each route keeps players apart" {
  set_time_limit(5m)
  access_test.run(with_server, set_up_customer, [:shared("/seasons/*")])
}

// This sends thousands of generated requests, and fails if one breaks a rule on saved data, causes
// a panic or gets a 500.
test "no sequence of requests breaks a rule" (seed: request_search.Seed) {
  request_search.run(with_server, seed, set_up_customer)
}
