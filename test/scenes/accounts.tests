// Logging in and out, and what needs no token.
import server/scenarios { anonymous, as_user }
import /test/helpers/replies { refusal_of }
import /test/helpers/steps { restart, sign_up, with_server }

with scenarios

test "each login gets its own token, and logging out ends just that one" {
  with_server(() => {
    first = sign_up("ann")
    again = anonymous().post("/login", "name=ANN&password=ann+password", :form)
    second = as_user("ann").with_login(again)
    expect second.headers != first.headers
    expect first.post("/logout", "").status() == 204

    for _ in 0..2 {
      expect first.get("/seasons").status() == 401 and second.get("/seasons").status() == 200
      restart()
    }
  })
}

test "a wrong password is refused" {
  with_server(() => {
    _ = sign_up("ann")
    expect refusal_of(anonymous().post("/login", "name=ann&password=wrong+password", :form))
      == "401 bad_password"
  })
}

test "the health check needs no token" {
  with_server(() => { expect anonymous().get("/healthz").status() == 200 })
}
