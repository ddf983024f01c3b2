// Hosting a season, naming it, and reading the seasons.
import server/scenarios { anonymous, TestClient, wait }
import /test/helpers/steps { host_season, league_for, sign_up, Terms, with_server }

with scenarios

test "a host sets a season's furniture budget and length" {
  with_server(() => {
    hal = sign_up("hal")
    season = host_season(hal, Terms { furniture_budget: 12, length_hours: 48 })
    expect season.status() == 201
    expect season.int_at("furniture_budget") == 12
    expect season.text_at("ends").starts_with("2027-03-03T09:00")

    expect host_season(hal, Terms { furniture_budget: -1 }).status() == 400
    expect host_season(hal, Terms { length_hours: 0 }).status() == 400
    expect host_season(anonymous()).status() == 401
  })
}

test "a season's terms may reach their limits, and no further" {
  with_server(() => {
    hal = sign_up("hal")
    expect [-1, 0, 1_000, 1_001].map(
      budget => host_season(hal, Terms { furniture_budget: budget }).status()
    ) == [400, 201, 201, 400]
    expect [0, 1, 87_600, 87_601].map(
      hours => host_season(hal, Terms { length_hours: hours }).status()
    ) == [400, 201, 201, 400]
    expect [0, 1, 80, 81].map(size => host_season(hal, Terms { name: "é".repeat(size) }).status())
      == [400, 201, 201, 400]
  })
}

test "every member sees the seasons, newest first, and which are over" {
  with_server(() => {
    (hal, ann) = (sign_up("hal"), sign_up("ann"))
    short = host_season(hal, Terms { length_hours: 1 }).text_at("id")
    long = host_season(hal, Terms { length_hours: 2 }).text_at("id")
    wait(1h)

    first = ann.get("/seasons?limit=1")
    expect first.text_at("items.0.id") == long and first.json_at("items.0.is_over") == "false"
    second = ann.get("/seasons?from={first.text_at("next")}")
    expect second.int_at("items.size") == 1 and second.json_at("items.0.is_over") == "true"
    expect ann.get("/seasons/{short}").json_at("is_over") == "true"
    expect ann.get("/seasons/missing").status() == 404
  })
}

// Hosts a season by this name, and returns the name that it's shown with, or none for 400.
fn name_kept(host: TestClient, name: Str, terms: Terms = Terms {}) -> Text? {
  made = host_season(host, Terms { ..terms, name })
  if made.status() == 400 { return none }
  expect made.status() == 201
  host.get("/seasons/{made.text_at("id")}").text_at("name")
}

test "a season's name can't be blank or hold a control character" {
  terms = each(Terms {}, league_for(["ann", "bo"]))
  with_server(() => {
    (ann, _) = (sign_up("ann"), sign_up("bo"))
    for name in [" ", "\u{a0}", "\u{0}", "a\nb", "Cup\u{1b}[2J", "a\u{9b}"] {
      expect name_kept(ann, name, terms) is none
    }

    expect ann.get("/seasons").int_at("items.size") == 0
    for name in [" Cup ", "Coupe d’été 🧀"] { expect name_kept(ann, name, terms) == name }
  })
}

// Unicode's White_Space, written out.
fn is_white_space(code: Int) -> Bool {
  code is 9..=13 | 0x20 | 0x85 | 0xa0 | 0x1680 | 0x2000..=0x200a | 0x2028 | 0x2029 | 0x202f | 0x205f
    | 0x3000
}

test "each character is refused or kept as it should be, wherever it is in a name" {
  (before, after) = each(("", ""), (" ", "\u{3000}"), ("", "a"), ("é", "b"), ("a", ""))
  with_server(() => {
    ann = sign_up("ann")
    for (low, high) in [
      (0, 0xad),
      (0x167f, 0x1681),
      (0x1fff, 0x2060),
      (0x2fff, 0x3001),
      (0xfeff, 0xfeff),
    ] {
      for code in low..=high {
        name = "{before}{Char.of(u32(code)) else panic("it's a character")}{after}"
        is_blank = name.char_list().all(it => is_white_space(Int(it)))
        is_refused = is_blank or code <= 0x1f or 0x7f <= code <= 0x9f
        expect (code, name_kept(ann, name)) == (code, if is_refused { none } else { name })
      }
    }
  })
}
